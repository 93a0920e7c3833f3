// A slow, plain version of the sharing for a held rig, in the three steps that NOTES.md gives.
import ./plot { Lamp, Plot }

// The lamps on each dimmer.
data Rig { show: Plot, dimmers: List<List<Lamp>> }

fn Rig.dimmer_of(self, lamp: Lamp) -> Size? { @dimmers.find_where(lamps => lamps.has(lamp)) }

fn Rig.waiting(self) -> List<Lamp> {
  @show.lamps.filter(lamp => lamp.levels.max() != 0 and @dimmer_of(lamp) is none)
}

fn Rig.can_take(self, dimmer: Size, more: [Lamp]) -> Bool {
  rating = @show.stage.dimmers.get(dimmer) else return false
  lamps = @dimmers[dimmer] + more
  lamps.sum(lamp => Int(lamp.watts)) <= rating and lamps.all(lamp => lamp.levels == lamps[0].levels)
}

fn subsets(lamps: [Lamp]) -> List<List<Lamp>> {
  var sets: List<List<Lamp>> = [[]]
  for lamp in lamps { sets += sets.map(earlier => earlier + [lamp]) }
  sets
}

// Each lamp's dimmer, in the plot's order.
pub fn held_dimmers(show: Plot) -> List<Size?> {
  hold = show.held else panic("the rig is held")
  rack = List.filled_by(show.stage.dimmers.size, dimmer => dimmer)
  var rig = Rig { show, dimmers: rack.map(_ => List<Lamp>()) }
  for lamp in rig.waiting() {
    if hold.pins.get(lamp.number) is some(dimmer) and rig.can_take(dimmer, [lamp]) {
      rig.dimmers[dimmer].push(lamp)
    }
  }

  for dimmer in rack {
    recorded = rig.waiting().filter(lamp => hold.record.get(lamp.number) == dimmer)
    sets = subsets(recorded).filter(lamps => rig.can_take(dimmer, lamps))
    rig.dimmers[dimmer] += sets.sorted_by(lamps => (-lamps.size, lamps.map(lamp => lamp.number)))[0]
  }

  for lamp in rig.waiting() {
    able = rack.filter(dimmer => rig.can_take(dimmer, [lamp]))
    chosen = able.first_where(dimmer => not rig.dimmers[dimmer].is_empty())
      else able.min_by(dimmer => (show.stage.dimmers[dimmer], dimmer))
      else continue
    rig.dimmers[chosen].push(lamp)
  }

  show.lamps.map(lamp => rig.dimmer_of(lamp))
}
