// What the crew has to change, to get from a held rig's record to its patch.
import ./design { Design }

// `from` and `to` are indexes of dimmers.
pub data Replug { number: Size, from: Size?, to: Size?, is_removed: Bool }

// The lamps whose dimmers differ from the record, in rising number.
pub fn replugs(design: Design) -> List<Replug> {
  hold = design.plot.held else return []
  var all = List<Replug>()
  for index, lamp in design.plot.lamps {
    (from, to) = (design.plot.recorded_dimmer(lamp.number), design.patch.plugs[index].dimmer)
    if from != to {
      all.push(Replug { number: lamp.number, from, to, is_removed: false })
    }
  }

  hung = Set.of(design.plot.lamps.map(lamp => lamp.number))
  for number, from in hold.record {
    if not hung.has(number) {
      all.push(Replug { number, from, to: none, is_removed: true })
    }
  }

  all.sorted_by(replug => replug.number)
}
