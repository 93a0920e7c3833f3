// What a plot remembers while its rig is held: where each lamp is cabled, and the pins.
part of plot

// A lamp that's been removed, and is still cabled to `dimmer`. `name` says what and where it was.
// New lamps skip its `number`, which it loses if renumbering gives that to another.
pub data Removed { name: Text, dimmer: Size, number: Size? }

// `record` says where each cabled lamp is plugged, and `pins` where the designer wants some to be.
// Both go from a lamp's number to an index in the stage's dimmers. That dimmer may since have gone.
pub data Hold { record: Map<Size, Size>, pins: Map<Size, Size>, removed: List<Removed> = [] }

pub fn Plot.is_held(self) -> Bool { @held is not none }

pub fn Plot.recorded_dimmer(self, number: Size) -> Size? { try (try @held).record.get(number) }

pub fn Plot.pin(self, number: Size) -> Size? { try (try @held).pins.get(number) }

// The lamps that have been removed, and are still cabled. Earlier versions of the program left
// those in the record, and saved nothing else about them.
pub fn Plot.removed_lamps(self) -> List<Removed> {
  claim @is_held() or result.is_empty()

  // No cable is forgotten, and none is made up.
  claim if @held is some(hold) and @has_every_recorded_lamp() { result == hold.removed }
  claim if @held is some(hold) {
    result.starts_with(hold.removed) and every number, dimmer in hold.record {
      (any lamp in @lamps { lamp.number == number })
        or any lamp in result { lamp.number == number and lamp.dimmer == dimmer }
    }
  }

  hold = @held else return []
  hung = Set.of(@lamps.map(lamp => lamp.number))
  var removed = copy hold.removed
  for number, dimmer in hold.record {
    invariant if @has_every_recorded_lamp() { removed == hold.removed }

    if not hung.has(number) {
      removed.push(Removed { name: "Unknown lamp", dimmer, number })
    }
  }

  removed
}

pub spec fn Plot.has_every_recorded_lamp(self) -> Bool {
  hold = @held else return true
  every number, _ in hold.record {
    any lamp in @lamps { lamp.number == number }
  }
}

fn Plot.is_cabled(self, number: Size) -> Bool {
  hold = @held else return false
  hold.record.has(number) or hold.removed.any(lamp => lamp.number == number)
}

// Replaces any earlier record, with its removed lamps, and keeps the pins.
pub fn Plot.hold(edit self, take record: Map<Size, Size>) {
  @held = Hold { record, pins: @held?.pins else Map(), removed: [] }
}

pub fn Plot.release(edit self) { @held = none }

// A rig that isn't held has no pins.
pub fn Plot.set_pin(edit self, number: Size, pin: Size?) {
  edit hold = @held else return
  if pin is some(dimmer) { hold.pins[number] = dimmer } else { _ = hold.pins.swap_remove(number) }
}
