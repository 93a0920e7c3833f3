// What a plot remembers while its rig is held: where each lamp is cabled, and the pins.
part of plot

// A lamp that's been removed, and is still cabled to `dimmer`. `name` says what and where it was.
// New lamps skip its `number`, which it loses if renumbering gives that to another.
pub data Removed { name: Text, dimmer: Size, number: Size? }

// `record` says where each hung lamp is cabled, if it is, and `pins` where the designer wants some
// to be. Both go from a lamp's number to an index in the stage's dimmers. That dimmer may since
// have gone.
pub data Hold { record: Map<Size, Size>, pins: Map<Size, Size>, removed: List<Removed> = [] }

pub fn Plot.is_held(self) -> Bool { @held is not none }

pub fn Plot.recorded_dimmer(self, number: Size) -> Size? { try (try @held).record.get(number) }

pub fn Plot.pin(self, number: Size) -> Size? { try (try @held).pins.get(number) }

// The lamps that have been removed, and are still cabled.
pub fn Plot.removed_lamps(self) -> List<Removed> {
  claim if @held is some(hold) { result == hold.removed } else { result.is_empty() }

  @held?.removed else []
}

fn Plot.is_cabled(self, number: Size) -> Bool {
  hold = @held else return false
  hold.record.has(number) or hold.removed.any(lamp => lamp.number == number)
}

// Replaces any earlier record, with its removed lamps, and keeps the pins.
pub fn Plot.hold(edit self, take record: Map<Size, Size>) {
  proved require every number, _ in record { is_hung(@lamps, number) }

  @held = Hold { record, pins: @held?.pins else Map(), removed: [] }
}

pub fn Plot.release(edit self) { @held = none }

// A rig that isn't held has no pins.
pub fn Plot.set_pin(edit self, number: Size, pin: Size?) {
  edit hold = @held else return
  if pin is some(dimmer) { hold.pins[number] = dimmer } else { _ = hold.pins.swap_remove(number) }
}

// The lamp loses its pin. If it's cabled, it's remembered by this name until the next hold.
fn Hold.remove(edit self, number: Size, take name: Text) {
  _ = @pins.swap_remove(number)
  dimmer = @record.swap_remove(number) else return
  @removed.push(Removed { name, dimmer, number })
}
