// How the paperwork says where a lamp hangs.
part of plot

// The way to go from the middle, to get to this offset.
pub fn Bar.way_along(self, offset: Coordinate) -> Text {
  spec place = @position(offset)
  claim (result == " left") == (place.x < @center.x)
  claim (result == " right") == (place.x > @center.x)
  claim (result == " down") == (place.y < @center.y)
  claim (result == " up") == (place.y > @center.y)

  match (@runs, offset.sign()) {
    (_, 0) => ""
    (:across, -1) => " left"
    (:across, _) => " right"
    (:upstage, -1) => " down"
    (:upstage, _) => " up"
  }
}

pub fn Bar.from_middle(self, offset: Coordinate) -> Text {
  meters(offset.abs()) + @way_along(offset)
}

// How a crew can find the lamp, whichever numbers its printout has.
fn Lamp.name(self, bar: Bar) -> Text {
  what = if @filter.is_empty() { @kind } else { "{@kind} {@filter}" }
  "{what}, {bar.name}, {bar.from_middle(@offset)}"
}
