// The measures that a plot is made of. Distances are whole centimeters, and are shown as meters.

// One kilometer. Some bound is needed for the test of a beam to be exact in 128 bits.
pub const max_distance = 100_000
pub const max_watts = 1_000_000

pub type Coordinate = Int where -max_distance <= it <= max_distance
pub type Length = Int where 1 <= it <= max_distance
pub type Watts = Int where 1 <= it <= max_watts
pub type Percent = Int where 0 <= it <= 100

// The full width of a cone of light, in degrees.
pub type BeamAngle = Int where 1 <= it <= 179

// A place on the plan. x is measured from the center line toward the audience's right, and y from
// the front edge of the stage toward the back wall, so it's negative over the audience.
pub data Point { x: Coordinate, y: Coordinate }

// The end of a bar or the edge of an area can be further out than its center is allowed to be.
pub type Extent = Int where -2 * max_distance <= it <= 2 * max_distance

// A place in the air, at height z above the stage floor.
pub data Position { x: Extent, y: Extent, z: Extent }

// A rectangle on the plan, which includes its edges.
pub data Rectangle { left: Extent, right: Extent, front: Extent, back: Extent }

pub fn Rectangle.has(self, x: Int, y: Int) -> Bool { @left <= x <= @right and @front <= y <= @back }

type Meters = Decimal(2)

pub fn meters(centimeters: Int) -> Text { Meters.units(centimeters).text() }

pub fn read_meters(text: Str) -> Coordinate? { Coordinate.of((try Meters.read(text)).units) }

// A place on the plan, in words.
pub fn describe_place(x: Int, y: Int) -> Text {
  across = if x == 0 {
    "center"
  } else {
    "{meters(x.abs())} {if x < 0 { "left" } else { "right" }}"
  }

  "{across}, {meters(y.abs())} {if y < 0 { "out" } else { "up" }}"
}

expect describe_place(-5, 300) == "0.05 left, 3.00 up"
expect describe_place(0, -250) == "center, 2.50 out"
