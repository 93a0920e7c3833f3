import ./sample { sample }
import ./units { BeamAngle, Coordinate, Point, Position }

const square = Rectangle { left: -20, right: 20, front: -20, back: 20 }

// A lamp 4 m in front of the square and 4.8 m up, aimed at (aim_x, aim_y).
fn lamp(x: Coordinate, aim_x: Coordinate, aim_y: Coordinate) -> Beam {
  Beam.new(Position { x, y: -400, z: 480 }, Point { x: aim_x, y: aim_y }, 10)
}

test "an area needs light from both sides" {
  (left, right) = (lamp(-400, 200, 200), lamp(400, -200, 200))
  expect measure([left, right], square, 160).verdict() == :lit
  expect measure([left, left], square, 160).verdict() == :lacks_right
  expect measure([right], square, 160).verdict() == :lacks_left
  expect measure([], square, 160).verdict() == :lacks_both
}

test "light on the floor, or at another height, doesn't count" {
  at_feet = [lamp(-400, 0, 0), lamp(400, 0, 0)]
  expect measure(at_feet, square, 1).verdict() == :lit
  expect measure(at_feet, square, 160).percent(each(Side.all)) == 0
  expect measure([lamp(-400, 200, 200)], square, 60).percent(:left) == 0
}

test "a pool that ends inside an area lights a share of it" {
  // At face height this pool's edge is 4 m from the lamp, which is 1 cm past the square's middle.
  beam = Beam.new(Position { x: -399, y: 0, z: 560 }, Point { x: -399, y: 0 }, 90)
  expect measure([beam], square, 160).percent(:left) == 50
}

test "the sample's door lacks light from the right" {
  show = sample()
  beams = show.lamps.map(hung => show.beam(hung))
  expect show.areas.map(area => measure(beams, area.outline(), 160).verdict())
    == [:lit, :lit, :lacks_right]
}

test "every centimeter of a tile that counts is lit" (
  x: i8,
  y: i8,
  aim_x: i8,
  aim_y: i8,
  angle: BeamAngle,
  side: Side,
) {
  beam = Beam.new(Position { x, y, z: 250 }, Point { x: aim_x, y: aim_y }, angle)
  for tile in measure([beam], square, 160).tiles.filter(each_tile => each_tile.is_lit(side)) {
    for face_x in tile.outline.left..=tile.outline.right {
      for face_y in tile.outline.front..=tile.outline.back {
        expect beam.lights(side, Position { x: face_x, y: face_y, z: 160 })
      }
    }
  }
}
