import ./units { Extent }

fn at(x: Extent, y: Extent, z: Extent) -> Position { Position { x, y, z } }

const center = Point { x: 0, y: 0 }

test "a lamp that points straight down throws a circle, which is smaller at head height" {
  beam = Beam.new(at(0, 0, 500), center, 60)

  // 5 m times tan 30° is 2.887 m, and 3.4 m times tan 30° is 1.963 m.
  expect beam.reaches(at(288, 0, 0)) and not beam.reaches(at(289, 0, 0))
  expect beam.reaches(at(0, -196, 160)) and not beam.reaches(at(0, -197, 160))
}

test "a slanting beam that's aimed at an actor's feet misses her face" {
  beam = Beam.new(at(0, -500, 500), center, 15)
  expect beam.reaches(at(0, 0, 0)) and not beam.reaches(at(0, 0, 160))
  expect beam.reaches(at(0, -160, 160)) and not beam.reaches(at(0, -160, 0))
}

test "no light comes out of the back of a lamp" {
  beam = Beam.new(at(0, 0, 150), center, 179)
  expect not beam.reaches(at(0, 0, each(150, 160, 5000)))
}

fn sides_lit_from(source: Position) -> List<Side> {
  Side.all.filter(side => Beam.new(source, center, 90).lights(side, at(0, 0, 160)))
}

test "front, top and back light count for neither side" {
  expect sides_lit_from(at(-400, -400, 560)) == [:left]
  expect sides_lit_from(at(400, 0, 560)) == [:right]
  expect sides_lit_from(each(at(0, -400, 560), at(0, 0, 560), at(-400, 400, 560))).is_empty()
}

test "each limit of a side is exact" {
  expect sides_lit_from(each(at(200, -800, 560), at(100, 0, 560), at(400, 200, 560))) == [:right]
  expect sides_lit_from(each(at(199, -800, 560), at(99, 0, 560), at(400, 201, 560))).is_empty()
}

fn direction(from: Position, to: Position) -> [F64; 3] {
  (x, y, z) = (F64(to.x - from.x), F64(to.y - from.y), F64(to.z - from.z))
  length = (x * x + y * y + z * z).sqrt()
  [x / length, y / length, z / length]
}

test "the cone agrees with trigonometry" (
  source: Position,
  aim: Point,
  angle: BeamAngle,
  place: Position,
) {
  target = at(aim.x, aim.y, 0)
  is_reached = Beam.new(source, aim, angle).reaches(place)
  if source == target or source == place {
    expect not is_reached
    return
  }

  (axis, ray) = (direction(source, target), direction(source, place))
  off_axis = (axis[0] * ray[0] + axis[1] * ray[1] + axis[2] * ray[2]).clamp(-1.0, 1.0).acos()
  margin = F64(angle) / 2.0 - off_axis.to_degrees()
  if margin.abs() > 0.0001 { expect is_reached == (margin > 0.0) }
}
