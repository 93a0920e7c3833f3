// The cone of light that a lamp throws. It's all in whole numbers, so the answers are exact.
part proofs/beam

import ./units { BeamAngle, Length, Point, Position, Rectangle }

const scale = 1_000_000_000

type Fraction = Int where 0 <= it <= scale

// As the audience sees it.
pub type Side = left | right

// `narrowness` is the squared cosine of the angle from the cone's axis to its edge, times `scale`.
pub type Beam { pub readonly source: Position, pub readonly target: Position, narrowness: Fraction }

// The beam of a lamp at `source` that's aimed at a point on the floor.
pub fn Beam.new(source: Position, aim: Point, angle: BeamAngle) -> Beam {
  cosine = (F64(angle) / 2.0).to_radians().cos()

  // Rounding up errs toward a narrower cone.
  narrowness =
    (cosine * cosine * F64(scale)).ceil().to_int(0, scale) else panic("a cosine is at most 1")
  Beam { source, target: Position { x: aim.x, y: aim.y, z: 0 }, narrowness }
}

// The dot product of the vectors from `origin` to `a` and to `b`.
fn dot(origin: Position, a: Position, b: Position) -> Int {
  (a.x - origin.x) * (b.x - origin.x)
    + (a.y - origin.y) * (b.y - origin.y)
    + (a.z - origin.z) * (b.z - origin.z)
}

// Compares the squared cosine between the axis and a ray with the cone's, without dividing.
fn is_near_axis(along: Int, axis_squared: Int, ray_squared: Int, narrowness: Fraction) -> Bool {
  claim result == is_within_angle(along, ray_squared, narrowness * axis_squared)

  along > 0 and i128(scale) * along * along >= i128(narrowness) * axis_squared * ray_squared
}

// Whether this place is inside the cone. The places that are, at one height, make a pool of light.
pub fn Beam.reaches(self, place: Position) -> Bool {
  is_near_axis(
    dot(@source, @target, place),
    dot(@source, @target, @target),
    dot(@source, place, place),
    @narrowness,
  )
}

// Whether the lamp is placed to light this side of the face of an actor who looks at the audience.
// One that's nearly straight ahead, nearly overhead or well behind lights neither side.
pub fn Beam.comes_from(self, side: Side, face: Position) -> Bool {
  aside = match side {
    :left => face.x - @source.x
    :right => @source.x - face.x
  }

  ahead = face.y - @source.y
  above = @source.z - face.z
  aside > 0 and 4 * aside >= ahead and 4 * aside >= above and aside >= -2 * ahead
}

pub fn Beam.lights(self, side: Side, face: Position) -> Bool {
  claim if result { @reaches(face) }

  // A lamp never stands in for a missing one on the other side.
  claim if result {
    if side is :left { @source.x < face.x } else { @source.x > face.x }
  }

  @comes_from(side, face) and @reaches(face)
}

// Whether the beam lights this side of a face anywhere in the rectangle. A cone has no dents, so
// it's enough to try the corners.
pub fn Beam.covers(self, side: Side, outline: Rectangle, face_height: Length) -> Bool {
  @lights(side, Position { x: outline.left, y: outline.front, z: face_height })
    and @lights(side, Position { x: outline.right, y: outline.front, z: face_height })
    and @lights(side, Position { x: outline.left, y: outline.back, z: face_height })
    and @lights(side, Position { x: outline.right, y: outline.back, z: face_height })
}
