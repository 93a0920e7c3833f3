part of beam

// A cone is convex: if it holds both ends of a line, it holds all that's between them.

// The test in `Beam.reaches`, on its dot products.
spec fn is_within_angle(along: Int, squared: Int, weight: Int) -> Bool {
  opaque
  along > 0 and scale * along * along >= weight * squared
}

// The same for the point at t along a line that's parallel to an axis.
spec fn is_inside(t: Int, slope: Int, base: Int, rest: Int, weight: Int) -> Bool {
  is_within_angle(slope * t + base, t * t + rest, weight)
}

proof fn square_is_nonnegative(n: Int) { claim n * n >= 0 }

proof fn roots_keep_order(large: Int, small: Int) {
  require large >= 0, large * large >= small * small
  claim large >= small
}

// The Cauchy-Schwarz inequality, for the term that mixes the two ends.
proof fn mixed_term(a: Int, b: Int, along_a: Int, along_b: Int, rest: Int, weight: Int) {
  require rest >= 0, weight >= 0, along_a > 0, along_b > 0
  require scale * along_a * along_a >= weight * (a * a + rest)
  require scale * along_b * along_b >= weight * (b * b + rest)
  claim scale * along_a * along_b >= weight * (a * b + rest)

  square_is_nonnegative(a)
  product_grows(
    weight * (a * a + rest),
    weight * (b * b + rest),
    scale * along_a * along_a,
    scale * along_b * along_b,
  )
  gap = weight * (a - b)
  square_is_nonnegative(gap)
  roots_keep_order(scale * along_a * along_b, weight * (a * b + rest))
}

proof fn blend_is_nonnegative(p: Int, q: Int, at_a: Int, at_b: Int, mixed: Int, at_t: Int) {
  require p >= 0, q >= 0, p + q > 0, at_a >= 0, at_b >= 0, mixed >= 0
  require (p + q) * (p + q) * at_t == p * p * at_a + q * q * at_b + 2 * p * q * mixed
  claim at_t >= 0
}

proof fn line_is_inside(a: Int, t: Int, b: Int, slope: Int, base: Int, rest: Int, weight: Int) {
  require a <= t <= b, rest >= 0, weight >= 0
  require is_inside(a, slope, base, rest, weight), is_inside(b, slope, base, rest, weight)
  claim is_inside(t, slope, base, rest, weight)

  if a < b {
    along_a = slope * a + base
    along_b = slope * b + base
    along_t = slope * t + base
    mixed_term(a, b, along_a, along_b, rest, weight)
    blend_is_nonnegative(
      b - t,
      t - a,
      scale * along_a * along_a - weight * (a * a + rest),
      scale * along_b * along_b - weight * (b * b + rest),
      scale * along_a * along_b - weight * (a * b + rest),
      scale * along_t * along_t - weight * (t * t + rest),
    )
  }
}

proof fn reaches_on_line(beam: Beam, place: Position, t: Int, slope: Int, base: Int, rest: Int) {
  require dot(beam.source, beam.target, place) == slope * t + base
  require dot(beam.source, place, place) == t * t + rest
  claim beam.reaches(place)
    == is_inside(t, slope, base, rest, beam.narrowness * dot(beam.source, beam.target, beam.target))
}

proof fn lights_between(beam: Beam, side: Side, a: Position, face: Position, b: Position) {
  require a.z == face.z and face.z == b.z
  require (a.y == face.y and face.y == b.y and a.x <= face.x <= b.x)
    or (a.x == face.x and face.x == b.x and a.y <= face.y <= b.y)
  require beam.lights(side, a), beam.lights(side, b)
  claim beam.lights(side, face)

  (source, target) = (beam.source, beam.target)
  (axis_x, axis_y, axis_z) = (target.x - source.x, target.y - source.y, target.z - source.z)
  (x, y, z) = (face.x - source.x, face.y - source.y, face.z - source.z)
  (start, t, end, slope, base, rest) = if a.y == b.y {
    (a.x - source.x, x, b.x - source.x, axis_x, axis_y * y + axis_z * z, y * y + z * z)
  } else {
    (a.y - source.y, y, b.y - source.y, axis_y, axis_x * x + axis_z * z, x * x + z * z)
  }

  weight = beam.narrowness * dot(source, target, target)
  mul_nonnegative(beam.narrowness, dot(source, target, target))
  reaches_on_line(beam, a, start, slope, base, rest)
  reaches_on_line(beam, face, t, slope, base, rest)
  reaches_on_line(beam, b, end, slope, base, rest)
  line_is_inside(start, t, end, slope, base, rest, weight)
}

pub proof fn corners_are_enough(
  beam: Beam,
  side: Side,
  outline: Rectangle,
  face_height: Length,
  face: Position,
) {
  claim if beam.covers(side, outline, face_height)
      and outline.has(face.x, face.y)
      and face.z == face_height {
    beam.lights(side, face)
  }

  if beam.covers(side, outline, face_height)
      and outline.has(face.x, face.y)
      and face.z == face_height {
    front = Position { ..face, y: outline.front }
    back = Position { ..face, y: outline.back }
    lights_between(beam, side, Position { ..front, x: outline.left }, front, Position {
      ..front,
      x: outline.right,
    })

    lights_between(beam, side, Position { ..back, x: outline.left }, back, Position {
      ..back,
      x: outline.right,
    })

    // The face is between those two places, on the front edge and the back one.
    lights_between(beam, side, front, face, back)
  }
}
