// A slow, plain version of the light, by trigonometry. It shares no code with the program's.
import ./beam { Side }
import ./design { Design }
import ./plot { Area, Lamp, Plot }

// In degrees. Floats can't tell which side of a cone's edge a place that's this close is on.
pub const doubt = 0.0001

pub data Place { x: Int, y: Int, z: Int }

pub fn hung_at(show: Plot, lamp: Lamp) -> Place {
  bar = show.bars[lamp.bar]
  var place = Place { x: bar.center.x, y: bar.center.y, z: bar.height }
  if bar.runs is :across { place.x += lamp.offset } else { place.y += lamp.offset }
  place
}

pub fn lamps_that_are_on(design: Design, scene: Size?) -> List<Lamp> {
  var on = List<Lamp>()
  for index, lamp in design.plot.lamps {
    is_up = if scene is some(playing) { lamp.levels[playing] > 0 } else { lamp.levels.max() != 0 }
    if is_up and design.patch.plugs[index].dimmer is not none { on.push(lamp) }
  }

  on
}

pub fn lamps_with_pools(design: Design, scene: Size?) -> List<Lamp> {
  if scene is none { design.plot.lamps } else { lamps_that_are_on(design, scene) }
}

fn direction(from: Place, to: Place) -> [F64; 3] {
  (x, y, z) = (F64(to.x - from.x), F64(to.y - from.y), F64(to.z - from.z))
  length = (x * x + y * y + z * z).sqrt()
  [x / length, y / length, z / length]
}

// How far inside the lamp's cone the place is. It's negative outside.
pub fn degrees_inside(show: Plot, lamp: Lamp, place: Place) -> F64 {
  source = hung_at(show, lamp)
  axis = direction(source, Place { x: lamp.aim.x, y: lamp.aim.y, z: 0 })
  ray = direction(source, place)
  cosine = axis[0] * ray[0] + axis[1] * ray[1] + axis[2] * ray[2]
  F64(lamp.angle) / 2.0 - cosine.clamp(-1.0, 1.0).acos().to_degrees()
}

// How many of the lamps reach the place, or none if that's too close to call.
pub fn beams_at(show: Plot, lamps: [Lamp], place: Place) -> Size? {
  margins = lamps.map(lamp => degrees_inside(show, lamp, place))
  if margins.any(margin => margin.abs() < doubt) { return none }
  margins.count(margin => margin > 0.0)
}

// NOTES.md's rule for how far round a lamp has to be.
fn is_on_side(source: Place, side: Side, face: Place) -> Bool {
  aside = F64(source.x - face.x) * if side is :right { 1.0 } else { -1.0 }
  aside > 0.0
    and aside >= F64(max(face.y - source.y, source.z - face.z)) / 4.0
    and F64(source.y - face.y) <= aside / 2.0
}

// The eleven lines that cut one direction of an area into tiles, at whole centimeters.
fn grid_lines(center: Int, size: Int) -> List<Int> {
  even_size = size.round_up(2)
  List.filled_by(11, line => center - even_size / 2 + even_size * line / 10)
}

// Counts the tiles that have all four corners at least `margin` degrees inside one lamp's cone.
pub fn percent_lit(show: Plot, lamps: [Lamp], area: Area, side: Side, margin: F64) -> Int {
  (xs, ys) = (grid_lines(area.center.x, area.width), grid_lines(area.center.y, area.depth))
  var percent = 0
  for tile in 0..100 {
    faces = List.filled_by(4, corner => Place {
      x: xs[tile % 10 + corner % 2],
      y: ys[tile / 10 + corner / 2],
      z: show.stage.face_height,
    })

    is_lit = lamps.any(lamp => faces.all(face => {
      is_on_side(hung_at(show, lamp), side, face) and degrees_inside(show, lamp, face) > margin
    }))

    if is_lit { percent += 1 }
  }

  percent
}
