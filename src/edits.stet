// The changes that one key or a drag makes on the plan.
import ./app { Kind }
import ./plot { Area, Bar, Lamp, Plot, Refusal }
import ./units { BeamAngle, Coordinate, Length, Percent, Point }

// New lamps are hung this far apart.
const lamp_spacing = 50

pub fn point(x: Int, y: Int) -> Point {
  Point {
    x: Coordinate.of(x) else fail Refusal.out_of_range,
    y: Coordinate.of(y) else fail Refusal.out_of_range,
  }
}

fn length(centimeters: Int) -> Length { Length.of(centimeters) else fail Refusal.out_of_range }

pub fn unused_name(noun: Str, names: [Text]) -> Text {
  var number = names.size + 1
  while names.has("{noun} {number}") { number += 1 }
  "{noun} {number}"
}

// The first bar goes over the audience, and each later one 2 m behind the last.
pub fn add_bar(edit plot: Plot) -> Size {
  name = unused_name("Bar", plot.bars.map(bar => bar.name))
  (y, height) = if plot.bars.last() is some(last) {
    (last.center.y + 200, last.height)
  } else {
    (-200, 500)
  }

  plot.add_bar(Bar { name, center: point(0, y), length: plot.stage.width, height, runs: :across })
  plot.bars.size - 1
}

// New areas go round the usual nine: three across the stage and three deep.
pub fn add_area(edit plot: Plot) -> Size {
  index = plot.areas.size
  center =
    point((index % 3 - 1) * plot.stage.width / 3, (index / 3 % 3 * 2 + 1) * plot.stage.depth / 6)
  name = unused_name("Area", plot.areas.map(area => area.name))
  plot.areas.push(Area { name, center, width: 200, depth: 150 })
  index
}

// The place nearest to the bar's middle that's clear of lamps, or the middle if the bar is full.
fn free_offset(plot: Plot, bar: Size) -> Coordinate {
  for distance in 0..=plot.bars[bar].length / 2 by lamp_spacing {
    for offset in [-distance, distance] {
      if plot.lamps.all(lamp => lamp.bar != bar or (lamp.offset - offset).abs() >= lamp_spacing) {
        return offset
      }
    }
  }

  0
}

// The lamp is at full in this scene alone, or in all of them if there's none.
pub fn add_lamp(edit plot: Plot, bar: Size, scene: Size?) -> Size {
  levels: List<Percent> =
    List.filled_by(plot.scenes.size, other => if scene is none or scene == other { 100 } else { 0 })
  plot.hang(Lamp {
    number: 0,
    kind: "Profile",
    watts: 575,
    angle: 30,
    filter: "",
    bar,
    offset: free_offset(plot, bar),
    aim: point(0, plot.stage.depth / 2),
    levels,
  })
}

// The copy hangs on the same bar, and has the same levels, so the two can share a dimmer.
pub fn copy_lamp(edit plot: Plot, index: Size) -> Size {
  lamp = plot.lamps[index]
  plot.hang(Lamp { ..lamp, offset: free_offset(plot, lamp.bar) })
}

// Moves a bar, an area or a lamp's aiming point.
pub fn nudge(edit plot: Plot, kind: Kind, index: Size, right: Int, back: Int) {
  match kind {
    :lamp => {
      lamp = plot.lamps[index]
      plot.set_lamp(index, Lamp { ..lamp, aim: point(lamp.aim.x + right, lamp.aim.y + back) })
    }
    :bar => {
      bar = plot.bars[index]
      plot.set_bar(index, Bar { ..bar, center: point(bar.center.x + right, bar.center.y + back) })
    }
    :area => {
      edit area = plot.areas[index]
      area.center = point(area.center.x + right, area.center.y + back)
    }
  }
}

// Makes a beam, a bar or an area larger by so many steps.
pub fn grow(edit plot: Plot, kind: Kind, index: Size, steps: Int) {
  match kind {
    :lamp => {
      angle = BeamAngle.of(plot.lamps[index].angle + 2 * steps) else fail Refusal.out_of_range
      plot.set_lamp(index, Lamp { ..plot.lamps[index], angle })
    }
    :bar => plot.set_bar(index, Bar {
      ..plot.bars[index],
      length: length(plot.bars[index].length + 50 * steps),
    })
    :area => {
      edit area = plot.areas[index]
      area = Area {
        ..area,
        width: length(area.width + 20 * steps),
        depth: length(area.depth + 20 * steps),
      }
    }
  }
}

pub fn remove(edit plot: Plot, kind: Kind, index: Size) {
  match kind {
    :lamp => plot.remove_lamp(index)
    :bar => plot.remove_bar(index)
    :area => _ = plot.areas.remove(index)
  }
}

// Slides a lamp along its bar. It stops at the end.
pub fn slide(edit plot: Plot, index: Size, distance: Int) {
  lamp = plot.lamps[index]
  reach = plot.bars[lamp.bar].length / 2
  plot.set_lamp(index, Lamp { ..lamp, offset: (lamp.offset + distance).clamp(-reach, reach) })
}

pub fn move_to_next_bar(edit plot: Plot, index: Size) {
  lamp = plot.lamps[index]
  bar = (lamp.bar + 1) % plot.bars.size
  if bar != lamp.bar {
    plot.set_lamp(index, Lamp { ..lamp, bar, offset: free_offset(plot, bar) })
  }
}

// The point on the floor that's behind a face at the middle of the area, as the lamp sees it.
fn aim_through_face(plot: Plot, lamp: Lamp, area: Area) -> Point {
  source = plot.position(lamp)
  drop = source.z - plot.stage.face_height
  if drop <= 0 { fail Refusal.below_faces }
  point(
    source.x + (area.center.x - source.x) * source.z / drop,
    source.y + (area.center.y - source.y) * source.z / drop,
  )
}

// Aims at the faces in the nearest area, or in the next one if the lamp is aimed at one already.
pub fn aim_at_area(edit plot: Plot, index: Size) {
  if plot.areas.is_empty() { fail Refusal.no_area }
  lamp = plot.lamps[index]
  var aims = List<Point>()
  for area in plot.areas {
    aim = aim_through_face(plot, lamp, area) catch :out_of_range { continue }
    _ = aims.push_unique(aim)
  }

  nearest = aims.find_min_by(aim => (aim.x - lamp.aim.x).pow(2) + (aim.y - lamp.aim.y).pow(2))
    else fail Refusal.out_of_range
  chosen = if aims[nearest] == lamp.aim { (nearest + 1) % aims.size } else { nearest }
  plot.set_lamp(index, Lamp { ..lamp, aim: aims[chosen] })
}
