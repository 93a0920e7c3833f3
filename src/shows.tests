// Makes up shows that have what the sample lacks: bars that run upstage, odd sizes, gaps in the
// lamps' numbers, lamps that are never on, and racks of mixed ratings that are too small or too
// large.
import json
import random
import ./design { Design }
import ./plot { Area, Bar, Direction, Lamp, Plot }
import ./sample { sample }
import ./units { Percent, Point, Watts }

const ratings: [Watts; 3] = [600, 1200, 2400]
const wattages: [Watts; 4] = [300, 575, 650, 2000]
const levels: [Percent; 4] = [0, 0, 40, 100]

fn point_on_stage(edit rng: random.Rng) -> Point {
  Point { x: rng.below(601) - 300, y: rng.below(501) - 50 }
}

fn random_bar(edit rng: random.Rng, name: Str) -> Bar {
  Bar {
    name,
    center: Point { x: rng.below(601) - 300, y: rng.below(501) - 300 },
    length: 400 + rng.below(600),
    height: 300 + rng.below(300),
    runs: Direction.all[rng.below(2)],
  }
}

fn random_lamp(edit rng: random.Rng, show: Plot) -> Lamp {
  bar = rng.below(show.bars.size)
  reach = show.bars[bar].length / 2
  Lamp {
    number: 0,
    kind: ["Profile", "PAR"][rng.below(2)],
    watts: wattages[rng.below(wattages.size)],
    angle: 10 + rng.below(60),
    filter: ["", "L103", "L119", "R80"][rng.below(4)],
    bar,
    offset: rng.below(2 * reach + 1) - reach,
    aim: point_on_stage(edit rng),
    levels: List.filled_by(show.scenes.size, _ => levels[rng.below(levels.size)]),
  }
}

pub fn random_show(seed: u64, most_lamps: Size) -> Plot {
  var rng = random.new(seed), show = Plot.new()
  show.stage.face_height = 90 + rng.below(110)
  show.stage.dimmers = List.filled_by(rng.below(most_lamps), _ => ratings[rng.below(ratings.size)])
  for scene in 0..rng.below(4) { show.copy_scene(scene, "Scene {scene + 2}") }
  for bar in 0..=rng.below(3) { show.add_bar(random_bar(edit rng, "Bar {bar + 1}")) }
  for name in ["Sofa", "Desk"].first_items(rng.below(3)) {
    center = point_on_stage(edit rng)
    show.areas.push(Area { name, center, width: 1 + rng.below(300), depth: 1 + rng.below(300) })
  }

  for _ in 0..=rng.below(most_lamps + 1) {
    _ = show.hang(random_lamp(edit rng, show)) catch _ { panic("the lamp is on its bar") }
  }

  show.remove_lamp(rng.below(show.lamps.size))
  show
}

// Changes something that the dimmers can notice. A pin may be to a dimmer that isn't there.
fn disturb(edit rng: random.Rng, edit show: Plot) {
  other = random_lamp(edit rng, show)
  if show.lamps.is_empty() or rng.below(6) == 0 {
    _ = show.hang(other)
    return
  }

  (index, rack_size) = (rng.below(show.lamps.size), show.stage.dimmers.size)
  lamp = copy show.lamps[index]
  match rng.below(9) {
    0 => show.remove_lamp(index)
    1 | 2 => show.set_pin(lamp.number, rng.below(rack_size + 1))
    3 => show.set_lamp(index, Lamp { ..lamp, levels: other.levels })
    4 => show.stage.dimmers.insert(rng.below(rack_size + 1), ratings[rng.below(ratings.size)])
    5 => _ = show.stage.dimmers.pop()
    else => show.set_lamp(index, Lamp { ..lamp, watts: other.watts })
  }
}

// A show that's been held, once or twice, and then changed.
pub fn held_show(seed: u64, most_lamps: Size) -> Plot {
  var rng = random.new(~seed), show = random_show(seed, most_lamps)

  // With one scene, many lamps have the same levels, and compete for a dimmer's watts.
  scene_count = 1 + rng.below(2)
  {
    while show.scenes.size > scene_count { show.remove_scene(0) }
    for _ in 0..=rng.below(2) {
      show = Design.new(show).held_plot()
      for _ in 0..rng.below(most_lamps) { disturb(edit rng, edit show) }
    }
  } catch _ {
    panic("the changes keep the plot's rules")
  }

  show
}

// The sample, with this rack and these lamps in place of its own, and just its last few scenes.
pub fn sample_with(dimmers: [Watts], lamps: [Lamp], scene_count: Size = 3) -> Plot {
  var show = sample()
  show.stage.dimmers = dimmers
  while not show.lamps.is_empty() { show.remove_lamp(0) }
  {
    while show.scenes.size > scene_count { show.remove_scene(0) }
    for lamp in lamps { _ = show.hang(lamp) }
  } catch _ {
    panic("the changes keep the plot's rules")
  }

  show
}

// Copies of the sample's first lamp, 50 cm apart along the front bar.
pub fn row_of(count: Size) -> Plot {
  lamps = List.filled_by(count, index => Lamp { ..sample().lamps[0], offset: 50 * index - 450 })
  sample_with(List<Watts>.filled(12, 2400), lamps)
}

// A lamp for each of these loads, which has the same level in every scene.
pub fn rig_of(dimmers: [Watts], scene_count: Size, loads: [(Watts, Percent)]) -> Plot {
  lamps = loads.map(((watts, level)) => Lamp {
    ..sample().lamps[0],
    watts,
    levels: List.filled(scene_count, level),
  })

  sample_with(dimmers, lamps, scene_count)
}

// A show in which each lamp needs a dimmer of its own.
pub fn show_with_faders(count: Size) -> Plot {
  lamps = List.filled_by(count, index => Lamp { ..sample().lamps[0], levels: [index + 1, 100, 0] })
  sample_with(List<Watts>.filled(count, 600), lamps)
}

// The file of a held show, from before removed lamps had names. Those were left in the record.
pub fn older_save(unheld: Plot, record: Map<Size, Size>) -> Text {
  held = `"held":{"record":` + json.encode(record) + `,"pins":[]},`
  unheld.to_json().replace(`"scenes"`, held + `"scenes"`)
}

// Such a file for the sample, which was held and then had lamp 5 removed.
pub fn older_sample() -> Text {
  var show = sample()
  show.remove_lamp(4)
  older_save(show, Map.of_pairs([(1, 2), (2, 2), (3, 3), (4, 3), (5, 0), (6, 1)]))
}

// A show whose lamps have numbers of up to three digits, and are often aimed at one spot, straight
// down, at an area's name or at the plan's edge. The only digits in the areas' names are zeros.
pub fn crowded_show(seed: u64) -> Plot {
  var rng = random.new(seed), show = random_show(seed, 6)
  for edit area in show.areas { area.name = ["Area 0", "00 00 00", "A+ B+ C+"][rng.below(3)] }
  for _ in 0..130 {
    var lamp = random_lamp(edit rng, show)
    (below, earlier) = (show.position(lamp), show.lamps.last()?.aim else lamp.aim)
    lamp.aim = match rng.below(8) {
      0 => earlier
      1 => Point { x: earlier.x + rng.below(41) - 20, y: earlier.y + rng.below(41) - 20 }
      2 => Point { x: below.x + rng.below(101) - 50, y: below.y }
      3 => Point { x: 900, y: lamp.aim.y }
      4 if show.areas.first() is some(area) => Point {
        x: area.outline().left + rng.below(200),
        y: area.outline().back,
      }
      else => lamp.aim
    }

    _ = show.hang(lamp) catch _ { panic("the lamp is on its bar") }
  }

  count = 1 + rng.below(30)
  while show.lamps.size > count { show.remove_lamp(rng.below(show.lamps.size)) }
  show
}
