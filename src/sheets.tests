import random
import ./beam { Side }
import ./helpers { after }
import ./light_model { doubt, lamps_that_are_on, percent_lit }
import ./plot { Area, Plot }
import ./printout
import ./sample { sample }
import ./units { Point }

fn rows(part: Table) -> List<Text> { part.rows.map(row => row.join("|")) }

test "the dimmer sheet has each load and level, and names the lamp that's left out" {
  sheet = dimmer_sheet(Design.new(sample()))
  expect rows(sheet.tables[0])
    == ["1|2400 W|650 W|5", "2|2400 W|1000 W|6", "3|1200 W|1150 W|1, 2", "4|1200 W|1150 W|3, 4"]
  expect rows(sheet.tables[1]) == ["Morning|70|0|80|80", "Sunset|70|90|100|40", "Midnight|0|0|0|60"]
  expect sheet.warnings.size == 1 and sheet.warnings[0].starts_with("Lamp 7 has no dimmer.")
}

test "spare dimmers and unused lamps are listed" {
  var plot = sample()
  for _ in 0..5 { plot.remove_lamp(0) }
  plot.set_level(0, 1, 0)
  sheet = dimmer_sheet(Design.new(plot))
  expect rows(sheet.tables[0])[1..3] == ["2|2400 W|0 W|spare", "3|1200 W|1000 W|7"]
  expect sheet.tables[1].headings == ["Scene", "3"]
  expect sheet.warnings == ["Lamp 6 is off in every scene, so it has no dimmer."]
}

test "filters are counted by color and by the lamp that they're cut for" {
  var plot = sample()
  plot.set_lamp(4, Lamp { ..plot.lamps[4], filter: "L103" })
  plot.set_lamp(5, Lamp { ..plot.lamps[5], filter: "" })
  plot.set_lamp(6, Lamp { ..plot.lamps[6], filter: "R80" })
  expect rows(filter_list(Design.new(plot)).tables[0]) == [
    "Open white|-|PAR 1000 W|6",
    "L103 Straw|1|Fresnel 650 W|5",
    "L103 Straw|2|Profile 575 W|1, 3",
    "L117 Steel Blue|2|Profile 575 W|2, 4",
    "R80|1|PAR 1000 W|7",
  ]
}

test "the hanging plan goes along each bar, and warns of dark areas and crowded lamps" {
  var plot = sample()
  plot.set_lamp(4, Lamp { ..plot.lamps[4], offset: -350 })
  sheet = hanging_plan(Design.new(plot))
  expect sheet.tables[1].caption == "Middle: 8.00 m long, 5.50 m high, middle at center, 0.25 up"
  expect rows(sheet.tables[1]) == [
    "6|3.75 left|PAR 1000 W|24°|L158|2|2.75 left, 5.00 up",
    "5|3.50 left|Fresnel 650 W|36°|L152|1|1.25 right, 5.75 up",
    "7|3.75 right|PAR 1000 W|24°|L119|NONE|2.50 right, 4.50 up",
  ]
  expect sheet.warnings == [
    "With all lamps on, Door is 100% lit from the left and 10% from the right.",
    "Lamps 6 and 5 are only 0.25 m apart.",
  ]
}

test "lamps are crowded at 29 cm, and not at 30" {
  var plot = sample()
  plot.areas.clear()
  gap = each(0, 29, 30)
  plot.set_lamp(1, Lamp { ..plot.lamps[1], offset: plot.lamps[3].offset - gap })
  expect hanging_plan(Design.new(plot)).warnings.is_empty() == (gap == 30)
}

test "an area gets a warning whichever side it lacks" {
  (removed, left, right) = each((0, 0, 100), (1, 100, 0))
  var plot = sample()
  plot.areas.truncate(1)
  for _ in 0..5 { plot.remove_lamp(2) }
  plot.remove_lamp(removed)
  expect hanging_plan(Design.new(plot)).warnings
    == ["With all lamps on, Sofa is {left}% lit from the left and {right}% from the right."]
}

test "each sheet has a screen" {
  expect after(sample(), "3").shows("1 4.50 left Profile 575 W 30° L103 3 1.25 left, 3.00 up")
  expect after(sample(), "4").shows("L103 Straw 2 Profile 575 W 1, 3")
  expect after(sample(), "5").shows("3 1200 W 1150 W 1, 2")
}

test "an area whose lamps can never come on isn't passed as lit" {
  var plot = sample()
  plot.areas = [plot.areas[1]]
  if each(true, false) {
    plot.stage.dimmers = [1200]
  } else {
    for lamp in 2..7 {
      plot.set_lamp(lamp, Lamp { ..plot.lamps[lamp], levels: [0, 0, 0] })
    }
  }

  expect hanging_plan(Design.new(plot)).warnings
    == ["With all lamps on, Desk is 0% lit from the left and 0% from the right."]
  expect after(plot, "").shows("Desk 0% 0%")
}

// The sofa has light from the left in the morning, and from the right at sunset.
fn sofa_lit_by_turns() -> Plot {
  var plot = sample()
  plot.stage.dimmers = List.filled(6, 2400)
  plot.set_lamp(0, Lamp { ..plot.lamps[0], levels: [80, 0, 0] })
  plot.set_lamp(1, Lamp { ..plot.lamps[1], levels: [0, 100, 0] })
  plot
}

const sofa_warning = "No scene lights Sofa fully from both sides."
const door_warning = "With all lamps on, Door is 100% lit from the left and 10% from the right."

test "an area that no one scene lights gets a warning, on screen and on paper" {
  plot = sofa_lit_by_turns()
  (keys, figures) = each(("", "100% 100%"), ("]", "100% 0%"), ("]]", "3% 100%"), ("[", "0% 0%"))
  expect after(plot, keys).shows("Sofa {figures}")
  expect hanging_plan(Design.new(plot)).warnings == [sofa_warning, door_warning]
  expect after(plot, "3").shows(sofa_warning)
  expect printout.page(Design.new(plot)).contains(sofa_warning)
}

test "both kinds of warning come in the areas' order" {
  var plot = sofa_lit_by_turns()
  plot.areas.reverse()
  expect hanging_plan(Design.new(plot)).warnings == [door_warning, sofa_warning]
}

test "one scene that lights an area is enough, at any level" {
  var plot = sofa_lit_by_turns()
  plot.set_level(1, 0, 1)
  expect hanging_plan(Design.new(each(plot, sample()))).warnings == [door_warning]
}

// The sample, with a second lamp beside each of the first five, and any beams, levels and rack.
fn relit_sample(seed: u64) -> Plot {
  var rng = random.new(seed), plot = sample()
  plot.stage.dimmers = List.filled(rng.below(10), 2400)
  for lamp in sample().lamps[..5] {
    aim = Point { ..lamp.aim, x: lamp.aim.x + rng.below(201) - 100 }
    _ = plot.hang(Lamp { ..lamp, aim, angle: 20 + rng.below(40) }) catch _ {
      panic("it's on its bar")
    }
  }

  for lamp in 0..plot.lamps.size {
    for scene in 0..plot.scenes.size {
      plot.set_level(lamp, scene, if rng.below(3) == 0 { 1 } else { 0 })
    }
  }

  plot
}

fn is_lit_by_model(design: Design, area: Area, scene: Size?, margin: F64) -> Bool {
  lamps = lamps_that_are_on(design, scene)
  Side.all.all(side => percent_lit(design.plot, lamps, area, side, margin) == 100)
}

test "an area has one warning, unless some one scene lights it from both sides" (seed: u64) {
  design = Design.new(relit_sample(seed))
  warnings = hanging_plan(design).warnings
  scenes = indexes(design.plot.scenes.size)
  for area in design.plot.areas {
    about_it = warnings.filter(warning => warning.contains(area.name))
    if about_it.is_empty() {
      expect scenes.any(scene => is_lit_by_model(design, area, scene, -doubt))
      continue
    }

    expect about_it.size == 1
      and not scenes.any(scene => is_lit_by_model(design, area, scene, doubt))
    if about_it[0] == "No scene lights {area.name} fully from both sides." {
      expect is_lit_by_model(design, area, none, -doubt)
    } else {
      expect about_it[0].starts_with("With all lamps on")
      expect not is_lit_by_model(design, area, none, doubt)
    }
  }
}
