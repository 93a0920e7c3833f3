import random
import ./helpers { Desk, after, left, up }
import ./sample { sample }
import ./shows { random_show }
import ./typing { fill, fill_lamp }

test "an area is lit from an empty stage with keys alone" {
  var desk = after(Plot.new(), "nannln{",".repeat(14)}t")
  expect desk.shows("Area 2 100% 0%")
  desk.press("d{".".repeat(14)}t")
  expect desk.shows("Area 2 100% 100%")
  expect desk.dimmers() == [0, 0]

  // Pressing t again goes on to the other area.
  desk.press("t")
  expect not desk.shows("Area 2 100% 100%")
  desk.press("t")
  expect desk.shows("Area 2 100% 100%")
}

test "the arrows move the aim, a bar or an area, and less with Shift" {
  expect after(sample(), "{up}{left}\x1b[1;2C").app.plot().lamps[0].aim == point(-145, 325)
  expect after(sample(), "b{up}").app.plot().bars[0].center == point(0, -175)
  expect after(sample(), "a{left}").app.plot().areas[0].center == point(-225, 175)
}

test "each key changes what it says" {
  expect after(sample(), "++-").shows("575 W, 32°")
  expect after(sample(), "b+").shows("10.50 m long")
  expect after(sample(), "a-").shows("1.80 m by 1.30 m")
  expect after(sample(), "c").shows("L152 Pale Gold")
  expect after(sample(), ",,,,>").shows("At 4.95 left, 2.00 out")
  expect after(sample(), "mn").shows("Lamp 8, on Middle")
}

test "= does what + does, and Delete what x does" {
  var desk = after(sample(), "=")
  expect desk.shows("575 W, 32°")
  desk.press("2=")
  expect desk.app.plot().lamps[0].levels == [85, 100, 0]
  desk.press("1\x1b[3~")
  expect desk.app.plot().lamps == sample().lamps[1..] and desk.shows("Lamp 2,")
}

test "t puts the middle of the beam on a face, and not on the feet" {
  plot = after(sample(), "t{"-".repeat(14)}").app.plot()
  beam = plot.beam(plot.lamps[0])
  expect beam.reaches(units.Position { x: -200, y: 175, z: 160 })
  expect not beam.reaches(units.Position { x: -200, y: 175, z: 0 })
}

test "a new lamp is on in the scene that's shown" {
  expect after(sample(), "n").app.plot().lamps[7].levels == [100, 100, 100]
  expect after(sample(), "]]n").app.plot().lamps[7].levels == [0, 100, 0]
}

test "new lamps are hung clear of the others, until the bar is full" {
  var show = Plot.new()
  show.stage.width = 100
  expect after(show, "nlnnnn").app.plot().lamps.map(lamp => lamp.offset) == [0, -50, 50, 0]
}

test "a refusal says why, until the next key" {
  var desk = after(sample(), "bx")
  expect desk.shows("Take the lamps off this bar first.") and desk.app.plot() == sample()
  desk.press("l")
  expect not desk.shows("Take the lamps off")
  expect after(Plot.new(), "ln").shows("A lamp needs a bar")
  expect after(Plot.new(), "nlnt").shows("There's no area to aim at")
}

test "a key that's refused changes nothing, and is no step for undo" {
  var desk = after(sample(), "u")
  expect desk.status() == "There's nothing to undo."
  desk.press(fill_lamp([(:angle, "178")]) + "+")
  expect desk.status() == "That's as far as it goes." and desk.shows("575 W, 178°")
  desk.press("b\r" + fill(["Front", "10", "1.60"]) + "lt")
  expect desk.status() == "This lamp has to be higher than the faces to aim at them."
  desk.press("uu")
  expect desk.app.plot() == sample()
}

test "undo brings back all that was removed, and a new change ends redo" {
  var desk = after(sample(), "xxxxxxxbxxaxxx")
  expect Kind.all.all(kind => desk.app.count(kind) == 0)
  desk.press("u".repeat(12))
  expect desk.app.plot() == sample()
  desk.press("UU")
  expect desk.app.count(:lamp) == 5
  desk.press("nU")
  expect desk.shows("There's nothing to redo.")
}

test "a new lamp hangs beside the selected one, after a removal or an undo" {
  expect after(sample(), "\t\t\tx").shows("Lamp 5, on Middle")
  expect after(sample(), "\t\t\txn").shows("Lamp 4, on Middle")
  expect after(sample(), "mun").shows("Lamp 8, on Front")
}

fn selected_lamp(desk: Desk) -> Lamp? { desk.app.plot().lamps[try desk.app.selection(:lamp)] }

test "however a lamp came to be selected, a new one hangs on its bar" (seed: u64) {
  var rng = random.new(seed), desk = Desk.new(random_show(seed, 8), (30, 8))
  keys = "\txmduU"
  for _ in 0..8 {
    (before, bar) = (copy desk.app, selected_lamp(desk)?.bar)
    desk.press("n")
    expect bar is none or selected_lamp(desk)?.bar == bar
    desk.app = before
    desk.press("{Char(keys[rng.below(keys.size)])}")
  }
}

test "t aims at an area, even if another is too far away to aim at" {
  // From 1 cm above the faces, a beam through the door would come down more than 1,000 m away.
  var show = sample()
  show.set_bar(0, Bar { ..show.bars[0], height: 161 })
  expect after(show, "t").app.plot() != show
}

test "another area never stops a lamp from being aimed" (area: Area) {
  var show = sample()
  show.areas.insert(each(0, 3), area)
  aim_at_area(edit show, 0)
  expect show.lamps[0].aim != sample().lamps[0].aim
}
