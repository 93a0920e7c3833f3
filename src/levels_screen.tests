import ./design { Design }
import ./helpers { Desk, after, down, right }
import ./plot { Plot }
import ./sample { sample }
import ./shows { rig_of }
import ./typing { fill, fill_lamp }
import ./units { Percent, Watts }

test "the table has each lamp's dimmer and levels" {
  desk = after(sample(), "2")
  expect desk.shows("1 Profile L103 3 [80] 100 off") and desk.shows("7 PAR L119 none! off off 100")
}

test "levels are set by keys, and stop at off and full" {
  expect after(sample(), "2{down}--{right}+{right}-").app.plot().lamps[1].levels == [70, 100, 0]
  expect after(sample(), "2o{right}\r" + fill(["33"]) + "{right}f").app.plot().lamps[0].levels
    == [0, 33, 100]
  expect after(sample(), "2\r" + fill(["101"])).shows("Level needs a whole number from 0 to 100")
}

test "on a rig of 72 lamps, each key of a fade is a step, and the dimmers are a fresh search's" {
  stock: [Watts; 7] = [300, 500, 575, 650, 750, 1000, 1200]
  levels: [Percent; 4] = [100, 80, 60, 40]
  rack = List<Watts>.filled(12, 2400) + List<Watts>.filled(12, 1200)
  var desk = Desk.new(rig_of(rack, 2, List.filled_by(72, at => (stock[at % 7], levels[at % 4]))))
  desk.press(each("2", "2h"))
  var typed = copy desk.app.plot()
  typed.set_level(0, 0, 0)
  desk.press("-".repeat(20))
  expect desk.shows("[off] 100") and desk.app.plot() == typed
  expect desk.app.design.patch == Design.new(typed).patch
  desk.press("u")
  expect desk.shows("[5] 100")
}

test "a lamp that's turned off everywhere gives up its dimmer" {
  desk = after(sample(), "2{down.repeat(5)}{right}o")
  expect desk.shows("6 PAR L158 unused") and not desk.shows("none!")
}

test "scenes are added, named and removed" {
  var desk = after(sample(), "2nr" + fill(["Noon"]))
  expect desk.app.plot().scenes == ["Morning", "Noon", "Sunset", "Midnight"]
  desk.press("xxxx")
  expect desk.app.plot().scenes == ["Morning"] and desk.shows("A show needs at least one scene.")
}

test "the table turns to the page with the current scene" {
  desk = after(sample(), "2{"n".repeat(each(1..12))}-")
  expect desk.shows("[75]")
  expect after(Plot.new(), "2nf{down}\ru").shows("Scene 1 of 1")
}

test "a later page has its own scenes' names over its levels" {
  desk = after(sample(), "2nnn{right}")
  expect desk.shows("Lamp Dimmer Sunset Midnight 1 Profile L103 3 [100] off")
}

test "while the rig is held, the pins have a column of their own" {
  var desk = after(sample(), "h" + fill_lamp([(:pin, "3")]) + "2")
  expect desk.shows("Lamp Dimmer Pin Morning Sunset Midnight 1 Profile L103 3 3 [80] 100 off")
  expect desk.shows("2 Profile L117 3 80 100 off")
  desk.press("nnn{right}")
  expect desk.shows("Lamp Dimmer Pin Sunset Midnight 1 Profile L103 3 3 [100] off")
}

// Lamp 7 has no dimmer, and each of these scenes adds to the advice for it.
fn with_more_scenes(count: Size) -> Plot {
  var show = sample()
  for _ in 0..count { show.copy_scene(2, "Later that night") }
  show
}

test "in a long show, the advice doesn't push the levels off the screen" {
  expect after(with_more_scenes(60), "2{down.repeat(6)}").shows("7 PAR L119 none! [off]")
}

test "the current level, the advice and the keys are in sight" (scenes: u8, more_rows: u8) {
  var desk = Desk.new(with_more_scenes(scenes), (each(60, 80, 120), 16 + more_rows % 32))
  desk.press("2{down.repeat(6)}")
  expect desk.shows("7 PAR L119 none! [off]") and desk.shows("Lamp 7 has no dimmer.")
  expect desk.shows("match") and desk.shows("quit")
}
