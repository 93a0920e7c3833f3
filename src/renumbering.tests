// These tests renumber the sample. Its bar Front reads 1, 3, 2, 4, and Middle reads 6, 5, 7.
import ./app { App, Screen }
import ./design { Design }
import ./helpers { Desk, after, right }
import ./paper { Paper }
import ./plot { Bar, Lamp }
import ./sample { sample }
import ./screens { tab_for }
import ./shows { held_show, random_show }
import ./typing { fill }
import ./units { Point }

// Presses `r` on the hanging plan, and checks that the lamps with these numbers become 1, 2, 3...
fn Desk.check_renumbering(edit self, numbers: List<Size>, notice: Str) {
  before = Map.of(@app.plot().lamps, lamp => (lamp.number, lamp))
  @press("3r")
  expect @status() == notice
  expect @app.plot().lamps
    == List.filled_by(numbers.size, at => Lamp { ..before[numbers[at]], number: at + 1 })
}

fn App.selected_lamp(self) -> Lamp? { Lamp { ..@plot().lamps[try @selection(:lamp)], number: 0 } }

test "r numbers the lamps along the bars, on every sheet" {
  var desk = Desk.new(sample())
  desk.check_renumbering([1, 3, 2, 4, 6, 5, 7], "Renumbered 4 lamps.")
  paper = Paper.new(desk.app.plot())
  expect paper.hanging.tables.map(part => part.rows.map(row => row[0]).join(" "))
    == ["1 2 3 4", "5 6 7"]
  expect paper.filters.tables[0].rows.map(row => "{row[0].first_bytes(4)}: {row[3]}")
    == ["L103: 1, 2", "L117: 3, 4", "L119: 7", "L152: 6", "L158: 5"]
  expect paper.dimmers.tables[0].rows.map(row => "{row[2]}: {row[3]}")
    == ["1000 W: 5", "650 W: 6", "1150 W: 1, 3", "1150 W: 2, 4"]
  advice = "Lamp 7 has no dimmer. It could share lamp 5's,"
  expect paper.dimmers.warnings[0].starts_with(advice)

  for (key, sheet) in [("3", paper.hanging), ("4", paper.filters), ("5", paper.dimmers)] {
    desk.press(key)
    expect sheet.tables.all(part => part.rows.all(row => desk.shows(row.join(" "))))
  }

  expect desk.shows(advice)
}

test "renumbering twice is one step for undo" {
  var desk = after(sample(), "3r")
  renumbered = copy desk.app.plot()
  desk.check_renumbering([1, 2, 3, 4, 5, 6, 7], "Nothing to renumber.")
  desk.press("u")
  expect desk.app.plot() == sample() and desk.app.past.is_empty()
  desk.press("U")
  expect desk.app.plot() == renumbered
}

test "with nothing to renumber, redo is left as it was" {
  var desk = after(sample(), "3r")
  desk.on_lamp(7, "1xu3rU")
  expect desk.app.plot().lamps.map(lamp => lamp.number) == [1, 2, 3, 4, 5, 6]
}

test "the selected lamp is shown with its new number" {
  var desk = after(sample(), "\t3r1")
  for text in ["Lamp 3, on Front", "L117", "At 1.00 right", "Aim 3.25 left, 3.00 up"] {
    expect desk.shows(text)
  }

  desk.press("2")
  expect desk.shows("3 Profile L117 3 [80] 100 off")
  desk.press("r" + fill(["Dawn"]))
  expect desk.app.plot().scenes[0] == "Dawn"
}

test "the same lamp stays selected through renumbering, undo and redo" (seed: u64, steps: u8) {
  var desk = Desk.new(each(random_show(seed, 12), held_show(seed, 12)), (40, 10))
  desk.app.select_next(steps)
  desk.press(each("l", "b"))
  (kind, lamp) = (desk.app.kind, desk.app.selected_lamp())
  for keys in ["23r", "2u", "U"] {
    desk.press(keys)
    expect desk.app.kind == kind and desk.app.selected_lamp() == lamp
  }
}

test "the same lamp stays selected when a renumbering is undone and redone among other changes" {
  var desk = after(sample(), "\tc3r1+")
  for (key, number) in [("u", 3), ("u", 2), ("u", 2), ("U", 2), ("U", 3), ("U", 3)] {
    desk.press(key)
    expect desk.shows("Lamp {number}, on Front") and desk.shows("At 1.00 right")
  }
}

test "r only renumbers on the hanging plan, which lists it, and not under a dialog" {
  desk = after(sample(), "{each("1", "2", "4", "5", "3?", "3s")}r")
  expect desk.app.plot() == sample() and desk.app.notice.is_empty()
  for screen in Screen.all {
    expect after(sample(), "{tab_for(screen).0}").shows("r\u{a0}renumber") == (screen is :hanging)
  }
}

test "renumbering closes gaps, and includes a lamp that's never on" {
  var desk = after(sample(), "x")
  desk.on_lamp(6, "2{right}o")
  desk.check_renumbering([3, 2, 4, 6, 5, 7], "Renumbered 4 lamps.")
  expect desk.app.plot().lamps[3].levels == [0, 0, 0]
  desk.press("1n")
  expect desk.shows("Lamp 7,")
}

test "a bar that runs upstage counts from its front, and lamps at one place keep their order" {
  var show = sample()
  show.set_bar(1, Bar { ..show.bars[1], runs: :upstage })
  show.set_lamp(5, Lamp { ..show.lamps[5], offset: 200 })
  show.set_lamp(6, Lamp { ..show.lamps[6], offset: -300 })
  var desk = Desk.new(show)
  desk.check_renumbering([1, 3, 2, 4, 5, 7, 6], "Renumbered 4 lamps.")
  expect desk.shows("Lamps 5 and 6 are only 0.00 m apart.")
}

test "the bars count in the sheet's order, wherever they hang" {
  var show = sample()
  show.set_bar(1, Bar { ..show.bars[1], center: Point { x: 0, y: -400 } })
  var desk = after(show, "m")
  expect desk.shows("Lamp 1, on Middle")
  desk.check_renumbering([3, 2, 4, 6, 5, 1, 7], "Renumbered 4 lamps.")
}

test "the notice counts one lamp, or none" {
  var desk = after(sample(), "3r")
  desk.on_lamp(6, "1x")
  desk.check_renumbering([1, 2, 3, 4, 5, 7], "Renumbered 1 lamp.")
  desk.press("1xxxxxx")
  desk.check_renumbering([], "Nothing to renumber.")
}

test "a renumbered show is shared out as if its lamps had been hung in that order" (seed: u64) {
  show = random_show(seed, 24)
  var rehung = show, app = App.new(show)
  for _ in show.lamps { rehung.remove_lamp(0) }
  for lamp in show.lamps.sorted_by(lamp => (lamp.bar, lamp.offset, lamp.number)) {
    _ = rehung.hang(lamp)
  }

  app.renumber()
  expect app.plot() == rehung and app.design.patch == Design.new(rehung).patch
}
