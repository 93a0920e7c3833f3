// These tests work the keys on the sample, just after `h`. Dimmer 1 has lamp 5, dimmer 2 has lamp
// 6, dimmer 3 has lamps 1 and 2, dimmer 4 has lamps 3 and 4, and lamp 7 has none.
import ./helpers { Desk, left, right }
import ./paper { Paper }
import ./plot { Lamp, Plot }
import ./sample { sample }
import ./shows { older_sample }
import ./typing { fill, fill_lamp, fill_stage }

const fresnel = "Fresnel L152, Middle, 3.00 left (removed)"
const one_more = "Releasing the rig would power 1 more lamp."

// The screen is tall enough for the warnings, the list and the start of the next table.
fn held_sample() -> Desk {
  var desk = Desk.new(sample(), (80, 30))
  desk.press("h")
  desk
}

fn Desk.set_rack(edit self, dimmers: Str) { @press(fill_stage([(:dimmers, dimmers)])) }

fn Desk.set_watts(edit self, lamp: Size, watts: Int) {
  @on_lamp(lamp, "1" + fill_lamp([(:watts, "{watts}")]))
}

fn Desk.set_pin(edit self, lamp: Size, pin: Str) { @on_lamp(lamp, "1" + fill_lamp([(:pin, pin)])) }

fn Desk.set_level(edit self, lamp: Size, scene: Size, level: Int) {
  @on_lamp(lamp, "2{left}{left}{right.repeat(scene)}\r" + fill(["{level}"]))
}

// Checks the whole list, and any line about releasing, on paper and on the screen.
fn Desk.check_list(edit self, rows: List<Text>, releasing: Str = "") {
  sheet = Paper.new(@app.plot()).dimmers
  nothing = if rows.is_empty() { "Nothing to replug." } else { "" }
  notes = "{releasing} {nothing}"
  expect (sheet.list?.rows else []).map(row => row.join(" ")) == rows
  expect sheet.notes.join(" ") == notes.trim()

  @press("5")
  list = if rows.is_empty() { "" } else { "To replug, with the power off Lamp From To" }
  expect @reads("{sheet.warnings.join(" ")} {notes} {list} {rows.join(" ")} Dimmer Rating")
  expect @shows("Releasing") == not releasing.is_empty()
  expect @status() == if rows.is_empty() { "Held" } else { "Held, {rows.size} to replug" }
}

// Like `shows`, for text that goes over several lines of a sheet.
fn Desk.reads(self, text: Str) -> Bool {
  unframed = @screen.char_list().map(char => if char < '─' { "{char}" } else { " " }).join("")
  unframed.words().list().join(" ").contains(text.words().list().join(" "))
}

test "a larger rack moves no lamp until the rig is released, which can be undone" {
  var desk = held_sample()
  desk.check_list([])
  desk.set_rack("6x2400")
  desk.check_list(["7 none 5"])
  desk.press("{each(1..=5)}")
  expect desk.status() == "Held, 1 to replug"
  desk.press("H5")
  expect desk.dimmers() == [0, 0, 1, 1, 2, 3, 4]
  expect not desk.shows("replug")
  desk.press("u")
  desk.check_list(["7 none 5"])
}

test "a lamp takes the smallest empty dimmer, and goes home when its levels match again" {
  var desk = held_sample()
  desk.set_rack("2x2400, 2x1200, 1x2400, 1x1200")
  desk.check_list(["7 none 6"])
  desk.press("h")
  desk.set_level(1, 0, 75)
  desk.check_list(["2 3 5"])
  desk.set_level(2, 0, 75)
  desk.check_list([])
}

test "a lamp leaves a dimmer that's overloaded or gone" {
  var desk = held_sample()
  desk.set_watts(2, 625)
  desk.check_list([])
  desk.set_watts(2, 626)
  desk.check_list(["2 3 none"], one_more)
  desk.set_watts(2, 575)
  desk.set_rack("2x2400")
  desk.check_list(
    ["1 3 none", "2 3 none", "3 4 none", "4 4 none"],
    "Releasing the rig would power 2 more lamps.",
  )
}

test "a removed lamp is listed, and keeps its number until the next hold" {
  var desk = held_sample()
  desk.on_lamp(5, "x")
  desk.check_list(["{fresnel} 1 none", "7 none 1"])
  desk.press("1n")
  expect desk.shows("Lamp 8,") and desk.shows("No dimmer!")
  desk.check_list(["{fresnel} 1 none", "7 none 1"])
  desk.press("h1n")
  expect desk.shows("Lamp 5,")
  desk.check_list([], one_more)
}

test "a removed lamp that was never cabled isn't listed, and its number is free" {
  var desk = held_sample()
  desk.on_lamp(7, "x")
  desk.check_list([])
  desk.press("1n")
  expect desk.shows("Lamp 7,")
}

test "a lamp that's turned off lends its dimmer, and the advice still works" {
  var desk = held_sample()
  desk.set_level(6, 1, 0)
  desk.check_list(["6 2 none", "7 none 2"])
  desk.set_level(6, 1, 90)
  desk.check_list([])
  desk.on_lamp(7, "2m")
  desk.check_list(["7 none 2"])
}

test "a dimmer keeps as many of its lamps as it can, and then the lowest" {
  var desk = held_sample()
  desk.on_lamp(5, "dd")
  desk.check_list(["8 none 1", "9 none 1"])
  desk.press("h")
  desk.set_watts(5, 2000)
  desk.check_list(["5 1 none"])
  expect desk.shows("1 2400 W 1300 W 8, 9")
  desk.set_watts(5, 1750)
  desk.check_list(["9 1 none"])
  expect desk.shows("1 2400 W 2400 W 5, 8")
}

test "a pin has to be a dimmer in the rack" {
  var desk = held_sample()
  desk.set_pin(7, each("0", "5", "x", "-1", "1.5", "1 2", "99999999999999999999"))
  expect desk.shows("Pinned to dimmer needs") and desk.app.past.size == 1
  desk.press(fill(["4"]))
  expect desk.app.form is none and desk.app.plot().pin(7) == 3
}

test "a pin comes before the record, and a lower lamp's before a higher one's" {
  var desk = held_sample()
  desk.set_pin(7, "1")
  desk.check_list(["5 1 none", "7 none 1"])
  desk.set_pin(6, "1")
  desk.check_list(["5 1 2", "6 2 1"])
  expect desk.shows("Lamp 7 has no dimmer.")
  expect desk.shows("Lamp 7 is pinned to dimmer 1, which can't take it.")
  desk.set_pin(6, "")
  desk.check_list(["5 1 none", "7 none 1"])
  expect not desk.shows("is pinned")
}

test "lamps whose levels come to match stay apart until one is pinned" {
  var desk = held_sample()
  for scene in [0, 1] { desk.set_level(6, scene, 70) }
  desk.check_list([], one_more)
  expect desk.shows("Lamp 7 has no dimmer.")
  desk.set_pin(6, "1")
  desk.check_list(["6 2 1", "7 none 2"])
  expect desk.shows("1 2400 W 1650 W 5, 6")
}

test "a pin lasts through h, isn't copied, and goes with H" {
  var desk = held_sample()
  desk.set_pin(7, "1")
  desk.press("h")
  desk.check_list([])
  desk.press("1\r\r")
  expect desk.shows("Pinned to dimmer 1") and desk.app.past.size == 3
  desk.press(each("d", "H\r", "Hh"))
  expect not desk.shows("Pinned")
}

test "a pin outlasts its dimmer, and has to be mended in the form" {
  var desk = held_sample()
  desk.set_pin(5, "4")
  desk.set_rack("2x2400, 1x1200")
  desk.check_list(["3 4 none", "4 4 none"], one_more)
  expect desk.shows("Lamp 5 is pinned to dimmer 4, which can't take it.")
  desk.press("1\r\r")
  expect desk.shows("Pinned to dimmer needs")
}

test "a renumbered lamp keeps its dimmer and its pin" {
  var desk = held_sample()
  desk.set_pin(5, "1")
  desk.press("3r1")
  expect desk.shows("Lamp 6,") and desk.shows("Pinned to dimmer 1")
  desk.check_list([])
  expect desk.reads("1 2400 W 650 W 6 2 2400 W 1000 W 5 3 1200 W 1150 W 1, 3 4 1200 W 1150 W 2, 4")
  desk.on_lamp(5, "1")
  expect not desk.shows("Pinned")
}

test "a removed lamp stays on the list when renumbering gives its number to another" {
  var desk = held_sample()
  desk.on_lamp(5, "x3r")
  expect desk.shows("Renumbered 4 lamps.")
  desk.check_list(["{fresnel} 1 none", "6 none 1"])
  desk.press("3ru")
  desk.check_list(["{fresnel} 1 none", "7 none 1"])
  desk.press("U1nn")
  expect desk.app.plot().lamps.map(lamp => lamp.number) == [1, 2, 3, 4, 5, 6, 7, 8]
}

test "a dimmer that two lamps are pinned to goes by their new numbers, and the list says so" {
  var desk = held_sample()
  for lamp in [5, 6] { desk.set_pin(lamp, "1") }
  desk.check_list([])
  desk.press("3r")
  desk.check_list(["5 2 1", "6 1 2"])
  expect desk.shows("Lamp 6 is pinned to dimmer 1, which can't take it.")
}

test "after two renumberings, the removed lamps aren't listed under numbers that others had" {
  var desk = Desk.new(sample(), (80, 30))
  desk.on_lamp(7, "2mh")
  desk.on_lamp(1, "1x3r")
  expect desk.app.plot().lamps[3].filter == "L158"
  desk.on_lamp(4, "1x3r")
  desk.check_list([
    "PAR L158, Middle, 3.75 left (removed) 2 none",
    "Profile L103, Front, 4.50 left (removed) 3 none",
  ])

  desk.press("1nn")
  expect desk.app.plot().lamps.map(lamp => lamp.number) == [1, 2, 3, 4, 5, 6, 7]
}

test "a removed lamp is listed as it was then, with no filter if it had none" {
  var desk = held_sample()
  desk.on_lamp(5, fill_lamp([(:filter, "")]) + "x")
  rows: List<Text> = ["Fresnel, Middle, 3.00 left (removed) 1 none", "7 none 1"]
  desk.check_list(rows)
  desk.press("1b\r" + fill(["Second"]))
  expect desk.app.plot().bars[1].name == "Second"
  desk.check_list(rows)
  desk.press("1ln")
  expect desk.shows("Lamp 8,")
}

test "a removed lamp's place is given on a bar that runs upstage, and at a bar's middle" {
  var desk = held_sample()
  desk.press("b\t\r" + fill(["Middle", "8", "5.5", "upstage"]))
  desk.on_lamp(5, fill_lamp([(:offset, "0")]) + "xx")
  desk.check_list([
    "Fresnel L152, Middle, 0.00 (removed) 1 none",
    "PAR L158, Middle, 3.75 down (removed) 2 none",
    "7 none 1",
  ])

  desk.press("uu")
  desk.check_list([])
}

test "removed lamps on one dimmer are in alphabetical order, whatever their capitals and accents" {
  var show = sample()
  show.hold(Map.of_pairs([(1, 1), (2, 1), (3, 1), (4, 1), (5, 0)]))
  for kind in ["PC", "Par", "flood", "Écran", "Zoom"] {
    show.set_lamp(0, Lamp { ..show.lamps[0], kind })
    show.remove_lamp(0)
  }

  rows = Paper.new(show).dimmers.list?.rows else []
  expect rows[..5].map(row => row[0].cut(' ').0) == ["Zoom", "Écran", "flood", "Par", "PC"]
}

test "a lamp that an earlier version removed is unknown, and keeps its number from new lamps" {
  var desk = Desk.new(Plot.from_json(older_sample()), (80, 30))
  desk.check_list(["Unknown lamp (removed) 1 none", "7 none 1"])
  desk.press("1n")
  expect desk.shows("Lamp 8,")
  desk.press("x3r")
  desk.check_list(["Unknown lamp (removed) 1 none", "6 none 1"])
}
