import random
import ./helpers { Desk, after, down, left, right, up }
import ./plot { Plot }
import ./printout
import ./sample { sample }
import ./typing { fill, fill_lamp, fill_stage }

test "a screen of any size can be drawn" {
  (columns, rows) = (each(0, 1, 28, 29, 33, 250), each(0, 1, 4, 7, 70))
  var desk = Desk.new(sample(), (columns, rows))
  for key in "12345?".chars {
    desk.press("{key}")
    expect desk.screen.lines().size <= rows
  }
}

test "the help takes the keys until it's closed" {
  var desk = after(sample(), "?x")
  expect desk.shows("Lamp 3 on its bar") and desk.app.plot() == sample()
  desk.press("\x1bx")
  expect not desk.shows("Lamp 3 on its bar") and desk.app.count(:lamp) == 6
}

test "the help explains the marks that aren't numbers, and fits on the screen" {
  desk = after(sample(), "?")
  expect desk.shows("● ○ Lamps, and aiming points, with no room") and desk.shows("Esc\u{a0}close")
}

test "h holds and H releases on any screen, each as one step if it changes anything" {
  var desk = after(sample(), "{each(1..=5)}H")
  expect desk.app.past.is_empty() and not desk.shows("Held")
  desk.press("hh")
  expect desk.app.past.size == 1 and desk.status() == "Held"
  desk.press("HH")
  expect desk.app.past.size == 2 and desk.app.plot() == sample() and not desk.shows("Held")
  desk.press("uh")
  expect desk.status() == "Held" and desk.app.future.size == 1
}

test "H drops the pins with no message, and one undo brings them back" {
  var desk = after(sample(), "h" + fill_lamp([(:pin, "1")]) + "H")
  expect not desk.shows("Pinned")
    and not desk.shows("Held")
    and desk.status().ends_with("q\u{a0}quit")
  desk.press("u")
  expect desk.shows("Pinned to dimmer 1") and desk.status() == "Held, 2 to replug"
}

test "every screen says how many there are to replug, along with the alarm and the keys" {
  var desk = after(sample(), "h" + fill_stage([(:dimmers, "2x2400")]) + "{each(1..=5)}")
  expect desk.shows("h\u{a0}hold H\u{a0}release") and desk.shows("q\u{a0}quit")
  desk.press(each("", "U", "s", "?"))
  expect desk.status() == "Held, 4 to replug" and desk.shows("No dimmer for 5 lamps")
}

test "the help explains holding" {
  expect after(sample(), "?").shows(each("h holds the rig", "H releases it", "pin it to a dimmer"))
}

fn random_input(edit rng: random.Rng) -> Text {
  letters = "111222345nnnxxlbadtmcfor+-,.<>[]uuUs?hhH"
  special = [up, down, left, right, "\t", "\r", "\x1b", "\x1b", "\x7f"]
  match rng.below(6) {
    0 => "\x1b[<{32 * rng.below(2)};{1 + rng.below(50)};{1 + rng.below(16)}M"
    1 | 2 => special[rng.below(special.size)]
    else => "{Char(letters[rng.below(letters.size)])}"
  }
}

test "whatever is typed or dragged can be undone and redone" (seed: u64, is_empty: Bool) {
  start = if is_empty { Plot.new() } else { sample() }
  var rng = random.new(seed), desk = Desk.new(start, (50, 16))
  for _ in 0..60 { desk.press(random_input(edit rng)) }

  (end, steps) = (copy desk.app.plot(), desk.app.past.size)
  for _ in 0..steps { desk.app.undo() }
  expect desk.app.plot() == start
  for _ in 0..steps { desk.app.redo() }
  expect desk.app.plot() == end
}

test "the largest and smallest measures can be drawn" {
  (length, place) = (each("0.01", "1000"), each("-1000", "0", "1000"))
  var desk = after(Plot.new(), fill_stage([(:width, length), (:depth, length)]))

  // The form refuses faces at 1000 m, but a saved show may have them.
  desk.app.change((edit plot) => plot.stage.face_height = plot.stage.width)
  desk.press("n\r" + fill(["Bar 1", length, length, "across", place, place]))
  desk.press("an\r" + fill(["Area 1", length, length, place, place]))
  desk.press("ln" + fill_lamp([(:angle, "179"), (:aim_x, place), (:aim_y, place)]))
  desk.press("{up}{left}+tf")
  expect desk.app.form is none and desk.shows("Lamp 1, on Bar 1")
  expect printout.page(desk.app.design).contains("<td>179°</td>")
}

// The sample, with three more lamps, and lamp 1 selected.
fn with_lamp_10() -> Desk {
  var desk = after(sample(), "nnn" + fill_lamp([(:aim_x, "-3.80"), (:aim_y, "3.75")]))
  desk.on_lamp(1, "")
  desk
}

test "a number that a form partly covers isn't shown, and one that's clear of it is" {
  var desk = with_lamp_10()
  expect desk.shows("+10") and desk.shows("2.00 out") and desk.shows("═6═")
  desk.press("\r")
  expect desk.shows("│ │ Kind Profile │ out") and not desk.shows(".00 out")
  expect desk.shows("═6═│")
  desk.press("\x1b")
  expect desk.shows("+10")
}
