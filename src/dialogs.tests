// These tests compare the screen around a form or the help with what was there before it opened.
import random
import ./helpers { Desk, Glyph, after, down }
import ./plot { Lamp, Plot }
import ./sample { sample }
import ./shows { crowded_show, held_show }
import ./typing { fill_stage }

data Box { left: Int, right: Int, top: Int, bottom: Int }

fn Box.has(self, column: Int, row: Int) -> Bool {
  @left <= column <= @right and @top <= row <= @bottom
}

// The open dialog. A sheet's panel has the same corners, but those are at the screen's edges.
fn dialog_in(glyphs: [List<Glyph>]) -> Box {
  var corners = List<(Int, Int)>()
  for row, line in glyphs {
    for column in 1..line.size - 1 {
      if line[column].char is '╭' | '╯' { corners.push((column, row)) }
    }
  }

  [(left, top), (right, bottom)] = corners else panic("there's one dialog")
  Box { left, right, top, bottom }
}

// Whether these two neighbors are read as parts of one number, such as +10 or 2.00.
fn is_joined(line: [Glyph], column: Int) -> Bool {
  around = List.filled_by(4, at => line.get(column - 1 + at)?.char else ' ')
  shape = around.map(char => if char.is_digit() { "9" } else { "{char}" })
  [shape[1..3], shape[..3], shape[1..]]
    .map(part => part.join(""))
    .any(part => part is "99" | "+9" | "9.9")
}

// The character that should be in a cell that the dialog leaves in sight.
fn wanted_at(line: [Glyph], column: Int, row: Int, dialog: Box) -> Char {
  var first = column, last = column
  while is_joined(line, first - 1) { first -= 1 }
  while is_joined(line, last) { last += 1 }
  if dialog.has(first, row) or dialog.has(last, row) { ' ' } else { line[column].char }
}

// Long names put numbers all across the screen, and make a sheet's rows wrap.
fn numerous_show(edit rng: random.Rng, seed: u64) -> Plot {
  var show = if rng.below(2) == 0 { crowded_show(seed) } else { held_show(seed, 30) }
  for _ in 0..rng.below(8) { show.copy_scene(0, "Cue 10.25") }
  for index, lamp in copy show.lamps {
    kind = "750 ".repeat(rng.below(12)) + "Zoom"
    show.set_lamp(index, Lamp { ..lamp, kind }) catch _ { panic("it hasn't moved") }
  }

  show
}

test "around a dialog, each number is whole or gone, and all else is as it was" (seed: u64) {
  set_time_limit(120s)
  var rng = random.new(seed)
  var desk = Desk.new(numerous_show(edit rng, seed), (78 + rng.below(50), 24 + rng.below(8)))
  for screen in 1..=5 {
    desk.press("{screen}" + if screen == 1 { "" } else { down.repeat(rng.below(30)) })
    before = desk.glyphs()

    // The stage's form grows when it has a problem to show.
    for keys in ["?", "s", fill_stage([(:dimmers, "none")]), if screen <= 2 { "\r" } else { "?" }] {
      desk.press(keys)
      if desk.app.form is none and not desk.app.shows_help { continue }
      now = desk.glyphs()
      dialog = dialog_in(now)
      for row, line in before {
        var shown = "", wanted = ""
        for column in 0..line.size {
          if dialog.has(column, row) { continue }
          expect now[row][column].style.background == line[column].style.background
          shown.push_char(now[row][column].char)
          wanted.push_char(wanted_at(line, column, row, dialog))
        }

        expect shown == wanted
      }

      desk.press("\x1b")
      expect desk.glyphs() == before
    }
  }
}

test "the screen behind a dialog follows a resize, and a save that fails" {
  keys = "{each(1..=5)}s"
  var desk = after(sample(), keys), fresh = Desk.new(sample(), (100, 30))
  desk.session.resize((100, 30))
  desk.press("")
  fresh.press(keys)
  expect desk.screen == fresh.screen
  desk.app.save_problem = "Not saved"
  desk.press("")
  expect desk.status() == "Not saved"
}

test "a number is found after wide letters, and the rest of the row stays in its place" {
  var screen = tui.Frame.new((16, 1)), dialog = tui.Frame.new((16, 1))
  screen.put(0, 0, "舞台 125 4.50 7.", tui.Style {})
  dialog.put(7, 0, "│  │", tui.Style {})
  erase_cut_numbers(edit screen, dialog)
  expect screen.text().trim_end() == "舞台          7."
}
