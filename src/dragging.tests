import random
import ./helpers { Desk }
import ./light_model { hung_at }
import ./plot { Bar, Lamp, Plot }
import ./sample { sample }
import ./shows { crowded_show, random_show }

// Where this text starts on the screen.
fn find(desk: Desk, text: Str) -> Cell {
  for row, line in desk.screen.lines() {
    if line.cut_text(text) is (before, some(_)) { return Cell { column: before.char_count(), row } }
  }

  panic("it isn't on the screen")
}

fn press(cell: Cell) -> Text { "\x1b[<0;{cell.column + 1};{cell.row + 1}M" }

fn drag(cell: Cell, right: Int, down: Int) -> Text {
  "\x1b[<32;{cell.column + 1 + right};{cell.row + 1 + down}M"
}

const release = "\x1b[<0;1;1m"

test "an aiming point follows the pointer, and one undo puts it back" {
  var desk = Desk.new(sample())
  start = find(desk, "+4")
  desk.press(
    press(start)
      + drag(start, -3, 0)
      + drag(start, 0, 0)
      + drag(start, -1, 0)
      + drag(start, -9, -3)
      + release
  )
  expect desk.shows("Lamp 4,")
    and find(desk, "+4") == Cell { column: start.column - 9, row: start.row - 3 }
  desk.press("u")
  expect desk.app.plot() == sample() and desk.app.past.is_empty()
}

test "a lamp that's dragged stays on its bar" {
  var desk = Desk.new(sample())
  start = find(desk, "3═")
  desk.press(press(start) + drag(start, 50, -4) + release)
  expect desk.shows("At 5.00 right, 2.00 out")
    and desk.app.plot().lamps[2].aim == sample().lamps[2].aim
}

test "a lamp is dragged up a bar that runs upstage" {
  var show = sample()
  show.set_bar(1, Bar { ..show.bars[1], runs: :upstage })
  for _ in 0..5 { show.remove_lamp(0) }
  show.remove_lamp(1)

  // The lamp is at the bar's downstage end, which is the lowest thing on the plan.
  var desk = Desk.new(show)
  column = find(desk, "║").column
  row = desk.glyphs().find_last_where(line => line[column].char == '6') else panic("it's drawn")
  start = Cell { column, row }
  desk.press(press(start) + drag(start, 3, 1 - row) + release)
  expect desk.app.plot().lamps[0].offset == 400
}

test "areas and bars can be dragged, and a click only selects" {
  var desk = Desk.new(sample())
  (area, bar) = (find(desk, "┌Desk"), find(desk, "═══2"))
  desk.press(press(area) + release)
  expect desk.shows("Area: Desk") and desk.app.past.is_empty()
  desk.press(press(area) + drag(area, -2, 0) + release + press(bar) + drag(bar, 0, -1) + release)
  expect desk.app.plot().areas[1].center.x < 200 and desk.app.plot().bars[0].center.y > -200
}

test "a key ends a drag, since it may remove what's being dragged" {
  var desk = Desk.new(sample())
  start = find(desk, "+7")
  desk.press(press(start) + "x" + drag(start, 1, 1) + release)
  expect desk.app.plot().lamps == sample().lamps[..6]
}

test "a click on a lamp's mark selects it, though another lamp is next to it" {
  var show = sample()
  show.set_lamp(3, Lamp { ..show.lamps[3], offset: -70 })
  var desk = Desk.new(show)
  desk.press(press(find(desk, "●4═")) + release)
  expect desk.shows("Lamp 3,") and desk.shows("═3●═")
}

test "a bar can be picked up where it crosses an area" {
  var show = sample()
  show.add_bar(Bar { ..show.bars[0], name: "Short", center: show.areas[0].center, length: 100 })
  var desk = Desk.new(show)
  desk.press(press(find(desk, "═")) + release)
  expect desk.shows("Bar: Short")
}

test "a click selects what's drawn under the pointer" (seed: u64) {
  var desk = Desk.new(random_show(seed, 7), (60, 16))
  for row, glyphs in copy desk.glyphs()[1..11] {
    for column, glyph in glyphs[..32] {
      // Only some cells of the areas and bars are tried, since there are so many.
      is_tried = "═║‹›×".contains("{glyph.char}") and (row + column) % 4 == 0
      if not glyph.char.is_digit() and not is_tried { continue }
      before = copy desk.app
      desk.press(press(Cell { column, row: row + 1 }) + release)
      match glyph.char {
        '0'..='9' => expect desk.shows("Lamp {glyph.char},")
        _ if glyphs[column + 1].char is '0'..='9' | '+' | '●' | '○' => expect desk.app.kind == :lamp
        '═' | '║' => expect desk.app.kind == :bar
        else => expect desk.app.kind == :area
      }

      desk.app = before
    }
  }
}

test "on a crowded plan, a click picks up the lamp or the aim that's drawn there" (seed: u64) {
  show = crowded_show(seed)
  var desk = Desk.new(show, (60, 16))
  for row, glyphs in copy desk.glyphs()[1..11] {
    var column = 0
    for run in glyphs[..32].chunks_by(glyph => glyph.char.is_digit()) {
      // The areas' names have only zeros.
      number = run.map(glyph => "{glyph.char}").join("").parse_digits(10) else 0
      is_after_plus = column > 0 and glyphs[column - 1].char == '+'
      for glyph in run {
        pointer = Cell { column, row }
        column += 1
        if number == 0 and glyph.char is not '●' | '○' { continue }
        before = copy desk.app
        desk.press(press(Cell { ..pointer, row: row + 1 }))
        held = desk.app.drag else panic("something is picked up")
        is_aim = if number > 0 { is_after_plus } else { glyph.char == '○' }
        expect held.handle == if is_aim { :aim } else { :lamp }

        lamp = show.lamps[held.index]
        place = hung_at(show, lamp)
        (x, y): (Int, Int) = if is_aim { (lamp.aim.x, lamp.aim.y) } else { (place.x, place.y) }
        expect if number > 0 { lamp.number == number } else { held.viewport.cell(x, y) == pointer }
        desk.app = before
      }
    }
  }
}

test "a drag that ends where it began keeps redo" {
  var desk = Desk.new(sample())
  desk.press("xu")
  start = find(desk, "+3")
  desk.press(press(start) + drag(start, 1, 0) + drag(start, 0, 0) + release + "U")
  expect desk.app.plot().lamps == sample().lamps[1..]
}

test "any drag is one step for undo, or none at all if it changes nothing" (seed: u64) {
  var rng = random.new(seed), desk = Desk.new(sample())
  desk.press("c".repeat(4) + "u".repeat(rng.below(5)))
  (before, start) = (copy desk.app, find(desk, each("+3", "3═", "═══2", "┌Desk")))
  desk.press(press(start))
  for _ in 0..=rng.below(4) { desk.press(drag(start, rng.below(5) - 2, rng.below(3) - 1)) }
  returns_to_start = rng.below(2) == 0
  if returns_to_start { desk.press(drag(start, 0, 0)) }
  desk.press([release, "f"][rng.below(2)])

  if returns_to_start { expect desk.app.plot() == before.plot() }
  if desk.app.plot() == before.plot() {
    expect plots(desk.app.past) == plots(before.past)
      and plots(desk.app.future) == plots(before.future)
  } else {
    expect plots(desk.app.past) == plots(before.past) + [before.plot()]
      and desk.app.future.is_empty()
  }
}

fn plots(steps: [Step]) -> List<Plot> { steps.map(step => step.design.plot) }
