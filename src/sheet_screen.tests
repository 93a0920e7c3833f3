// These tests read the sheets off the screen, taking each value to be under the heading above it.
import random
import unicode
import ./design { Design }
import ./helpers { Desk, down }
import ./plot { Lamp, Plot }
import ./sheets
import ./shows { held_show, random_show, row_of }

// What's inside the panel, from the top of the sheet to its end, with an item for each cell.
fn scroll_through(show: Plot, key: Str, size: (Int, Int)) -> List<List<Char>> {
  var desk = Desk.new(show, size)
  desk.press(key)
  var lines = in_panel(desk)
  loop {
    before = in_panel(desk)
    desk.press(down)
    if in_panel(desk) == before { return lines }
    lines.push(in_panel(desk).last() else panic("the panel has a row"))
  }
}

// Leaves out the borders and the scroll bar. A wide character's second cell is a NUL.
fn in_panel(desk: Desk) -> List<List<Char>> {
  desk.screen.lines().filter(line => line.starts_with("│")).map(line => {
    var cells = List<Char>()
    for char in line.chars {
      cells.push(char)
      if unicode.char_width(char) == 2 { cells.push('\u{0}') }
    }

    copy cells[1..cells.size - 2]
  })
}

fn text_of(cells: [Char]) -> Text {
  cells.map(char => "{char}").join("").replace("\u{0}", "").trim()
}

// The lines of each table whose first heading is this one, from its headings down, cut into
// columns.
fn tables_in(lines: [List<Char>], first_heading: Str) -> List<List<List<Text>>> {
  var tables = List<List<List<Text>>>()
  for block in lines.split_where(line => text_of(line).is_empty()) {
    top = block.find_where(line => text_of(line).starts_with("{first_heading}  ")) else continue
    headings = block[top]
    var edges: List<Size> = [0]
    for at in 2..headings.size {
      if headings[at] != ' ' and headings[at - 2..at] == [' ', ' '] { edges.push(at) }
    }

    edges.push(headings.size)
    tables.push(block[top..].map(line => {
      List.filled_by(edges.size - 1, column => text_of(line[edges[column]..edges[column + 1]]))
    }))
  }

  tables
}

fn wordy_row() -> Plot {
  var show = row_of(12)
  show.rename_scene(0, "Act 1: the drawing room, morning")
  for index in 0..12 {
    show.set_lamp(index, Lamp {
      ..show.lamps[index],
      kind: "Source Four Zoom",
      filter: "L103+R119",
      levels: [100, 10 + 5 * index, 100],
    })
  }

  show
}

test "with a long scene name, each level is under its own dimmer" {
  var sunset = List<(Text, Text)>()
  for part in tables_in(scroll_through(wordy_row(), "5", (80, 24)), "Scene") {
    row = part.first_where(line => line[0] == "Sunset") else panic("each table has each scene")
    for column in 1..row.size { sunset.push((part[0][column], row[column])) }
  }

  expect sunset.size == 12 and sunset[9..] == [("10", "55"), ("11", "60"), ("12", "65")]
}

test "a long kind continues in its own column, and the aim stays in its own" {
  part = tables_in(scroll_through(wordy_row(), "3", (80, 24)), "Lamp")[0]
  expect part[..3] == [
    ["Lamp", "From middle", "Kind", "Beam", "Filter", "Dimmer", "Aim on the floor"],
    ["1", "4.50 left", "Source Four", "30°", "L103+R119", "1", "1.25 left, 3.00 up"],
    ["", "", "Zoom 575 W", "", "", "", ""],
  ]
}

fn random_name(edit rng: random.Rng) -> Text {
  words = [
    "Act", "2:", "the", "drawing-room,", "L103+R119+G870+L201+L152", "750", "舞台の朝", "Zoom",
  ]
  List.filled_by(1 + rng.below(1 + rng.below(16)), _ => words[rng.below(words.size)]).join(" ")
}

// A made-up show, with names of any length.
fn wordy_show(seed: u64, is_held: Bool) -> Plot {
  var rng = random.new(seed)
  var show = if is_held { held_show(seed, 30) } else { random_show(seed, 30) }
  for scene in 0..show.scenes.size { show.rename_scene(scene, random_name(edit rng)) }
  for index in 0..show.lamps.size {
    (kind, filter) = (random_name(edit rng), random_name(edit rng))
    show.set_lamp(index, Lamp { ..show.lamps[index], kind, filter })
  }

  show
}

// A line with nothing in its second column goes on from the line above.
fn rows_in(lines: [List<Text>]) -> List<List<Text>> {
  var rows = List<List<Text>>()
  for line in lines {
    if not line[1].is_empty() { rows.push(List.filled(line.size, "")) }
    for column, text in line { rows[rows.size - 1][column] += " {text}" }
  }

  rows
}

// The second and later values of each row, with their row's first value and their heading. A number
// has to be in one piece, but a name may break anywhere.
fn values_in(rows: [List<Text>]) -> List<(Text, Text, Text)> {
  var values = List<(Text, Text, Text)>()
  for row in rows[1..] {
    for column in 1..row.size {
      title = rows[0][column].trim()
      gap = if title is "Kind" | "Filter" | "Cut for" { "" } else { " " }
      values.push((row[0].replace(" ", ""), title, row[column].words().list().join(gap)))
    }
  }

  values
}

test "at 80 columns or more, each value is under its own heading" (
  seed: u64,
  extra: u8,
  is_held: Bool,
) {
  show = wordy_show(seed, is_held)
  design = Design.new(show)
  (key, sheet) = each(
    ("3", sheets.hanging_plan(design)),
    ("4", sheets.filter_list(design)),
    ("5", sheets.dimmer_sheet(design)),
  )
  lines = scroll_through(show, key, (80 + extra % 50, 200))
  for first_heading in ["Lamp", "Filter", "Dimmer", "Scene"] {
    printed = sheet.tables
      .filter(part => part.headings[0] == first_heading)
      .flat_map(part => values_in([part.headings] + part.rows))
    shown = tables_in(lines, first_heading).flat_map(part => values_in(rows_in(part)))
    expect shown.sorted() == printed.sorted()
  }
}

test "a row that's taller than the screen can be scrolled through" {
  var show = row_of(2)
  name = List.filled_by(400, word => "{word}").join(" ")
  show.rename_scene(1, name)
  part = tables_in(scroll_through(show, "5", (80, 24)), "Scene")[0]
  expect rows_in(part)[2][0].trim() == name
}
