// These tests read the printed page as the crew would, and hold it against the plot that was drawn.
// They never look at the patch, so the rules for dimmers have to hold of the paper itself.
import json
import random
import ./design { Design }
import ./helpers { Desk, after, down }
import ./plot { Bar, Hold, Lamp, Plot }
import ./printout
import ./sample { sample }
import ./shows { held_show, random_show, show_with_faders }
import ./units { Point }

pub data PrintedTable { caption: Text, headings: List<Text>, rows: List<List<Text>> }

// `tables` leaves out the first one, if that's the list of what to replug.
pub data PrintedSheet {
  warnings: List<Text>,
  notes: List<Text>,
  list: PrintedTable?,
  tables: List<PrintedTable>,
}

pub data Paper {
  drawing: Text,
  leaves_labels_off: Bool,
  hanging: PrintedSheet,
  filters: PrintedSheet,
  dimmers: PrintedSheet,
}

// What's inside each element that has this tag.
fn contents(html: Str, tag: Str) -> List<Text> {
  var found = List<Text>(), rest = html
  while rest.cut_text("</{tag}>") is (before, some(remainder)) {
    element = before.split_text("<{tag}").last() else panic("an element has a start")
    found.push(element.cut('>').1 else panic("a tag is closed"))
    rest = remainder
  }

  found
}

fn PrintedSheet.new(html: Str) -> PrintedSheet {
  var warnings = contents(html.cut_text("<svg").0, "p")
  notes = warnings.split_off(html.count("<p class='warning'>"))
  var tables = contents(html, "table").map(part => PrintedTable {
    caption: contents(part, "caption")[0],
    headings: contents(part, "th"),
    rows: contents(part, "tr")[1..].map(row => contents(row, "td")),
  })

  has_list = tables.first()?.caption == "To replug, with the power off"
  list: PrintedTable? = if has_list { tables.remove(0) } else { none }
  PrintedSheet { warnings, notes, list, tables }
}

pub fn Paper.new(show: Plot) -> Paper {
  html = printout.page(Design.new(show)).replace("&#39;", "'")
  [hanging, filters, dimmers] = contents(html, "section").map(section => PrintedSheet.new(section))
    else panic("there are three sheets")
  Paper {
    drawing: contents(html, "svg")[0],
    leaves_labels_off: html.contains("are left off"),
    hanging,
    filters,
    dimmers,
  }
}

fn PrintedTable.cell(self, row: [Text], heading: Str) -> Text {
  row[@headings.find(heading) else panic("the table has that heading")]
}

fn number(text: Str) -> Int { text.trim().to_int() else panic("it's a number") }

fn lamp_numbered(show: Plot, text: Str) -> Lamp {
  show.lamps.first_where(lamp => lamp.number == number(text)) else panic("the plot has that lamp")
}

fn lamps_listed(show: Plot, list: Str) -> List<Lamp> {
  if list == "spare" { [] } else { list.split(',').map(text => lamp_numbered(show, text)) }
}

// The number of the dimmer that the dimmer sheet gives for a lamp.
fn Paper.dimmer_of(self, show: Plot, lamp: Lamp) -> Text? {
  loads = @dimmers.tables[0]
  rows = loads.rows.filter(row => lamps_listed(show, loads.cell(row, "Lamps")).has(lamp))
  expect rows.size <= 1
  loads.cell(try rows.first(), "Dimmer")
}

// A lamp's number on the drawing, and the labels that follow it, up to the next lamp's or aim's.
fn Paper.labels_of(self, name: Str) -> List<Text> {
  rest = @drawing.cut_text("\"bold\">{name}</text>").1 else return []
  texts = contents(rest, "text")
  ["{name}"] + texts[..texts.find_where(text => text[0].is_digit()) else texts.size]
}

fn is_never_on(lamp: Lamp) -> Bool { lamp.levels.max() == 0 }

fn check_loads(show: Plot, paper: Paper) {
  loads = paper.dimmers.tables[0]
  expect loads.rows.size == show.stage.dimmers.size
  for row in loads.rows {
    rating = show.stage.dimmers[number(loads.cell(row, "Dimmer")) - 1]
    watts = lamps_listed(show, loads.cell(row, "Lamps")).sum(lamp => Int(lamp.watts))
    expect watts <= rating
    expect loads.cell(row, "Rating") == "{rating} W" and loads.cell(row, "Load") == "{watts} W"
  }
}

// Setting the faders as printed gives each lamp its own level in each scene, or else it's named.
fn check_levels(show: Plot, paper: Paper) {
  var unplugged_count = 0
  for lamp in show.lamps {
    dimmer = paper.dimmer_of(show, lamp) else {
      reason = if is_never_on(lamp) { "is off in every scene" } else { "has no dimmer" }
      expect paper.dimmers.warnings[unplugged_count].starts_with("Lamp {lamp.number} {reason}")
      unplugged_count += 1
      continue
    }

    pages = paper.dimmers.tables[1..].filter(page => page.headings.has(dimmer))
    expect pages.size == 1
    page = pages[0]
    expect page.rows.map(row => page.cell(row, "Scene")) == show.scenes
    expect page.rows.map(row => page.cell(row, dimmer)) == lamp.levels.map(level => "{level}")
  }

  expect paper.dimmers.warnings[unplugged_count..] == unmet_pins(show, paper)
}

fn unmet_pins(show: Plot, paper: Paper) -> List<Text> {
  var warnings = List<Text>()
  for lamp in show.lamps {
    pin = show.pin(lamp.number) else continue
    if not is_never_on(lamp) and paper.dimmer_of(show, lamp) != "{pin + 1}" {
      warnings.push("Lamp {lamp.number} is pinned to dimmer {pin + 1}, which can't take it.")
    }
  }

  warnings
}

test "a rack that's plugged up and set from the dimmer sheet plays the show safely" (seed: u64) {
  show = each(random_show(seed, 24), held_show(seed, 24))
  paper = Paper.new(show)
  check_loads(show, paper)
  check_levels(show, paper)
}

// The rest of the list, once its first rows have unplugged each of the removed lamps.
fn hung_rows(hold: Hold, rows: [List<Text>]) -> [List<Text>] {
  expect rows[..hold.removed.size].map(row => row.join("|")).sorted()
    == hold.removed.map(lamp => "{lamp.name} (removed)|{lamp.dimmer + 1}|none").sorted()
  rows[hold.removed.size..]
}

test "a crew that follows the list ends up with the dimmer sheet's rig" (seed: u64) {
  show = held_show(seed, 24)
  sheet = Paper.new(show).dimmers
  hold = show.held else panic("the rig is held")
  var cabled = Map.of_pairs(hold.record.map((lamp, dimmer) => (Int(lamp), "{dimmer + 1}")))
  rows = sheet.list?.rows else []
  var last = 0
  for row in hung_rows(hold, rows) {
    [name, from, to] = row else panic("the list has three columns")
    lamp = lamp_numbered(show, name).number
    expect lamp > last and from != to and from == (cabled.swap_remove(lamp) else "none")
    if to != "none" { cabled[lamp] = to }
    last = lamp
  }

  loads = sheet.tables[0]
  var wanted = Map<Int, Text>()
  for row in loads.rows {
    for lamp in lamps_listed(show, loads.cell(row, "Lamps")) {
      wanted[lamp.number] = loads.cell(row, "Dimmer")
    }
  }

  expect cabled == wanted
  expect sheet.notes.has("Nothing to replug.") == rows.is_empty()
}

test "holding adds a line to the paperwork, and changes nothing else" (seed: u64) {
  show = random_show(seed, 12)
  var wanted = Paper.new(show)
  expect wanted.dimmers.notes.is_empty() and wanted.dimmers.list is none
  wanted.dimmers.notes.push("Nothing to replug.")
  expect Paper.new(Design.new(show).held_plot()) == wanted
}

test "the levels go on to another table after each twelve dimmers" {
  (count, table_count) = each((0, 0), (12, 1), (13, 2), (24, 2), (25, 3))
  show = show_with_faders(count)
  paper = Paper.new(show)
  expect paper.dimmers.warnings.is_empty() and paper.dimmers.tables[1..].size == table_count
  check_levels(show, paper)
}

// Reads a distance such as "1.25 left" as centimeters.
fn distance(text: Str, negative: Str, positive: Str) -> Int {
  if text is "center" | "0.00" { return 0 }
  (amount, way) = text.trim().cut(' ')
  expect way == negative or way == positive
  number(amount.replace(".", "")) * if way == negative { -1 } else { 1 }
}

// The lamp that a crew would hang from this row. The sheet doesn't give its levels.
fn lamp_from_row(show: Plot, bar: Size, part: PrintedTable, row: [Text]) -> Lamp {
  (negative, positive) = if show.bars[bar].runs is :across {
    ("left", "right")
  } else {
    ("down", "up")
  }

  (aim, kind, filter) =
    (part.cell(row, "Aim on the floor"), part.cell(row, "Kind"), part.cell(row, "Filter"))
  (across, some(upstage)) = aim.cut(',') else panic("an aim has two parts")
  [name, watts, "W"] = kind.words().list() else panic("a kind has its watts")
  Lamp {
    ..lamp_numbered(show, part.cell(row, "Lamp")),
    kind: name,
    watts: number(watts),
    angle: number(part.cell(row, "Beam").trim_suffix("°")),
    filter: if filter == "open" { "" } else { filter },
    bar,
    offset: distance(part.cell(row, "From middle"), negative, positive),
    aim: Point { x: distance(across, "left", "right"), y: distance(upstage, "out", "up") },
  }
}

test "a rig that's hung from the hanging plan is the one that was drawn" (seed: u64) {
  show = random_show(seed, 12)
  var hung = List<Lamp>()
  for bar, part in Paper.new(show).hanging.tables {
    expect part.caption.starts_with("{show.bars[bar].name}:")
    along = part.rows.map(row => lamp_from_row(show, bar, part, row))
    expect along.map(lamp => lamp.offset).is_sorted()
    hung.extend(along)
  }

  expect hung.sorted_by(lamp => lamp.number) == show.lamps
}

// The plot's lamps, in the order that the hanging plan lists them.
fn lamps_as_listed(show: Plot) -> List<Lamp> {
  Paper.new(show).hanging.tables.flat_map(part => {
    part.rows.map(row => lamp_numbered(show, part.cell(row, "Lamp")))
  })
}

test "a renumbered hanging plan counts from 1, and has the same lamps in the same rows" (
  seed: u64,
) {
  var show = each(random_show(seed, 24), held_show(seed, 24))

  // This puts many lamps at the same place.
  for index, lamp in copy show.lamps {
    show.set_lamp(index, Lamp { ..lamp, offset: lamp.offset / 100 * 100 })
  }

  renumbered = show.renumbered()
  (before, listed) = (lamps_as_listed(show), lamps_as_listed(renumbered))
  expect listed == renumbered.lamps and listed.size == show.lamps.size
  for row, lamp in before {
    expect listed[row] == Lamp { ..lamp, number: row + 1 }
    expect renumbered.pin(row + 1) == show.pin(lamp.number)
  }
}

test "a crew that cabled the rig before it was renumbered can still follow the list" (seed: u64) {
  show = held_show(seed, 24)
  renumbered = show.renumbered()
  (paper, before) = (Paper.new(renumbered), lamps_as_listed(show))

  // The cables are known here by the lamps' old numbers. The crew finds a hung lamp by its place on
  // the hanging plan, and a removed one by its name.
  hold = show.held else panic("the rig is held")
  var cabled = Map.of_pairs(hold.record.map((lamp, dimmer) => (lamp, "{dimmer + 1}")))
  rows = paper.dimmers.list?.rows else []
  for row in hung_rows(hold, rows) {
    [name, from, to] = row else panic("the list has three columns")
    lamp = before[number(name) - 1].number
    expect from == (cabled.swap_remove(lamp) else "none")
    if to != "none" { cabled[lamp] = to }
  }

  for row, lamp in renumbered.lamps {
    expect cabled.swap_remove(before[row].number) == paper.dimmer_of(renumbered, lamp)
  }

  expect cabled.is_empty()
}

// What the crew knows of a held rig. A lamp is known by its aim, which no other has. `cables` has
// each cabled lamp's dimmer, `removed` the dimmer and the name of each of those that's gone, and
// `skipped` the numbers that they're keeping from new lamps.
data Crew { cables: Map<Int, Int>, removed: List<(Int, Text)> = [], skipped: List<Int> = [] }

fn Crew.new(show: Plot) -> Crew {
  paper = Paper.new(show)
  var cables = Map<Int, Int>()
  for lamp in show.lamps {
    if paper.dimmer_of(show, lamp) is some(dimmer) { cables[lamp.aim.x] = number(dimmer) }
  }

  Crew { cables }
}

fn Crew.see_removal(edit self, show: Plot, lamp: Lamp) {
  dimmer = @cables.get(lamp.aim.x) else return
  part = Paper.new(show).hanging.tables[lamp.bar]
  row = part.rows.first_where(cells => cells[0] == "{lamp.number}") else panic("it's hung")
  what = [lamp.kind, lamp.filter].filter(text => not text.is_empty()).join(" ")
  @removed.push((dimmer, "{what}, {show.bars[lamp.bar].name}, {part.cell(row, "From middle")}"))
  @skipped.push(lamp.number)
}

fn Crew.check_list(self, show: Plot) {
  rows = Paper.new(show).dimmers.list?.rows else []
  wanted = @removed
    .map(((dimmer, name)) => (dimmer, "{name} (removed)"))
    .sorted_by(((dimmer, name)) => (dimmer, name.lower_ascii()))
  expect rows.first_items(wanted.size).map(row => row.join("|"))
    == wanted.map(((dimmer, name)) => "{name}|{dimmer}|none")
  for row in rows[wanted.size..] {
    cable = @cables.get(lamp_numbered(show, row[0]).aim.x)
    expect row[1] == (cable.map(dimmer => "{dimmer}") else "none")
  }
}

test "after any changes, a removed lamp is listed as it was, and only a hung one by a number" (
  seed: u64,
) {
  var rng = random.new(seed), show = random_show(seed, 16)
  for index, lamp in copy show.lamps {
    show.set_lamp(index, Lamp { ..lamp, aim: Point { x: index, y: 0 } })
  }

  show = Design.new(show).held_plot()
  var crew = Crew.new(show)
  for step in 0..16 {
    if show.lamps.is_empty() { break }
    index = rng.below(show.lamps.size)
    lamp = copy show.lamps[index]
    match rng.below(12) {
      0..=3 => {
        crew.see_removal(show, lamp)
        show.remove_lamp(index)
      }
      4..=6 => {
        show = show.renumbered()
        crew.skipped.retain(skipped => skipped > show.lamps.size)
      }
      7 | 8 => {
        var lowest = 1
        while crew.skipped.has(lowest) or show.lamps.any(hung => hung.number == lowest) {
          lowest += 1
        }

        added = show.hang(Lamp { ..lamp, aim: Point { x: 100 + step, y: 0 } })
        expect show.lamps[added].number == lowest
      }
      9 => show.set_lamp(index, Lamp { ..lamp, kind: "flood", offset: lamp.offset / 500 * 500 })
      10 => show.set_bar(lamp.bar, Bar { ..show.bars[lamp.bar], name: "Pipe {step}" })
      else => show = json.decode_saved<Plot>(show.to_json())
    }

    crew.check_list(show)
  }
}

test "the filter list has one piece of the right color and size for each lamp" (seed: u64) {
  show = random_show(seed, 12)
  part = Paper.new(show).filters.tables[0]
  var listed = List<Lamp>()
  for row in part.rows {
    lamps = lamps_listed(show, part.cell(row, "Lamps"))
    for lamp in lamps {
      is_open = lamp.filter.is_empty()
      expect part.cell(row, "Filter").starts_with(if is_open { "Open white" } else { lamp.filter })
      expect part.cell(row, "Pieces") == if is_open { "-" } else { "{lamps.size}" }
      expect part.cell(row, "Cut for") == "{lamp.kind} {lamp.watts} W"
    }

    listed.extend(lamps)
  }

  expect listed.sorted_by(lamp => lamp.number) == show.lamps
}

test "the drawing, the hanging plan and the screens give the dimmer sheet's dimmers" (seed: u64) {
  show = each(random_show(seed, 8), held_show(seed, 8))
  paper = Paper.new(show)

  var plan = Desk.new(show, (40, 24))
  levels = after(show, "2")
  for lamp in show.lamps {
    (drawn, hung, beside_plan, beside_levels): (Text, Text, Text, Text) = match paper.dimmer_of(
      show, lamp,
    ) {
      some(dimmer) => ("D{dimmer}", dimmer, "Dimmer {dimmer}", dimmer)
      none if is_never_on(lamp) => ("none", "unused", "Off in every scene", "unused")
      none => ("none", "NONE", "No dimmer!", "none!")
    }

    name = "{lamp.number}"
    labels = paper.labels_of(name)
    wanted = [name, drawn, lamp.filter].filter(text => not text.is_empty())
    expect labels
      == if paper.leaves_labels_off { wanted.filter(text => labels.has(text)) } else { wanted }
    part = paper.hanging.tables[lamp.bar]
    expect part.rows.any(row => part.cell(row, "Lamp") == name and part.cell(row, "Dimmer") == hung)
    expect plan.shows(" {beside_plan} ")
    pin = show.pin(lamp.number).map(dimmer => "{dimmer + 1} ") else ""
    expect plan.shows("Pinned to dimmer {pin}") == not pin.is_empty()
    expect levels.shows(" {"{name} {lamp.kind} {lamp.filter}".trim()} {beside_levels} {pin}")
    plan.press("\t")
  }

  left_out = paper.dimmers.warnings.count(
    warning => not warning.contains("is off") and not warning.contains("is pinned")
  )
  expect if left_out == 0 {
    not levels.shows("No dimmer for")
  } else {
    levels.shows("No dimmer for {left_out} lamp")
  }
}

test "a sheet's screen has all that's printed on it" {
  show = each(sample(), show_with_faders(13), after(sample(), each("h", "hxx")).app.plot())
  paper = Paper.new(show)
  var desk = Desk.new(show, (80, 60))
  for (key, sheet) in [("3", paper.hanging), ("4", paper.filters), ("5", paper.dimmers)] {
    var printed = sheet.warnings + sheet.notes, tables = copy sheet.tables
    if sheet.list is some(list) { tables.insert(0, list) }
    for part in tables {
      printed += [part.caption] + part.headings + part.rows.flat_map(row => row)
    }

    desk.press(key)
    on_screen = desk.screen.replace("│", " ").words().list().join(" ")
    expect on_screen.contains(printed.join(" ").words().list().join(" "))
  }
}

test "a long sheet scrolls to its end" {
  expect not after(show_with_faders(25), "5").shows("Scene 25 ")
  expect after(show_with_faders(25), "5{down.repeat(40)}").shows("Scene 25 ")
}
