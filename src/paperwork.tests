// These tests read the printed page as the crew would, and hold it against the plot that was drawn.
// They never look at the patch, so the rules for dimmers have to hold of the paper itself.
import ./design { Design }
import ./helpers { Desk, after, down }
import ./paper { Paper, PrintedTable, lamp_numbered, lamps_as_listed, lamps_listed, number }
import ./plot { Lamp, Plot }
import ./sample { sample }
import ./shows { held_show, random_show, show_with_faders }
import ./units { Point }

fn is_never_on(lamp: Lamp) -> Bool { lamp.levels.max() == 0 }

fn check_loads(show: Plot, paper: Paper) {
  loads = paper.dimmers.tables[0]
  expect loads.rows.size == show.stage.dimmers.size
  for row in loads.rows {
    rating = show.stage.dimmers[number(loads.cell(row, "Dimmer")) - 1]
    watts = lamps_listed(show, loads.cell(row, "Lamps")).sum(lamp => Int(lamp.watts))
    expect watts <= rating
    expect loads.cell(row, "Rating") == "{rating} W" and loads.cell(row, "Load") == "{watts} W"
  }
}

// Setting the faders as printed gives each lamp its own level in each scene, or else it's named.
fn check_levels(show: Plot, paper: Paper) {
  var unplugged_count = 0
  for lamp in show.lamps {
    dimmer = paper.dimmer_of(show, lamp) else {
      reason = if is_never_on(lamp) { "is off in every scene" } else { "has no dimmer" }
      expect paper.dimmers.warnings[unplugged_count].starts_with("Lamp {lamp.number} {reason}")
      unplugged_count += 1
      continue
    }

    pages = paper.dimmers.tables[1..].filter(page => page.headings.has(dimmer))
    expect pages.size == 1
    page = pages[0]
    expect page.rows.map(row => page.cell(row, "Scene")) == show.scenes
    expect page.rows.map(row => page.cell(row, dimmer)) == lamp.levels.map(level => "{level}")
  }

  expect paper.dimmers.warnings[unplugged_count..] == unmet_pins(show, paper)
}

fn unmet_pins(show: Plot, paper: Paper) -> List<Text> {
  var warnings = List<Text>()
  for lamp in show.lamps {
    pin = show.pin(lamp.number) else continue
    if not is_never_on(lamp) and paper.dimmer_of(show, lamp) != "{pin + 1}" {
      warnings.push("Lamp {lamp.number} is pinned to dimmer {pin + 1}, which can't take it.")
    }
  }

  warnings
}

test "a rack that's plugged up and set from the dimmer sheet plays the show safely" (seed: u64) {
  show = each(random_show(seed, 24), held_show(seed, 24))
  paper = Paper.new(show)
  check_loads(show, paper)
  check_levels(show, paper)
}

test "holding adds a line to the paperwork, and changes nothing else" (seed: u64) {
  show = random_show(seed, 12)
  var wanted = Paper.new(show)
  expect wanted.dimmers.notes.is_empty() and wanted.dimmers.list is none
  wanted.dimmers.notes.push("Nothing to replug.")
  expect Paper.new(Design.new(show).held_plot()) == wanted
}

test "the levels go on to another table after each twelve dimmers" {
  (count, table_count) = each((0, 0), (12, 1), (13, 2), (24, 2), (25, 3))
  show = show_with_faders(count)
  paper = Paper.new(show)
  expect paper.dimmers.warnings.is_empty() and paper.dimmers.tables[1..].size == table_count
  check_levels(show, paper)
}

// Reads a distance such as "1.25 left" as centimeters.
fn distance(text: Str, negative: Str, positive: Str) -> Int {
  if text is "center" | "0.00" { return 0 }
  (amount, way) = text.trim().cut(' ')
  expect way == negative or way == positive
  number(amount.replace(".", "")) * if way == negative { -1 } else { 1 }
}

// The lamp that a crew would hang from this row. The sheet doesn't give its levels.
fn lamp_from_row(show: Plot, bar: Size, part: PrintedTable, row: [Text]) -> Lamp {
  (negative, positive) = if show.bars[bar].runs is :across {
    ("left", "right")
  } else {
    ("down", "up")
  }

  (aim, kind, filter) =
    (part.cell(row, "Aim on the floor"), part.cell(row, "Kind"), part.cell(row, "Filter"))
  (across, some(upstage)) = aim.cut(',') else panic("an aim has two parts")
  [name, watts, "W"] = kind.words().list() else panic("a kind has its watts")
  Lamp {
    ..lamp_numbered(show, part.cell(row, "Lamp")),
    kind: name,
    watts: number(watts),
    angle: number(part.cell(row, "Beam").trim_suffix("°")),
    filter: if filter == "open" { "" } else { filter },
    bar,
    offset: distance(part.cell(row, "From middle"), negative, positive),
    aim: Point { x: distance(across, "left", "right"), y: distance(upstage, "out", "up") },
  }
}

test "a rig that's hung from the hanging plan is the one that was drawn" (seed: u64) {
  show = random_show(seed, 12)
  var hung = List<Lamp>()
  for bar, part in Paper.new(show).hanging.tables {
    expect part.caption.starts_with("{show.bars[bar].name}:")
    along = part.rows.map(row => lamp_from_row(show, bar, part, row))
    expect along.map(lamp => lamp.offset).is_sorted()
    hung.extend(along)
  }

  expect hung.sorted_by(lamp => lamp.number) == show.lamps
}

test "a renumbered hanging plan counts from 1, and has the same lamps in the same rows" (
  seed: u64,
) {
  var show = each(random_show(seed, 24), held_show(seed, 24))

  // This puts many lamps at the same place.
  for index, lamp in copy show.lamps {
    show.set_lamp(index, Lamp { ..lamp, offset: lamp.offset / 100 * 100 })
  }

  renumbered = show.renumbered()
  (before, listed) = (lamps_as_listed(show), lamps_as_listed(renumbered))
  expect listed == renumbered.lamps and listed.size == show.lamps.size
  for row, lamp in before {
    expect listed[row] == Lamp { ..lamp, number: row + 1 }
    expect renumbered.pin(row + 1) == show.pin(lamp.number)
  }
}

test "the filter list has one piece of the right color and size for each lamp" (seed: u64) {
  show = random_show(seed, 12)
  part = Paper.new(show).filters.tables[0]
  var listed = List<Lamp>()
  for row in part.rows {
    lamps = lamps_listed(show, part.cell(row, "Lamps"))
    for lamp in lamps {
      is_open = lamp.filter.is_empty()
      expect part.cell(row, "Filter").starts_with(if is_open { "Open white" } else { lamp.filter })
      expect part.cell(row, "Pieces") == if is_open { "-" } else { "{lamps.size}" }
      expect part.cell(row, "Cut for") == "{lamp.kind} {lamp.watts} W"
    }

    listed.extend(lamps)
  }

  expect listed.sorted_by(lamp => lamp.number) == show.lamps
}

test "the drawing, the hanging plan and the screens give the dimmer sheet's dimmers" (seed: u64) {
  show = each(random_show(seed, 8), held_show(seed, 8))
  paper = Paper.new(show)

  var plan = Desk.new(show, (40, 24))
  levels = after(show, "2")
  for lamp in show.lamps {
    (drawn, hung, beside_plan, beside_levels): (Text, Text, Text, Text) = match paper.dimmer_of(
      show, lamp,
    ) {
      some(dimmer) => ("D{dimmer}", dimmer, "Dimmer {dimmer}", dimmer)
      none if is_never_on(lamp) => ("none", "unused", "Off in every scene", "unused")
      none => ("none", "NONE", "No dimmer!", "none!")
    }

    name = "{lamp.number}"
    labels = paper.labels_of(name)
    wanted = [name, drawn, lamp.filter].filter(text => not text.is_empty())
    expect labels
      == if paper.leaves_labels_off { wanted.filter(text => labels.has(text)) } else { wanted }
    part = paper.hanging.tables[lamp.bar]
    expect part.rows.any(row => part.cell(row, "Lamp") == name and part.cell(row, "Dimmer") == hung)
    expect plan.shows(" {beside_plan} ")
    pin = show.pin(lamp.number).map(dimmer => "{dimmer + 1} ") else ""
    expect plan.shows("Pinned to dimmer {pin}") == not pin.is_empty()
    expect levels.shows(" {"{name} {lamp.kind} {lamp.filter}".trim()} {beside_levels} {pin}")
    plan.press("\t")
  }

  left_out = paper.dimmers.warnings.count(
    warning => not warning.contains("is off") and not warning.contains("is pinned")
  )
  expect if left_out == 0 {
    not levels.shows("No dimmer for")
  } else {
    levels.shows("No dimmer for {left_out} lamp")
  }
}

test "a sheet's screen has all that's printed on it" {
  show = each(sample(), show_with_faders(13), after(sample(), each("h", "hxx")).app.plot())
  paper = Paper.new(show)
  var desk = Desk.new(show, (80, 60))
  for (key, sheet) in [("3", paper.hanging), ("4", paper.filters), ("5", paper.dimmers)] {
    var printed = sheet.warnings + sheet.notes, tables = copy sheet.tables
    if sheet.list is some(list) { tables.insert(0, list) }
    for part in tables {
      printed += [part.caption] + part.headings + part.rows.flat_map(row => row)
    }

    desk.press(key)
    on_screen = desk.screen.replace("│", " ").words().list().join(" ")
    expect on_screen.contains(printed.join(" ").words().list().join(" "))
  }
}

test "a long sheet scrolls to its end" {
  expect not after(show_with_faders(25), "5").shows("Scene 25 ")
  expect after(show_with_faders(25), "5{down.repeat(40)}").shows("Scene 25 ")
}
