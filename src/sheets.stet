// What the three sheets of paperwork say. The screen and the printout both show these.
import unicode
import ./advice
import ./design { Design }
import ./filters
import ./plot { Area, Lamp }
import ./replugging { Replug, replugs }
import ./units { Percent, describe_place, meters }

// Lamps that are closer than this on a bar would hit each other.
const lamp_clearance = 30

// As many as fit across a page.
const faders_per_table = 12

// The spaces between a table's columns, on the screen.
pub const column_gap = 2

pub data Table { caption: Text = "", headings: List<Text>, rows: List<List<Text>> }

pub data Sheet {
  title: Text,
  warnings: List<Text> = [],
  notes: List<Text> = [],
  tables: List<Table> = [],
}

fn indexes(count: Size) -> List<Size> { List.filled_by(count, index => index) }

fn numbers(lamps: [Lamp]) -> Text { lamps.map(lamp => "{lamp.number}").join(", ") }

pub fn hanging_plan(design: Design) -> Sheet {
  // Each lamp has a row in its own bar's table.
  claim result.tables.size == design.plot.bars.size
  claim every i, lamp in design.plot.lamps {
    result.tables[lamp.bar].rows.has(hanging_row(design, i))
  }

  // Unless a warning names an area, some one scene lights all of it from both sides.
  claim every area in design.plot.areas {
    (any warning in result.warnings { warning.contains(area.name) })
      or (design.scene_that_lights(area) is some(scene)
        and design.coverage(area, scene).verdict() is :lit)
  }

  // Each area has its own warning, even if its name is a part of another's.
  claim every area in design.plot.areas {
    if area_warning(design, area) is some(warning) { result.warnings.has(warning) }
  }

  plot = design.plot
  order = plot.hanging_order()
  var sheet = Sheet { title: "Hanging plan", warnings: dark_areas(design) }
  for bar_index, bar in plot.bars {
    invariant sheet.tables.size == bar_index
    invariant every i, lamp in plot.lamps {
      if lamp.bar < bar_index { sheet.tables[lamp.bar].rows.has(hanging_row(design, i)) }
    }

    hung = order.filter(index => plot.lamps[index].bar == bar_index)
    for at in 1..hung.size {
      (one, next) = (plot.lamps[hung[at - 1]], plot.lamps[hung[at]])
      gap = next.offset - one.offset
      if gap < lamp_clearance {
        sheet.warnings.push("Lamps {one.number} and {next.number} are only {meters(gap)} m apart.")
      }
    }

    sheet.tables.push(Table {
      caption: "{bar.name}: {meters(bar.length)} m long, {meters(bar.height)} m high, middle at {describe_place(bar.center.x, bar.center.y)}",
      headings: ["Lamp", "From middle", "Kind", "Beam", "Filter", "Dimmer", "Aim on the floor"],
      rows: hung.map(index => hanging_row(design, index)),
    })
  }

  sheet
}

fn dark_areas(design: Design) -> List<Text> {
  claim result.size == design.plot.areas.count(area => area_warning(design, area) is not none)

  design.plot.areas.filter_map(area => area_warning(design, area))
}

fn area_warning(design: Design, area: Area) -> Text? {
  claim (result is none)
    == (design.coverage(area, none).verdict() is :lit
      and design.scene_that_lights(area) is not none)
  claim if result is some(warning) { warning.contains(area.name) }

  measured = design.coverage(area, none)
  if measured.verdict() is not :lit {
    shortfall = "With all lamps on, {area.name} is {measured.percent(:left)}% lit from the left and {measured.percent(:right)}% from the right."
    prove appears_at(shortfall.bytes, area.name.bytes, "With all lamps on, ".size)
    return shortfall
  }

  if design.scene_that_lights(area) is not none { return none }
  never_lit = "No scene lights {area.name} fully from both sides."
  prove appears_at(never_lit.bytes, area.name.bytes, "No scene lights ".size)
  never_lit
}

fn hanging_row(design: Design, index: Size) -> List<Text> {
  require index < design.plot.lamps.size

  // The row gives the lamp's number, its place and its dimmer's number, if it has one.
  spec hung = design.plot.lamps[index]
  claim result.size == 7 and result[0].to_int() == hung.number
  claim result[1] == meters(hung.offset.abs()) + design.plot.bars[hung.bar].way_along(hung.offset)
  claim match design.patch.plugs[index].dimmer {
    some(dimmer) => result[5].to_int() == dimmer + 1
    none => result[5].to_int() is none
  }

  lamp = design.plot.lamps[index]
  dimmer: Text = match design.patch.plugs[index].status() {
    :plugged(found) => "{found + 1}"
    :left_out => "NONE"
    :unused => "unused"
  }

  [
    "{lamp.number}",
    design.plot.bars[lamp.bar].from_middle(lamp.offset),
    "{lamp.kind} {lamp.watts} W",
    "{lamp.angle}°",
    if lamp.filter.is_empty() { "open" } else { lamp.filter },
    dimmer,
    describe_place(lamp.aim.x, lamp.aim.y),
  ]
}

// Each kind of lamp has its own size of frame, so its pieces are counted apart.
pub fn filter_list(design: Design) -> Sheet {
  var groups = Map<(Text, Text, Int), List<Lamp>>()
  for lamp in design.plot.lamps {
    groups.get_or_insert((lamp.filter, lamp.kind, lamp.watts), []).push(lamp)
  }

  var rows = List<List<Text>>()
  for key in groups.keys().sorted() {
    (filter, kind, watts) = key
    pieces = if filter.is_empty() { "-" } else { "{groups[key].size}" }
    rows.push([filters.describe(filter), pieces, "{kind} {watts} W", numbers(groups[key])])
  }

  Sheet {
    title: "Color filter list",
    tables: [Table { headings: ["Filter", "Pieces", "Cut for", "Lamps"], rows }],
  }
}

fn lamps_on(design: Design, dimmer: Size) -> List<Lamp> {
  require dimmer < design.plot.stage.dimmers.size

  // The lamps that are listed together keep both rules, by the plot's own watts and levels.
  claim result.sum(lamp => lamp.watts) == design.patch.watts(dimmer)
  claim result.sum(lamp => lamp.watts) <= design.plot.stage.dimmers[dimmer]
  claim every lamp in result { lamp.levels == result[0].levels }
  claim every i, plug in design.patch.plugs {
    if plug.dimmer == dimmer { result.has(design.plot.lamps[i]) }
  }

  indexes(design.plot.lamps.size)
    .filter(index => design.patch.plugs[index].dimmer == dimmer)
    .map(index => design.plot.lamps[index])
}

// Whether a column is headed by this dimmer's number, and reads as these levels.
spec fn Table.has_fader(self, dimmer: Int, levels: [Percent]) -> Bool {
  any column in 1..@headings.size { @is_fader(column, dimmer, levels) }
}

spec fn Table.is_fader(self, column: Int, dimmer: Int, levels: [Percent]) -> Bool {
  0 <= column < @headings.size
    and @headings[column].to_int() == dimmer + 1
    and @rows.size == levels.size
    and every scene, row in @rows { column < row.size and row[column].to_int() == levels[scene] }
}

// On a screen, `room` is how many characters wide a table can be.
pub fn dimmer_sheet(design: Design, room: Int? = none) -> Sheet {
  // Anything that has to be replugged comes first, and then the loads.
  claim result.tables.starts_with(replug_tables(design) + [load_table(design)])

  // There's a warning for each lamp that's in no dimmer's row, and one for each used lamp that
  // isn't where it's pinned.
  claim result.warnings.size
    == design.patch.plugs.count(plug => plug.dimmer is none) + pin_warnings(design).size

  // Each lamp's own levels are printed under the number of its dimmer, however many there are.
  claim every i, plug in design.patch.plugs {
    if plug.dimmer is some(dimmer) {
      any part in result.tables { part.has_fader(dimmer, design.plot.lamps[i].levels) }
    }
  }

  to_replug = replug_tables(design)
  levels = level_tables(design.plot.scenes, faders_of(design), room)
  Sheet {
    title: "Dimmer sheet",
    warnings: dimmer_warnings(design) + pin_warnings(design),
    notes: hold_notes(design, to_replug.is_empty()),
    tables: to_replug + [load_table(design)] + levels,
  }
}

fn dimmer_warnings(design: Design) -> List<Text> {
  claim result.size == design.patch.plugs.count(plug => plug.dimmer is none)

  var warnings = List<Text>()
  for index, plug in design.patch.plugs {
    match plug.status() {
      :plugged(_) => {}
      :left_out => warnings.push(advice.explain(design, index))
      :unused => warnings.push(
        "Lamp {design.plot.lamps[index].number} is off in every scene, so it has no dimmer."
      )
    }
  }

  warnings
}

fn pin_warnings(design: Design) -> List<Text> {
  indexes(design.plot.lamps.size).filter_map(index => pin_warning(design, index))
}

fn pin_warning(design: Design, index: Size) -> Text? {
  require index < design.plot.lamps.size
  spec lamp = design.plot.lamps[index]
  claim (result is not none)
    == (lamp.levels.any(level => level != 0)
      and design.plot.pin(lamp.number) is some(wanted)
      and design.patch.plugs[index].dimmer != wanted)

  (number, plug) = (design.plot.lamps[index].number, design.patch.plugs[index])
  pin = try design.plot.pin(number)
  if plug.dimmer == pin or not plug.load.is_used() { return none }
  "Lamp {number} is pinned to dimmer {pin + 1}, which can't take it."
}

fn hold_notes(design: Design, is_list_empty: Bool) -> List<Text> {
  if not design.plot.is_held() { return [] }
  var notes = List<Text>()
  gain = design.patch.left_out_count() - design.left_out_if_released
  if gain > 0 {
    notes.push("Releasing the rig would power {gain.with_noun("more lamp", "more lamps")}.")
  }

  if is_list_empty { notes.push("Nothing to replug.") }
  notes
}

// The list of what to replug, or no table if there's nothing on it.
fn replug_tables(design: Design) -> List<Table> {
  claim result.size == if replugs(design).is_empty() { 0 } else { 1 }
  claim every part in result {
    part.rows == replugs(design).map(replug => replug_row(replug))
  }

  rows = replugs(design).map(replug => replug_row(replug))
  if rows.is_empty() { return [] }
  [Table { caption: "To replug, with the power off", headings: ["Lamp", "From", "To"], rows }]
}

spec fn names_dimmer(cell: Str, dimmer: Size?) -> Bool {
  if dimmer is some(index) { cell.to_int() == index + 1 } else { cell == "none" }
}

fn replug_row(replug: Replug) -> List<Text> {
  claim result.size == 3
    and names_dimmer(result[1], replug.from)
    and names_dimmer(result[2], replug.to)
  claim match replug.lamp {
    :hung(number) => result[0].to_int() == number
    :removed(name) => result[0] == "{name} (removed)"
  }

  lamp: Text = match replug.lamp {
    :hung(number) => "{number}"
    :removed(name) => "{name} (removed)"
  }

  [lamp, dimmer_name(replug.from), dimmer_name(replug.to)]
}

fn dimmer_name(dimmer: Size?) -> Text {
  if dimmer is some(index) { "{index + 1}" } else { "none" }
}

fn load_table(design: Design) -> Table {
  // There's a row for each dimmer.
  claim result.rows.size == design.plot.stage.dimmers.size
  claim every dimmer, row in result.rows { row == load_row(design, dimmer) }

  Table {
    headings: ["Dimmer", "Rating", "Load", "Lamps"],
    rows: List.filled_by(design.patch.ratings.size, dimmer => load_row(design, dimmer)),
  }
}

fn load_row(design: Design, dimmer: Size) -> List<Text> {
  require dimmer < design.plot.stage.dimmers.size

  claim result.size == 4 and result[0].to_int() == dimmer + 1
  claim result[3]
    == if lamps_on(design, dimmer).is_empty() { "spare" } else { numbers(lamps_on(design, dimmer)) }

  lamps = lamps_on(design, dimmer)
  [
    "{dimmer + 1}",
    "{design.patch.ratings[dimmer]} W",
    "{design.patch.watts(dimmer)} W",
    if lamps.is_empty() { "spare" } else { numbers(lamps) },
  ]
}

// A dimmer that's in use, and the levels that all of its lamps have.
data Fader { dimmer: Size, levels: List<Percent> }

fn faders_of(design: Design) -> List<Fader> {
  claim every fader in result { fader.levels.size == design.plot.scenes.size }
  claim every i, plug in design.patch.plugs {
    if plug.dimmer is some(dimmer) {
      any fader in result {
        fader.dimmer == dimmer and fader.levels == design.plot.lamps[i].levels
      }
    }
  }

  var faders = List<Fader>()
  for dimmer in 0..design.patch.ratings.size {
    invariant every i, done in design.patch.plugs {
      if done.dimmer is some(earlier) and earlier < dimmer {
        any fader in faders {
          fader.dimmer == earlier and fader.levels == design.plot.lamps[i].levels
        }
      }
    }

    if design.patch.plugs.first_where(plug => plug.dimmer == dimmer) is some(plug) {
      faders.push(Fader { dimmer, levels: plug.load.levels })
    }
  }

  faders
}

// How many of these faders go in the next table. A scene's name that would take more than half of
// the room has to continue on another line.
fn faders_that_fit(scenes: [Text], faders: [Fader], room: Int?) -> Size {
  claim result > 0

  columns = room else return faders_per_table
  var used = min(widest(["Scene"] + scenes), columns / 2)
  for count, fader in faders.first_items(faders_per_table) {
    used += column_gap + widest(["{fader.dimmer + 1}"] + fader.levels.map(level => "{level}"))
    if used > columns { return max(count, 1) }
  }

  faders_per_table
}

fn widest(cells: [Text]) -> Int { cells.map(cell => unicode.display_width(cell)).max() else 0 }

fn level_tables(scenes: [Text], faders: [Fader], room: Int?) -> List<Table> {
  proved require every fader in faders { fader.levels.size == scenes.size }
  claim every fader in faders {
    any part in result { part.has_fader(fader.dimmer, fader.levels) }
  }

  var tables = List<Table>(), done: Size = 0
  while done < faders.size {
    page = faders[done..].first_items(faders_that_fit(scenes, faders[done..], room))
    tables.push(level_table(scenes, page))
    done += page.size
  }

  tables
}

fn level_table(scenes: [Text], faders: [Fader]) -> Table {
  proved require every fader in faders { fader.levels.size == scenes.size }
  claim every fader in faders { result.has_fader(fader.dimmer, fader.levels) }

  levels = Table {
    caption: "Each dimmer's level, in percent",
    headings: ["Scene"] + faders.map(fader => "{fader.dimmer + 1}"),
    rows: List.filled_by(
      scenes.size,
      scene => [scenes[scene]] + faders.map(fader => "{fader.levels[scene]}"),
    ),
  }

  levels
}
