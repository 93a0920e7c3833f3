// These tests follow the printed list of what to replug, as the crew of a held rig would.
import random
import ./design { Design }
import ./paper { Paper, lamp_numbered, lamps_as_listed, lamps_listed, number }
import ./plot { Bar, Hold, Lamp, Plot }
import ./shows { held_show, random_show }
import ./units { Point }

// The rest of the list, once its first rows have unplugged each of the removed lamps.
fn hung_rows(hold: Hold, rows: [List<Text>]) -> [List<Text>] {
  expect rows[..hold.removed.size].map(row => row.join("|")).sorted()
    == hold.removed.map(lamp => "{lamp.name} (removed)|{lamp.dimmer + 1}|none").sorted()
  rows[hold.removed.size..]
}

test "a crew that follows the list ends up with the dimmer sheet's rig" (seed: u64) {
  show = held_show(seed, 24)
  sheet = Paper.new(show).dimmers
  hold = show.held else panic("the rig is held")
  var cabled = Map.of_pairs(hold.record.map((lamp, dimmer) => (Int(lamp), "{dimmer + 1}")))
  rows = sheet.list?.rows else []
  var last = 0
  for row in hung_rows(hold, rows) {
    [name, from, to] = row else panic("the list has three columns")
    lamp = lamp_numbered(show, name).number
    expect lamp > last and from != to and from == (cabled.swap_remove(lamp) else "none")
    if to != "none" { cabled[lamp] = to }
    last = lamp
  }

  loads = sheet.tables[0]
  var wanted = Map<Int, Text>()
  for row in loads.rows {
    for lamp in lamps_listed(show, loads.cell(row, "Lamps")) {
      wanted[lamp.number] = loads.cell(row, "Dimmer")
    }
  }

  expect cabled == wanted
  expect sheet.notes.has("Nothing to replug.") == rows.is_empty()
}

test "a crew that cabled the rig before it was renumbered can still follow the list" (seed: u64) {
  show = held_show(seed, 24)
  renumbered = show.renumbered()
  (paper, before) = (Paper.new(renumbered), lamps_as_listed(show))

  // The cables are known here by the lamps' old numbers. The crew finds a hung lamp by its place on
  // the hanging plan, and a removed one by its name.
  hold = show.held else panic("the rig is held")
  var cabled = Map.of_pairs(hold.record.map((lamp, dimmer) => (lamp, "{dimmer + 1}")))
  rows = paper.dimmers.list?.rows else []
  for row in hung_rows(hold, rows) {
    [name, from, to] = row else panic("the list has three columns")
    lamp = before[number(name) - 1].number
    expect from == (cabled.swap_remove(lamp) else "none")
    if to != "none" { cabled[lamp] = to }
  }

  for row, lamp in renumbered.lamps {
    expect cabled.swap_remove(before[row].number) == paper.dimmer_of(renumbered, lamp)
  }

  expect cabled.is_empty()
}

// What the crew knows of a held rig. A lamp is known by its aim, which no other has. `cables` has
// each cabled lamp's dimmer, `removed` the dimmer and the name of each of those that's gone, and
// `skipped` the numbers that they're keeping from new lamps.
data Crew { cables: Map<Int, Int>, removed: List<(Int, Text)> = [], skipped: List<Int> = [] }

fn Crew.new(show: Plot) -> Crew {
  paper = Paper.new(show)
  var cables = Map<Int, Int>()
  for lamp in show.lamps {
    if paper.dimmer_of(show, lamp) is some(dimmer) { cables[lamp.aim.x] = number(dimmer) }
  }

  Crew { cables }
}

fn Crew.see_removal(edit self, show: Plot, lamp: Lamp) {
  dimmer = @cables.get(lamp.aim.x) else return
  part = Paper.new(show).hanging.tables[lamp.bar]
  row = part.rows.first_where(cells => cells[0] == "{lamp.number}") else panic("it's hung")
  what = [lamp.kind, lamp.filter].filter(text => not text.is_empty()).join(" ")
  @removed.push((dimmer, "{what}, {show.bars[lamp.bar].name}, {part.cell(row, "From middle")}"))
  @skipped.push(lamp.number)
}

fn Crew.check_list(self, show: Plot) {
  rows = Paper.new(show).dimmers.list?.rows else []
  wanted = @removed
    .map(((dimmer, name)) => (dimmer, "{name} (removed)"))
    .sorted_by(((dimmer, name)) => (dimmer, name.lower_ascii()))
  expect rows.first_items(wanted.size).map(row => row.join("|"))
    == wanted.map(((dimmer, name)) => "{name}|{dimmer}|none")
  for row in rows[wanted.size..] {
    cable = @cables.get(lamp_numbered(show, row[0]).aim.x)
    expect row[1] == (cable.map(dimmer => "{dimmer}") else "none")
  }
}

test "after any changes, a removed lamp is listed as it was, and only a hung one by a number" (
  seed: u64,
) {
  var rng = random.new(seed), show = random_show(seed, 16)
  for index, lamp in copy show.lamps {
    show.set_lamp(index, Lamp { ..lamp, aim: Point { x: index, y: 0 } })
  }

  show = Design.new(show).held_plot()
  var crew = Crew.new(show)
  for step in 0..16 {
    if show.lamps.is_empty() { break }
    index = rng.below(show.lamps.size)
    lamp = copy show.lamps[index]
    match rng.below(12) {
      0..=3 => {
        crew.see_removal(show, lamp)
        show.remove_lamp(index)
      }
      4..=6 => {
        show = show.renumbered()
        crew.skipped.retain(skipped => skipped > show.lamps.size)
      }
      7 | 8 => {
        var lowest = 1
        while crew.skipped.has(lowest) or show.lamps.any(hung => hung.number == lowest) {
          lowest += 1
        }

        added = show.hang(Lamp { ..lamp, aim: Point { x: 100 + step, y: 0 } })
        expect show.lamps[added].number == lowest
      }
      9 => show.set_lamp(index, Lamp { ..lamp, kind: "flood", offset: lamp.offset / 500 * 500 })
      10 => show.set_bar(lamp.bar, Bar { ..show.bars[lamp.bar], name: "Pipe {step}" })
      else => show = Plot.from_json(show.to_json())
    }

    crew.check_list(show)
  }
}
