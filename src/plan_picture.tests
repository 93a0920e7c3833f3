// These tests read the plan off the whole screen, as the designer would.
import ./helpers { Desk, Glyph, after }
import ./light_model { Place, beams_at, hung_at, lamps_with_pools }
import ./plot { Bar, Lamp, Plot }
import ./sample { sample }
import ./shows { crowded_show, random_show, row_of }
import ./units { Point }
import ./viewport { bounds }

// The part of a screen of 80 by 24 that the plan fills, below the top row.
const plan_columns = 52
const plan_rows = 20

data Plan { viewport: Viewport, glyphs: List<List<Glyph>> }

fn Plan.new(desk: Desk) -> Plan {
  (columns, rows) = (plan_columns + desk.frame.columns - 80, plan_rows + desk.frame.rows - 24)
  Plan {
    viewport: Viewport.fit(bounds(desk.app.plot()), columns, rows),
    glyphs: desk.glyphs()[1..=rows].map(row => copy row[..columns]),
  }
}

fn Plan.at(self, cell: Cell) -> Glyph { @glyphs[cell.row][cell.column] }

fn Plan.place(self, cell: Cell, half: Int, z: Int) -> Place {
  (x, y) = @viewport.pixel(cell, half)
  Place { x, y, z }
}

fn all_cells() -> List<Cell> {
  List.filled_by(plan_columns * plan_rows, at => Cell {
    column: at % plan_columns,
    row: at / plan_columns,
  })
}

// The height of the pools, going by the caption beside them.
fn captioned_height(desk: Desk) -> Int {
  if desk.shows("Pools on the floor") { return 0 }
  height = desk.app.plot().stage.face_height
  expect desk.shows("Pools on faces, at {units.meters(height)} m")
  height
}

fn check_shades(take desk: Desk) {
  desk.app.has_color = false
  desk.press("")
  (plan, height) = (Plan.new(desk), captioned_height(desk))
  lamps = lamps_with_pools(desk.app.design, desk.app.scene)
  var shaded_count = 0
  for cell in all_cells() {
    shade = [' ', '░', '▒', '▓'].find(plan.at(cell).char) else continue
    count = beams_at(desk.app.plot(), lamps, plan.place(cell, 0, height)) else continue
    expect shade == min(count, 3)
    shaded_count += 1
  }

  // The other cells have lines and marks.
  expect shaded_count > plan_columns * plan_rows / 3
}

test "the pools are those of the lamps that are on, at the height in the caption" (seed: u64) {
  check_shades(after(random_show(seed, 6), each("", "f", "]", "f[")))
}

test "the moon has no dimmer, so at midnight it throws no pool" {
  check_shades(after(sample(), each("[", "[f")))
}

test "in color, each half of a cell is tinted just where a beam reaches" {
  desk = after(sample(), each("", "f") + each("", "]", "["))
  (plan, height) = (Plan.new(desk), captioned_height(desk))
  lamps = lamps_with_pools(desk.app.design, desk.app.scene)
  unlit = [Color.rgb(38, 36, 40), Color.rgb(12, 12, 16)]
  for cell in all_cells() {
    Glyph { char, style } = plan.at(cell)
    if char is not ' ' | '▀' { continue }
    upper = if char == '▀' { style.color } else { style.background }
    for half, color in [upper, style.background] {
      count = beams_at(desk.app.plot(), lamps, plan.place(cell, half, height)) else continue
      expect unlit.has(color) == (count == 0)
    }
  }
}

test "a pool has its filter's color, and is as bright as its level" {
  // At sunset, lamps 1 and 3 are straw at 100% and 40%, and lamp 2 is steel blue at 100%.
  tints = lights(after(sample(), "]]").app).map(light => light.tint)
  expect tints[..3] == [[255, 181, 76], [88, 198, 255], [102, 72, 30]]
}

test "the dots go round the selected lamp's pool at the other height" {
  (keys, height) = each(("\t", 0), ("\tf", 160))
  desk = after(sample(), keys)
  (plan, show) = (Plan.new(desk), desk.app.plot())
  dots = all_cells().filter(cell => plan.at(cell).char == '·')
  expect dots.size > 10
  for dot in dots {
    around = [(0, 0), (-1, 0), (1, 0), (0, -1), (0, 1)].map(((across, down)) => {
      cell = Cell { column: dot.column + across, row: dot.row + down }
      beams_at(show, show.lamps[1..2], plan.place(cell, 0, height))
    })

    expect around[0] == 1 and around.has(0)
  }
}

test "a lamp is drawn where it hangs and aims, in red if it's left without a dimmer" (seed: u64) {
  show = random_show(seed, 4)
  var desk = Desk.new(show)
  for index, lamp in show.lamps {
    (plan, place) = (Plan.new(desk), hung_at(show, lamp))
    symbol = plan.at(plan.viewport.cell(place.x, place.y))
    is_left_out = desk.app.design.patch.plugs[index].dimmer is none and lamp.levels.max() != 0
    expect "{symbol.char}" == "{lamp.number}" and (symbol.style.color is :red) == is_left_out

    // A lamp that points straight down hides its own aiming point, and just to its left there's no
    // room for the aim's number.
    (aim, hung) = (plan.viewport.cell(lamp.aim.x, lamp.aim.y), plan.viewport.cell(place.x, place.y))
    is_crowded = aim.row == hung.row and hung.column - aim.column is 1 | 2
    expect plan.at(aim).char == (if is_crowded { '○' } else { '+' }) or aim == hung
    desk.press("\t")
  }
}

test "an area's color and marks say which sides lack light" {
  (left_level, right_level, color, marks) = each(
    (100, 100, Color.green, ""),
    (0, 100, Color.yellow, "‹"),
    (100, 0, Color.yellow, "›"),
    (0, 0, Color.red, "×"),
  )
  var show = sample()
  show.areas.truncate(1)
  for _ in 0..5 { show.remove_lamp(2) }
  show.set_level(0, 0, left_level)
  show.set_level(1, 0, right_level)

  desk = after(show, each("]", "]f"))
  plan = Plan.new(desk)
  corner = plan.at(plan.viewport.cell(-300, 250))
  expect corner.char == '┌' and corner.style.color == color
  expect desk.color_of("{left_level}% {"{right_level}%".pad_start(5)}") == color
  for mark in "‹›×".chars {
    expect all_cells().any(cell => plan.at(cell).char == mark) == (marks == "{mark}")
  }
}

test "in a partly lit area, the marks are on the part that lacks light" {
  // The sofa's lamps are all that's left, and it's stretched to 3 m right of center.
  var show = sample()
  show.areas.truncate(1)
  (show.areas[0].center.x, show.areas[0].width) = (0, 600)
  for _ in 0..5 { show.remove_lamp(2) }

  plan = Plan.new(after(show, "a"))
  expect plan.at(plan.viewport.cell(-200, 175)).char is ' ' | '▀'
  expect plan.at(plan.viewport.cell(250, 175)).char == '×'
}

test "a bar is drawn the way that it runs" {
  var show = sample()
  show.set_bar(1, Bar { ..show.bars[1], runs: :upstage })
  plan = Plan.new(after(show, "a"))
  expect plan.at(plan.viewport.cell(0, each(-100, 100))).char == '║'
  expect plan.at(plan.viewport.cell(each(-300, 300), -200)).char == '═'
}

test "a pool at 1% can be seen" {
  var show = sample()
  for _ in 0..6 { show.remove_lamp(1) }
  show.set_level(0, 0, 1)
  plan = Plan.new(after(show, "]"))
  expect plan.at(plan.viewport.cell(-200, 175)).style.background != Color.rgb(38, 36, 40)
}

test "a pool of any color and level stands out from the dark, even with 256 colors" {
  var show = sample(), filter = ""
  for _ in 0..6 { show.remove_lamp(1) }
  for _ in 0..each(0..14) { filter = filters.next(filter) }
  show.set_lamp(0, Lamp { ..show.lamps[0], filter, levels: [each(1, 5, 20, 50), 0, 0] })

  codes = ["]", "["].map(keys => {
    plan = Plan.new(after(show, keys))
    style = Style { background: plan.at(plan.viewport.cell(-200, 175)).style.background }
    tui.format_runs([tui.Run { text: "x", style }], :ansi256)
  })

  expect codes[0] != codes[1]
}

test "a lamp's number isn't white on the terminal's own background, which may be white" {
  var desk = Desk.new(sample())
  desk.app.has_color = each(true, false)
  desk.press("")
  plan = Plan.new(desk)
  style = plan.at(plan.viewport.cell(-450, -200)).style
  expect not (style.color == white and style.background is :usual)
}

test "no text has an exact color unless what's behind it has one too" (seed: u64, has_color: Bool) {
  var desk = Desk.new(random_show(seed, 4))
  desk.app.has_color = has_color
  desk.press(each("l", "b", "a"))
  for row in desk.glyphs() {
    expect row.all(
      glyph => glyph.style.color is not :rgb(_, _, _) or glyph.style.background is :rgb(_, _, _)
    )
  }
}

test "an area's name keeps its accents and vowel signs" {
  var show = sample()
  show.areas[0].name = each("Cafe\u{301}", "ห้องนั่ง", "舞台")
  expect after(show, "").shows("┌{show.areas[0].name}─")
}

// A run of digits. If it's after a +, it's an aiming point's, and its cell is that of the +.
data Number { value: Int, cell: Cell, is_aim: Bool }

fn Number.covers(self, cell: Cell) -> Bool {
  width = "{@value}".size + if @is_aim { 1 } else { 0 }
  cell.row == @cell.row and @cell.column <= cell.column < @cell.column + width
}

fn Plan.numbers(self) -> List<Number> {
  var numbers = List<Number>()
  for row, glyphs in @glyphs {
    var column = 0
    for run in glyphs.chunks_by(glyph => glyph.char.is_digit()) {
      if run.map(glyph => "{glyph.char}").join("").parse_digits(10) is some(value) {
        is_aim = column > 0 and glyphs[column - 1].char == '+'
        cell = Cell { column: if is_aim { column - 1 } else { column }, row }
        numbers.push(Number { value, cell, is_aim })
      }

      column += run.size
    }
  }

  numbers
}

// The lamp's number as it should be on its bar, and at its aiming point.
fn Plan.numbers_of(self, show: Plot, lamp: Lamp) -> [Number; 2] {
  place = hung_at(show, lamp)
  [
    Number { value: lamp.number, cell: @viewport.cell(place.x, place.y), is_aim: false },
    Number { value: lamp.number, cell: @viewport.cell(lamp.aim.x, lamp.aim.y), is_aim: true },
  ]
}

fn Plan.false_numbers(self, show: Plot) -> List<Int> {
  true_ones = show.lamps.flat_map(lamp => copy @numbers_of(show, lamp)[..])
  @numbers().filter(number => not true_ones.has(number)).map(number => number.value)
}

test "in a row of 19, each number is its own lamp's, and Tab shows them all in turn" {
  show = row_of(19)
  var desk = Desk.new(show)
  for lamp in show.lamps {
    plan = Plan.new(desk)
    expect plan.false_numbers(show) == []
    expect plan.numbers_of(show, lamp).all(number => plan.numbers().has(number))
    desk.press("\t")
  }
}

test "on a larger screen, all 19 numbers are on the bar at once" {
  numbers = Plan.new(Desk.new(row_of(19), (120, 40))).numbers()
  expect numbers.filter(number => not number.is_aim).map(number => number.value)
    == List.filled_by(19, index => index + 1)
}

test "lamps 11 and 14 don't read as 114, when they're 14 cm apart" {
  var show = row_of(14)
  offset = each(50, 55, 60, 65, 70)
  show.set_lamp(10, Lamp { ..show.lamps[10], offset })
  show.set_lamp(13, Lamp { ..show.lamps[13], offset: offset + 14 })
  for index in [12, 11, 9, 8] { show.remove_lamp(index) }
  expect Plan.new(Desk.new(show)).false_numbers(show) == []
}

test "a lamp that points straight down doesn't have its number twice" {
  var show = row_of(1)
  show.set_lamp(0, Lamp { ..show.lamps[0], aim: Point { x: -450, y: -200 } })
  expect Plan.new(Desk.new(show)).numbers().map(number => number.value) == [1]
}

test "every number is whole and true, and the selected lamp has its own" (seed: u64, extra: u8) {
  show = crowded_show(seed)
  var desk = Desk.new(show, (80 + extra % 50, 24))
  for selected in show.lamps.first_items(3) {
    plan = Plan.new(desk)
    shown = plan.numbers().filter(number => number.value != 0)
    (own, others) = (
      shown.filter(number => number.value == selected.number),
      shown.filter(number => number.value != selected.number),
    )
    places = show.lamps.flat_map(lamp => copy plan.numbers_of(show, lamp)[..])
    expect others.filter(number => not places.has(number)) == []

    // At the plan's edge, the selected lamp's number may start to the left of its place.
    [on_bar, at_aim] = plan.numbers_of(show, selected)
    expect own.count(number => not number.is_aim and number.covers(on_bar.cell)) == 1
    expect own.all(number => number.covers(if number.is_aim { at_aim.cell } else { on_bar.cell }))
    is_aim_clear =
      at_aim.cell.row != on_bar.cell.row or (at_aim.cell.column - on_bar.cell.column).abs() > 4
    if is_aim_clear { expect own.count(number => number.is_aim) == 1 }

    // Each lamp and aim has a number or a mark in its place, and only the selected lamp hides one.
    for place in places {
      if own.any(number => number.covers(place.cell)) { continue }
      if place.cell == at_aim.cell and plan.at(place.cell).char == '○' { continue }
      expect plan.at(place.cell).char == '●'
        or shown.has(place)
        or (place.is_aim and plan.at(place.cell).char == '○')
        or (place.is_aim and shown.any(number => not number.is_aim and number.cell == place.cell))
    }

    desk.press("\t")
  }
}
