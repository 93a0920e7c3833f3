// Where the lamps and their aiming points are marked on the plan, and which have room for their
// numbers. The picture draws these marks, and the mouse picks from the same ones.
import ./app { App }
import ./viewport { Cell, Viewport }

// `symbol` stands in for a number that has no room. An aim's isn't a +, which would be read with
// any number that came after it.
pub table Part | prefix: Str | symbol: Str {
  lamp         | ""          | "●"
  aim          | "+"         | "○"
}

// `lamp` is an index in the plot's lamps.
pub data Mark { lamp: Size, part: Part, start: Cell, number: Size? = none }

pub fn Mark.text(self) -> Text {
  if @number is some(number) { "{@part.prefix}{number}" } else { @part.symbol }
}

// The column after its last.
fn Mark.end(self) -> Int {
  @start.column + if @number is none { 1 } else { @text().size }
}

pub fn Mark.covers(self, cell: Cell) -> Bool {
  cell.row == @start.row and @start.column <= cell.column < @end()
}

// Whether a digit in this cell would be read as part of the mark's number.
pub fn Mark.runs_into(self, cell: Cell) -> Bool {
  @number is not none
    and cell.row == @start.row
    and @start.column + @part.prefix.size - 1 <= cell.column <= @end()
}

fn Mark.clashes_with(self, other: Mark) -> Bool {
  (left, right) = if @start.column <= other.start.column { (self, other) } else { (other, self) }
  starts_with_digit = right.number is not none and right.part is :lamp
  left.covers(right.start) or (starts_with_digit and left.runs_into(right.start))
}

// An aiming point in a lamp's own cell doesn't count, since it's hidden with or without the number.
fn Mark.hides(self, other: Mark) -> Bool {
  is_itself = @lamp == other.lamp and @part == other.part
  is_underneath = @part is :lamp and other.part is :aim and @start == other.start
  @covers(other.start) and not is_itself and not is_underneath
}

// A symbol for each lamp and aiming point, in the order that they're given room.
fn symbols(app: App, viewport: Viewport) -> List<Mark> {
  var all = List<Mark>()
  for index, lamp in reverse app.plot().lamps {
    position = app.plot().position(lamp)
    all.push(Mark { lamp: index, part: :lamp, start: viewport.cell(position.x, position.y) })
    all.push(Mark { lamp: index, part: :aim, start: viewport.cell(lamp.aim.x, lamp.aim.y) })
  }

  all.sorted_by(mark => (app.selection(:lamp) != mark.lamp, mark.part is :aim))
}

// No two of the marks share a cell, and each is wholly within the columns.
pub fn lay_out(app: App, viewport: Viewport, columns: Size) -> List<Mark> {
  places = symbols(app, viewport).filter(place => 0 <= place.start.column < columns)
  var marks = List<Mark>()
  for place in places {
    if marks.any(mark => mark.covers(place.start)) { continue }
    var numbered = Mark { ..place, number: app.plot().lamps[place.lamp].number }

    // To show its number, the selected lamp may hide others, and move in from the right edge.
    is_selected = app.selection(:lamp) == place.lamp
    if is_selected { numbered.start.column -= max(numbered.end() - columns, 0) }
    has_room = numbered.start.column >= 0
      and numbered.end() <= columns
      and not marks.any(mark => numbered.clashes_with(mark))
      and (is_selected or not places.any(other => numbered.hides(other)))
    marks.push(if has_room { numbered } else { place })
  }

  marks
}
