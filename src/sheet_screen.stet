// Shows a sheet of the paperwork. Text that's too long for its column continues within that column.
import extra/term_ui as ui
import extra/tui { Run, Style }
import ./sheets { Sheet, Table, column_gap }
import ./widgets { heading, key_list, main_list, muted, warning }

// The panel's two borders and its scroll bar.
const frame_width = 3

// At 80 columns, any table fits with no column cut to less than this, or than its heading.
const fair_width = 8

// On any screen, so that a level or a lamp's number stays in one piece.
const least_width = 4

// One row of the screen, with the text and the width of each column.
data Line { cells: List<(Text, Size)>, style: Style }

// Narrows the columns with the most to spare, and then the widest, until the table fits.
fn column_widths(part: Table, room: Int) -> List<Size> {
  headings = part.headings.map(text => tui.display_width(text))
  var widths = headings
  for row in part.rows {
    for column, cell in row {
      widths[column] = max(widths[column], tui.display_width(cell))
    }
  }

  columns = List.filled_by(widths.size, column => column)
  while widths.sum() + column_gap * (widths.size - 1) > room {
    narrowed = columns.filter(column => widths[column] > least_width).max_by(column => {
      spare = widths[column] - max(headings[column], fair_width)
      (max(spare, 0), widths[column])
    }) else break

    widths[narrowed] -= 1
  }

  widths
}

fn wrapped(text: Str, width: Size) -> List<Text> {
  tui.wrap([Run { text }], width).map(runs => runs.map(run => run.text).join("").trim_end())
}

// As many lines as the longest of these cells takes.
fn lines_of(cells: [Text], widths: [Size], style: Style) -> List<Line> {
  columns = List.filled_by(cells.size, column => wrapped(cells[column], widths[column]))
  height = max(columns.map(parts => parts.size).max() else 0, 1)
  List.filled_by(height, row => Line {
    cells: List.filled_by(cells.size, column => (columns[column].get(row) else "", widths[column])),
    style,
  })
}

// The text is wrapped here, so that the first item in sight says just how far the list is scrolled.
fn lines(sheet: Sheet, room: Int) -> List<Line> {
  whole: List<Size> = [max(room, 1)]
  var all = sheet.warnings.flat_map(text => lines_of([text], whole, warning))
  for text in sheet.notes { all += lines_of([text], whole, heading) }
  for part in sheet.tables {
    if not all.is_empty() { all += lines_of([""], whole, muted) }
    if not part.caption.is_empty() { all += lines_of([part.caption], whole, heading) }
    widths = column_widths(part, room)
    all += lines_of(part.headings, widths, muted)
    for row in part.rows { all += lines_of(row, widths, Style {}) }
  }

  all
}

fn show_line(line: Line) {
  ui.row(gap: column_gap, () => {
    for (text, width) in line.cells { ui.label(text, line.style, width: :fixed(width)) }
  })
}

// `sheet_for` is told how many columns of the screen a table can have.
pub fn show(keys: Str, sheet_for: fn(Int) -> Sheet) {
  ui.with_size((columns, _) => {
    room = columns - frame_width
    sheet = sheet_for(room)
    all = lines(sheet, room)
    ui.panel(sheet.title, () => ui.scroll_list(main_list, all.size, index => show_line(all[index])))
  })

  key_list(keys)
}
