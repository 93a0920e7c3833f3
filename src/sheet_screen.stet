// Shows a sheet of the paperwork. Text that's too long for its column continues within that column.
import extra/term_ui as ui
import extra/tui { Style }
import ./sheets { Sheet, Table, column_gap }
import ./widgets { heading, key_list, muted, warning }

// The panel's two borders and its scroll bar.
const frame_width = 3

// At 80 columns, any table fits with no column cut to less than this, or than its heading.
const fair_width = 8

// On any screen, so that a level or a lamp's number stays in one piece.
const least_width = 4

// A table's row has each cell with its column's width.
type Line = paragraph(Text, Style) | row(List<(Text, Size)>, Style)

// Narrows the columns with the most to spare, and then the widest, until the table fits.
fn column_widths(part: Table, room: Int) -> List<Size> {
  headings = part.headings.map(text => tui.display_width(text))
  var widths = headings
  for row in part.rows {
    for column, cell in row {
      widths[column] = max(widths[column], tui.display_width(cell))
    }
  }

  columns = List.filled_by(widths.size, column => column)
  while widths.sum() + column_gap * (widths.size - 1) > room {
    narrowed = columns.filter(column => widths[column] > least_width).max_by(column => {
      spare = widths[column] - max(headings[column], fair_width)
      (max(spare, 0), widths[column])
    }) else break

    widths[narrowed] -= 1
  }

  widths
}

fn lines(sheet: Sheet, room: Int) -> List<Line> {
  var all = sheet.warnings.map(text => Line.paragraph(text, warning))
  for text in sheet.notes { all.push(:paragraph(text, heading)) }
  for part in sheet.tables {
    if not all.is_empty() { all.push(:paragraph("", muted)) }
    if not part.caption.is_empty() { all.push(:paragraph(part.caption, heading)) }
    widths = column_widths(part, room)
    for index, row in [part.headings] + part.rows {
      cells = List.filled_by(row.size, column => (row[column], widths[column]))
      all.push(:row(cells, if index == 0 { muted } else { Style {} }))
    }
  }

  all
}

fn show_line(line: Line) {
  match line {
    :paragraph(text, style) => ui.text(text, style)
    :row(cells, style) => ui.row(gap: column_gap, () => {
      for (text, width) in cells { ui.text(text, style, width: :fixed(width)) }
    })
  }
}

// `sheet_for` is told how many columns of the screen a table can have.
pub fn show(keys: Str, sheet_for: fn(Int) -> Sheet) {
  ui.with_size((columns, _) => {
    room = columns - frame_width
    sheet = sheet_for(room)
    all = lines(sheet, room)
    ui.panel(sheet.title, () => ui.scroll_list("sheet", all.size, index => show_line(all[index])))
  })

  key_list(keys)
}
