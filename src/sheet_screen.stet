// Shows a sheet of the paperwork.
import unicode
import extra/term_ui as ui
import extra/tui { Style }
import ./sheets { Sheet }
import ./widgets { heading, key_list, muted, warning }

fn lines(sheet: Sheet) -> List<(Text, Style)> {
  var all = sheet.warnings.map(text => (text, warning))
  for part in sheet.tables {
    if not all.is_empty() { all.push(("", muted)) }
    if not part.caption.is_empty() { all.push((part.caption, heading)) }
    for row, line in unicode.format_table([part.headings] + part.rows, []).lines() {
      all.push((line, if row == 0 { muted } else { Style {} }))
    }
  }

  all
}

pub fn show(sheet: Sheet) {
  all = lines(sheet)
  ui.panel(
    sheet.title,
    () => ui.scroll_list("sheet", all.size, index => ui.text(all[index].0, all[index].1)),
  )
  key_list("↑↓ scroll")
}
