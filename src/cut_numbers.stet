// Erases the numbers that a dialog partly covers, since what's left would read as another number.
import unicode
import extra/tui { Frame, Run, Style }

// What's drawn in a cell, or in two if it's wide.
data Glyph { text: Text, column: Int, style: Style }

fn glyphs_of(runs: [Run]) -> List<Glyph> {
  var glyphs = List<Glyph>(), column = 0
  for run in runs {
    for text in unicode.graphemes(run.text) {
      glyphs.push(Glyph { text, column, style: run.style })
      column += tui.display_width(text)
    }
  }

  glyphs
}

fn is_digit(glyphs: [Glyph], at: Int) -> Bool {
  glyphs.get(at) is some(glyph) and glyph.text[0].is_digit()
}

// Each number in a row, with its decimal point, and the + that marks an aiming point.
fn numbers_in(glyphs: [Glyph]) -> List<[Glyph]> {
  var numbers = List<[Glyph]>(), start = 0
  while start < glyphs.size {
    var end = start + 1
    if is_digit(glyphs, start) or (glyphs[start].text == "+" and is_digit(glyphs, end)) {
      while is_digit(glyphs, end) or (is_digit(glyphs, end + 1) and glyphs[end].text == ".") {
        end += 1
      }

      numbers.push(glyphs[start..end])
    }

    start = end
  }

  numbers
}

// `dialog` has just the dialog, in its place on a blank screen.
pub fn erase(edit screen: Frame, dialog: Frame) {
  rows = screen.runs()
  for row, runs in dialog.runs() {
    border = glyphs_of(runs).first_where(glyph => glyph.text != " ") else continue
    (left, end) = (border.column, tui.row_width(runs))
    for number in numbers_in(glyphs_of(rows[row])) {
      if number.any(glyph => left <= glyph.column < end) {
        for glyph in number { screen.put(glyph.column, row, " ", glyph.style) }
      }
    }
  }
}
