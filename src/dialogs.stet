// Shows the open form or the help. A number that it partly covers would read as another number, so
// the screen is first covered with a copy of itself, from which those have been erased.
import unicode
import extra/term_ui as ui
import extra/tui { Frame, Run, Style }
import ./app { App }
import ./form_dialog
import ./help_dialog
import ./screens
import ./widgets { main_list }

// The screen behind the open dialog, once that's been drawn. A large plan is too slow to draw again
// for each key.
pub type Backdrop { screen: Frozen<Frame>? }

pub fn Backdrop.new() -> Backdrop { Backdrop { screen: none } }

pub fn show(edit app: App, edit backdrop: Backdrop) {
  if app.form is none and not app.shows_help {
    backdrop.screen = none
    return
  }

  ui.overlay(:top_left, width: :fill, height: :fill, () => {
    ui.with_size((columns, rows) => backdrop.show(app, (columns, rows)))
  })

  dialog(edit app)
}

fn dialog(edit app: App) {
  form_dialog.show(edit app)
  if app.shows_help { help_dialog.show(edit app) }
}

fn Backdrop.show(edit self, app: App, size: (Int, Int)) {
  first_row = ui.visible_items(main_list).0

  // Nothing else on the screen changes while a dialog is open.
  if ui.has_changed("backdrop", "{size} {first_row} {app.notice} {app.save_problem}") {
    @screen = none
  }

  behind = @screen else Frozen.of(draw_screen(app, size, first_row))
  ui.canvas((edit frame) => {
    frame.put_frame(0, 0, behind)
    erase_cut_numbers(edit frame, draw_dialog(app, size))
  })

  @screen = behind
}

// A widget can't see the cells under it, so the screen is drawn again, with no terminal.
fn draw_screen(take app: App, size: (Int, Int), first_row: Size) -> Frame {
  var session = ui.Session.new(size)
  session.render((edit provider) => with ui.View = edit provider {
    // This takes the focus from the screen, as the dialog does.
    ui.control("dialog", height: :fixed(0), _ => {})
    screens.show(edit app)
    if ui.visible_items(main_list).0 != first_row { ui.scroll_to(main_list, first_row) }
  })
}

fn draw_dialog(take app: App, size: (Int, Int)) -> Frame {
  var session = ui.Session.new(size)
  session.render((edit provider) => with ui.View = edit provider { dialog(edit app) })
}

// What's drawn in a cell, or in two if it's wide.
data Glyph { text: Text, column: Int, style: Style }

fn glyphs_of(runs: [Run]) -> List<Glyph> {
  var glyphs = List<Glyph>(), column = 0
  for run in runs {
    for text in unicode.graphemes(run.text) {
      glyphs.push(Glyph { text, column, style: run.style })
      column += tui.display_width(text)
    }
  }

  glyphs
}

fn is_digit(glyphs: [Glyph], at: Int) -> Bool {
  glyphs.get(at) is some(glyph) and glyph.text[0].is_digit()
}

// Each number in a row, with its decimal point, and the + that marks an aiming point.
fn numbers_in(glyphs: [Glyph]) -> List<[Glyph]> {
  var numbers = List<[Glyph]>(), start = 0
  while start < glyphs.size {
    var end = start + 1
    if is_digit(glyphs, start) or (glyphs[start].text == "+" and is_digit(glyphs, end)) {
      while is_digit(glyphs, end) or (is_digit(glyphs, end + 1) and glyphs[end].text == ".") {
        end += 1
      }

      numbers.push(glyphs[start..end])
    }

    start = end
  }

  numbers
}

// `cover` has just the dialog, in its place on a blank screen.
fn erase_cut_numbers(edit screen: Frame, cover: Frame) {
  rows = screen.runs()
  for row, runs in cover.runs() {
    border = glyphs_of(runs).first_where(glyph => glyph.text != " ") else continue
    (left, end) = (border.column, tui.row_width(runs))
    for number in numbers_in(glyphs_of(rows[row])) {
      if number.any(glyph => left <= glyph.column < end) {
        for glyph in number { screen.put(glyph.column, row, " ", glyph.style) }
      }
    }
  }
}
