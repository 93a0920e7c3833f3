// All that the terminal shows: a screen, and any dialog over it.
import extra/term_ui as ui
import extra/tui { Frame }
import ./app { App }
import ./cut_numbers
import ./form_dialog
import ./help_dialog
import ./screens
import ./widgets { main_list }

// This runs again after every key or timer, so it changes the state only inside a handler. The one
// exception is `behind_dialog`, which only saves work.
pub fn show(edit app: App) {
  ui.intercept_keys(_ => {
    app.notice.clear()
    app.drag = none
    false
  })

  screens.show(edit app)
  if app.form is none and not app.shows_help {
    app.behind_dialog = none
    return
  }

  ui.overlay(:top_left, width: :fill, height: :fill, () => {
    ui.with_size((columns, rows) => backdrop(edit app, (columns, rows)))
  })

  dialog(edit app)
}

// Covers the screen with a copy that lacks the numbers that the dialog would cut short.
fn backdrop(edit app: App, size: (Int, Int)) {
  first_row = ui.visible_items(main_list).0

  // Nothing else on the screen changes while a dialog is open, and a large plan is slow to draw.
  if ui.has_changed("backdrop", "{size} {first_row} {app.notice} {app.save_problem}") {
    app.behind_dialog = none
  }

  behind = app.behind_dialog else Frozen.of(draw_screen(app, size, first_row))
  ui.canvas((edit frame) => {
    frame.put_frame(0, 0, behind)
    cut_numbers.erase(edit frame, draw_dialog(app, size))
  })

  app.behind_dialog = behind
}

// A widget can't see the cells under it, so the screen is drawn again, with no terminal.
fn draw_screen(take app: App, size: (Int, Int), first_row: Size) -> Frame {
  var session = ui.Session.new(size)
  session.render((edit provider) => with ui.View = edit provider {
    // This takes the focus from the screen, as the dialog does.
    ui.control("dialog", height: :fixed(0), _ => {})
    screens.show(edit app)
    if ui.visible_items(main_list).0 != first_row { ui.scroll_to(main_list, first_row) }
  })
}

fn draw_dialog(take app: App, size: (Int, Int)) -> Frame {
  var session = ui.Session.new(size)
  session.render((edit provider) => with ui.View = edit provider { dialog(edit app) })
}

fn dialog(edit app: App) {
  form_dialog.show(edit app)
  if app.shows_help { help_dialog.show(edit app) }
}
