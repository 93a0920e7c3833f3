// The frame around the screens, and the keys that work on all of them.
import extra/term_ui as ui
import extra/tui { Frame }
import ./app { App, Screen }
import ./cut_numbers
import ./form_dialog
import ./help_dialog
import ./levels_screen
import ./plan_screen
import ./replugging { replugs }
import ./sheet_screen
import ./sheets
import ./widgets { alarm, heading, is_typed, key_list, main_list, warning }

// This runs again after every key or timer, so it changes the state only inside a handler. The one
// exception is `behind_dialog`, which only saves work.
pub fn show(edit app: App) {
  ui.intercept_keys(_ => {
    app.notice.clear()
    app.drag = none
    false
  })

  screen(edit app)
  if app.form is none and not app.shows_help {
    app.behind_dialog = none
    return
  }

  ui.overlay(:top_left, width: :fill, height: :fill, () => {
    ui.with_size((columns, rows) => backdrop(edit app, (columns, rows)))
  })

  dialog(edit app)
}

// Covers the screen with a copy that lacks the numbers that the dialog would cut short.
fn backdrop(edit app: App, size: (Int, Int)) {
  first_row = ui.visible_items(main_list).0

  // Nothing else on the screen changes while a dialog is open, and a large plan is slow to draw.
  if ui.has_changed("backdrop", "{size} {first_row} {app.notice} {app.save_problem}") {
    app.behind_dialog = none
  }

  behind = app.behind_dialog else Frozen.of(draw_screen(app, size, first_row))
  ui.canvas((edit frame) => {
    frame.put_frame(0, 0, behind)
    cut_numbers.erase(edit frame, draw_dialog(app, size))
  })

  app.behind_dialog = behind
}

// A widget can't see the cells under it, so the screen is drawn again, with no terminal.
fn draw_screen(take app: App, size: (Int, Int), first_row: Size) -> Frame {
  var session = ui.Session.new(size)
  session.render((edit provider) => with ui.View = edit provider {
    // This takes the focus from the screen, as the dialog does.
    ui.control("dialog", height: :fixed(0), _ => {})
    screen(edit app)
    if ui.visible_items(main_list).0 != first_row { ui.scroll_to(main_list, first_row) }
  })
}

fn draw_dialog(take app: App, size: (Int, Int)) -> Frame {
  var session = ui.Session.new(size)
  session.render((edit provider) => with ui.View = edit provider { dialog(edit app) })
}

fn screen(edit app: App) {
  top_row(edit app)
  ui.component(app.screen.name, () => match app.screen {
    :plan => plan_screen.show(edit app)
    :levels => levels_screen.show(edit app)
    :hanging => {
      sheet_screen.show("↑↓ scroll|r renumber the lamps", _ => sheets.hanging_plan(app.design))
      if is_typed('r') { app.renumber() }
    }
    :filters => sheet_screen.show("↑↓ scroll", _ => sheets.filter_list(app.design))
    :dimmers => sheet_screen.show("↑↓ scroll", room => sheets.dimmer_sheet(app.design, room))
  })

  if is_typed('s') { app.open_form(:stage) }
  if is_typed('h') { app.commit(app.design.held_plot()) }
  if is_typed('H') { app.change((edit plot) => plot.release()) }
  if is_typed('u') { app.undo() }
  if is_typed('U') { app.redo() }
  if is_typed('?') { app.shows_help = true }
  if is_typed('q') { ui.quit() }
  if app.notice.is_empty() {
    key_list("s stage and dimmers|h hold|H release|p print|u undo|U redo|? help|q quit")
  } else {
    ui.text(app.notice, warning)
  }

  if app.plot().is_held() { held_row(app) }
  if not app.save_problem.is_empty() { ui.text(app.save_problem, alarm) }
}

fn dialog(edit app: App) {
  form_dialog.show(edit app)
  if app.shows_help { help_dialog.show(edit app) }
}

fn top_row(edit app: App) {
  ui.row(() => {
    for screen in Screen.all {
      ui.row(() => {
        ui.label(" {screen.key} {screen.title} ", tui.Style { reverse: app.screen == screen })
        if is_typed(screen.key) or ui.is_clicked() { app.screen = screen }
      })
    }

    left_out = app.design.patch.left_out_count()
    if left_out > 0 {
      ui.label("No dimmer for {left_out.with_noun("lamp", "lamps")}", alarm, :right, :fill)
    } else {
      ui.label(app.plot().stage.title, heading, :right, :fill)
    }
  })
}

// At 80 columns, the top row has no room for this beside its alarm.
fn held_row(app: App) {
  count = replugs(app.design).size
  if count == 0 { ui.label("Held", heading) } else { ui.label("Held, {count} to replug", warning) }
}
