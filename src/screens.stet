// The current screen, the rows above and below it, and the keys that work on every screen.
import extra/term_ui as ui
import extra/tui
import ./app { App, Screen }
import ./levels_screen
import ./plan_screen
import ./replugging { replugs }
import ./sheet_screen
import ./sheets
import ./widgets { alarm, heading, is_typed, key_list, warning }

// The key that opens a screen, and its title in the top row.
pub table tab_for(screen: Screen) -> (Char, Str) {
  :plan    => ('1', "Plan")
  :levels  => ('2', "Levels")
  :hanging => ('3', "Hanging")
  :filters => ('4', "Filters")
  :dimmers => ('5', "Dimmers")
}

pub fn show(edit app: App) {
  top_row(edit app)
  ui.component(app.screen.name, () => current_screen(edit app))
  shared_keys(edit app)
  last_rows(app)
}

fn top_row(edit app: App) {
  ui.row(() => {
    for screen in Screen.all {
      ui.row(() => {
        (key, title) = tab_for(screen)
        ui.label(" {key} {title} ", tui.Style { reverse: app.screen == screen })
        if is_typed(key) or ui.is_clicked() { app.screen = screen }
      })
    }

    left_out = app.design.patch.left_out_count()
    if left_out > 0 {
      ui.label("No dimmer for {left_out.with_noun("lamp", "lamps")}", alarm, :right, :fill)
    } else {
      ui.label(app.plot().stage.title, heading, :right, :fill)
    }
  })
}

fn current_screen(edit app: App) {
  match app.screen {
    :plan => plan_screen.show(edit app)
    :levels => levels_screen.show(edit app)
    :hanging => hanging_screen(edit app)
    :filters => sheet_screen.show("↑↓ scroll", _ => sheets.filter_list(app.design))
    :dimmers => sheet_screen.show("↑↓ scroll", room => sheets.dimmer_sheet(app.design, room))
  }
}

fn hanging_screen(edit app: App) {
  sheet_screen.show("↑↓ scroll|r renumber the lamps", _ => sheets.hanging_plan(app.design))
  if is_typed('r') { app.renumber() }
}

// `p` needs a file, so main takes that one.
fn shared_keys(edit app: App) {
  if is_typed('s') { app.open_form(:stage) }
  if is_typed('h') { app.commit(app.design.held_plot()) }
  if is_typed('H') { app.change((edit plot) => plot.release()) }
  if is_typed('u') { app.undo() }
  if is_typed('U') { app.redo() }
  if is_typed('?') { app.shows_help = true }
  if is_typed('q') { ui.quit() }
}

fn last_rows(app: App) {
  if app.notice.is_empty() {
    key_list("s stage and dimmers|h hold|H release|p print|u undo|U redo|? help|q quit")
  } else {
    ui.text(app.notice, warning)
  }

  if app.plot().is_held() { held_row(app) }
  if not app.save_problem.is_empty() { ui.text(app.save_problem, alarm) }
}

// At 80 columns, the top row has no room for this beside its alarm.
fn held_row(app: App) {
  count = replugs(app.design).size
  if count == 0 { ui.label("Held", heading) } else { ui.label("Held, {count} to replug", warning) }
}
