// The frame around the screens, and the keys that work on all of them.
import extra/term_ui as ui
import extra/tui
import ./app { App }
import ./plan_screen
import ./widgets { heading, is_typed, key_list }

// This runs again after every key or timer, so it changes the state only inside a handler.
pub fn show(edit app: App) {
  ui.intercept_keys(_ => {
    app.notice.clear()
    app.drag = none
    false
  })

  ui.label(app.plot().stage.title, style: heading)
  plan_screen.show(edit app)
  if is_typed('u') { app.undo() }
  if is_typed('U') { app.redo() }
  if is_typed('q') { ui.quit() }
  if app.notice.is_empty() {
    key_list([("u", "undo"), ("U", "redo"), ("q", "quit")])
  } else {
    ui.text(app.notice, style: tui.Style { color: :yellow, bold: true })
  }
}
