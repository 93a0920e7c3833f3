// All that the terminal shows: a screen, and any dialog over it.
import extra/term_ui as ui
import ./app { App }
import ./dialogs { Backdrop }
import ./screens

// This runs again after every key or timer, so it changes `app` only inside a handler.
pub fn show(edit app: App, edit backdrop: Backdrop) {
  ui.intercept_keys(_ => {
    app.notice.clear()
    app.drag = none
    false
  })

  screens.show(edit app)
  dialogs.show(edit app, edit backdrop)
}
