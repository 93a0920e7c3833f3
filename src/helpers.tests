// Runs the whole view with no terminal.
import extra/term_ui as ui
import ./app { App }
import ./plot { Plot }
import ./view

pub const up = "\x1b[A"
pub const down = "\x1b[B"
pub const right = "\x1b[C"
pub const left = "\x1b[D"

pub data Desk { app: App, session: ui.Session, screen: Text = "" }

pub fn Desk.new(plot: Plot, size: (Int, Int) = (80, 24)) -> Desk {
  var desk = Desk { app: App.new(plot), session: ui.Session.new(size) }
  desk.press("")
  desk
}

pub fn Desk.press(edit self, keys: Str) {
  @session.send_keys(keys, uses_alt: false)
  frame = @session.render((edit provider) => with ui.View = edit provider { view.show(edit @app) })
  @screen = frame.text()
}

// Whether the screen has this text, however many spaces there are between its words.
pub fn Desk.shows(self, text: Str) -> Bool { @screen.words().list().join(" ").contains(text) }

pub fn after(plot: Plot, keys: Str) -> Desk {
  var desk = Desk.new(plot)
  desk.press(keys)
  desk
}
