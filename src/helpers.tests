// Runs the whole view with no terminal.
import extra/term_ui as ui
import extra/tui { Color, Frame, Style }
import ./app { App }
import ./dialogs { Backdrop }
import ./plot { Plot }
import ./sharing { dimmers_of }
import ./view

pub const up = "\x1b[A"
pub const down = "\x1b[B"
pub const right = "\x1b[C"
pub const left = "\x1b[D"

pub data Desk {
  app: App,
  session: ui.Session,
  frame: Frame,
  backdrop: Backdrop = Backdrop.new(),
  screen: Text = "",
}

pub data Glyph { char: Char, style: Style }

pub fn Desk.new(plot: Plot, size: (Int, Int) = (80, 24)) -> Desk {
  var desk = Desk { app: App.new(plot), session: ui.Session.new(size), frame: Frame.new(size) }
  desk.press("")
  desk
}

pub fn Desk.press(edit self, keys: Str) {
  @session.send_keys(keys, uses_alt: false)
  @frame = @session.render((edit provider) => with ui.View = edit provider {
    view.show(edit @app, edit @backdrop)
  })

  @screen = @frame.text()
}

pub fn Desk.on_lamp(edit self, number: Size, keys: Str) {
  index = @app.plot().lamps.find_where(lamp => lamp.number == number) else panic("it's hung")
  @app.select(:lamp, index)
  @press(keys)
}

// Whether the screen has this text, however many spaces there are between its words.
pub fn Desk.shows(self, text: Str) -> Bool { @screen.words().list().join(" ").contains(text) }

pub fn Desk.dimmers(self) -> List<Size?> { dimmers_of(@app.design.patch) }

pub fn Desk.status(self) -> Text { @screen.lines()[@frame.rows - 1].trim() }

// What's in each cell of each row. No character may be wider than one cell.
pub fn Desk.glyphs(self) -> List<List<Glyph>> {
  @frame.runs().map(runs => {
    var row = List<Glyph>()
    for run in runs {
      for char in run.text.chars { row.push(Glyph { char, style: run.style }) }
    }

    row.grow_to(@frame.columns, Glyph { char: ' ', style: Style {} })
    row
  })
}

// The color that this text starts in, where it's first seen.
pub fn Desk.color_of(self, text: Str) -> Color? {
  for row, line in @screen.lines() {
    if line.cut_text(text) is (before, some(_)) {
      return @glyphs()[row][before.char_count()].style.color
    }
  }

  none
}

pub fn after(plot: Plot, keys: Str) -> Desk {
  var desk = Desk.new(plot)
  desk.press(keys)
  desk
}
