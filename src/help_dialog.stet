// Says where to start, and what the plan's marks mean.
import extra/term_ui as ui
import ./app { App }
import ./widgets { is_typed, key_list }

// At 80 by 24, this just leaves the screen's first and last rows in sight.
const help = """
  To start   s sets the stage, the height of a face and the dimmers.
             b then n adds a bar, a then n an area, and l then n a lamp.
             Slide a lamp to one side, and t aims it at an area's faces.
             2 sets the levels. Lamps whose levels match share dimmers.
  To move    Drag anything with the mouse, or use the arrows and , and .
             A key moves 25 cm, or 5 cm with Shift.
  To hold    h holds the rig as it's plugged, and 5 lists what to replug.
             Press h again once that's done. H releases it, pins and all.
             While it's held, a lamp's form can pin it to a dimmer.

  ══3══      Lamp 3 on its bar. It's red if it has no dimmer,
             and then its light doesn't count for any area.
  +3         Where lamp 3 is aimed, on the floor.
  ●  ○       Lamps, and aiming points, with no room for their numbers.
             Select a lamp, with a click or Tab, to see its number.
  Pools      Light at face height, or on the floor after f.
  ····       The selected lamp's pool at the other of those heights.
  ‹  ›  ×    Faces here lack light from the left, the right or both.
             Light from dead ahead, overhead or behind doesn't count.
  """

pub fn show(edit app: App) {
  ui.dialog("help", "Help", width: :fixed(76), () => {
    ui.text(help)
    key_list("Esc close")
    if ui.is_pressed(:escape) or is_typed('?') or is_typed('q') { app.shows_help = false }
  })
}
