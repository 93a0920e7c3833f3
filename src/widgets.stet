// What the screens have in common.
import extra/term_ui as ui
import extra/tui { Run, Style }

pub const heading = Style { bold: true }
pub const muted = Style { dim: true }
pub const warning = Style { color: :yellow }
pub const alarm = Style { color: :red, bold: true }

// The name of the list on a screen that scrolls.
pub const main_list = "main"

pub fn is_typed(char: Char) -> Bool { ui.is_pressed(:char(char)) }

// Lists keys and what they do, such as "u undo|q quit", on as many rows as that takes.
pub fn key_list(keys: Str) {
  var runs = List<Run>()
  for entry in keys.split('|') {
    (key, some(action)) = entry.cut(' ') else panic("a key has a description")
    runs.push(Run { text: key, style: Style { color: :cyan, bold: true } })

    // No-break spaces keep each entry on one row.
    runs.push(Run { text: " {action}".replace(" ", "\u{a0}") + "  " })
  }

  ui.styled_text(runs)
}
