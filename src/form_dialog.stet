// Shows the open form over the screen.
import extra/term_ui as ui
import ./app { App }
import ./form { Form, Invalid }
import ./plot { Refusal }
import ./widgets { alarm, key_list, muted }

pub fn show(edit app: App) {
  edit open = app.form else return
  var is_submitted = false, is_canceled = false
  ui.dialog("form", open.title, width: :fixed(58), () => {
    for edit entry in open.entries {
      ui.row(() => {
        style = if ui.has_focus(entry.0.name) { ui.theme().focus } else { muted }
        ui.label(entry.0.label, style, width: :fixed(22))
        if ui.text_input(entry.0.name, edit entry.1) { is_submitted = true }
      })
    }

    ui.text(open.problem, style: alarm)
    key_list("↑↓ field|Ctrl-U clear|Enter keep|Esc cancel")
    if ui.is_pressed(:escape) { is_canceled = true }
  })

  if is_submitted { submit(edit app, copy open) }
  if is_canceled { app.form = none }
}

fn submit(edit app: App, take filled: Form) {
  plot = filled.applied_to(app.plot()) catch e {
    filled.problem = match e {
      Invalid(invalid) => {
        ui.focus(invalid.field.name)
        "{invalid.field.label.cut(',').0} needs {invalid.field.wants}."
      }
      Refusal(refusal) => refusal.message
    }

    app.form = filled
    return
  }

  app.form = none
  app.commit(plot)
}
