// A table of each lamp's level in each scene, which decides who can share a dimmer.
import extra/term_ui as ui
import extra/tui { Style }
import ./advice
import ./app { App }
import ./edits
import ./widgets { alarm, is_typed, key_list, main_list, muted }

const lamp_width = 20
const dimmer_width = 6
const pin_width = 4
const scene_width = 9
const level_step = 5

// Longer advice is cut short here. The dimmer sheet has all of it.
const advice_rows = 5

pub fn show(edit app: App) {
  scene = app.scene else 0
  ui.label("Scene {scene + 1} of {app.plot().scenes.size}: {app.plot().scenes[scene]}")
  ui.with_size((columns, _) => level_table(edit app, scene, columns))
  scene_keys(edit app, scene)
  if app.selection(:lamp) is some(lamp) {
    level_keys(edit app, lamp, scene)
    if app.design.patch.plugs[lamp].is_left_out() { offer_advice(edit app, lamp) }
  }

  key_list("←↑↓→ move|+- level|f full|o off|Enter type a level")
  key_list("n new scene|r rename scene|x remove scene")
}

// Shows the page of scenes that has the current one.
fn level_table(edit app: App, scene: Size, width: Size) {
  var columns: List<ui.TableColumn> = [
    ui.TableColumn { title: "Lamp", width: :fixed(lamp_width) },
    ui.TableColumn { title: "Dimmer", width: :fixed(dimmer_width), align: :right },
  ]
  var room = width - lamp_width - dimmer_width - 4
  if app.plot().is_held() {
    columns.push(ui.TableColumn { title: "Pin", width: :fixed(pin_width), align: :right })
    room -= pin_width + 2
  }

  per_page = max(room / (scene_width + 2), 1)
  (first, first_column) = (scene - scene % per_page, columns.size)
  for name in app.plot().scenes[first..].first_items(per_page) {
    columns.push(ui.TableColumn { title: name, width: :fixed(scene_width), align: :right })
  }

  before = app.selection(:lamp) else 0
  selected = ui.table_list(main_list, columns, app.count(:lamp), before, (row, column) => {
    lamp = app.plot().lamps[row]
    match column {
      0 => ui.label("{lamp.number} {lamp.kind} {lamp.filter}")
      1 => dimmer_cell(app, row)
      2 if app.plot().is_held() =>
        ui.label(app.plot().pin(lamp.number).map(pin => "{pin + 1}") else "", align: :right)
      else => {
        level = lamp.levels[first + column - first_column]
        text = if level == 0 { "off" } else { "{level}" }
        is_current = row == before and first + column - first_column == scene
        ui.label(
          if is_current { "[{text}]" } else { "{text} " },
          Style { dim: level == 0 and row != before },
          :right,
        )
      }
    }
  })

  if selected != before { app.select(:lamp, selected) }
}

fn dimmer_cell(app: App, lamp: Size) {
  match app.design.patch.plugs[lamp].status() {
    :plugged(dimmer) => ui.label("{dimmer + 1}", align: :right)
    :left_out => ui.label("none!", alarm, :right)
    :unused => ui.label("unused", muted, :right)
  }
}

fn offer_advice(edit app: App, lamp: Size) {
  ui.column(height: :at_most(advice_rows), () => ui.text(advice.explain(app.design, lamp), alarm))
  partner = advice.partner(app.design, lamp) else return
  key_list("m match those levels")
  if is_typed('m') {
    before = app.design
    app.change((edit plot) => plot = advice.followed(before, lamp, partner))
    if advice.losses(before, app.design) is some(notice) { app.notice = notice }
  }
}

fn scene_keys(edit app: App, scene: Size) {
  if ui.is_pressed(:left) { app.scene = max(scene - 1, 0) }
  if ui.is_pressed(:right) { app.scene = min(scene + 1, app.plot().scenes.size - 1) }
  if is_typed('r') { app.open_form(:scene(scene)) }
  if is_typed('x') { app.change((edit plot) => plot.remove_scene(scene)) }
  if is_typed('n') {
    app.change((edit plot) => plot.copy_scene(scene, edits.unused_name("Scene", plot.scenes)))
    app.scene = scene + 1
  }
}

fn level_keys(edit app: App, lamp: Size, scene: Size) {
  if is_typed('+') or is_typed('=') { raise(edit app, lamp, scene, level_step) }
  if is_typed('-') { raise(edit app, lamp, scene, -level_step) }
  if is_typed('f') { raise(edit app, lamp, scene, 100) }
  if is_typed('o') { raise(edit app, lamp, scene, -100) }
  if ui.is_pressed(:enter) { app.open_form(:level(lamp, scene)) }
}

// A level stops at off and at full, as a fader does.
fn raise(edit app: App, lamp: Size, scene: Size, amount: Int) {
  level = (app.plot().lamps[lamp].levels[scene] + amount).clamp(0, 100)
  app.change((edit plot) => plot.set_level(lamp, scene, level))
}
