// The main screen: the plan, with the selected thing and the areas' light beside it.
import extra/term_ui as ui
import extra/tui { Style }
import ./app { App, Kind }
import ./dragging
import ./edits
import ./filters
import ./plan_picture
import ./plot { Lamp, Refusal }
import ./units { describe_place, meters }
import ./viewport { Viewport, bounds }
import ./widgets { alarm, heading, is_typed, key_list, muted, warning }

const sidebar_width = 27

// How far a key moves something, without Shift and with it.
const step = 25
const fine_step = 5

const arrows: [(tui.Key, Int, Int); 4] = [
  (:left, -1, 0),
  (:right, 1, 0),
  (:up, 0, 1),
  (:down, 0, -1),
]

const slides: [(Char, Int); 4] = [(',', -step), ('.', step), ('<', -fine_step), ('>', fine_step)]

pub fn show(edit app: App) {
  ui.row(height: :fill, gap: 1, () => {
    ui.with_size((columns, rows) => plan(edit app, columns, rows))
    ui.column(width: :fixed(sidebar_width), gap: 1, () => {
      ui.column(() => details(app))
      ui.column(() => area_list(app))
    })
  })

  view_keys(edit app)
  if is_typed('n') { add(edit app) }
  if app.selection(app.kind) is some(index) {
    edit_keys(edit app, app.kind, index)
    if app.kind is :lamp { lamp_keys(edit app, index) }
  }

  // Each list has to fit in 80 columns, or the plan would be rescaled when the kind changes.
  key_list(keys_for(app.kind))
  key_list("Enter edit|x remove|Tab next|l lamps|b bars|a areas|f floor|[] scene")
}

table keys_for(kind: Kind) -> Str {
  :lamp => "n new|←↑↓→ aim|t aim at area|,. slide|m next bar|+- beam|c color|d copy"
  :bar  => "n new|←↑↓→ move|+- length"
  :area => "n new|←↑↓→ move|+- size"
}

fn plan(edit app: App, columns: Size, rows: Size) {
  viewport = app.drag?.viewport else Viewport.fit(bounds(app.plot()), columns, rows)
  ui.canvas((edit frame) => plan_picture.draw(edit frame, app, viewport))
  ui.on_event(event => {
    :mouse(mouse) = event else return false
    dragging.handle_mouse(edit app, viewport, columns, mouse)
    true
  })
}

fn view_keys(edit app: App) {
  if is_typed('l') { app.kind = :lamp }
  if is_typed('b') { app.kind = :bar }
  if is_typed('a') { app.kind = :area }
  if ui.is_pressed(:tab) { app.select_next(1) }
  if ui.is_pressed(:tab, mods: :shift) { app.select_next(-1) }
  if is_typed('f') { app.shows_floor = not app.shows_floor }
  if is_typed('[') { app.show_next_scene(-1) }
  if is_typed(']') { app.show_next_scene(1) }
}

fn add(edit app: App) {
  (kind, bar, scene) = (app.kind, app.selection(:bar), app.scene)
  var added: Size? = none
  app.change((edit plot) => {
    added = match kind {
      :lamp => edits.add_lamp(edit plot, bar else fail Refusal.no_bar, scene)
      :bar => edits.add_bar(edit plot)
      :area => edits.add_area(edit plot)
    }
  })

  if added is some(index) { app.select(kind, index) }
}

fn edit_keys(edit app: App, kind: Kind, index: Size) {
  if ui.is_pressed(:enter) {
    app.open_form(match kind {
      :lamp => :lamp(index)
      :bar => :bar(index)
      :area => :area(index)
    })
  }

  for (key, right, back) in arrows {
    for (mods, distance) in [(tui.Mods.plain, step), (tui.Mods.shift, fine_step)] {
      if ui.is_pressed(key, mods) {
        app.change(
          (edit plot) => edits.nudge(edit plot, kind, index, right * distance, back * distance)
        )
      }
    }
  }

  if is_typed('+') or is_typed('=') {
    app.change((edit plot) => edits.grow(edit plot, kind, index, 1))
  }

  if is_typed('-') {
    app.change((edit plot) => edits.grow(edit plot, kind, index, -1))
  }

  if is_typed('x') or ui.is_pressed(:delete) {
    app.change((edit plot) => edits.remove(edit plot, kind, index))
  }
}

fn lamp_keys(edit app: App, index: Size) {
  for (char, distance) in slides {
    if is_typed(char) {
      app.change((edit plot) => edits.slide(edit plot, index, distance))
    }
  }

  if is_typed('t') {
    app.change((edit plot) => edits.aim_at_area(edit plot, index))
  }

  if is_typed('m') {
    app.change((edit plot) => edits.move_to_next_bar(edit plot, index))
    app.select(:lamp, index)
  }

  if is_typed('c') {
    lamp = Lamp { ..app.plot().lamps[index], filter: filters.next(app.plot().lamps[index].filter) }
    app.change((edit plot) => plot.set_lamp(index, lamp))
  }

  if is_typed('d') {
    var copied = index
    app.change((edit plot) => copied = edits.copy_lamp(edit plot, index))
    app.select(:lamp, copied)
  }
}

fn details(app: App) {
  plot = app.plot()
  ui.label(
    if app.scene is some(scene) { "Scene: {plot.scenes[scene]}" } else { "All lamps on" },
    style: heading,
  )
  ui.label(
    if app.shows_floor {
      "Pools on the floor"
    } else {
      "Pools on faces, at {meters(plot.stage.face_height)} m"
    }
  )
  ui.label("")
  index =
    app.selection(app.kind) else return ui.text("No {app.kind.name}s yet. Press n to add one.")
  match app.kind {
    :lamp => lamp_details(app, index)
    :bar => {
      bar = plot.bars[index]
      ui.label("Bar: {bar.name}", style: heading)
      ui.label("{meters(bar.length)} m long, {meters(bar.height)} m high")
      ui.label("At {describe_place(bar.center.x, bar.center.y)}")
    }
    :area => {
      area = plot.areas[index]
      ui.label("Area: {area.name}", style: heading)
      ui.label("{meters(area.width)} m by {meters(area.depth)} m")
      ui.label("At {describe_place(area.center.x, area.center.y)}")
    }
  }
}

fn lamp_details(app: App, index: Size) {
  lamp = app.plot().lamps[index]
  position = app.plot().position(lamp)
  plug = app.design.patch.plugs[index]
  ui.label("Lamp {lamp.number}, on {app.plot().bars[lamp.bar].name}", style: heading)
  ui.label("{lamp.kind}, {lamp.watts} W, {lamp.angle}°")
  ui.label(filters.describe(lamp.filter))
  ui.label("At  {describe_place(position.x, position.y)}")
  ui.label("Aim {describe_place(lamp.aim.x, lamp.aim.y)}")
  match plug.status() {
    :plugged(dimmer) => ui.label(
      "Dimmer {dimmer + 1}"
        + if app.scene is some(scene) { ", at {lamp.levels[scene]}%" } else { "" }
    )
    :left_out => ui.label("No dimmer!", style: alarm)
    :unused => ui.label("Off in every scene", style: muted)
  }

  if app.plot().pin(lamp.number) is some(pin) {
    ui.label("Pinned to dimmer {pin + 1}", if plug.dimmer == pin { Style {} } else { warning })
  }
}

// The areas that lack light come first, in case there's no room for all of them.
fn area_list(app: App) {
  if app.plot().areas.is_empty() { return }
  ui.label("Faces lit from   left right", style: heading)
  rows = app.plot().areas.map(area => (area.name, app.design.coverage(area, app.scene)))
  for (name, measured) in rows.sorted_by(row => row.1.verdict() is :lit) {
    ui.row(style: Style { color: plan_picture.verdict_color(measured.verdict()) }, () => {
      ui.label(name, width: :fill)
      ui.label("{measured.percent(:left)}%", align: :right, width: :fixed(5))
      ui.label("{measured.percent(:right)}%", align: :right, width: :fixed(6))
    })
  }

  ui.text("‹ › mark a side with no\nlight, and × both sides.", style: muted)
}
