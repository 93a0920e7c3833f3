// Draws the stage from above, with its light, areas, bars and lamps.
import unicode
import extra/tui { Color, Frame, Style }
import ./app { App }
import ./coverage { Coverage, Verdict }
import ./filters { Tint }
import ./marks { Mark }
import ./pools { Light, Pools, is_on_rim }
import ./units { Rectangle }
import ./viewport { Cell, Viewport }

const white = Color.rgb(255, 255, 255)
const gray = Color.rgb(160, 160, 170)

// Out of 255. A pool that was any fainter could be taken for the dark stage.
const faintest_pool = 64

data Picture { viewport: Viewport, pools: Pools, marks: List<Mark> }

pub table verdict_color(verdict: Verdict) -> Color {
  :lit                        => :green
  :lacks_left or :lacks_right => :yellow
  :lacks_both                 => :red
}

// Green means lit from both sides, and nothing less.
claim every measured: Coverage {
  (verdict_color(measured.verdict()) is :green)
    == (measured.is_lit_from(:left) and measured.is_lit_from(:right))
}

// A mark points to the side that a face gets no light from.
table gap_mark(from_left: Bool, from_right: Bool) -> Str {
  true  | true  => ""
  false | true  => "‹"
  true  | false => "›"
  false | false => "×"
}

// Only a tile that's lit from both sides has no mark.
claim every from_left: Bool, from_right: Bool {
  gap_mark(from_left, from_right).is_empty() == (from_left and from_right)
}

pub fn draw(edit frame: Frame, app: App, viewport: Viewport) {
  stage = app.plot().stage
  height = if app.shows_floor { 0 } else { stage.face_height }
  pools = Pools.new(lights(app), stage.outline(), height, viewport, frame, app.has_color)
  pools.paint(edit frame)

  picture = Picture { viewport, pools, marks: marks.lay_out(app, viewport, frame.columns) }
  picture.draw_box(edit frame, stage.outline(), Style { color: gray, dim: true })
  if app.kind is :lamp and app.selection(:lamp) is some(lamp) {
    picture.draw_other_pool(edit frame, app, lamp)
  }

  // The mouse picks things up in the reverse of this order.
  coverages = app.plot().areas.map(area => app.design.coverage(area, app.scene))
  for measured in coverages { picture.draw_gaps(edit frame, measured) }
  for bar in 0..app.count(:bar) { picture.draw_bar(edit frame, app, bar) }
  for area, measured in coverages { picture.draw_area(edit frame, app, area, measured.verdict()) }
  for mark in picture.marks { picture.draw_mark(edit frame, app, mark) }
}

fn lights(app: App) -> List<Light> {
  require if app.scene is some(scene) { scene < app.plot().scenes.size }

  // A scene's pools are those of the lamps that are on: no others, and none missing. With no scene,
  // even a lamp that has no dimmer shows its pool, so that it can be aimed.
  spec plot = app.plot()
  claim every light in result {
    any i in 0..plot.lamps.size {
      (app.scene is none or app.design.is_on(i, app.scene))
        and light.beam == plot.beam(plot.lamps[i])
    }
  }

  claim every i in 0..plot.lamps.size {
    if app.scene is none or app.design.is_on(i, app.scene) {
      any light in result { light.beam == plot.beam(plot.lamps[i]) }
    }
  }

  var all = List<Light>()
  for index, lamp in app.plot().lamps {
    if app.scene is not none and not app.design.is_on(index, app.scene) { continue }
    level: Int = match app.scene {
      some(scene) => lamp.levels[scene]
      none if app.is_selected(:lamp, index) => 200  // so that it stands out while it's aimed
      none => 80
    }

    all.push(Light { beam: app.plot().beam(lamp), tint: dimmed(filters.tint(lamp.filter), level) })
  }

  all
}

// Squaring deepens the colors, since pale ones would all look gray.
fn dimmed(take tint: Tint, level: Int) -> Tint {
  brightest = max(tint[0], max(tint[1], tint[2]))
  shown_level = max(level, (faintest_pool * 255 * 100).ceil_div(brightest * brightest))
  for edit channel in tint { channel = channel * channel * shown_level / (255 * 100) }
  tint
}

fn Picture.fill(self, edit frame: Frame, outline: Rectangle, mark: Str, style: Style) {
  (first, last) = @viewport.corners(outline)
  for row in first.row..=last.row {
    @pools.write(
      edit frame,
      Cell { ..first, row },
      mark.repeat(last.column - first.column + 1),
      style,
    )
  }
}

fn Picture.draw_box(self, edit frame: Frame, outline: Rectangle, style: Style) {
  (first, last) = @viewport.corners(outline)
  edge = "─".repeat(max(last.column - first.column - 1, 0))
  @pools.write(edit frame, first, "┌{edge}┐", style)
  @pools.write(edit frame, Cell { ..first, row: last.row }, "└{edge}┘", style)
  for row in first.row + 1..last.row {
    @pools.write(edit frame, Cell { ..first, row }, "│", style)
    @pools.write(edit frame, Cell { ..last, row }, "│", style)
  }
}

// Outlines the lamp's pool on the floor if the faces' light is shown, and the other way round.
fn Picture.draw_other_pool(self, edit frame: Frame, app: App, lamp: Size) {
  beam = app.plot().beam(app.plot().lamps[lamp])
  height = if app.shows_floor { app.plot().stage.face_height } else { 0 }
  for row in 0..frame.rows {
    for column in 0..frame.columns {
      cell = Cell { column, row }
      if is_on_rim(beam, height, @viewport, cell) {
        @pools.write(edit frame, cell, "·", Style { color: white })
      }
    }
  }
}

fn Picture.draw_gaps(self, edit frame: Frame, measured: Coverage) {
  style = Style { color: verdict_color(measured.verdict()) }
  for tile in measured.tiles {
    @fill(edit frame, tile.outline, gap_mark(tile.from_left, tile.from_right), style)
  }
}

fn Picture.draw_area(self, edit frame: Frame, app: App, index: Size, verdict: Verdict) {
  area = app.plot().areas[index]
  @draw_box(edit frame, area.outline(), Style { color: verdict_color(verdict) })
  (first, last) = @viewport.corners(area.outline())
  name = tui.truncate(area.name, max(last.column - first.column - 1, 2))
  name_style = Style { color: white, bold: true, reverse: app.is_selected(:area, index) }
  start = Cell { ..first, column: first.column + 1 }
  @pools.write(edit frame, start, @clear_of_numbers(name, start), name_style)
}

// Puts an ellipsis for any digit or + in the name that would be read as part of a lamp's number.
fn Picture.clear_of_numbers(self, name: Str, start: Cell) -> Text {
  var shown = ""
  for grapheme in unicode.graphemes(name) {
    cell = Cell { ..start, column: start.column + tui.display_width(shown) }
    is_misread = grapheme[0] is '0'..='9' | '+' and @marks.any(mark => mark.runs_into(cell))
    shown.add(if is_misread { "…" } else { grapheme })
  }

  shown
}

fn Picture.draw_bar(self, edit frame: Frame, app: App, index: Size) {
  bar = app.plot().bars[index]
  style = Style { color: gray, reverse: app.is_selected(:bar, index) }
  @fill(edit frame, bar.outline(), if bar.runs is :across { "═" } else { "║" }, style)
}

fn Picture.draw_mark(self, edit frame: Frame, app: App, mark: Mark) {
  color = if app.design.patch.plugs[mark.lamp].is_left_out() { Color.red } else { white }
  style = Style { color, bold: true, reverse: app.is_selected(:lamp, mark.lamp) }
  @pools.write(edit frame, mark.start, mark.text(), style)
}
