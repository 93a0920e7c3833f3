// The hanging plan as a drawing for paper: the stage from above, with each lamp turned to its aim.
import markup
import ./design { Design }
import ./filters
import ./labels { Anchor, Bounds, Label, Layout, Spot }
import ./plot { Area, Bar, Lamp, Plot, Stage }
import ./units { Rectangle, meters }
import ./viewport { bounds }

// The plot's longer side is scaled to `size` units, so that symbols and text keep one size.
const size = 800
const margin = 70

// How far each symbol reaches from its middle.
const lamp_reach = 22
const aim_reach = 3
const bar_reach = 3

data Page { shown: Rectangle }

fn Page.scaled(self, centimeters: Int) -> Int {
  centimeters * size / max(@shown.right - @shown.left, @shown.back - @shown.front)
}

fn Page.place(self, x: Int, y: Int) -> Spot {
  Spot { x: margin + @scaled(x - @shown.left), y: margin + @scaled(@shown.back - y) }
}

fn Page.hung_at(self, plot: Plot, lamp: Lamp) -> Spot {
  position = plot.position(lamp)
  @place(position.x, position.y)
}

// A rectangle's left, top, width and height.
fn Page.box(self, outline: Rectangle) -> (Int, Int, Int, Int) {
  (first, last) = (@place(outline.left, outline.back), @place(outline.right, outline.front))
  (first.x, first.y, last.x - first.x, last.y - first.y)
}

// The whole page's width and height.
fn Page.extent(self) -> (Int, Int) {
  (_, _, width, height) = @box(@shown)
  (width + 2 * margin, height + 2 * margin)
}

// The x and the anchor for text that starts `gap` to each side of this x. The side that's toward
// the page's middle comes first.
fn Page.beside(self, x: Int, gap: Int) -> [(Int, Anchor); 2] {
  is_on_right = 2 * (x - margin) > @scaled(@shown.right - @shown.left)
  left = (x - gap, Anchor.end)
  right = (x + gap, Anchor.start)
  if is_on_right { [left, right] } else { [right, left] }
}

fn Page.stage(self, stage: Stage) -> Html {
  (x, y, width, height) = @box(stage.outline())
  middle = x + width / 2
  """
    <rect x="{x}" y="{y}" width="{width}" height="{height}" fill="none" stroke="black" stroke-width="2"/>
    <line x1="{middle}" y1="{y}" x2="{middle}" y2="{y + height}" stroke="silver" stroke-dasharray="14 4 2 4"/>
    """
}

fn Page.area(self, area: Area) -> Html {
  (x, y, width, height) = @box(area.outline())
  """
    <rect x="{x}" y="{y}" width="{width}" height="{height}" fill="none" stroke="gray" stroke-dasharray="6 4"/>
    """
}

fn Page.bar(self, bar: Bar) -> Html {
  (x, y, width, height) = @box(bar.outline())
  """
    <line x1="{x}" y1="{y}" x2="{x + width}" y2="{y + height}" stroke="black" stroke-width="5"/>
    """
}

fn Page.lamp(self, plot: Plot, lamp: Lamp) -> Html {
  (Spot { x, y }, aim) = (@hung_at(plot, lamp), @place(lamp.aim.x, lamp.aim.y))
  turn = F64(aim.y - y).atan2(F64(aim.x - x)).to_degrees().to_fixed(0)
  [red, green, blue] = filters.tint(lamp.filter)
  """
    <line x1="{x}" y1="{y}" x2="{aim.x}" y2="{aim.y}" stroke="gray" stroke-dasharray="1 4"/>
    <circle cx="{aim.x}" cy="{aim.y}" r="{aim_reach}"/>
    <path d="M-15 -12H9L21 -7V7L9 12H-15Z" transform="translate({x} {y}) rotate({turn})" fill="white" stroke="black" stroke-width="1.5"/>
    <path d="M10 -11L21 -7V7L10 11Z" transform="translate({x} {y}) rotate({turn})" style="fill: rgb({red}, {green}, {blue})" stroke="black"/>
    """
}

// The text that isn't about a lamp. It's always printed, and always in the same place.
fn Page.captions(self, plot: Plot) -> List<Label> {
  (left, top, across, _) = @box(plot.stage.outline())
  wall = "Back wall. The stage is {meters(plot.stage.width)} m by {meters(plot.stage.depth)} m."
  var all: List<Label> = [
    Label { text: wall, font: :plain, x: left + across / 2, y: top - 8 },
    Label { text: "Audience", font: :plain, x: @extent().0 / 2, y: @extent().1 - 4 },
  ]
  for area in plot.areas {
    (x, y, width, height) = @box(area.outline())
    all.push(Label { text: area.name, font: :area_name, x: x + width / 2, y: y + height / 2 + 5 })
  }

  for bar in plot.bars {
    (start, y, _, _) = @box(bar.outline())
    (x, anchor) = @beside(start, 6)[0]
    all.push(Label { text: bar.name, font: :bar_name, x, y: y - 28, anchor })
  }

  all
}

// What an aim's, a dimmer's or a filter's label mustn't be printed on.
fn Page.obstacles(self, plot: Plot) -> List<Bounds> {
  var all = @captions(plot).map(caption => caption.bounds())
  for bar in plot.bars {
    (x, y, width, height) = @box(bar.outline())
    (first, last) =
      (Spot { x, y }.around(bar_reach), Spot { x: x + width, y: y + height }.around(bar_reach))
    all.push(Bounds { ..first, right: last.right, bottom: last.bottom })
  }

  for lamp in plot.lamps {
    all.push(@hung_at(plot, lamp).around(lamp_reach))
    all.push(@place(lamp.aim.x, lamp.aim.y).around(aim_reach))
  }

  all
}

// A dimmer or a filter goes on one of two lines to either side of the bar, and never along it.
fn Page.off_the_bar(self, text: Str, bar: Bar, lamp: Spot) -> List<Label> {
  label = Label { text, font: :small, x: lamp.x, y: lamp.y }
  if bar.runs is :across {
    return [34, 47, -26, -39].map(down => Label { ..label, y: lamp.y + down })
  }

  @beside(lamp.x, 24)
    .flat_map(((x, anchor)) => [-2, 11].map(down => Label { ..label, x, y: lamp.y + down, anchor }))
}

// The farther two lines above and below are clear of an area's name, if the aim is on one.
fn Page.around_aim(self, text: Str, aim: Spot) -> List<Label> {
  label = Label { text, font: :small, x: aim.x, y: aim.y }
  [-7, 17, -12, 22].map(down => Label { ..label, y: aim.y + down })
    + @beside(aim.x, 8).map(((x, anchor)) => Label { ..label, x, y: aim.y + 4, anchor })
}

// Each lamp's number, dimmer and filter, as far as there's room. Numbers are placed first, and
// then dimmers, so that a long filter doesn't cost the next lamp either of those.
fn Page.lamp_labels(self, design: Design, edit layout: Layout) -> List<Label> {
  plot = design.plot
  spots = plot.lamps.map(lamp => @hung_at(plot, lamp))
  var by_lamp = List.filled(spots.size, List<Label>())

  // Where symbols overlap, the later lamp's is on top, so that one keeps its number.
  for index, spot in reverse spots {
    number = Label {
      text: "{plot.lamps[index].number}",
      font: :lamp_number,
      x: spot.x,
      y: spot.y + 5,
    }

    if layout.fit([number], spot, spots) is some(label) { by_lamp[index].push(label) }
  }

  for obstacle in @obstacles(plot) { layout.keep_clear(obstacle) }
  dimmers = design.patch.plugs.map(plug => plug.dimmer.map(dimmer => "D{dimmer + 1}") else "none")
  for texts in [dimmers, plot.lamps.map(lamp => lamp.filter)] {
    for index, text in texts {
      // Without its number, a lamp's labels would be taken for its neighbor's.
      if text.is_empty() or by_lamp[index].is_empty() { continue }
      choices = @off_the_bar(text, plot.bars[plot.lamps[index].bar], spots[index])
      if layout.fit(choices, spots[index], spots) is some(label) { by_lamp[index].push(label) }
    }
  }

  by_lamp.flat_map(own => own)
}

// Lamps with the same aiming point share a label. Their numbers rise, as they do in the plot.
fn Page.aim_labels(self, lamps: [Lamp], edit layout: Layout) -> List<Label> {
  spots = lamps.map(lamp => @place(lamp.aim.x, lamp.aim.y))
  var all = List<Label>()
  for (x, y), aimed in lamps.group_by(lamp => (lamp.aim.x, lamp.aim.y)) {
    (text, spot) = (aimed.map(lamp => "{lamp.number}").join(", "), @place(x, y))
    if layout.fit(@around_aim(text, spot), spot, spots) is some(label) { all.push(label) }
  }

  all
}

pub fn draw(design: Design) -> Html {
  plot = design.plot
  page = Page { shown: bounds(plot) }
  var parts: List<Html> = [page.stage(plot.stage)]
  for area in plot.areas { parts.push(page.area(area)) }
  for bar in plot.bars { parts.push(page.bar(bar)) }
  for caption in page.captions(plot) { parts.push(caption.svg()) }
  for lamp in plot.lamps { parts.push(page.lamp(plot, lamp)) }

  // These come after all of the symbols, so that none is painted over a part of a number.
  (width, height) = page.extent()
  var layout = Layout.new(width, height)
  for label in page.lamp_labels(design, edit layout) { parts.push(label.svg()) }
  for label in page.aim_labels(plot.lamps, edit layout) { parts.push(label.svg()) }

  note: Html = if layout.has_left_any_off {
    "<p>Labels that have no room on the drawing are left off. The tables give them.</p>"
  } else {
    ""
  }

  """
    <svg viewBox="0 0 {width} {height}" font-family="sans-serif" font-size="14" text-anchor="middle">
    {parts}
    </svg>
    {note}
    """
}
