// The hanging plan as a drawing for paper: the stage from above, with each lamp turned to its aim.
import markup
import ./design { Design }
import ./filters
import ./plot { Area, Bar, Stage }
import ./units { Rectangle, meters }
import ./viewport { bounds }

// The plot's longer side is scaled to `size` units, so that symbols and text keep one size.
const size = 800
const margin = 70

data Page { shown: Rectangle }

fn Page.scaled(self, centimeters: Int) -> Int {
  centimeters * size / max(@shown.right - @shown.left, @shown.back - @shown.front)
}

fn Page.place(self, x: Int, y: Int) -> (Int, Int) {
  (margin + @scaled(x - @shown.left), margin + @scaled(@shown.back - y))
}

// A rectangle's left, top, width and height.
fn Page.box(self, outline: Rectangle) -> (Int, Int, Int, Int) {
  (left, top) = @place(outline.left, outline.back)
  (right, bottom) = @place(outline.right, outline.front)
  (left, top, right - left, bottom - top)
}

// The x and the anchor for text that starts `gap` from this x, and runs toward the page's middle.
fn Page.beside(self, x: Int, gap: Int) -> (Int, Text) {
  is_on_right = 2 * (x - margin) > @scaled(@shown.right - @shown.left)
  if is_on_right { (x - gap, "end") } else { (x + gap, "start") }
}

fn Page.stage(self, stage: Stage) -> Html {
  (x, y, width, height) = @box(stage.outline())
  middle = x + width / 2
  """
    <rect x="{x}" y="{y}" width="{width}" height="{height}" fill="none" stroke="black" stroke-width="2"/>
    <line x1="{middle}" y1="{y}" x2="{middle}" y2="{y + height}" stroke="silver" stroke-dasharray="14 4 2 4"/>
    <text x="{middle}" y="{y - 8}">Back wall. The stage is {meters(stage.width)} m by {meters(stage.depth)} m.</text>
    """
}

fn Page.area(self, area: Area) -> Html {
  (x, y, width, height) = @box(area.outline())
  """
    <rect x="{x}" y="{y}" width="{width}" height="{height}" fill="none" stroke="gray" stroke-dasharray="6 4"/>
    <text x="{x + width / 2}" y="{y + height / 2 + 5}" fill="dimgray">{area.name}</text>
    """
}

fn Page.bar(self, bar: Bar) -> Html {
  (x, y, width, height) = @box(bar.outline())
  (name_x, anchor) = @beside(x, 6)
  """
    <line x1="{x}" y1="{y}" x2="{x + width}" y2="{y + height}" stroke="black" stroke-width="5"/>
    <text x="{name_x}" y="{y - 28}" font-weight="bold" text-anchor="{anchor}">{bar.name}</text>
    """
}

fn Page.lamp(self, design: Design, index: Size) -> Html {
  lamp = design.plot.lamps[index]
  position = design.plot.position(lamp)
  ((x, y), (aim_x, aim_y)) = (@place(position.x, position.y), @place(lamp.aim.x, lamp.aim.y))
  turn = F64(aim_y - y).atan2(F64(aim_x - x)).to_degrees().to_fixed(0)
  [red, green, blue] = filters.tint(lamp.filter)
  dimmer = if design.patch.plugs[index].dimmer is some(found) {
    "D{found + 1}"
  } else {
    "no dimmer"
  }

  // The dimmer and the filter are written off the bar, so that they aren't on the next lamp.
  is_across = design.plot.bars[lamp.bar].runs is :across
  (label_x, anchor): (Int, Text) = if is_across { (x, "middle") } else { @beside(x, 24) }
  label_y = if is_across { y + 34 } else { y - 2 }

  """
    <line x1="{x}" y1="{y}" x2="{aim_x}" y2="{aim_y}" stroke="gray" stroke-dasharray="1 4"/>
    <circle cx="{aim_x}" cy="{aim_y}" r="3"/>
    <text x="{aim_x}" y="{aim_y - 7}" font-size="12">{lamp.number}</text>
    <path d="M-15 -12H9L21 -7V7L9 12H-15Z" transform="translate({x} {y}) rotate({turn})" fill="white" stroke="black" stroke-width="1.5"/>
    <path d="M10 -11L21 -7V7L10 11Z" transform="translate({x} {y}) rotate({turn})" style="fill: rgb({red}, {green}, {blue})" stroke="black"/>
    <text x="{x}" y="{y + 5}" font-weight="bold">{lamp.number}</text>
    <text x="{label_x}" y="{label_y}" font-size="12" text-anchor="{anchor}">{dimmer}</text>
    <text x="{label_x}" y="{label_y + 13}" font-size="12" text-anchor="{anchor}">{lamp.filter}</text>
    """
}

pub fn draw(design: Design) -> Html {
  plot = design.plot
  page = Page { shown: bounds(plot) }
  var parts: List<Html> = [page.stage(plot.stage)]
  for area in plot.areas { parts.push(page.area(area)) }
  for bar in plot.bars { parts.push(page.bar(bar)) }
  for lamp in 0..plot.lamps.size { parts.push(page.lamp(design, lamp)) }

  (_, _, width, height) = page.box(page.shown)
  """
    <svg viewBox="0 0 {width + 2 * margin} {height + 2 * margin}" font-family="sans-serif" font-size="14" text-anchor="middle">
    {parts}
    <text x="{margin + width / 2}" y="{height + 2 * margin - 4}">Audience</text>
    </svg>
    """
}
