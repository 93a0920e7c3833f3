// Paints the pools of light that beams make at one height, and writes text over them.
import unicode
import extra/tui { Color, Frame, Style }
import ./beam { Beam }
import ./filters { Tint }
import ./units { Extent, Position, Rectangle }
import ./viewport { Cell, Viewport }

const stage_color: Tint = [38, 36, 40]
const house_color: Tint = [12, 12, 16]
const shades = [" ", "░", "▒", "▓"]

// `tint` is already dimmed to the lamp's level.
pub data Light { beam: Beam, tint: Tint }

data Pixel { color: Tint, beam_count: Size }

// `cells` has the upper and lower pixel of each cell, row by row.
pub type Pools { columns: Size, cells: List<[Pixel; 2]>, has_color: Bool }

fn reaches(beam: Beam, x: Int, y: Int, height: Extent) -> Bool {
  Extent.of(x) is some(near_x)
    and Extent.of(y) is some(near_y)
    and beam.reaches(Position { x: near_x, y: near_y, z: height })
}

fn pixel(lights: [Light], stage: Rectangle, x: Int, y: Int, height: Extent) -> Pixel {
  var total: Tint = [0, 0, 0], beam_count: Size = 0
  for light in lights {
    if not reaches(light.beam, x, y, height) { continue }
    beam_count += 1
    for channel in 0..3 { total[channel] += light.tint[channel] }
  }

  // More light keeps its hue and approaches 170, so that white text can be read on any pool.
  brightest = max(total[0], max(total[1], total[2]))
  var color = if stage.has(x, y) { stage_color } else { house_color }
  for channel in 0..3 { color[channel] += 170 * total[channel] / (brightest + 380) }
  Pixel { color, beam_count }
}

pub fn Pools.new(
  lights: [Light],
  stage: Rectangle,
  height: Extent,
  viewport: Viewport,
  frame: Frame,
  has_color: Bool,
) -> Pools {
  var cells = List<[Pixel; 2]>()
  for row in 0..frame.rows {
    for column in 0..frame.columns {
      (x, upper) = viewport.pixel(Cell { column, row }, 0)
      (_, lower) = viewport.pixel(Cell { column, row }, 1)
      cells.push([pixel(lights, stage, x, upper, height), pixel(lights, stage, x, lower, height)])
    }
  }

  Pools { columns: frame.columns, cells, has_color }
}

fn blend(a: Tint, b: Tint) -> Color {
  :rgb(u8((a[0] + b[0]) / 2), u8((a[1] + b[1]) / 2), u8((a[2] + b[2]) / 2))
}

// Without color, a denser shade stands for more beams.
pub fn Pools.paint(self, edit frame: Frame) {
  for index, [upper, lower] in @cells {
    (column, row) = (index % @columns, index / @columns)
    if @has_color {
      style = Style {
        color: blend(upper.color, upper.color),
        background: blend(lower.color, lower.color),
      }

      frame.put(column, row, if upper.color == lower.color { " " } else { "▀" }, style)
    } else {
      frame.put(column, row, shades[min(upper.beam_count, shades.size - 1)], Style { dim: true })
    }
  }
}

// An exact color is only used over the pools' own, since the terminal may be light or dark.
fn Pools.readable(self, style: Style, background: Color) -> Style {
  if @has_color { return Style { ..style, background } }
  if style.color is :rgb(_, _, _) { Style { ..style, color: :usual } } else { style }
}

// Writes text, and lets the light show behind it.
pub fn Pools.write(self, edit frame: Frame, start: Cell, text: Str, style: Style) {
  if not 0 <= start.row < frame.rows { return }
  var column = start.column
  for grapheme in unicode.graphemes(text) {
    if 0 <= column < @columns {
      [upper, lower] = @cells[start.row * @columns + column]
      frame.put(column, start.row, grapheme, @readable(style, blend(upper.color, lower.color)))
    }

    column += tui.display_width(grapheme)
  }
}

// Whether this cell is on the edge of the beam's pool at this height.
pub fn is_on_rim(beam: Beam, height: Extent, viewport: Viewport, cell: Cell) -> Bool {
  around = [(0, 0), (-1, 0), (1, 0), (0, -1), (0, 1)].map(((across, down)) => {
    (x, y) = viewport.pixel(Cell { column: cell.column + across, row: cell.row + down }, 0)
    reaches(beam, x, y, height)
  })

  around[0] and around.has(false)
}
