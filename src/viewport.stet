// Where the plan lies on the screen, with the audience at the bottom. A character's cell is about
// twice as tall as it's wide, so it holds two square pixels, one above the other.
import ./plot { Plot }
import ./units { Rectangle }

pub data Cell { column: Int, row: Int }

// (left, back) is the top left corner of the screen, and `step` is the centimeters in a pixel.
pub type Viewport { left: Int, back: Int, step: Int }

// The smallest rectangle that holds all of the plot.
pub fn bounds(plot: Plot) -> Rectangle {
  aims = plot.lamps.map(lamp => Rectangle {
    left: lamp.aim.x,
    right: lamp.aim.x,
    front: lamp.aim.y,
    back: lamp.aim.y,
  })

  var all = plot.stage.outline()
  for part in plot.bars.map(bar => bar.outline()) + plot.areas.map(area => area.outline()) + aims {
    all.left = min(all.left, part.left)
    all.right = max(all.right, part.right)
    all.front = min(all.front, part.front)
    all.back = max(all.back, part.back)
  }

  all
}

// Leaves a margin of two columns and one row all round.
pub fn Viewport.fit(shown: Rectangle, columns: Size, rows: Size) -> Viewport {
  step = 1 + max(
    (shown.right - shown.left) / max(columns - 4, 1),
    (shown.back - shown.front) / max(2 * rows - 5, 1),
  )
  Viewport {
    left: (shown.left + shown.right - step * columns) / 2,
    back: (shown.front + shown.back) / 2 + step * rows,
    step,
  }
}

pub fn Viewport.cell(self, x: Int, y: Int) -> Cell {
  Cell { column: (x - @left).floor_div(@step), row: (@back - y).floor_div(2 * @step) }
}

// The cells of a rectangle's top left and bottom right corners.
pub fn Viewport.corners(self, outline: Rectangle) -> (Cell, Cell) {
  (@cell(outline.left, outline.back), @cell(outline.right, outline.front))
}

// The x and y of the middle of a cell's upper half (0) or lower half (1).
pub fn Viewport.pixel(self, cell: Cell, half: Int) -> (Int, Int) {
  (@left + cell.column * @step + @step / 2, @back - (2 * cell.row + half) * @step - @step / 2)
}

test "all that's fitted is on the screen" (shown: Rectangle, columns: u8, rows: u8) {
  if shown.left > shown.right or shown.front > shown.back { return }
  (width, height) = (Size(columns) + 5, Size(rows) + 3)
  viewport = Viewport.fit(shown, width, height)
  (first, last) = viewport.corners(shown)
  expect 0 <= first.column <= last.column < width and 0 <= first.row <= last.row < height
  (x, y) = viewport.pixel(last, each(0, 1))
  expect viewport.cell(x, y) == last
}
