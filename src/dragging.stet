// Picks things up from the plan with the mouse. A whole drag is one step for undo, and one that
// changes nothing is none.
import extra/tui { MouseEvent }
import ./app { App, Kind, Step }
import ./design { Design }
import ./edits
import ./marks
import ./units { Rectangle }
import ./viewport { Cell, Viewport }

table Handle | kind: Kind {
  aim        | :lamp
  lamp       | :lamp
  bar        | :bar
  area       | :area
}

// The viewport stays as it was at the start, or the plan would rescale under the pointer.
pub type Drag {
  pub readonly viewport: Viewport,
  start: Cell,
  handle: Handle,
  index: Size,
  original: Frozen<Design>,
  future: List<Step>,
}

fn is_within(pointer: Cell, viewport: Viewport, outline: Rectangle) -> Bool {
  (first, last) = viewport.corners(outline)
  first.row <= pointer.row <= last.row and first.column <= pointer.column <= last.column
}

fn is_on_border(pointer: Cell, viewport: Viewport, outline: Rectangle) -> Bool {
  (first, last) = viewport.corners(outline)
  is_inside = first.row < pointer.row < last.row and first.column < pointer.column < last.column
  is_within(pointer, viewport, outline) and not is_inside
}

// Finds what's drawn on top at this cell. A lamp's marks are small, so a click in the cell before
// one counts too, unless another lamp is there.
fn pick(app: App, viewport: Viewport, columns: Size, pointer: Cell) -> (Handle, Size)? {
  (bars, areas) = (app.plot().bars[..], app.plot().areas[..])
  drawn = marks.lay_out(app, viewport, columns)
  for cell in [pointer, Cell { ..pointer, column: pointer.column + 1 }] {
    mark = drawn.first_where(other => other.covers(cell)) else continue
    return (if mark.part is :lamp { :lamp } else { :aim }, mark.lamp)
  }

  border = areas.find_last_where(area => is_on_border(pointer, viewport, area.outline()))
  if border is some(index) { return (:area, index) }
  crossing = bars.find_last_where(bar => is_within(pointer, viewport, bar.outline()))
  if crossing is some(index) { return (:bar, index) }
  (:area, try areas.find_last_where(area => is_within(pointer, viewport, area.outline())))
}

fn Drag.move_to(self, edit app: App, pointer: Cell) {
  (from, to) = (@viewport.pixel(@start, 0), @viewport.pixel(pointer, 0))
  (right, back) = (to.0 - from.0, to.1 - from.1)
  var plot = copy @original.plot
  {
    if @handle is :lamp {
      is_across = plot.bars[plot.lamps[@index].bar].runs is :across
      edits.slide(edit plot, @index, if is_across { right } else { back })
    } else {
      edits.nudge(edit plot, @handle.kind, @index, right, back)
    }
  } catch refusal {
    app.notice = refusal.message
    return
  }

  if app.plot() != @original.plot { app.take_back(@future) }
  app.commit(plot)
}

pub fn handle_mouse(edit app: App, viewport: Viewport, columns: Size, event: MouseEvent) {
  pointer = Cell { column: event.column, row: event.row }
  match event.act {
    :press(:left) => {
      (app.drag, app.notice) = (none, "")
      (handle, index) = pick(app, viewport, columns, pointer) else return
      app.select(handle.kind, index)
      app.drag = Drag {
        viewport,
        start: pointer,
        handle,
        index,
        original: app.design,
        future: app.future,
      }
    }
    :drag(:left) => if app.drag is some(drag) { drag.move_to(edit app, pointer) }
    :release(_) => app.drag = none
    else => {}
  }
}
