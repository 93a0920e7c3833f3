// The state of the interface. This module knows nothing about keys or the screen.
import ./design { Design }
import ./plot { Plot }

pub type Kind = lamp | bar | area

pub data App {
  design: Frozen<Design>,
  // The scene whose light the plan shows, or none for all of the lamps.
  scene: Size? = none,
  // What the plan's keys work on.
  kind: Kind,
  // An index for each Kind, which is 0 if there are none of that kind.
  selected: [Size; 3] = [0, 0, 0],
  shows_floor: Bool = false,
  has_color: Bool = true,
}

pub fn App.new(take plot: Plot) -> App {
  kind: Kind = if plot.bars.is_empty() { :bar } else { :lamp }
  App { design: Frozen.of(Design.new(plot)), kind }
}

pub fn App.plot(self) -> read Plot { @design.plot }

pub fn App.count(self, kind: Kind) -> Size {
  match kind {
    :lamp => @plot().lamps.size
    :bar => @plot().bars.size
    :area => @plot().areas.size
  }
}

pub fn App.selection(self, kind: Kind) -> Size? {
  if @count(kind) > 0 { @selected[Int(kind)] } else { none }
}

pub fn App.is_selected(self, kind: Kind, index: Size) -> Bool {
  @kind == kind and @selection(kind) == index
}

pub fn App.select(edit self, kind: Kind, index: Size) {
  @kind = kind
  @selected[Int(kind)] = index
}

pub fn App.select_next(edit self, step: Int) {
  index = @selection(@kind) else return
  @select(@kind, (index + step).floor_mod(@count(@kind)))
}

// Goes round the scenes, with all of the lamps between the last and the first.
pub fn App.show_next_scene(edit self, step: Int) {
  count = @plot().scenes.size
  next = ((@scene else count) + step).floor_mod(count + 1)
  @scene = if next < count { next } else { none }
}
