// The state of the interface, and undo. The screens draw it, and decide what each key does to it.
import ./design { Design }
import ./dragging { Drag }
import ./form { Form, Subject }
import ./plot { Plot, Refusal }

pub type Kind = lamp | bar | area
pub type Screen = plan | levels | hanging | filters | dimmers

pub data App {
  design: Frozen<Design>,
  // The designs that undo and redo lead to, with the nearest last.
  past: List<Frozen<Design>> = [],
  future: List<Frozen<Design>> = [],
  screen: Screen = :plan,
  // The scene whose light the plan shows, or none for all of the lamps.
  scene: Size? = none,
  // What the plan's keys work on.
  kind: Kind,
  // An index for each Kind, which is 0 if there are none of that kind.
  selected: [Size; 3] = [0, 0, 0],
  drag: Drag? = none,
  form: Form? = none,
  shows_floor: Bool = false,
  shows_help: Bool = false,
  has_color: Bool = true,
  // Shown until the next key.
  notice: Text = "",
  // Shown until a save works.
  save_problem: Text = "",
}

pub fn App.new(take plot: Plot) -> App {
  kind: Kind = if plot.bars.is_empty() { :bar } else { :lamp }
  var app = App { design: Frozen.of(Design.new(plot)), kind }
  app.follow_lamp()
  app
}

pub fn App.plot(self) -> read Plot { @design.plot }

pub fn App.count(self, kind: Kind) -> Size {
  match kind {
    :lamp => @plot().lamps.size
    :bar => @plot().bars.size
    :area => @plot().areas.size
  }
}

pub fn App.selection(self, kind: Kind) -> Size? {
  if @count(kind) > 0 { @selected[Int(kind)] } else { none }
}

pub fn App.is_selected(self, kind: Kind, index: Size) -> Bool {
  @kind == kind and @selection(kind) == index
}

pub fn App.select(edit self, kind: Kind, index: Size) {
  @kind = kind
  @selected[Int(kind)] = index
  @follow_lamp()
}

// Selects the bar of the lamp that's being worked on, which is where the next one will be hung.
fn App.follow_lamp(edit self) {
  if @kind is :lamp and @selection(:lamp) is some(index) {
    @selected[Int(Kind.bar)] = @plot().lamps[index].bar
  }
}

pub fn App.select_next(edit self, step: Int) {
  index = @selection(@kind) else return
  @select(@kind, (index + step).floor_mod(@count(@kind)))
}

// Goes round the scenes, with all of the lamps between the last and the first.
pub fn App.show_next_scene(edit self, step: Int) {
  count = @plot().scenes.size
  next = ((@scene else count) + step).floor_mod(count + 1)
  @scene = if next < count { next } else { none }
}

pub fn App.open_form(edit self, subject: Subject) { @form = Form.new(@plot(), subject) }

// Makes this the current plot, as one step for undo.
pub fn App.commit(edit self, take plot: Plot) {
  if plot == @plot() { return }
  @past.push(@design)
  @future.clear()
  @switch_to(Frozen.of(@design.revised(plot)))
}

// A change that's refused leaves the plot as it was, and says why.
pub fn App.change(edit self, make: fn(edit Plot) fails Refusal) {
  var draft = copy @plot()
  make(edit draft) catch refusal {
    @notice = refusal.message
    return
  }

  @commit(draft)
}

pub fn App.renumber(edit self) {
  var count = 0
  for at, index in @plot().hanging_order() {
    if @plot().lamps[index].number != at + 1 { count += 1 }
  }

  if count == 0 {
    @notice = "Nothing to renumber."
  } else {
    @commit(@plot().renumbered())
    @notice = "Renumbered {count.with_noun("lamp", "lamps")}."
  }
}

pub fn App.undo(edit self) {
  earlier = @past.pop() else return @notice.add("There's nothing to undo.")
  @future.push(@design)
  @switch_to(earlier)
}

// Undoes the last change as if it had never been made. `future` is what redo led to before it.
pub fn App.take_back(edit self, take future: List<Frozen<Design>>) {
  @undo()
  @future = future
}

pub fn App.redo(edit self) {
  later = @future.pop() else return @notice.add("There's nothing to redo.")
  @past.push(@design)
  @switch_to(later)
}

// The new design may not have what was selected or shown.
fn App.switch_to(edit self, take design: Frozen<Design>) {
  @follow_renumbering(design.plot)
  @design = design
  for kind in Kind.all {
    @selected[Int(kind)] = min(@selected[Int(kind)], max(@count(kind) - 1, 0))
  }

  @follow_lamp()
  if @scene is some(scene) { @scene = min(scene, @plot().scenes.size - 1) }
}

// Renumbering reorders the lamps, and so does undoing it. This keeps the same one selected.
fn App.follow_renumbering(edit self, next: Plot) {
  index = @selection(:lamp) else return
  if next == @plot().renumbered() {
    @selected[Int(Kind.lamp)] = @plot().hanging_order().find(index) else panic("it has every lamp")
  } else if next.renumbered() == @plot() {
    @selected[Int(Kind.lamp)] = next.hanging_order()[index]
  }
}
