// The state of the interface, and undo. The screens draw it, and decide what each key does to it.
import ./design { Design }
import ./dragging { Drag }
import ./form { Form, Subject }
import ./plot { Plot, Refusal }

pub type Kind = lamp | bar | area
pub type Screen = plan | levels | hanging | filters | dimmers

// Where undo or redo leads. A renumbering reorders the lamps, so the selection has to follow it.
pub data Step { design: Frozen<Design>, is_renumbering: Bool = false }

pub data App {
  design: Frozen<Design>,
  // The steps for undo and for redo, with the nearest last.
  past: List<Step> = [],
  future: List<Step> = [],
  screen: Screen = :plan,
  // The scene whose light the plan shows, or none for all of the lamps.
  scene: Size? = none,
  // What the plan's keys work on.
  kind: Kind,
  // An index for each Kind, which is 0 if there are none of that kind.
  selected: [Size; 3] = [0, 0, 0],
  drag: Drag? = none,
  form: Form? = none,
  shows_floor: Bool = false,
  shows_help: Bool = false,
  has_color: Bool = true,
  // Shown until the next key.
  notice: Text = "",
  // Shown until a save works.
  save_problem: Text = "",
}

pub fn App.new(take plot: Plot) -> App {
  kind: Kind = if plot.bars.is_empty() { :bar } else { :lamp }
  var app = App { design: Frozen.of(Design.new(plot)), kind }
  app.follow_lamp()
  app
}

pub fn App.plot(self) -> read Plot { @design.plot }

pub fn App.count(self, kind: Kind) -> Size {
  match kind {
    :lamp => @plot().lamps.size
    :bar => @plot().bars.size
    :area => @plot().areas.size
  }
}

pub fn App.selection(self, kind: Kind) -> Size? {
  if @count(kind) > 0 { @selected[Int(kind)] } else { none }
}

pub fn App.is_selected(self, kind: Kind, index: Size) -> Bool {
  @kind == kind and @selection(kind) == index
}

pub fn App.select(edit self, kind: Kind, index: Size) {
  @kind = kind
  @selected[Int(kind)] = index
  @follow_lamp()
}

// Selects the bar of the lamp that's being worked on, which is where the next one will be hung.
fn App.follow_lamp(edit self) {
  if @kind is :lamp and @selection(:lamp) is some(index) {
    @selected[Int(Kind.bar)] = @plot().lamps[index].bar
  }
}

pub fn App.select_next(edit self, step: Int) {
  index = @selection(@kind) else return
  @select(@kind, (index + step).floor_mod(@count(@kind)))
}

// Goes round the scenes, with all of the lamps between the last and the first.
pub fn App.show_next_scene(edit self, step: Int) {
  count = @plot().scenes.size
  next = ((@scene else count) + step).floor_mod(count + 1)
  @scene = if next < count { next } else { none }
}

pub fn App.open_form(edit self, subject: Subject) { @form = Form.new(@plot(), subject) }

// Makes this the current plot, as one step for undo.
pub fn App.commit(edit self, take plot: Plot, is_renumbering: Bool = false) {
  if plot == @plot() { return }
  @future.clear()
  @step_forward(Step { design: Frozen.of(@design.revised(plot)), is_renumbering })
}

// A change that's refused leaves the plot as it was, and says why.
pub fn App.change(edit self, make: fn(edit Plot) fails Refusal) {
  var draft = copy @plot()
  make(edit draft) catch refusal {
    @notice = refusal.message
    return
  }

  @commit(draft)
}

pub fn App.renumber(edit self) {
  var count = 0
  for at, index in @plot().hanging_order() {
    if @plot().lamps[index].number != at + 1 { count += 1 }
  }

  if count == 0 {
    @notice = "Nothing to renumber."
  } else {
    @commit(@plot().renumbered(), is_renumbering: true)
    @notice = "Renumbered {count.with_noun("lamp", "lamps")}."
  }
}

pub fn App.undo(edit self) {
  earlier = @past.pop() else return @notice.add("There's nothing to undo.")
  @step_back(earlier)
}

// Undoes the last change as if it had never been made. `future` is what redo led to before it.
pub fn App.take_back(edit self, take future: List<Step>) {
  @undo()
  @future = future
}

pub fn App.redo(edit self) {
  later = @future.pop() else return @notice.add("There's nothing to redo.")
  @step_forward(later)
}

fn App.step_forward(edit self, step: Step) {
  if step.is_renumbering and @selection(:lamp) is some(index) {
    @selected[Int(Kind.lamp)] = @plot().hanging_order().find(index) else panic("it has every lamp")
  }

  @past.push(Step { ..step, design: @design })
  @switch_to(step.design)
}

fn App.step_back(edit self, step: Step) {
  if step.is_renumbering and @selection(:lamp) is some(index) {
    @selected[Int(Kind.lamp)] = step.design.plot.hanging_order()[index]
  }

  @future.push(Step { ..step, design: @design })
  @switch_to(step.design)
}

// The new design may not have what was selected or shown.
fn App.switch_to(edit self, take design: Frozen<Design>) {
  @design = design
  for kind in Kind.all {
    @selected[Int(kind)] = min(@selected[Int(kind)], max(@count(kind) - 1, 0))
  }

  @follow_lamp()
  if @scene is some(scene) { @scene = min(scene, @plot().scenes.size - 1) }
}
