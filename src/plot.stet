// All that the designer has drawn. The dimmers' loads and the areas' light are worked out from it.
part holding, plot_file, renumbering, wording, proofs/plot

import json { Json }
import ./beam { Beam }
import ./units { BeamAngle, Coordinate, Length, Percent, Point, Position, Rectangle, Watts, meters }

// `dimmers` has the rating of each dimmer, from number 1 up.
pub data Stage {
  title: Text,
  width: Length,
  depth: Length,
  face_height: Length,
  dimmers: List<Watts>,
}

pub type Direction = across | upstage

pub data Bar { name: Text, center: Point, length: Length, height: Length, runs: Direction }

pub data Area { name: Text, center: Point, width: Length, depth: Length }

// `bar` is an index in the plot's bars, and `offset` is from that bar's center, toward the right or
// the back. `levels` has one for each of the plot's scenes. An empty `filter` is open white.
pub data Lamp {
  number: Size,
  kind: Text,
  watts: Watts,
  angle: BeamAngle,
  filter: Text,
  bar: Size,
  offset: Coordinate,
  aim: Point,
  levels: List<Percent>,
}

pub table Refusal | message: Str {
  no_bar          | "A lamp needs a bar to hang on."
  off_bar         | "That would leave a lamp past the end of its bar."
  bar_in_use      | "Take the lamps off this bar first."
  out_of_range    | "That's as far as it goes."
  no_area         | "There's no area to aim at. Press a, and then n."
  below_faces     | "This lamp has to be higher than the faces to aim at them."
  last_scene      | "A show needs at least one scene."
}

pub type Plot {
  pub stage: Stage,
  pub areas: List<Area>,
  pub readonly bars: List<Bar>,
  pub readonly scenes: List<Text>,
  pub readonly lamps: List<Lamp>,
  pub readonly held: Hold? = none,
}
  // A file is checked against these five, by SavedPlot.
  claim @scenes.size > 0
  claim every lamp in @lamps { lamp.levels.size == @scenes.size }
  claim every lamp in @lamps { lamp.bar < @bars.size and @bars[lamp.bar].has(lamp.offset) }
  claim every i in 1..@lamps.size { @lamps[i - 1].number < @lamps[i].number }
  claim every lamp in @lamps { lamp.number > 0 }

  // A lamp that's removed leaves the record.
  claim if @held is some(hold) {
    every number, _ in hold.record { is_hung(@lamps, number) }
  }

pub spec fn is_hung(lamps: [Lamp], number: Int) -> Bool {
  any lamp in lamps { lamp.number == number }
}

pub fn Bar.has(self, offset: Coordinate) -> Bool {
  claim result == (offset.abs() <= @length / 2)

  -@length <= 2 * offset <= @length
}

pub fn Bar.position(self, offset: Coordinate) -> Position {
  match @runs {
    :across => Position { x: @center.x + offset, y: @center.y, z: @height }
    :upstage => Position { x: @center.x, y: @center.y + offset, z: @height }
  }
}

pub fn Bar.outline(self) -> Rectangle {
  (start, end) = (@position(-@length / 2), @position(@length / 2))
  Rectangle { left: start.x, right: end.x, front: start.y, back: end.y }
}

// Whether this place is in the area, or within half a centimeter of it. The rim of an area of an
// odd size lies between two whole centimeters, and the outer one has to be lit for the rim to be.
pub spec fn Area.takes_in(self, x: Int, y: Int) -> Bool {
  2 * (x - @center.x).abs() <= @width + 1 and 2 * (y - @center.y).abs() <= @depth + 1
}

// An odd size is rounded outward.
pub fn Area.outline(self) -> Rectangle {
  claim every place: Position { result.has(place.x, place.y) == @takes_in(place.x, place.y) }

  // What's measured is never smaller than what the designer drew.
  claim result.right - result.left >= @width and result.back - result.front >= @depth

  (half_width, half_depth) = ((@width + 1) / 2, (@depth + 1) / 2)
  Rectangle {
    left: @center.x - half_width,
    right: @center.x + half_width,
    front: @center.y - half_depth,
    back: @center.y + half_depth,
  }
}

pub fn Stage.outline(self) -> Rectangle {
  Rectangle { left: -@width / 2, right: @width / 2, front: 0, back: @depth }
}

pub fn Plot.new() -> Plot {
  stage = Stage {
    title: "Untitled",
    width: 800,
    depth: 600,
    face_height: 160,
    dimmers: List.filled(6, 2400),
  }

  Plot { stage, areas: [], bars: [], scenes: ["Scene 1"], lamps: [] }
}

pub fn Plot.position(self, lamp: Lamp) -> Position {
  require lamp.bar < @bars.size

  spec bar = @bars[lamp.bar]
  claim result.z == bar.height
  claim result.x - bar.center.x == if bar.runs is :across { lamp.offset } else { 0 }
  claim result.y - bar.center.y == if bar.runs is :upstage { lamp.offset } else { 0 }

  @bars[lamp.bar].position(lamp.offset)
}

pub fn Plot.beam(self, lamp: Lamp) -> Beam {
  claim result.source == @position(lamp)
  claim result.target == Position { x: lamp.aim.x, y: lamp.aim.y, z: 0 }

  Beam.new(@position(lamp), lamp.aim, lamp.angle)
}

fn check_place(bars: [Bar], lamp: Lamp) {
  if lamp.bar >= bars.size { fail Refusal.no_bar }
  if not bars[lamp.bar].has(lamp.offset) { fail Refusal.off_bar }
}

// Gives the lamp the lowest free number, so that no other lamp's changes, and returns its index.
// A removed lamp that's still cabled keeps its number.
pub fn Plot.hang(edit self, lamp: Lamp) -> Size {
  require lamp.levels.size == @scenes.size
  claim succeeds == (lamp.bar < @bars.size and @bars[lamp.bar].has(lamp.offset))
  claim if succeeds {
    result < @lamps.size
      and @lamps[result] == Lamp { ..lamp, number: @lamps[result].number }
      and @lamps[..result] + @lamps[result + 1..] == old @lamps
  }

  claim if succeeds and not @is_held() { @lamps[result].number == result + 1 }

  // A new lamp is never taken for one that's already cabled or pinned.
  claim if succeeds {
    @recorded_dimmer(@lamps[result].number) is none
      and not @is_cabled(@lamps[result].number)
      and @pin(@lamps[result].number) is none
  }

  check_place(@bars, lamp)
  var index: Size = 0, number: Size = 1
  loop {
    is_taken = index < @lamps.size and @lamps[index].number == number
    if not is_taken and not @is_cabled(number) { break }
    if is_taken { index += 1 }
    number += 1
  }

  @lamps.insert(index, Lamp { ..lamp, number })
  @set_pin(number, none)
  index
}

// The lamp keeps its number.
pub fn Plot.set_lamp(edit self, index: Size, lamp: Lamp) {
  require lamp.levels.size == @scenes.size

  check_place(@bars, lamp)
  @lamps[index] = Lamp { ..lamp, number: @lamps[index].number }
}

pub fn Plot.remove_lamp(edit self, index: Size) {
  lamp = @lamps.remove(index)
  edit hold = @held else return
  hold.remove(lamp.number, lamp.name(@bars[lamp.bar]))
}

pub fn Plot.add_bar(edit self, take bar: Bar) { @bars.push(bar) }

// The bar's lamps move with it, and keep their aiming points.
pub fn Plot.set_bar(edit self, index: Size, take bar: Bar) {
  if @lamps.any(lamp => lamp.bar == index and not bar.has(lamp.offset)) { fail Refusal.off_bar }
  @bars[index] = bar
}

pub fn Plot.remove_bar(edit self, index: Size) {
  require index < @bars.size
  claim fails == (old @lamps).any(lamp => lamp.bar == index)
  claim if succeeds { @bars == (old @bars)[..index] + (old @bars)[index + 1..] }

  // The bars after it move up in the list, and no lamp ends up on another.
  claim @lamps.size == (old @lamps).size
  claim every i, lamp in old @lamps { @bars[@lamps[i].bar] == (old @bars)[lamp.bar] }
  claim every i, lamp in old @lamps { Lamp { ..@lamps[i], bar: lamp.bar } == lamp }

  if @lamps.any(lamp => lamp.bar == index) { fail Refusal.bar_in_use }
  _ = @bars.remove(index)
  @lamps =
    @lamps.map(lamp => Lamp { ..lamp, bar: if lamp.bar > index { lamp.bar - 1 } else { lamp.bar } })
}

pub fn Plot.set_level(edit self, lamp: Size, scene: Size, level: Percent) {
  @lamps[lamp].levels[scene] = level
}

// Adds a scene after this one, with the same levels.
pub fn Plot.copy_scene(edit self, scene: Size, name: Str) {
  require scene < @scenes.size
  claim @lamps.size == (old @lamps).size
  claim every i, lamp in old @lamps {
    @lamps[i].levels == lamp.levels[..=scene] + lamp.levels[scene..]
  }

  @scenes.insert(scene + 1, name)
  for edit lamp in @lamps { lamp.levels.insert(scene + 1, lamp.levels[scene]) }
}

pub fn Plot.rename_scene(edit self, scene: Size, name: Str) { @scenes[scene] = name }

pub fn Plot.remove_scene(edit self, scene: Size) {
  require scene < @scenes.size
  claim @lamps.size == (old @lamps).size
  claim fails == ((old @scenes).size == 1)
  claim if succeeds {
    every i, lamp in old @lamps {
      @lamps[i].levels == lamp.levels[..scene] + lamp.levels[scene + 1..]
    }
  }

  if @scenes.size == 1 { fail Refusal.last_scene }
  _ = @scenes.remove(scene)
  for edit lamp in @lamps { _ = lamp.levels.remove(scene) }
}
