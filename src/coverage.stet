// How much of an acting area has light on an actor's face, from each side.
import ./beam { Beam, Side, corners_are_enough }
import ./units { Length, Position, Rectangle }

// An area is cut into 10 by 10 tiles, so each is one percent of it.
const tiles_across = 10
const tile_count = tiles_across * tiles_across

type TileIndex = Int where 0 <= it < tile_count

pub data Tile { outline: Rectangle, from_left: Bool, from_right: Bool }
pub data Coverage { tiles: List<Tile> }

fn tile_outline(area: Rectangle, index: TileIndex) -> Rectangle {
  (column, row) = (index % tiles_across, index / tiles_across)
  (width, depth) = (area.right - area.left, area.back - area.front)
  Rectangle {
    left: area.left + width * column / tiles_across,
    right: area.left + width * (column + 1) / tiles_across,
    front: area.front + depth * row / tiles_across,
    back: area.front + depth * (row + 1) / tiles_across,
  }
}

// A tile counts only if one beam covers all of it, so a dark gap can't hide between samples.
fn measure_tile(beams: [Beam], outline: Rectangle, face_height: Length) -> Tile {
  Tile {
    outline,
    from_left: beams.any(beam => beam.covers(:left, outline, face_height)),
    from_right: beams.any(beam => beam.covers(:right, outline, face_height)),
  }
}

pub fn measure(beams: [Beam], area: Rectangle, face_height: Length) -> Coverage {
  claim result.tiles.size == tile_count
  claim every index in 0..tile_count {
    result.tiles[index] == measure_tile(beams, tile_outline(area, index), face_height)
  }

  var tiles = List<Tile>()
  for index in 0..tile_count {
    tiles.push(measure_tile(beams, tile_outline(area, index), face_height))
  }

  Coverage { tiles }
}

// Stops at the first tile that lacks light, so that it's quick to ask of every scene.
pub fn is_fully_lit(beams: [Beam], area: Rectangle, face_height: Length) -> Bool {
  claim result == (measure(beams, area, face_height).verdict() is :lit)

  for index in 0..tile_count {
    tile = measure_tile(beams, tile_outline(area, index), face_height)
    if not (tile.from_left and tile.from_right) { return false }
  }

  true
}

pub fn Tile.is_lit(self, side: Side) -> Bool {
  claim result == ((side is :left and @from_left) or (side is :right and @from_right))

  match side {
    :left => @from_left
    :right => @from_right
  }
}

pub fn Coverage.percent(self, side: Side) -> Size {
  claim if @tiles.size == tile_count { (result == 100) == @is_lit_from(side) }

  @tiles.count(tile => tile.is_lit(side))
}

pub fn Coverage.is_lit_from(self, side: Side) -> Bool { @tiles.all(tile => tile.is_lit(side)) }

pub type Verdict = lit | lacks_left | lacks_right | lacks_both

pub fn Coverage.verdict(self) -> Verdict {
  claim (result is :lit) == @tiles.all(tile => tile.from_left and tile.from_right)
  claim (result is :lacks_left | :lacks_both) == not @is_lit_from(:left)
  claim (result is :lacks_right | :lacks_both) == not @is_lit_from(:right)

  match (@is_lit_from(:left), @is_lit_from(:right)) {
    (true, true) => :lit
    (false, true) => :lacks_left
    (true, false) => :lacks_right
    (false, false) => :lacks_both
  }
}

// Which of the ten strips between `start` and `end` holds `at`.
spec fn strip_of(start: Int, end: Int, at: Int) -> Int {
  require start <= at <= end
  claim 0 <= result < tiles_across
  claim (end - start) * result / tiles_across
    <= at - start
    <= (end - start) * (result + 1) / tiles_across

  if at == end { tiles_across - 1 } else { (at - start) * tiles_across / (end - start) }
}

// Wherever an actor stands in an area that's called lit from a side, a beam from that side reaches
// her face.
pub proof fn no_face_is_dark(
  beams: [Beam],
  area: Rectangle,
  face_height: Length,
  side: Side,
  face: Position,
) {
  require area.has(face.x, face.y), face.z == face_height
  claim if measure(beams, area, face_height).is_lit_from(side) {
    any beam in beams { beam.lights(side, face) }
  }

  column = strip_of(area.left, area.right, face.x)
  row = strip_of(area.front, area.back, face.y)
  index = row * tiles_across + column
  outline = tile_outline(area, index)

  // The tiles leave no gaps, so the face is in one of them.
  prove outline.has(face.x, face.y)
  prove every beam in beams {
    if beam.covers(side, outline, face_height) { beam.lights(side, face) }
  } by {
    corners_are_enough(beam, side, outline, face_height, face)
  }
}

// The same holds of each tile that counts, in an area that's only partly lit.
pub proof fn no_tile_is_dark(
  beams: [Beam],
  area: Rectangle,
  face_height: Length,
  side: Side,
  face: Position,
) {
  claim every tile in measure(beams, area, face_height).tiles {
    if tile.is_lit(side) and tile.outline.has(face.x, face.y) and face.z == face_height {
      any beam in beams { beam.lights(side, face) }
    }
  }

  prove every beam: Beam, outline: Rectangle {
    if beam.covers(side, outline, face_height)
        and outline.has(face.x, face.y)
        and face.z == face_height {
      beam.lights(side, face)
    }
  } by {
    corners_are_enough(beam, side, outline, face_height, face)
  }
}

// An area that one beam covers is never reported as lacking light from that side.
pub proof fn no_false_alarm(
  beams: [Beam],
  beam: Beam,
  area: Rectangle,
  face_height: Length,
  side: Side,
) {
  require beams.has(beam), area.left <= area.right, area.front <= area.back
  require beam.covers(side, area, face_height)
  claim measure(beams, area, face_height).is_lit_from(side)

  prove every face: Position {
    if area.has(face.x, face.y) and face.z == face_height { beam.lights(side, face) }
  } by {
    corners_are_enough(beam, side, area, face_height, face)
  }

  prove every index in 0..tile_count { beam.covers(side, tile_outline(area, index), face_height) }
}
