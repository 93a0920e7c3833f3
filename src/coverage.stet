// How much of an acting area has light on an actor's face, from each side.
import ./beam { Beam, Side }
import ./units { Length, Rectangle }

// An area is cut into 10 by 10 tiles, so each is one percent of it.
const tiles_across = 10
const tile_count = tiles_across * tiles_across

type TileIndex = Int where 0 <= it < tile_count

pub data Tile { outline: Rectangle, from_left: Bool, from_right: Bool }
pub data Coverage { tiles: List<Tile> }

fn tile_outline(area: Rectangle, index: TileIndex) -> Rectangle {
  (column, row) = (index % tiles_across, index / tiles_across)
  (width, depth) = (area.right - area.left, area.back - area.front)
  Rectangle {
    left: area.left + width * column / tiles_across,
    right: area.left + width * (column + 1) / tiles_across,
    front: area.front + depth * row / tiles_across,
    back: area.front + depth * (row + 1) / tiles_across,
  }
}

// A tile counts only if one beam covers all of it, so a dark gap can't hide between samples.
fn measure_tile(beams: [Beam], outline: Rectangle, face_height: Length) -> Tile {
  Tile {
    outline,
    from_left: beams.any(beam => beam.covers(:left, outline, face_height)),
    from_right: beams.any(beam => beam.covers(:right, outline, face_height)),
  }
}

pub fn measure(beams: [Beam], area: Rectangle, face_height: Length) -> Coverage {
  var tiles = List<Tile>()
  for index in 0..tile_count {
    tiles.push(measure_tile(beams, tile_outline(area, index), face_height))
  }

  Coverage { tiles }
}

pub fn Tile.is_lit(self, side: Side) -> Bool {
  match side {
    :left => @from_left
    :right => @from_right
  }
}

pub fn Coverage.percent(self, side: Side) -> Size { @tiles.count(tile => tile.is_lit(side)) }

pub fn Coverage.is_lit_from(self, side: Side) -> Bool { @tiles.all(tile => tile.is_lit(side)) }

pub table Verdict | words: Str {
  lit             | "lit"
  lacks_left      | "lacks left"
  lacks_right     | "lacks right"
  lacks_both      | "lacks both"
}

pub fn Coverage.verdict(self) -> Verdict {
  claim (result is :lit) == @tiles.all(tile => tile.from_left and tile.from_right)

  match (@is_lit_from(:left), @is_lit_from(:right)) {
    (true, true) => :lit
    (false, true) => :lacks_left
    (true, false) => :lacks_right
    (false, false) => :lacks_both
  }
}
