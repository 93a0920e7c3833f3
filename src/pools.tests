import ./units { Point }

const stage = Rectangle { left: -300, right: 300, front: 0, back: 300 }

fn downlight(x: units.Coordinate, tint: Tint) -> Light {
  Light { beam: Beam.new(Position { x, y: 150, z: 200 }, Point { x, y: 150 }, 90), tint }
}

fn shaded(lights: [Light], height: Extent) -> Text {
  var frame = Frame.new((24, 8))
  Pools.new(lights, stage, height, Viewport.fit(stage, 24, 8), frame, false).paint(edit frame)
  frame.text()
}

test "two pools that overlap on the floor are apart higher up" {
  lights = [downlight(-150, [255, 0, 0]), downlight(150, [0, 0, 255])]
  expect shaded(lights, 0).contains("░▒▒▒▒░")
  expect shaded(lights, 100).contains("░    ░") and not shaded(lights, 100).contains("▒")
}

test "colors add up, and no number of lamps is too bright to draw" {
  (red, blue) = (downlight(0, [255, 0, 0]), downlight(0, [0, 0, 255]))
  expect pixel([red, blue], stage, 0, 150, 0).color == [106, 36, 108]
  expect pixel(List.filled(1000, red), stage, 0, 150, 0).color == [207, 36, 40]
}
