// A small show to try the program on. It has two faults to mend: one lamp has no dimmer, and the
// door lacks light from the right.
import ./plot { Area, Bar, Lamp, Plot }
import ./units { BeamAngle, Coordinate, Percent, Point, Watts }

table Rig | kind: Str | watts: Watts | angle: BeamAngle | filter: Str | bar: Size
    | offset: Coordinate | x: Coordinate | y: Coordinate | levels: [Percent; 3] {
  sofa_left  | "Profile" | 575  | 30 | "L103" | 0 | -450 | -125 | 300 | [80, 100, 0]
  sofa_right | "Profile" | 575  | 30 | "L117" | 0 | 100  | -325 | 300 | [80, 100, 0]
  desk_left  | "Profile" | 575  | 30 | "L103" | 0 | -100 | 325  | 300 | [80, 40, 60]
  desk_right | "Profile" | 575  | 30 | "L117" | 0 | 450  | 125  | 300 | [80, 40, 60]
  door       | "Fresnel" | 650  | 36 | "L152" | 1 | -300 | 125  | 575 | [70, 70, 0]
  sunset     | "PAR"     | 1000 | 24 | "L158" | 1 | -375 | -275 | 500 | [0, 90, 0]
  moon       | "PAR"     | 1000 | 24 | "L119" | 1 | 375  | 250  | 450 | [0, 0, 100]
}

pub fn sample() -> Plot {
  var show = Plot.new()
  show.stage.title = "The Late Guest"
  show.stage.dimmers = [2400, 2400, 1200, 1200]
  show.rename_scene(0, "Morning")
  show.copy_scene(0, "Sunset")
  show.copy_scene(1, "Midnight")
  show.add_bar(Bar {
    name: "Front",
    center: Point { x: 0, y: -200 },
    length: 1000,
    height: 550,
    runs: :across,
  })

  show.add_bar(Bar {
    name: "Middle",
    center: Point { x: 0, y: 25 },
    length: 800,
    height: 550,
    runs: :across,
  })

  show.areas = [
    Area { name: "Sofa", center: Point { x: -200, y: 175 }, width: 200, depth: 150 },
    Area { name: "Desk", center: Point { x: 200, y: 175 }, width: 200, depth: 150 },
    Area { name: "Door", center: Point { x: 0, y: 450 }, width: 200, depth: 150 },
  ]

  for row in Rig.all {
    lamp = Lamp {
      number: 0,
      kind: row.kind,
      watts: row.watts,
      angle: row.angle,
      filter: row.filter,
      bar: row.bar,
      offset: row.offset,
      aim: Point { x: row.x, y: row.y },
      levels: copy row.levels[..],
    }

    _ = show.hang(lamp) catch _ { panic("the sample's lamps are on its bars") }
  }

  show
}
