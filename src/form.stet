// The forms for typing exact names and numbers. This is where their ranges are checked.
import ./plot { Area, Bar, Direction, Lamp, Plot, Stage }
import ./rack
import ./units { BeamAngle, Coordinate, Length, Percent, Point, Watts, meters, read_meters }

pub type Subject =
  | stage
  | lamp(Size)
  | bar(Size)
  | area(Size)
  | scene(Size)
  | level(lamp: Size, scene: Size)

// This catches a height that's typed in centimeters. A saved plot may still have a greater one.
const max_face_height = 300

const a_length = "meters from 0.01 to 1000, such as 2.45"
const a_place = "meters from -1000 to 1000, such as -2.45"

pub table Field | label: Str             | wants: Str {
  name          | "Name"                 | "some text"
  width         | "Width, m"             | a_length
  depth         | "Depth, m"             | a_length
  face_height   | "Face height, m"       | "meters from 0.01 to 3, such as 1.60"
  dimmers       | "Dimmers x watts"      | "counts up to 512 and ratings, such as 6x2400, 4x1200"
  x             | "Right of center, m"   | a_place
  y             | "Up from the edge, m"  | a_place
  length        | "Length, m"            | a_length
  height        | "Height, m"            | a_length
  runs          | "Runs across/upstage"  | "across or upstage"
  kind          | "Kind"                 | "some text"
  watts         | "Watts"                | "a whole number from 1 to 1000000"
  angle         | "Beam, degrees"        | "a whole number from 1 to 179"
  filter        | "Color filter"         | "a code, or nothing"
  offset        | "From bar's middle, m" | a_place
  aim_x         | "Aim right, m"         | a_place
  aim_y         | "Aim up, m"            | a_place
  pin           | "Pinned to dimmer"     | "the number of a dimmer in the rack, or nothing"
  level         | "Level, percent"       | "a whole number from 0 to 100"
}

pub data Form { subject: Subject, title: Text, entries: List<(Field, Text)>, problem: Text = "" }
pub data Invalid { field: Field }

pub fn Form.new(plot: Plot, subject: Subject) -> Form {
  match subject {
    :scene(index) => Form { subject, title: "Scene", entries: [(:name, plot.scenes[index])] }
    :level(index, scene) => {
      lamp = plot.lamps[index]
      title = "Lamp {lamp.number} in {plot.scenes[scene]}"
      Form { subject, title, entries: [(:level, "{lamp.levels[scene]}")] }
    }
    :stage => {
      stage = plot.stage
      Form {
        subject,
        title: "The show and its stage",
        entries: [
          (:name, stage.title),
          (:width, meters(stage.width)),
          (:depth, meters(stage.depth)),
          (:face_height, meters(stage.face_height)),
          (:dimmers, rack.write(stage.dimmers)),
        ],
      }
    }
    :lamp(index) => {
      lamp = plot.lamps[index]
      var form = Form {
        subject,
        title: "Lamp {lamp.number}",
        entries: [
          (:kind, lamp.kind),
          (:watts, "{lamp.watts}"),
          (:angle, "{lamp.angle}"),
          (:filter, lamp.filter),
          (:offset, meters(lamp.offset)),
          (:aim_x, meters(lamp.aim.x)),
          (:aim_y, meters(lamp.aim.y)),
        ],
      }

      if plot.is_held() {
        form.entries.push((:pin, plot.pin(lamp.number).map(dimmer => "{dimmer + 1}") else ""))
      }

      form
    }
    :bar(index) => {
      bar = plot.bars[index]
      Form {
        subject,
        title: "Bar",
        entries: [
          (:name, bar.name),
          (:length, meters(bar.length)),
          (:height, meters(bar.height)),
          (:runs, bar.runs.name),
          (:x, meters(bar.center.x)),
          (:y, meters(bar.center.y)),
        ],
      }
    }
    :area(index) => {
      area = plot.areas[index]
      Form {
        subject,
        title: "Acting area",
        entries: [
          (:name, area.name),
          (:width, meters(area.width)),
          (:depth, meters(area.depth)),
          (:x, meters(area.center.x)),
          (:y, meters(area.center.y)),
        ],
      }
    }
  }
}

fn Form.text(self, field: Field) -> Str {
  entry =
    @entries.first_where(entry => entry.0 == field) else panic("a form has its subject's fields")
  entry.1.trim()
}

fn Form.name(self, field: Field) -> Text {
  if @text(field).is_empty() { fail Invalid { field } }
  @text(field)
}

fn Form.number(self, field: Field) -> Int { @text(field).to_int() else fail Invalid { field } }

fn Form.coordinate(self, field: Field) -> Coordinate {
  read_meters(@text(field)) else fail Invalid { field }
}

fn Form.length(self, field: Field) -> Length {
  Length.of(@coordinate(field)) else fail Invalid { field }
}

fn Form.face_height(self) -> Length {
  height = @length(:face_height)
  if height > max_face_height { fail Invalid { field: :face_height } }
  height
}

fn Form.pin(self, stage: Stage) -> Size? {
  if @text(:pin).is_empty() { return none }
  number = @number(:pin)
  if not 1 <= number <= stage.dimmers.size { fail Invalid { field: :pin } }
  number - 1
}

fn Form.point(self, x: Field, y: Field) -> Point { Point { x: @coordinate(x), y: @coordinate(y) } }

// Returns the plot with what's been typed.
pub fn Form.applied_to(self, take plot: Plot) -> Plot {
  claim if succeeds and @subject is :stage { result.stage.face_height <= 300 }

  match @subject {
    :scene(index) => plot.rename_scene(index, @name(:name))
    :level(lamp, scene) =>
      plot.set_level(lamp, scene, Percent.of(@number(:level)) else fail Invalid { field: :level })
    :stage => plot.stage = Stage {
      title: @name(:name),
      width: @length(:width),
      depth: @length(:depth),
      face_height: @face_height(),
      dimmers: rack.read(@text(:dimmers)) else fail Invalid { field: :dimmers },
    }
    :lamp(index) => {
      lamp = Lamp {
        ..plot.lamps[index],
        kind: @name(:kind),
        watts: Watts.of(@number(:watts)) else fail Invalid { field: :watts },
        angle: BeamAngle.of(@number(:angle)) else fail Invalid { field: :angle },
        filter: @text(:filter).upper_ascii(),
        offset: @coordinate(:offset),
        aim: @point(:aim_x, :aim_y),
      }

      plot.set_lamp(index, lamp)
      if plot.is_held() { plot.set_pin(lamp.number, @pin(plot.stage)) }
    }
    :bar(index) => {
      bar = Bar {
        name: @name(:name),
        length: @length(:length),
        height: @length(:height),
        runs: Direction.from_name(@text(:runs).lower_ascii()) else fail Invalid { field: :runs },
        center: @point(:x, :y),
      }

      plot.set_bar(index, bar)
    }
    :area(index) => plot.areas[index] = Area {
      name: @name(:name),
      width: @length(:width),
      depth: @length(:depth),
      center: @point(:x, :y),
    }
  }

  plot
}
