import ./helpers { after }
import ./sample { sample }
import ./typing { fill, fill_stage }

test "a form that isn't touched changes nothing" {
  subject: Subject = each(:stage, :lamp(4), :bar(1), :area(2))
  expect Form.new(sample(), subject).applied_to(sample()) == sample()
}

test "the stage is typed in, and its letters aren't taken as commands" {
  desk = after(sample(), "s" + fill(["quixote 2", "7.5", "5", "1.2", "1x600, 2x1200"]))
  expect desk.app.plot().stage == Stage {
    title: "quixote 2",
    width: 750,
    depth: 500,
    face_height: 120,
    dimmers: [600, 1200, 1200],
  }

  expect desk.app.form is none and not desk.session.has_quit() and desk.app.past.size == 1
}

test "a lamp, a bar and an area are typed in" {
  lamp = after(sample(), "\r" + fill(["Flood", "500", "90", " r02", "-1", "0.5", "2"])).app
    .plot().lamps[0]
  expect lamp == Lamp {
    ..sample().lamps[0],
    kind: "Flood",
    watts: 500,
    angle: 90,
    filter: "R02",
    offset: -100,
    aim: Point { x: 50, y: 200 },
  }

  bar = after(sample(), "b\r" + fill(["Side", "9", "4", "Upstage", "-5", "3"])).app.plot().bars[0]
  expect bar == Bar {
    name: "Side",
    center: Point { x: -500, y: 300 },
    length: 900,
    height: 400,
    runs: :upstage,
  }

  area = after(sample(), "a\r" + fill(["Well", "1", "2", "3", "4"])).app.plot().areas[0]
  expect area == Area { name: "Well", center: Point { x: 300, y: 400 }, width: 100, depth: 200 }
}

test "while the rig is held, the pin follows a lamp's other fields" {
  desk = after(sample(), "h\r" + fill(["Flood", "500", "90", "", "-1", "0.5", "2", "4"]))
  expect desk.app.plot().pin(1) == 3
}

test "a wrong entry stays on the screen to be corrected" {
  var desk =
    after(sample(), "s" + fill(["Show", each("", "0", "-3", "1000.01", "1.234", "wide"), "5"]))
  expect desk.shows("Width needs meters from 0.01 to 1000") and desk.app.plot() == sample()
  desk.press(fill(["9"]))
  expect desk.app.plot().stage.width == 900 and desk.app.plot().stage.depth == 500
}

test "a slip in a lamp, a bar or the rack is refused, and never guessed at" {
  (keys, problem): (Text, Text) = each(
    ("\r" + fill([" "]), "Kind needs"),
    ("\r" + fill(["PAR", "1,000"]), "Watts needs"),
    ("\r" + fill(["PAR", "0"]), "Watts needs"),
    ("\r" + fill(["PAR", "1000", "180"]), "Beam needs"),
    ("b\r" + fill(["Front", "10", "5", "sideways"]), "needs across or upstage"),
    ("s" + fill(["Show", "8", "6", "1.6", "6x2,400"]), "Dimmers x watts needs"),
  )
  desk = after(sample(), keys)
  expect desk.shows(problem) and desk.app.plot() == sample()
}

test "a bar can't be cut from under its lamps, and Esc gives up" {
  var desk = after(sample(), "b\r" + fill(["Short", "2"]))
  expect desk.shows("past the end of its bar")
  desk.press("\x1b")
  expect desk.app.form is none and desk.app.plot() == sample()
}

fn fill_face_height(text: Str) -> Text { fill_stage([(:face_height, text)]) }

test "a face height of 3 m is kept, and a greater one is refused" {
  expect after(sample(), fill_face_height("3")).app.plot().stage.face_height == 300
  desk = after(sample(), fill_face_height(each("3.01", "160")))
  expect desk.app.form is not none and desk.app.plot() == sample()
  expect desk.shows("Face height needs meters from 0.01 to 3,")
}

type TypedHeight = Int where -50 <= it <= 1000

test "a face height is kept just if it's from 1 cm to 3 m" (height: TypedHeight) {
  desk = after(sample(), fill_face_height(meters(height)))
  is_possible = 1 <= height <= 300
  expect (desk.app.form is none) == is_possible
  expect desk.app.plot().stage.face_height == if is_possible { height } else { 160 }
}
