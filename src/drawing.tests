// These tests check where the drawing's text lands, taking a letter to be 8 units wide and 10 high.
import ./plot { Lamp, Plot }
import ./sample { sample }
import ./shows { random_show, row_of }
import ./units { Point }

// A caption is any text that isn't about a lamp.
type Role = number | aim | dimmer | filter | caption

data Label { text: Text, role: Role, left: Int, right: Int, top: Int, bottom: Int }

fn attribute(tag: Str, name: Str) -> Str? { (try tag.cut_text(" {name}=\"").1).cut('"').0 }

fn number(text: Str?) -> Int { text?.to_int() else panic("it's a number") }

fn Label.new(element: Str) -> Label {
  (tag, some(text)) = element.cut('<').0.cut('>') else panic("a tag is closed")
  (x, y, width) = (number(attribute(tag, "x")), number(attribute(tag, "y")), 8 * text.size)
  left = match attribute(tag, "text-anchor") else "middle" {
    "start" => x
    "end" => x - width
    else => x - width / 2
  }

  Label { text, role: role_of(tag, text), left, right: left + width, top: y - 10, bottom: y }
}

fn role_of(tag: Str, text: Str) -> Role {
  is_numbers = text.split(',').all(part => part.trim().to_int() is not none)
  if attribute(tag, "font-size") is none {
    return if is_numbers { :number } else { :caption }
  }

  if is_numbers { return :aim }
  if text.starts_with("D") or text.starts_with("no") { :dimmer } else { :filter }
}

fn Label.overlaps(self, other: Label) -> Bool {
  @left < other.right and other.left < @right and @top < other.bottom and other.top < @bottom
}

fn svg_of(show: Plot) -> Text { draw(Design.new(show)).into_text() }

fn labels_in(svg: Str) -> List<Label> {
  svg.split_text("<text").list()[1..].map(element => Label.new(element))
}

fn cut_off_labels(show: Plot) -> List<Text> {
  svg = svg_of(show)
  width = number(attribute(svg, "viewBox")?.words().get(2))
  labels_in(svg).filter(label => label.left < 0 or label.right > width).map(label => label.text)
}

// The dimmers and filters that are written on a lamp of their own bar.
fn labels_on_lamps(show: Plot) -> List<Text> {
  // The drawing ends with each lamp's aim, number, dimmer and filter, and then the audience.
  labels = copy labels_in(svg_of(show)).last_items(4 * show.lamps.size + 1)
  var found = List<Text>()
  for index, lamp in show.lamps {
    for other, neighbor in show.lamps {
      if neighbor.bar != lamp.bar { continue }

      // A lamp's symbol reaches 22 units from the middle of its number.
      middle = labels[4 * other + 1]
      (x, y) = ((middle.left + middle.right) / 2, (middle.top + middle.bottom) / 2)
      for label in labels[4 * index + 2..4 * index + 4] {
        if label.left - 22 < x < label.right + 22 and label.top - 22 < y < label.bottom + 22 {
          found.push(label.text)
        }
      }
    }
  }

  found
}

fn show_with_side_bar() -> Plot {
  var show = sample()
  show.add_bar(Bar {
    ..show.bars[0],
    name: "Right ladder",
    center: Point { x: 500, y: 100 },
    runs: :upstage,
  })

  for offset in [0, 50] {
    _ = show.hang(Lamp { ..show.lamps[0], bar: 2, offset }) catch _ { panic("it's on its bar") }
  }

  show
}

test "on a bar that runs upstage, a lamp's labels aren't on the next lamp" {
  expect labels_on_lamps(show_with_side_bar()) == []
}

test "the name of a bar at the right edge is on the page" {
  expect cut_off_labels(show_with_side_bar()) == []
}

test "the labels are on the page, and clear of lamps that hang 30 cm apart" (seed: u64) {
  var show = random_show(seed, 12)
  for index in 0..show.lamps.size {
    show.set_lamp(index, Lamp { ..show.lamps[index], offset: 30 * index - 180 })
  }

  for index in 0..show.bars.size {
    show.set_bar(index, Bar { ..show.bars[index], name: "Front of house truss" })
  }

  expect labels_on_lamps(show) == [] and cut_off_labels(show) == []
}

fn texts_of(svg: Str, role: Role) -> List<Text> {
  labels_in(svg).filter(label => label.role == role).map(label => label.text)
}

// Captions are only counted against the labels that could have been put elsewhere.
fn overlapping_labels(svg: Str) -> List<(Text, Text)> {
  labels = labels_in(svg)
  var found = List<(Text, Text)>()
  for index, label in labels {
    for other in labels[..index] {
      roles = [label.role, other.role]
      if roles.has(:caption) and roles.all(role => role is :caption | :number) { continue }
      if label.overlaps(other) { found.push((other.text, label.text)) }
    }
  }

  found
}

fn says_labels_are_left_off(html: Str) -> Bool {
  html.cut_text("</svg>").1 is some(below) and below.contains("The tables give")
}

fn row_with_one_dimmer() -> Plot {
  var show = row_of(4)
  show.stage.dimmers = [600]
  show
}

test "lamps that are aimed at one spot share a label" {
  expect texts_of(svg_of(row_with_one_dimmer()), :aim) == ["1, 2, 3, 4"]
}

test "lamps 50 cm apart each have their dimmer and filter, clear of the next lamp's" {
  svg = svg_of(row_with_one_dimmer())
  expect overlapping_labels(svg) == [] and not says_labels_are_left_off(svg)
  expect texts_of(svg, :dimmer) == ["D1", "none", "none", "none"]
  expect texts_of(svg, :filter) == ["L103", "L103", "L103", "L103"]
}

test "labels that have no room are left off, and a line under the drawing says so" {
  var show = row_of(12)
  for index in 0..12 {
    show.set_lamp(index, Lamp { ..show.lamps[index], filter: "L103+R119+L201+L152+R02" })
  }

  svg = svg_of(show)
  expect overlapping_labels(svg) == [] and says_labels_are_left_off(svg)
  expect texts_of(svg, :dimmer).size == 12 and 0 < texts_of(svg, :filter).size < 12
}

test "lamps 11 and 14 don't have their numbers run together, when they're 14 cm apart" {
  var show = row_of(14)
  show.set_lamp(13, Lamp { ..show.lamps[13], offset: show.lamps[10].offset + 14 })
  svg = svg_of(show)
  expect not overlapping_labels(svg).has(("11", "14")) and says_labels_are_left_off(svg)
}

test "the sample has all of its labels" { expect not says_labels_are_left_off(svg_of(sample())) }
