// These tests check where the drawing's text lands, taking a letter to be 8 units wide and 10 high.
import ./plot { Lamp, Plot }
import ./sample { sample }
import ./shows { random_show }
import ./units { Point }

data Label { text: Text, left: Int, right: Int, top: Int, bottom: Int }

fn attribute(tag: Str, name: Str) -> Str? { (try tag.cut_text(" {name}=\"").1).cut('"').0 }

fn number(text: Str?) -> Int { text?.to_int() else panic("it's a number") }

fn Label.new(element: Str) -> Label {
  (tag, some(text)) = element.cut('<').0.cut('>') else panic("a tag is closed")
  (x, y, width) = (number(attribute(tag, "x")), number(attribute(tag, "y")), 8 * text.size)
  left = match attribute(tag, "text-anchor") else "middle" {
    "start" => x
    "end" => x - width
    else => x - width / 2
  }

  Label { text, left, right: left + width, top: y - 10, bottom: y }
}

fn svg_of(show: Plot) -> Text { draw(Design.new(show)).into_text() }

fn labels_in(svg: Str) -> List<Label> {
  svg.split_text("<text").list()[1..].map(element => Label.new(element))
}

fn cut_off_labels(show: Plot) -> List<Text> {
  svg = svg_of(show)
  width = number(attribute(svg, "viewBox")?.words().get(2))
  labels_in(svg).filter(label => label.left < 0 or label.right > width).map(label => label.text)
}

// The dimmers and filters that are written on a lamp of their own bar.
fn labels_on_lamps(show: Plot) -> List<Text> {
  // The drawing ends with each lamp's aim, number, dimmer and filter, and then the audience.
  labels = copy labels_in(svg_of(show)).last_items(4 * show.lamps.size + 1)
  var found = List<Text>()
  for index, lamp in show.lamps {
    for other, neighbor in show.lamps {
      if neighbor.bar != lamp.bar { continue }

      // A lamp's symbol reaches 22 units from the middle of its number.
      middle = labels[4 * other + 1]
      (x, y) = ((middle.left + middle.right) / 2, (middle.top + middle.bottom) / 2)
      for label in labels[4 * index + 2..4 * index + 4] {
        if label.left - 22 < x < label.right + 22 and label.top - 22 < y < label.bottom + 22 {
          found.push(label.text)
        }
      }
    }
  }

  found
}

fn show_with_side_bar() -> Plot {
  var show = sample()
  show.add_bar(Bar {
    ..show.bars[0],
    name: "Right ladder",
    center: Point { x: 500, y: 100 },
    runs: :upstage,
  })

  for offset in [0, 50] {
    _ = show.hang(Lamp { ..show.lamps[0], bar: 2, offset }) catch _ { panic("it's on its bar") }
  }

  show
}

test "on a bar that runs upstage, a lamp's labels aren't on the next lamp" {
  expect labels_on_lamps(show_with_side_bar()) == []
}

test "the name of a bar at the right edge is on the page" {
  expect cut_off_labels(show_with_side_bar()) == []
}

test "the labels are on the page, and clear of lamps that hang 30 cm apart" (seed: u64) {
  var show = random_show(seed, 12)
  for index in 0..show.lamps.size {
    show.set_lamp(index, Lamp { ..show.lamps[index], offset: 30 * index - 180 })
  }

  for index in 0..show.bars.size {
    show.set_bar(index, Bar { ..show.bars[index], name: "Front of house truss" })
  }

  expect labels_on_lamps(show) == [] and cut_off_labels(show) == []
}
