// These tests check where the drawing's text lands, taking a letter to be 8 units wide and 10 high.
import ./plot { Lamp, Plot }
import ./sample { sample }
import ./shows { crowded_show, random_show, row_of }
import ./units { Point }

// A caption is any text that isn't about a lamp.
type Role = number | aim | dimmer | filter | caption

data Printed { text: Text, role: Role, left: Int, right: Int, top: Int, bottom: Int }

fn attribute(tag: Str, name: Str) -> Str? { (try tag.cut_text(" {name}=\"").1).cut('"').0 }

fn number(text: Str?) -> Int { text?.to_int() else panic("it's a number") }

fn Printed.new(element: Str) -> Printed {
  (tag, some(text)) = element.cut('<').0.cut('>') else panic("a tag is closed")
  (x, y, width) = (number(attribute(tag, "x")), number(attribute(tag, "y")), 8 * text.size)
  left = match attribute(tag, "text-anchor") else "middle" {
    "start" => x
    "end" => x - width
    else => x - width / 2
  }

  Printed { text, role: role_of(tag, text), left, right: left + width, top: y - 10, bottom: y }
}

fn role_of(tag: Str, text: Str) -> Role {
  is_numbers = text.split(',').all(part => part.trim().to_int() is not none)
  if attribute(tag, "font-size") is none {
    return if is_numbers { :number } else { :caption }
  }

  if is_numbers { return :aim }
  if text.starts_with("D") or text.starts_with("no") { :dimmer } else { :filter }
}

fn Printed.overlaps(self, other: Printed) -> Bool {
  @left < other.right and other.left < @right and @top < other.bottom and other.top < @bottom
}

fn svg_of(show: Plot) -> Text { draw(Design.new(show)).into_text() }

fn labels_in(svg: Str) -> List<Printed> {
  svg.split_text("<text").list()[1..].map(element => Printed.new(element))
}

fn cut_off_labels(show: Plot) -> List<Text> {
  svg = svg_of(show)
  width = number(attribute(svg, "viewBox")?.words().get(2))
  labels_in(svg).filter(label => label.left < 0 or label.right > width).map(label => label.text)
}

// Where each lamp's symbol is drawn, in the order of the plot's lamps. A symbol is two shapes.
fn lamp_spots(svg: Str) -> List<Spot> {
  svg.split_text("translate(").list()[1..].chunks(2).map(shapes => {
    (x, y) = shapes[0].cut(')').0.cut(' ')
    Spot { x: number(x), y: number(y) }
  })
}

// Where each lamp's aiming point is drawn, in the same order.
fn aim_spots(svg: Str) -> List<Spot> {
  svg.split_text("<circle")
    .list()[1..]
    .map(tag => Spot { x: number(attribute(tag, "cx")), y: number(attribute(tag, "cy")) })
}

fn Printed.is_within(self, reach: Int, spot: Spot) -> Bool {
  @left - reach < spot.x < @right + reach and @top - reach < spot.y < @bottom + reach
}

// The aims, dimmers and filters that are written on a lamp, whose symbol reaches 22 units.
fn labels_on_lamps(show: Plot) -> List<Text> {
  svg = svg_of(show)
  lamps = lamp_spots(svg)
  labels_in(svg)
    .filter(label => label.role is :aim | :dimmer | :filter)
    .filter(label => lamps.any(lamp => label.is_within(22, lamp)))
    .map(label => label.text)
}

fn show_with_side_bar() -> Plot {
  var show = sample()
  show.add_bar(Bar {
    ..show.bars[0],
    name: "Right ladder",
    center: Point { x: 500, y: 100 },
    runs: :upstage,
  })

  for offset in [0, 50] {
    _ = show.hang(Lamp { ..show.lamps[0], bar: 2, offset }) catch _ { panic("it's on its bar") }
  }

  show
}

test "on a bar that runs upstage, a lamp's labels aren't on the next lamp" {
  expect labels_on_lamps(show_with_side_bar()) == []
}

test "the name of a bar at the right edge is on the page" {
  expect cut_off_labels(show_with_side_bar()) == []
}

test "the labels are on the page, and clear of lamps that hang 30 cm apart" (seed: u64) {
  var show = random_show(seed, 12)
  for index in 0..show.lamps.size {
    show.set_lamp(index, Lamp { ..show.lamps[index], offset: 30 * index - 180 })
  }

  for index in 0..show.bars.size {
    show.set_bar(index, Bar { ..show.bars[index], name: "Front of house truss" })
  }

  expect labels_on_lamps(show) == [] and cut_off_labels(show) == []
}

fn texts_of(svg: Str, role: Role) -> List<Text> {
  labels_in(svg).filter(label => label.role == role).map(label => label.text)
}

// Captions are only counted against the labels that could have been put elsewhere.
fn overlapping_labels(svg: Str) -> List<(Text, Text)> {
  labels = labels_in(svg)
  var found = List<(Text, Text)>()
  for index, label in labels {
    for other in labels[..index] {
      roles = [label.role, other.role]
      if roles.has(:caption) and roles.all(role => role is :caption | :number) { continue }
      if label.overlaps(other) { found.push((other.text, label.text)) }
    }
  }

  found
}

fn says_labels_are_left_off(html: Str) -> Bool {
  html.cut_text("</svg>").1 is some(below) and below.contains("The tables give")
}

fn row_with_one_dimmer() -> Plot {
  var show = row_of(4)
  show.stage.dimmers = [600]
  show
}

test "lamps that are aimed at one spot share a label" {
  expect texts_of(svg_of(row_with_one_dimmer()), :aim) == ["1, 2, 3, 4"]
}

test "lamps 50 cm apart each have their dimmer and filter, clear of the next lamp's" {
  svg = svg_of(row_with_one_dimmer())
  expect overlapping_labels(svg) == [] and not says_labels_are_left_off(svg)
  expect texts_of(svg, :dimmer) == ["D1", "none", "none", "none"]
  expect texts_of(svg, :filter) == ["L103", "L103", "L103", "L103"]
}

test "labels that have no room are left off, and a line under the drawing says so" {
  var show = row_of(12)
  for index in 0..12 {
    show.set_lamp(index, Lamp { ..show.lamps[index], filter: "L103+R119+L201+L152+R02" })
  }

  svg = svg_of(show)
  expect overlapping_labels(svg) == [] and says_labels_are_left_off(svg)
  expect texts_of(svg, :dimmer).size == 12 and 0 < texts_of(svg, :filter).size < 12
}

test "lamps 11 and 14 don't have their numbers run together, when they're 14 cm apart" {
  var show = row_of(14)
  show.set_lamp(13, Lamp { ..show.lamps[13], offset: show.lamps[10].offset + 14 })
  svg = svg_of(show)
  expect not overlapping_labels(svg).has(("11", "14")) and says_labels_are_left_off(svg)
}

test "the sample has all of its labels" { expect not says_labels_are_left_off(svg_of(sample())) }

// The indexes of the spots that a reader could take this label for: the nearest, if it's close by.
fn Printed.nearest(self, spots: [Spot]) -> List<Size> {
  (x, y) = ((@left + @right) / 2, (@top + @bottom) / 2)
  distances = spots.map(spot => (spot.x - x).pow(2) + (spot.y - y).pow(2))
  List
    .filled_by(spots.size, index => Size(index))
    .filter(index => distances[index] == distances.min() and @is_within(40, spots[index]))
}

fn bars_near(show: Plot, spot: Spot) -> Size {
  show.bars.count(bar => {
    (x, y, width, height) = Page { shown: bounds(show) }.box(bar.outline())
    x - 80 < spot.x < x + width + 80 and y - 80 < spot.y < y + height + 80
  })
}

// What a lamp's label should say. An open white lamp has none for its filter.
fn true_text(design: Design, index: Size, role: Role) -> Text {
  lamp = design.plot.lamps[index]
  match role {
    :number => "{lamp.number}"
    :dimmer => design.patch.plugs[index].dimmer.map(dimmer => "D{dimmer + 1}") else "none"
    :filter => lamp.filter
    :aim => design.plot.lamps
      .filter(other => other.aim == lamp.aim)
      .map(other => other.number)
      .sorted()
      .map(each_number => "{each_number}")
      .join(", ")
    :caption => panic("a caption isn't a lamp's")
  }
}

test "each label is clear of the rest and true of what it's nearest, or is owned up to" (
  seed: u64,
) {
  show = each(random_show(seed, 6), crowded_show(seed))
  (design, svg) = (Design.new(show), svg_of(show))
  expect overlapping_labels(svg) == []
    and labels_on_lamps(show) == []
    and cut_off_labels(show) == []

  // No lamp's symbol is painted over a number that was written before it.
  (lamps, aims) = (lamp_spots(svg), aim_spots(svg))
  for shape, before in svg.split_text("<path").list() {
    for label in labels_in(before).filter(label => label.role is :number) {
      expect not lamps[shape / 2..].any(lamp => label.is_within(22, lamp))
    }
  }

  var named = Set<(Size, Role)>()
  for label in labels_in(svg).filter(label => label.role is not :caption) {
    owners = label.nearest(if label.role is :aim { aims } else { lamps })
      .filter(index => true_text(design, index, label.role) == label.text)
    expect not owners.is_empty()
    for index in owners { named.add((index, label.role)) }
  }

  var is_any_missing = false
  for index, lamp in lamps {
    for role in [Role.number, :aim, :dimmer, :filter] {
      if named.has((index, role)) or true_text(design, index, role).is_empty() { continue }
      is_any_missing = true

      // A short label is only left off where there's something else close by.
      spot = if role is :aim { aims[index] } else { lamp }
      neighbors = (lamps + aims).count(
        other => (other.x - spot.x).abs() < 120 and (other.y - spot.y).abs() < 120
      )
      expect neighbors > 1
        or bars_near(show, spot) > 1
        or labels_in(svg).any(label => label.role is :caption and label.is_within(60, spot))
    }
  }

  expect says_labels_are_left_off(svg) == is_any_missing
}

test "a lamp that's aimed at an area's name keeps its aim's label" {
  var show = row_of(1)
  aim = Point { x: show.areas[0].center.x, y: show.areas[0].center.y + each(-25..=25) }
  show.set_lamp(0, Lamp { ..show.lamps[0], aim })
  expect texts_of(svg_of(show), :aim) == ["1"] and overlapping_labels(svg_of(show)) == []
}
