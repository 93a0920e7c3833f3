import ./sample { sample }
import ./shows { held_show, older_save, random_show }

test "lamps keep their numbers, and a new one fills the first gap" {
  var show = sample()
  show.remove_lamp(2)
  expect show.lamps.map(lamp => lamp.number) == [1, 2, 4, 5, 6, 7]
  first = show.hang(show.lamps[0])
  second = show.hang(show.lamps[0])
  expect (first, second) == (2, 7)
  expect show.lamps.map(lamp => lamp.number) == [1, 2, 3, 4, 5, 6, 7, 8]
}

test "a new lamp has no pin, and passes over the numbers of removed lamps that are still cabled" {
  var show = sample()
  show.hold(Map.of_pairs([(1, 2), (2, 2), (3, 3), (7, 0)]))
  for number in [1, 5] { show.set_pin(number, 2) }
  for index in [6, 4, 2, 1] { show.remove_lamp(index) }
  first = show.hang(show.lamps[0])
  second = show.hang(show.lamps[0])
  expect (first, second) == (2, 4)
  expect show.lamps.map(lamp => lamp.number) == [1, 4, 5, 6, 8]
  expect show.lamps.map(lamp => show.pin(lamp.number)) == [2, none, none, none, none]

  show.release()
  third = show.hang(show.lamps[0])
  expect show.lamps[third].number == 2 and show.pin(1) is none
}

test "renumbering takes each lamp's recorded dimmer and pin along, and leaves no other pin" {
  var show = sample()
  show.hold(Map.of_pairs([(2, 2), (3, 3), (5, 0)]))
  show.remove_lamp(0)
  show.set_pin(6, 1)

  // Only a file that was edited by hand has a pin for a lamp that isn't hung.
  show.set_pin(1, 3)
  expect show.hanging_order().map(index => show.lamps[index].number) == [3, 2, 4, 6, 5, 7]
  expect show.renumbered().held
    == Hold { record: Map.of_pairs([(1, 3), (2, 2), (5, 0)]), pins: Map.of_pairs([(4, 1)]) }
}

test "a removed lamp that's still cabled keeps its number, unless renumbering gives that to another" {
  var show = Plot.from_json(older_save(sample(), Map.of_pairs([(9, 0), (5, 1), (4, 2), (1, 3)])))
  for index in [4, 3, 0] { show.remove_lamp(index) }
  expect show.renumbered().removed_lamps().map(lamp => (lamp.dimmer, lamp.number))
    == [(0, 9), (1, 5), (2, none), (3, none)]
}

test "renumbering again changes nothing" (seed: u64) {
  show = each(random_show(seed, 24), held_show(seed, 24)).renumbered()
  expect show.renumbered() == show
}

test "a lamp can hang at the end of its bar, and no further" {
  var show = sample()
  expect show.hang(Lamp { ..show.lamps[0], bar: 2 }) fails :no_bar
  expect show.set_lamp(0, Lamp { ..show.lamps[0], offset: -501 }) fails :off_bar
  expect show.set_bar(0, Bar { ..show.bars[0], length: 899 }) fails :off_bar
  expect show == sample()
  show.set_lamp(0, Lamp { ..show.lamps[0], offset: -500 })
  expect show.position(show.lamps[0]) == Position { x: -500, y: -200, z: 550 }
}

test "lamps go with their bar when it's turned" {
  var show = sample()
  show.set_bar(0, Bar { ..show.bars[0], runs: :upstage })
  expect show.position(show.lamps[1]) == Position { x: 0, y: -100, z: 550 }
}

test "only an empty bar is removed, and the other lamps stay where they were" {
  var show = sample()
  expect show.remove_bar(0) fails :bar_in_use
  for _ in 0..4 { show.remove_lamp(0) }
  before = show.lamps.map(lamp => show.position(lamp))
  show.remove_bar(0)
  expect show.lamps.map(lamp => show.position(lamp)) == before
}

test "levels stay with their scenes" {
  var show = sample()
  show.copy_scene(1, "Dusk")
  show.remove_scene(0)
  expect show.scenes == ["Sunset", "Dusk", "Midnight"] and show.lamps[2].levels == [40, 40, 60]
  var empty = Plot.new()
  expect empty.remove_scene(0) fails :last_scene
}

expect Plot.from_json(sample().to_json()) == sample()

test "a show that's saved reads back the same" (seed: u64, stage: Stage, areas: List<Area>) {
  var show = random_show(seed, 8)
  (show.stage, show.areas) = (stage, areas)
  expect Plot.from_json(show.to_json()) == show
}

test "the record and the pins are saved" (record: Map<Size, Size>, pin: Size?) {
  var show = Plot.from_json(older_save(sample(), each(record, Map())))
  show.set_pin(3, pin)
  expect Plot.from_json(show.to_json()) == show
}

test "in an older file, a recorded lamp that isn't hung opens as a removed one" (
  record: Map<Size, Size>,
) {
  show = Plot.from_json(older_save(sample(), record))
  for number, dimmer in record {
    is_hung = 1 <= number <= 7
    expect show.recorded_dimmer(number) == if is_hung { dimmer } else { none }
    expect show.removed_lamps().has(Removed { name: "Unknown lamp", dimmer, number }) != is_hung
  }

  expect show.removed_lamps().size == record.count((number, _) => not 1 <= number <= 7)
}

test "a show that isn't held is saved with no record and no pins" {
  expect not sample().to_json().contains(each("record", "pin"))
}
