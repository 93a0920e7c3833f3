fn load(watts: Watts, levels: [Percent]) -> Load { Load { watts, levels } }

fn dimmers(loads: [Load], ratings: [Watts]) -> List<Size?> {
  share_out(loads, ratings).plugs.map(plug => plug.dimmer)
}

test "a dimmer can be loaded to its rating, and not a watt more" {
  pair = [load(600, [50, 0]), load(600, [50, 0])]
  expect dimmers(pair, [1200]) == [0, 0]
  expect share_out(pair, [1199]).watts(0) == 600
  expect dimmers(pair, [599]) == [none, none]
}

test "one percent in one scene keeps two lamps apart" {
  pair = [load(500, [50, 70, 0]), load(500, [50, 70, 1])]
  expect dimmers(pair, [2400, 2400]) == [0, 1]
  expect share_out(pair, [2400]).plugs.count(plug => plug.is_left_out()) == 1
}

test "a lamp that's never on doesn't take a dimmer, and isn't missed" {
  patch = share_out([load(500, [0, 0]), load(500, [0, 1])], [2400])
  expect patch.plugs.map(plug => plug.dimmer) == [none, 0]
  expect not patch.plugs[0].is_left_out()
}

test "there may be no lamps, or no dimmers" {
  expect dimmers([], [1200]).is_empty()
  expect dimmers([load(500, [100])], []) == [none]
}
