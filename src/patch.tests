import ./sharing { dimmers_of, shared_out }

fn load(watts: Watts, levels: [Percent]) -> Load { Load { watts, levels } }

test "a dimmer can be loaded to its rating, and not a watt more" {
  pair = [load(600, [50, 0]), load(600, [50, 0])]
  expect dimmers_of(shared_out(pair, [1200])) == [0, 0]
  expect shared_out(pair, [1199]).watts(0) == 600
  expect dimmers_of(shared_out(pair, [599])) == [none, none]
}

test "one percent in one scene keeps two lamps apart" {
  pair = [load(500, [50, 70, 0]), load(500, [50, 70, 1])]
  expect dimmers_of(shared_out(pair, [2400, 2400])) == [0, 1]
  expect shared_out(pair, [2400]).left_out_count() == 1
}

test "a lamp that's never on doesn't take a dimmer, and isn't missed" {
  patch = shared_out([load(500, [0, 0]), load(500, [0, 1])], [2400])
  expect dimmers_of(patch) == [none, 0]
  expect not patch.plugs[0].is_left_out()
}

test "there may be no lamps, or no dimmers" {
  expect dimmers_of(shared_out([], [1200])).is_empty()
  expect dimmers_of(shared_out([load(500, [100])], [])) == [none]
}

test "a leftover lamp takes the lowest number after a search, but not in a held rig" {
  pair = [load(500, [50]), load(500, [50])]
  (ratings, wanted): (List<Watts>, List<Size?>) = ([2400, 600, 1200], [each(2, none), none])
  searched = share_out(pair, ratings, Proposals { whole_rig: wanted, by_groups: none })
  held = share_held(pair, ratings, [none, none], wanted)
  expect (dimmers_of(searched), dimmers_of(held))
    == if wanted[0] is none { ([0, 0], [1, 2]) } else { ([2, 0], [2, 2]) }
}

// Which of these lamps stay on the one dimmer, where they're all recorded.
fn kept(loads: [Load], rating: Watts, pinned: Size? = none) -> List<Bool> {
  pins: List<Size?> = List.filled_by(loads.size, lamp => if lamp == pinned { 0 } else { none })
  record = List<Size?>.filled(loads.size, 0)
  share_held(loads, [rating], pins, record).plugs.map(plug => plug.dimmer == 0)
}

test "a held dimmer keeps the most lamps, and then the lowest and not the lightest" {
  loads = [load(900, [50]), load(600, [50]), load(500, [50]), load(400, [50]), load(300, [50])]
  expect kept(loads, 1000) == [false, true, false, true, false]
  expect kept(loads, 1200) == [false, false, true, true, true]
  expect kept(loads, 1200, pinned: 0) == [true, false, false, false, true]
}

test "between sets with different levels, a lamp that can't be kept doesn't break the tie" {
  loads = [load(900, [50]), load(500, [70]), load(500, [50]), load(500, [50]), load(500, [70])]
  expect kept(loads, 1000) == [false, true, false, false, true]
  expect kept(loads, 1000, pinned: 3) == [false, false, true, true, false]
}
