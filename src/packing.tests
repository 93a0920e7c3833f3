import random
import ./patch { share_out }
import ./units { Percent }

fn load(watts: Watts, level: Percent) -> Load { Load { watts, levels: [level] } }

// The patch has to accept all that's proposed.
fn dimmers(loads: [Load], ratings: [Watts]) -> List<Size?> {
  plugged = share_out(loads, ratings).plugs.map(plug => plug.dimmer)
  expect plugged == propose(loads, ratings)
  plugged
}

// The lamps that are powered, and minus the dimmers that are used.
fn score(chosen: [Size?]) -> (Int, Int) {
  used = chosen.filter_map(dimmer => dimmer)
  (used.size, -Set.of(used).size)
}

test "the large dimmer is kept for the lamp that needs it" {
  expect dimmers([load(300, 1), load(300, 1), load(2000, 2)], [2400, 1200]) == [1, 1, 0]
}

test "it finds a fit that taking the heaviest first would miss" {
  loads = [500, 400, 400, 300, 200, 200].map(watts => load(watts, 1))
  expect score(dimmers(loads, [1000, 1000])) == (6, -2)
}

test "the last dimmer goes to the larger group, or in a tie to the earlier lamp" {
  expect dimmers([load(500, 1), load(500, 2), load(500, 2)], [1200]) == [none, 0, 0]
  expect dimmers([load(500, 1), load(500, 2), load(500, 3)], [1200, 1200]) == [0, 1, none]
}

// Tries every dimmer, and none, for each lamp that's left.
fn best_score(loads: [Load], ratings: [Watts], edit chosen: List<Size?>) -> (Int, Int) {
  next = loads.get(chosen.size) else return score(chosen)
  var options: List<Size?> = [none]
  for dimmer, rating in ratings {
    var watts: Int = next.watts, is_match = true
    for lamp, other in chosen {
      if other == dimmer {
        watts += loads[lamp].watts
        is_match = is_match and loads[lamp].levels == next.levels
      }
    }

    if is_match and watts <= rating { options.push(dimmer) }
  }

  var best = (0, 0)
  for option in options {
    chosen.push(option)
    found = best_score(loads, ratings, edit chosen)
    if best < found { best = found }
    _ = chosen.pop()
  }

  best
}

test "a small rig is shared as well as it can be" (seed: u64) {
  var rng = random.new(seed)
  loads = List.filled_by(rng.below(8), _ => load(100 + 100 * rng.below(9), 1 + rng.below(3)))
  ratings: List<Watts> = List.filled_by(rng.below(4), _ => 600 + 300 * rng.below(3))
  var chosen = List<Size?>()
  expect score(dimmers(loads, ratings)) == best_score(loads, ratings, edit chosen)
}

test "a theater's rig that's known to fit is all powered" {
  var rng = random.new(u64(each(0..10))), loads = List<Load>()
  ratings: List<Watts> = List.filled_by(18, dimmer => if dimmer < 9 { 2400 } else { 1200 })
  stock: [Watts; 4] = [500, 575, 650, 1000]
  for rating in ratings {
    level = 1 + rng.below(8)
    var room: Int = rating
    loop {
      watts = stock[rng.below(stock.size)]
      if watts > room { break }
      room -= watts
      loads.push(load(watts, level))
    }
  }

  rng.shuffle(edit loads)
  expect score(dimmers(loads, ratings)).0 == loads.size
}

test "sixty lamps that only just fit on two sizes of dimmer are all powered" {
  groups: List<List<Watts>> = [
    [500, 500, 500, 575, 575, 650, 650, 750, 1000],
    [500, 500, 650, 650, 1000],
    [500, 500, 575, 575, 750, 750, 750, 750, 1000],
    [500, 575, 575, 575, 575, 650, 1000],
    [500, 575, 575, 575, 575, 650, 650, 750, 1000],
    [500, 500, 575, 575, 575, 650, 650, 750],
    [575, 575, 750, 750, 750, 1000],
    [500, 500, 650, 650, 750, 750, 1000],
  ]
  var loads = List<Load>()
  for index, group in groups { loads += group.map(watts => load(watts, index + 1)) }
  ratings = List<Watts>.filled(13, 1200) + List<Watts>.filled(11, 2400)
  expect score(dimmers(loads, ratings)).0 == 60
}
