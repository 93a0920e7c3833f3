import random
import ./sharing { dimmers_of, shared_out }
import ./units { Percent }

fn load(watts: Watts, level: Percent) -> Load { Load { watts, levels: [level] } }

fn propose(loads: [Load], ratings: [Watts], method: Method) -> List<Size?> {
  Problem.new(loads, ratings).propose(method)
}

// The patch has to accept all that's proposed, and keep to the first proposal in a tie.
fn checked_dimmers(loads: [Load], ratings: [Watts]) -> List<Size?> {
  plugged = dimmers_of(shared_out(loads, ratings))
  (first, second) = (propose(loads, ratings, :whole_rig), propose(loads, ratings, :by_groups))
  expect plugged == if score(second).0 > score(first).0 { second } else { first }
  plugged
}

// The lamps that are powered, and minus the dimmers that are used.
fn score(chosen: [Size?]) -> (Int, Int) {
  used = chosen.filter_map(dimmer => dimmer)
  (used.size, -Set.of(used).size)
}

test "the large dimmer is kept for the lamp that needs it" {
  expect checked_dimmers([load(300, 1), load(300, 1), load(2000, 2)], [2400, 1200]) == [1, 1, 0]
}

test "it finds a fit that taking the heaviest first would miss" {
  loads = [500, 400, 400, 300, 200, 200].map(watts => load(watts, 1))
  expect score(checked_dimmers(loads, [1000, 1000])) == (6, -2)
}

test "the last dimmer goes to the larger group, or in a tie to the earlier lamp" {
  expect checked_dimmers([load(500, 1), load(500, 2), load(500, 2)], [1200]) == [none, 0, 0]
  expect checked_dimmers([load(500, 1), load(500, 2), load(500, 3)], [1200, 1200]) == [0, 1, none]
}

// Tries every dimmer, and none, for each lamp that's left.
fn best_score(loads: [Load], ratings: [Watts], edit chosen: List<Size?>) -> (Int, Int) {
  next = loads.get(chosen.size) else return score(chosen)
  var options: List<Size?> = [none]
  for dimmer, rating in ratings {
    var watts: Int = next.watts, is_match = true
    for lamp, other in chosen {
      if other == dimmer {
        watts += loads[lamp].watts
        is_match = is_match and loads[lamp].levels == next.levels
      }
    }

    if is_match and watts <= rating { options.push(dimmer) }
  }

  var best = (0, 0)
  for option in options {
    chosen.push(option)
    found = best_score(loads, ratings, edit chosen)
    if best < found { best = found }
    _ = chosen.pop()
  }

  best
}

test "a small rig is shared as well as it can be" (seed: u64) {
  var rng = random.new(seed)
  loads = List.filled_by(rng.below(8), _ => load(100 + 100 * rng.below(9), 1 + rng.below(3)))
  ratings: List<Watts> = List.filled_by(rng.below(4), _ => 600 + 300 * rng.below(3))
  var chosen = List<Size?>()
  best = best_score(loads, ratings, edit chosen)
  expect score(checked_dimmers(loads, ratings)) == best
  expect score(propose(loads, ratings, :by_groups)) == best
}

test "a theater's rig that's known to fit is all powered" {
  var rng = random.new(u64(each(0..10))), loads = List<Load>()
  ratings: List<Watts> = List.filled_by(18, dimmer => if dimmer < 9 { 2400 } else { 1200 })
  stock: [Watts; 4] = [500, 575, 650, 1000]
  for rating in ratings {
    level = 1 + rng.below(8)
    var room: Int = rating
    loop {
      watts = stock[rng.below(stock.size)]
      if watts > room { break }
      room -= watts
      loads.push(load(watts, level))
    }
  }

  rng.shuffle(edit loads)
  expect score(checked_dimmers(loads, ratings)).0 == loads.size
}

test "sixty lamps that only just fit on two sizes of dimmer are all powered" {
  groups: List<List<Watts>> = [
    [500, 500, 500, 575, 575, 650, 650, 750, 1000],
    [500, 500, 650, 650, 1000],
    [500, 500, 575, 575, 750, 750, 750, 750, 1000],
    [500, 575, 575, 575, 575, 650, 1000],
    [500, 575, 575, 575, 575, 650, 650, 750, 1000],
    [500, 500, 575, 575, 575, 650, 650, 750],
    [575, 575, 750, 750, 750, 1000],
    [500, 500, 650, 650, 750, 750, 1000],
  ]
  var loads = List<Load>()
  for index, group in groups { loads += group.map(watts => load(watts, index + 1)) }
  ratings = List<Watts>.filled(13, 1200) + List<Watts>.filled(11, 2400)
  expect score(checked_dimmers(loads, ratings)).0 == 60
}

// The most lamps that can be powered by so many dimmers, of which so many have to be over 1200 W.
type Needs = Map<(Int, Int), Int>

fn record(edit needs: Needs, need: (Int, Int), lamps: Int) {
  edit most = needs.get_or_insert(need, 0)
  most = max(most, lamps)
}

// Tries every way of adding a group's next lamps to dimmers that carry these watts, or to new ones.
// The lamps come lightest first, since one that's lighter can always take another's place.
fn try_every_way(lamps: [Watts], done: Size, edit carried: List<Int>, edit needs: Needs) {
  record(edit needs, (carried.size, carried.count(watts => watts > 1200)), done)
  next = lamps.get(done) else return
  for dimmer in 0..carried.size {
    carried[dimmer] += next
    if carried[dimmer] <= 2400 { try_every_way(lamps, done + 1, edit carried, edit needs) }
    carried[dimmer] -= next
  }

  carried.push(next)
  try_every_way(lamps, done + 1, edit carried, edit needs)
  _ = carried.pop()
}

// An exhaustive search, for a rack of 1200 W and 2400 W dimmers.
fn most_lamps(loads: [Load], ratings: [Watts]) -> Int {
  large_count = ratings.count(rating => rating == 2400)
  var so_far: Needs = Map.of_pairs([((0, 0), 0)])
  for _, group in loads.group_by(lamp => lamp.levels[0]) {
    var alone: Needs = Map(), together: Needs = Map(), carried = List<Int>()
    try_every_way(group.map(lamp => lamp.watts).sorted(), 0, edit carried, edit alone)
    for (used, large), lamps in so_far {
      for (more_used, more_large), more_lamps in alone {
        need = (used + more_used, large + more_large)
        if need.0 <= ratings.size and need.1 <= large_count {
          record(edit together, need, lamps + more_lamps)
        }
      }
    }

    so_far = together
  }

  so_far.values().max() else panic("it's always possible to power nothing")
}

fn theater_rig(seed: u64) -> (List<Load>, List<Watts>) {
  var rng = random.new(seed), loads = List<Load>()
  ratings: List<Watts> = List.filled_by(16 + rng.below(9), _ => 1200 * (1 + rng.below(2)))
  stock: [Watts; 5] = [500, 575, 650, 750, 1000]
  for level in 1..=6 + rng.below(5) {
    loads += List.filled_by(4 + rng.below(7), _ => load(stock[rng.below(stock.size)], level))
  }

  rng.shuffle(edit loads)
  (loads, ratings)
}

// The seeds are fixed, since a search that's cut short isn't promised to find the best.
test "a theater's rig with too few dimmers has as many lamps powered as it can" {
  (loads, ratings) = theater_rig(u64(each(0..16)))
  expect shared_out(loads, ratings).plugs.count(plug => plug.dimmer is not none)
    == most_lamps(loads, ratings)
}

// The patch isn't saved, so if this changes, so do shows that have been printed and plugged up.
// On this rig the second proposal is better, but only ties once the first has been topped up.
test "a rig keeps its dimmers from one version of the program to the next" {
  (loads, ratings) = theater_rig(4)
  expect dimmers_of(shared_out(loads, ratings))[..13]
    == [2, 4, 4, 1, 7, 6, 10, 16, 9, none, 11, 8, none]
}

// Changes if any lamp of a made-up rig is proposed for another dimmer.
fn fingerprint(seed: u64, method: Method) -> Int {
  var rng = random.new(seed), sum = 0
  rating_count = 2 + rng.below(2)
  ratings: List<Watts> = List.filled_by(20, _ => 1200 * (1 + rng.below(rating_count)))
  loads = List.filled_by(72, _ => load(300 + 25 * rng.below(37), rng.below(5)))
  for dimmer in propose(loads, ratings, method) { sum = (sum * 31 + (dimmer else 30)) % 1_000_003 }
  sum
}

// These searches are cut short, so even the order of equally good states shows in the dimmers.
test fingerprint {
  1, :whole_rig => 714_815
  2, :whole_rig => 920_568
  3, :whole_rig => 64_051
  1, :by_groups => 979_588
  2, :by_groups => 717_691
  3, :by_groups => 769_133
}
