// Looks for the way of sharing dimmers that powers the most lamps, and then uses the fewest
// dimmers.
// This only proposes: a Patch decides what's allowed.
//
// A search takes the lamps one at a time, a group with equal levels after another, and keeps each
// distinct state that the rack can be in. That's exact until there are too many states, and then it
// keeps the most promising ones.
//
// There are two proposals. One comes from a search of the whole rig. For the other, each group is
// searched alone, which takes far fewer states, and the rack is then divided among the groups.
import ./patch { Load }
import ./units { Watts }

// About how many states a search keeps in all. A key may have to wait for it.
const effort = 200_000

// A rack is only divided among the groups if there are at most this many ways to take a part of it.
// That allows 48 dimmers of two ratings, or 24 of three.
const most_parts = 750

// `spare` counts the unused dimmers of each size. `open` has the watts that are left on each dimmer
// of the current group, in rising order.
data Rack { spare: List<Size>, open: List<Int> }

type Move = leave_out | start(size: Size) | join(room: Int)

// How a state was reached from state number `parent` of the lamp before.
data Step { parent: Size, move: Move }

data State { rack: Rack, powered: Size, step: Step }

// Where a search ends up, and the move for each turn that leads there.
data Plan { spare: List<Size>, powered: Size, moves: List<Move> }

// `lightest_after` is the least watts among the lamps of the same group that are still to come.
data Turn { lamp: Size, watts: Watts, lightest_after: Watts? }

// All that a search reads. It knows which lamps' levels match, and not what they are.
pub type Problem { lamp_count: Size, turns: List<Turn>, ratings: List<Watts> }

pub fn Problem.new(loads: [Load], ratings: [Watts]) -> Problem {
  Problem { lamp_count: loads.size, turns: turns(loads), ratings }
}

// Takes the heaviest of a group first, since those are the ones to leave out.
fn turns(loads: [Load]) -> List<Turn> {
  var groups = Map<List<Int>, List<Size>>()
  for lamp, load in loads {
    if load.is_used() {
      groups.get_or_insert(load.levels.map(level => Int(level)), []).push(lamp)
    }
  }

  var all = List<Turn>()
  for group in groups.values() {
    lamps = group.sorted_by(lamp => -loads[lamp].watts)
    lightest = loads[lamps[lamps.size - 1]].watts
    for at, lamp in lamps {
      lightest_after: Watts? = if at + 1 < lamps.size { lightest } else { none }
      all.push(Turn { lamp, watts: loads[lamp].watts, lightest_after })
    }
  }

  all
}

fn Rack.moves(self, sizes: [Watts], watts: Watts) -> List<Move> {
  var moves = @open.filter(room => room >= watts).map(room => Move.join(room))
  moves.dedup()
  can_join = not moves.is_empty()
  for size, rating in sizes {
    if @spare[size] > 0 and rating >= watts { moves.push(:start(size)) }
  }

  if not can_join { moves.push(:leave_out) }
  moves
}

fn Rack.after(self, move: Move, sizes: [Watts], turn: Turn) -> Rack {
  var rack = copy self
  match move {
    :leave_out => {}
    :start(size) => {
      rack.spare[size] -= 1
      rack.open.push(sizes[size] - turn.watts)
    }
    :join(room) =>
      rack.open[@open.find(room) else panic("a move joins an open dimmer")] -= turn.watts
  }

  // Forgetting the room that no lamp can use lets more states merge.
  rack.open.retain(room => turn.lightest_after is some(lightest) and room >= lightest)
  rack.open.sort()
  rack
}

fn best_first(states: [State], sizes: [Watts]) -> List<State> {
  states.sorted_by(state => (-state.powered, -state.rack.free_watts(sizes)))
}

// Keeps the best `width` states for each count of spare dimmers. Ranking them all together would
// drop the ones that save dimmers for a larger group later.
fn best_for_each_count(states: [State], sizes: [Watts], width: Int) -> List<State> {
  var kept = List<State>(), counts = Map<Int, Int>()
  for state in best_first(states, sizes) {
    edit count = counts.get_or_insert(state.rack.spare.sum(), 0)
    count += 1
    if count <= width { kept.push(state) }
  }

  kept
}

// Keeps the best state for each set of spare dimmers, and then the runners-up, to about `total`.
fn best_for_each_set(states: [State], sizes: [Watts], total: Size) -> List<State> {
  var placed = List<(Int, State)>(), counts = Map<List<Size>, Int>()
  for state in best_first(states, sizes) {
    edit count = counts.get_or_insert(state.rack.spare, 0)
    count += 1
    placed.push((count, state))
  }

  placed.sort_by_int(((place, _)) => place)
  placed.first_items(max(total, counts.size)).map(((_, state)) => state)
}

fn Rack.free_watts(self, sizes: [Watts]) -> Int {
  var watts = @open.sum()
  for size, rating in sizes { watts += @spare[size] * rating }
  watts
}

fn next_states(states: [State], sizes: [Watts], turn: Turn) -> List<State> {
  var best = Map<Rack, State>()
  for parent, state in states {
    for move in state.rack.moves(sizes, turn.watts) {
      rack = state.rack.after(move, sizes, turn)
      powered = if move is :leave_out { state.powered } else { state.powered + 1 }
      if best.get(rack) is some(rival) and rival.powered >= powered { continue }
      best[rack] = State { rack, powered, step: Step { parent, move } }
    }
  }

  best.values()
}

// Returns a plan for each set of dimmers that can be left spare.
fn search(
  all: [Turn],
  sizes: [Watts],
  empty: Rack,
  keep: fn([State]) -> List<State>,
) -> List<Plan> {
  var states: List<State> = [
    State { rack: empty, powered: 0, step: Step { parent: 0, move: :leave_out } },
  ]
  var steps = List<List<Step>>()
  for turn in all {
    states = keep(next_states(states, sizes, turn))
    steps.push(states.map(state => state.step))
  }

  List.filled_by(states.size, at => Plan {
    spare: states[at].rack.spare,
    powered: states[at].powered,
    moves: moves_to(steps, at),
  })
}

fn moves_to(steps: [List<Step>], last: Size) -> List<Move> {
  var at = last, moves = List<Move>()
  for _, layer in reverse steps {
    moves.push(layer[at].move)
    at = layer[at].parent
  }

  moves.reversed()
}

fn best_of(plans: [Plan]) -> Plan {
  plans.min_by(plan => (-plan.powered, -plan.spare.sum())) else panic("every state has a move")
}

fn plan_whole_rig(all: [Turn], sizes: [Watts], empty: Rack) -> Plan {
  width = 1 + effort / (1 + all.size * min(all.size, empty.spare.sum()))
  best_of(search(all, sizes, empty, states => best_for_each_count(states, sizes, width)))
}

fn plan_by_groups(all: [Turn], sizes: [Watts], empty: Rack) -> Plan {
  var plans: List<Plan> = [Plan { spare: empty.spare, powered: 0, moves: [] }]
  var group = List<Turn>()
  for turn in all {
    group.push(turn)
    if turn.lightest_after is not none { continue }
    alone =
      search(group, sizes, empty, states => best_for_each_set(states, sizes, effort / all.size))
    plans = without_waste(combined(plans, without_waste(alone), empty))
    group.clear()
  }

  best_of(plans)
}

// Drops each plan that another matches with one dimmer fewer.
fn without_waste(plans: [Plan]) -> List<Plan> {
  powered = Map.of(plans, plan => (plan.spare, plan.powered))
  plans.filter(plan => {
    for size in 0..plan.spare.size {
      var spare = copy plan.spare
      spare[size] += 1
      if powered.get(spare) is some(count) and count >= plan.powered { return false }
    }

    true
  })
}

// The best way to follow one of the first plans with one of the second, for each set of dimmers
// that the two can leave spare. Each plan starts from the empty rack.
fn combined(firsts: [Plan], seconds: [Plan], empty: Rack) -> List<Plan> {
  var best = Map<List<Size>, Plan>()
  for first in firsts {
    for second in seconds {
      spare = empty.spare_after(first, second) else continue
      powered = first.powered + second.powered
      if best.get(spare) is some(rival) and rival.powered >= powered { continue }
      best[spare] = Plan { spare, powered, moves: first.moves + second.moves }
    }
  }

  best.values()
}

// None if there aren't enough dimmers for both plans.
fn Rack.spare_after(self, first: Plan, second: Plan) -> List<Size>? {
  var left = List<Size>()
  for size, count in @spare {
    left.push(try Size.of(first.spare[size] + second.spare[size] - count))
  }

  left
}

fn Rack.has_few_parts(self) -> Bool {
  var parts = 1
  for count in @spare {
    parts *= count + 1
    if parts > most_parts { return false }
  }

  true
}

type Method = whole_rig | by_groups

// `by_groups` is empty if the first proposal powers every lamp.
pub data Proposals { whole_rig: List<Size?>, by_groups: List<Size?> }

pub fn Problem.proposals(self) -> Proposals {
  whole_rig = @propose(:whole_rig)
  powers_all = @turns.all(turn => whole_rig[turn.lamp] is not none)
  Proposals { whole_rig, by_groups: if powers_all { [] } else { @propose(:by_groups) } }
}

// Returns a dimmer, or none, for each load. A rack with too many parts gets no lamps `by_groups`.
fn Problem.propose(self, method: Method) -> List<Size?> {
  (all, ratings) = (@turns[..], @ratings[..])
  var sizes = ratings.sorted()
  sizes.dedup()
  empty = Rack { spare: sizes.map(size => ratings.count(rating => rating == size)), open: [] }
  moves: List<Move> = match method {
    :whole_rig => plan_whole_rig(all, sizes, empty).moves
    :by_groups if empty.has_few_parts() => plan_by_groups(all, sizes, empty).moves
    :by_groups => []
  }

  var dimmers = List<Size?>.filled(@lamp_count, none)
  var is_taken = List.filled(ratings.size, false), open = List<(Size, Int)>()
  for at, move in moves {
    turn = all[at]
    match move {
      :leave_out => {}
      :start(size) => {
        dimmer = first_spare(ratings, is_taken, sizes[size])
        is_taken[dimmer] = true
        open.push((dimmer, sizes[size] - turn.watts))
        dimmers[turn.lamp] = dimmer
      }
      :join(room) => {
        edit joined =
          open.first_where(((_, left)) => left == room) else panic("a move joins an open dimmer")
        joined.1 -= turn.watts
        dimmers[turn.lamp] = joined.0
      }
    }

    if turn.lightest_after is none { open.clear() }
  }

  dimmers
}

fn first_spare(ratings: [Watts], is_taken: [Bool], wanted: Watts) -> Size {
  for dimmer, rating in ratings {
    if rating == wanted and not is_taken[dimmer] { return dimmer }
  }

  panic("a move starts a dimmer that's spare")
}
