// Looks for the way of sharing dimmers that powers the most lamps, and then uses the fewest
// dimmers.
// This only proposes: a Patch decides what's allowed.
//
// It takes the lamps one at a time, a group with equal levels after another, and keeps each
// distinct state that the rack can be in. That's exact until there are too many states, and then it
// keeps the most promising ones.
import ./patch { Load }
import ./units { Watts }

// About how many states a search keeps in all. It runs at each change of a level.
const effort = 200_000

// `spare` counts the unused dimmers of each size. `open` has the watts that are left on each dimmer
// of the current group, in rising order.
data Rack { spare: List<Size>, open: List<Int> }

type Move = leave_out | start(size: Size) | join(room: Int)

// How a state was reached from state number `parent` of the lamp before.
data Step { parent: Size, move: Move }

data State { rack: Rack, powered: Size, step: Step }

// `lightest_after` is the least watts among the lamps of the same group that are still to come.
data Turn { lamp: Size, watts: Watts, lightest_after: Watts? }

// Takes the heaviest of a group first, since those are the ones to leave out.
fn turns(loads: [Load]) -> List<Turn> {
  var groups = Map<List<Int>, List<Size>>()
  for lamp, load in loads {
    if load.is_used() {
      groups.get_or_insert(load.levels.map(level => Int(level)), []).push(lamp)
    }
  }

  var all = List<Turn>()
  for group in groups.values() {
    lamps = group.sorted_by(lamp => -loads[lamp].watts)
    lightest = loads[lamps[lamps.size - 1]].watts
    for at, lamp in lamps {
      lightest_after: Watts? = if at + 1 < lamps.size { lightest } else { none }
      all.push(Turn { lamp, watts: loads[lamp].watts, lightest_after })
    }
  }

  all
}

fn Rack.moves(self, sizes: [Watts], watts: Watts) -> List<Move> {
  var moves = @open.filter(room => room >= watts).map(room => Move.join(room))
  moves.dedup()
  can_join = not moves.is_empty()
  for size, rating in sizes {
    if @spare[size] > 0 and rating >= watts { moves.push(:start(size)) }
  }

  if not can_join { moves.push(:leave_out) }
  moves
}

fn Rack.after(self, move: Move, sizes: [Watts], turn: Turn) -> Rack {
  var rack = copy self
  match move {
    :leave_out => {}
    :start(size) => {
      rack.spare[size] -= 1
      rack.open.push(sizes[size] - turn.watts)
    }
    :join(room) =>
      rack.open[@open.find(room) else panic("a move joins an open dimmer")] -= turn.watts
  }

  // Forgetting the room that no lamp can use lets more states merge.
  rack.open.retain(room => turn.lightest_after is some(lightest) and room >= lightest)
  rack.open.sort()
  rack
}

// Keeps the best `width` states for each count of spare dimmers. Ranking them all together would
// drop the ones that save dimmers for a larger group later.
fn most_promising(states: [State], sizes: [Watts], width: Int) -> List<State> {
  var kept = List<State>(), counts = Map<Int, Int>()
  for state in states.sorted_by(state => (-state.powered, -state.rack.free_watts(sizes))) {
    edit count = counts.get_or_insert(state.rack.spare.sum(), 0)
    count += 1
    if count <= width { kept.push(state) }
  }

  kept
}

fn Rack.free_watts(self, sizes: [Watts]) -> Int {
  var watts = @open.sum()
  for size, rating in sizes { watts += @spare[size] * rating }
  watts
}

fn next_states(states: [State], sizes: [Watts], turn: Turn) -> List<State> {
  var best = Map<Rack, State>()
  for parent, state in states {
    for move in state.rack.moves(sizes, turn.watts) {
      rack = state.rack.after(move, sizes, turn)
      powered = if move is :leave_out { state.powered } else { state.powered + 1 }
      if best.get(rack) is some(rival) and rival.powered >= powered { continue }
      best[rack] = State { rack, powered, step: Step { parent, move } }
    }
  }

  best.values()
}

// Returns a move for each turn.
fn best_moves(all: [Turn], sizes: [Watts], empty: Rack, width: Int) -> List<Move> {
  var states: List<State> = [
    State { rack: empty, powered: 0, step: Step { parent: 0, move: :leave_out } },
  ]
  var steps = List<List<Step>>()
  for turn in all {
    states = most_promising(next_states(states, sizes, turn), sizes, width)
    steps.push(states.map(state => state.step))
  }

  var at = states.find_min_by(state => (-state.powered, -state.rack.spare.sum()))
    else panic("every state has a move")
  var moves = List<Move>()
  for _, layer in reverse steps {
    moves.push(layer[at].move)
    at = layer[at].parent
  }

  moves.reversed()
}

// Returns a dimmer, or none, for each load.
pub fn propose(loads: [Load], ratings: [Watts]) -> List<Size?> {
  var sizes = ratings.sorted()
  sizes.dedup()
  all = turns(loads)
  empty = Rack { spare: sizes.map(size => ratings.count(rating => rating == size)), open: [] }
  width = 1 + effort / (1 + all.size * min(all.size, ratings.size))

  var dimmers = List<Size?>.filled(loads.size, none)
  var is_taken = List.filled(ratings.size, false), open = List<(Size, Int)>()
  for at, move in best_moves(all, sizes, empty, width) {
    turn = all[at]
    match move {
      :leave_out => {}
      :start(size) => {
        dimmer = first_spare(ratings, is_taken, sizes[size])
        is_taken[dimmer] = true
        open.push((dimmer, sizes[size] - turn.watts))
        dimmers[turn.lamp] = dimmer
      }
      :join(room) => {
        edit joined =
          open.first_where(((_, left)) => left == room) else panic("a move joins an open dimmer")
        joined.1 -= turn.watts
        dimmers[turn.lamp] = joined.0
      }
    }

    if turn.lightest_after is none { open.clear() }
  }

  dimmers
}

fn first_spare(ratings: [Watts], is_taken: [Bool], wanted: Watts) -> Size {
  for dimmer, rating in ratings {
    if rating == wanted and not is_taken[dimmer] { return dimmer }
  }

  panic("a move starts a dimmer that's spare")
}
