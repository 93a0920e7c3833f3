// Looks for the way of sharing dimmers that powers the most lamps, and then uses the fewest
// dimmers.
// This only proposes: a Patch decides what's allowed.
//
// A search takes the lamps one at a time, a group with equal levels after another, and keeps each
// distinct state that the rack can be in. That's exact until there are too many states, and then it
// keeps the most promising ones.
//
// There are two proposals. One comes from a search of the whole rig. For the other, each group is
// searched alone, which takes far fewer states, and the rack is then divided among the groups.
//
// Careful: the order of equally good states decides which are kept and which plan wins, and so the
// dimmers of shows that have already been printed. Don't change the order in which lamps are taken,
// moves are tried or ties are broken. The fingerprints in packing.tests are there to catch that.
import parallel
import ./patch { Load }
import ./units { Watts }

// About how many states a search keeps in all. A key may have to wait for it.
const effort = 200_000

// A rack is only divided among the groups if there are at most this many ways to take a part of it.
// That allows 48 dimmers of two ratings, or 24 of three.
const most_parts = 750

// `spare` counts the unused dimmers of each size. `open` has the watts that are left on each dimmer
// of the current group, in rising order.
data Rack { spare: [Int], open: [Int] }

type Move = leave_out | start(size: Size) | join(room: Int)

// How a state was reached from state number `parent` of the lamp before.
data Step { parent: Size, move: Move }

// A state's rack is `start..end` of its layer's numbers, with the spare counts first.
data State { start: Size, end: Size, powered: Size, step: Step }

// The states after a turn. Their racks share one list, which is much faster than two each.
data Layer { numbers: List<Int>, states: List<State> }

// Where a search ends up, and the move for each turn that leads there.
data Plan { spare: List<Int>, powered: Size, moves: List<Move> }

// `lightest_after` is the least watts among the lamps of the same group that are still to come.
data Turn { lamp: Size, watts: Watts, lightest_after: Watts? }

// All that a search reads. It knows which lamps' levels match, and not what they are.
pub type Problem { lamp_count: Size, turns: List<Turn>, ratings: List<Watts> }

pub fn Problem.new(loads: [Load], ratings: [Watts]) -> Problem {
  Problem { lamp_count: loads.size, turns: turns_for(loads), ratings }
}

// Takes the heaviest of a group first, since those are the ones to leave out.
fn turns_for(loads: [Load]) -> List<Turn> {
  var groups = Map<List<Int>, List<Size>>()
  for lamp, load in loads {
    if load.is_used() {
      groups.get_or_insert(load.levels.map(level => Int(level)), []).push(lamp)
    }
  }

  var turns = List<Turn>()
  for group in groups.values() {
    lamps = group.sorted_by(lamp => -loads[lamp].watts)
    lightest = loads[lamps[lamps.size - 1]].watts
    for at, lamp in lamps {
      lightest_after: Watts? = if at + 1 < lamps.size { lightest } else { none }
      turns.push(Turn { lamp, watts: loads[lamp].watts, lightest_after })
    }
  }

  turns
}

fn Rack.for_each_move(self, sizes: [Watts], watts: Watts, visit: fn(Move)) {
  var last_room = 0
  for room in @open {
    if room >= watts and room != last_room { visit(:join(room)) }
    last_room = room
  }

  for size, rating in sizes {
    if @spare[size] > 0 and rating >= watts { visit(:start(size)) }
  }

  if last_room < watts { visit(:leave_out) }
}

// Appends the numbers of the rack that this move leads to.
fn Rack.write_after(self, move: Move, sizes: [Watts], turn: Turn, edit numbers: List<Int>) {
  for size, count in @spare {
    numbers.push(if move == :start(size) { count - 1 } else { count })
  }

  // Forgetting the room that no lamp can use lets more states merge.
  lightest = turn.lightest_after else return

  (joined, new_room): (Size?, Int) = match move {
    :leave_out => return numbers.extend(@open)
    :start(size) => (none, sizes[size] - turn.watts)
    :join(room) => (@open.find(room), room - turn.watts)
  }

  // The rooms stay in rising order. The one that's joined is larger than the one that replaces it.
  smaller = @open.count(room => room < new_room)
  for at in 0..smaller { numbers.push(@open[at]) }
  if new_room >= lightest { numbers.push(new_room) }
  for at in smaller..@open.size {
    if at != joined { numbers.push(@open[at]) }
  }
}

fn Rack.free_watts(self, sizes: [Watts]) -> Int {
  var watts = @open.sum()
  for size, rating in sizes { watts += @spare[size] * rating }
  watts
}

fn Layer.rack(self, state: State, sizes: [Watts]) -> Rack {
  numbers = @numbers[state.start..state.end]
  Rack { spare: numbers[..sizes.size], open: numbers[sizes.size..] }
}

// The states' indexes, by the most lamps, then the most free watts, and then the first found.
fn Layer.best_first(self, sizes: [Watts]) -> List<Size> {
  free_watts = @states.map(state => @rack(state, sizes).free_watts(sizes))

  // One more lamp outweighs any number of free watts. An Int sorts faster than a pair would.
  lamp_worth = 1 + (free_watts.max() else 0)
  scores = List.filled_by(@states.size, at => @states[at].powered * lamp_worth + free_watts[at])
  var order: List<Size> = List.filled_by(@states.size, at => at)
  order.sort_by_int(at => -scores[at])
  order
}

// Keeps the best `width` states for each count of spare dimmers. Ranking them all together would
// drop the ones that save dimmers for a larger group later.
fn Layer.best_for_each_count(self, sizes: [Watts], width: Int) -> List<State> {
  var kept = List<State>(), counts = Map<Int, Int>()
  for at in @best_first(sizes) {
    edit count = counts.get_or_insert(@rack(@states[at], sizes).spare.sum(), 0)
    count += 1
    if count <= width { kept.push(@states[at]) }
  }

  kept
}

// Keeps the best state for each set of spare dimmers, and then the runners-up, to about `total`.
fn Layer.best_for_each_set(self, sizes: [Watts], total: Size) -> List<State> {
  var placed = List<(Int, Size)>(), counts = Map<List<Int>, Int>()
  for at in @best_first(sizes) {
    edit count = counts.get_or_insert(@rack(@states[at], sizes).spare, 0)
    count += 1
    placed.push((count, at))
  }

  placed.sort_by_int(((place, _)) => place)
  placed.first_items(max(total, counts.size)).map(((_, at)) => @states[at])
}

// Finds a layer's states by their racks. A Map with the racks as its keys would need a list for
// each, which makes a search take half as long again. So `states` has each state's index under its
// rack's hash or, if another rack has taken that key, under the next one that's free.
data RackIndex { states: Map<Int, Size> = Map() }

// The index of the layer's state with this rack. If there's none, the rack is entered under the
// index that the layer's next state will have.
fn RackIndex.find_or_enter(edit self, layer: Layer, rack: [Int]) -> Size? {
  var key = 0
  for number in rack { key = key *% 1_000_003 +% number }
  loop {
    at = @states.get_or_insert(key, layer.states.size)
    state = try layer.states.get(at)
    if layer.numbers[state.start..state.end] == rack { return at }
    key = key +% 1
  }
}

// Adds a state whose rack has just been written. If an earlier one has that rack, the better of the
// two takes its place, or the earlier in a tie.
fn Layer.add(edit self, state: State, edit index: RackIndex) {
  at = index.find_or_enter(self, @numbers[state.start..]) else return @states.push(state)
  edit rival = @states[at]
  if state.powered > rival.powered { (rival.powered, rival.step) = (state.powered, state.step) }
  @numbers.truncate(state.start)
}

fn Layer.after(self, turn: Turn, sizes: [Watts]) -> Layer {
  var next = Layer { numbers: [], states: [] }, index = RackIndex {}
  for parent, state in @states {
    rack = @rack(state, sizes)
    rack.for_each_move(sizes, turn.watts, move => {
      start = next.numbers.size
      rack.write_after(move, sizes, turn, edit next.numbers)
      powered = if move is :leave_out { state.powered } else { state.powered + 1 }
      step = Step { parent, move }
      next.add(State { start, end: next.numbers.size, powered, step }, edit index)
    })
  }

  next
}

// Returns a plan for each set of dimmers that can be left spare.
fn search(
  turns: [Turn],
  sizes: [Watts],
  empty: Rack,
  keep: fn(Layer) -> List<State>,
) -> List<Plan> {
  first = State {
    start: 0,
    end: sizes.size,
    powered: 0,
    step: Step { parent: 0, move: :leave_out },
  }

  var layer = Layer { numbers: empty.spare, states: [first] }, steps = List<List<Step>>()
  for turn in turns {
    layer = layer.after(turn, sizes)
    layer.states = keep(layer)
    steps.push(layer.states.map(state => state.step))
  }

  List.filled_by(layer.states.size, at => Plan {
    spare: layer.rack(layer.states[at], sizes).spare,
    powered: layer.states[at].powered,
    moves: moves_to(steps, at),
  })
}

fn moves_to(steps: [List<Step>], last: Size) -> List<Move> {
  var at = last, moves = List<Move>()
  for _, layer in reverse steps {
    moves.push(layer[at].move)
    at = layer[at].parent
  }

  moves.reversed()
}

fn best_of(plans: [Plan]) -> Plan {
  plans.min_by(plan => (-plan.powered, -plan.spare.sum())) else panic("every state has a move")
}

fn plan_whole_rig(turns: [Turn], sizes: [Watts], empty: Rack) -> Plan {
  width = 1 + effort / (1 + turns.size * min(turns.size, empty.spare.sum()))
  best_of(search(turns, sizes, empty, layer => layer.best_for_each_count(sizes, width)))
}

fn plan_by_groups(turns: [Turn], sizes: [Watts], empty: Rack) -> Plan {
  var groups = List<List<Turn>>(), group = List<Turn>()
  for turn in turns {
    group.push(turn)
    if turn.lightest_after is none { groups.push(replace(edit group, [])) }
  }

  each_alone = parallel.map(groups, alone => {
    without_waste(
      search(alone, sizes, empty, layer => layer.best_for_each_set(sizes, effort / turns.size))
    )
  })

  var plans: List<Plan> = [Plan { spare: empty.spare, powered: 0, moves: [] }]
  for alone in each_alone { plans = without_waste(combined(plans, alone, empty)) }
  best_of(plans)
}

// Drops each plan that another matches with one dimmer fewer.
fn without_waste(plans: [Plan]) -> List<Plan> {
  powered = Map.of(plans, plan => (plan.spare, plan.powered))
  plans.filter(plan => {
    for size in 0..plan.spare.size {
      var spare = copy plan.spare
      spare[size] += 1
      if powered.get(spare) is some(count) and count >= plan.powered { return false }
    }

    true
  })
}

// The best way to follow one of the first plans with one of the second, for each set of dimmers
// that the two can leave spare. Each plan starts from the empty rack.
fn combined(firsts: [Plan], seconds: [Plan], empty: Rack) -> List<Plan> {
  var best = Map<List<Int>, Plan>()
  for first in firsts {
    for second in seconds {
      spare = empty.spare_after(first, second) else continue
      powered = first.powered + second.powered
      if best.get(spare) is some(rival) and rival.powered >= powered { continue }
      best[spare] = Plan { spare, powered, moves: first.moves + second.moves }
    }
  }

  best.values()
}

// None if there aren't enough dimmers for both plans.
fn Rack.spare_after(self, first: Plan, second: Plan) -> List<Int>? {
  var left = List<Int>()
  for size, count in @spare {
    left.push(try Size.of(first.spare[size] + second.spare[size] - count))
  }

  left
}

fn Rack.has_few_parts(self) -> Bool {
  var parts = 1
  for count in @spare {
    parts *= count + 1
    if parts > most_parts { return false }
  }

  true
}

type Method = whole_rig | by_groups

// `by_groups` is none if the first proposal powers every lamp.
pub data Proposals { whole_rig: List<Size?>, by_groups: List<Size?>? }

pub fn Problem.proposals(self) -> Proposals {
  whole_rig = @propose(:whole_rig)
  powers_all = @turns.all(turn => whole_rig[turn.lamp] is not none)
  Proposals { whole_rig, by_groups: if powers_all { none } else { @propose(:by_groups) } }
}

// Returns a dimmer, or none, for each load.
fn Problem.propose(self, method: Method) -> List<Size?> {
  sizes = @sizes()
  @replay(@moves(method, sizes), sizes)
}

// The distinct ratings, in rising order. A search only tells dimmers apart by these.
fn Problem.sizes(self) -> List<Watts> {
  var sizes = @ratings.sorted()
  sizes.dedup()
  sizes
}

// A move for each turn. A rack with too many parts gets none `by_groups`.
fn Problem.moves(self, method: Method, sizes: [Watts]) -> List<Move> {
  spare: List<Int> = sizes.map(size => @ratings.count(rating => rating == size))
  empty = Rack { spare, open: [] }
  match method {
    :whole_rig => plan_whole_rig(@turns, sizes, empty).moves
    :by_groups if empty.has_few_parts() => plan_by_groups(@turns, sizes, empty).moves
    :by_groups => []
  }
}

// A dimmer of the current group, and the watts that are left on it.
data OpenDimmer { dimmer: Size, room: Int }

// Makes the moves on the real rack, to find each lamp's dimmer.
fn Problem.replay(self, moves: [Move], sizes: [Watts]) -> List<Size?> {
  var dimmers = List<Size?>.filled(@lamp_count, none)
  var is_taken = List.filled(@ratings.size, false), open = List<OpenDimmer>()
  for at, move in moves {
    turn = @turns[at]
    match move {
      :leave_out => {}
      :start(size) => {
        dimmer = first_spare(@ratings, is_taken, sizes[size])
        is_taken[dimmer] = true
        open.push(OpenDimmer { dimmer, room: sizes[size] - turn.watts })
        dimmers[turn.lamp] = dimmer
      }
      :join(room) => {
        edit joined =
          open.first_where(other => other.room == room) else panic("a move joins an open dimmer")
        joined.room -= turn.watts
        dimmers[turn.lamp] = joined.dimmer
      }
    }

    if turn.lightest_after is none { open.clear() }
  }

  dimmers
}

fn first_spare(ratings: [Watts], is_taken: [Bool], wanted: Watts) -> Size {
  for dimmer, rating in ratings {
    if rating == wanted and not is_taken[dimmer] { return dimmer }
  }

  panic("a move starts a dimmer that's spare")
}
