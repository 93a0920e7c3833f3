import random
import ./held_model { held_dimmers }
import ./helpers { Desk, after, down, right }
import ./plot { Lamp, Plot }
import ./sample { sample }
import ./shows { held_show, random_show, rig_of, sample_with }
import ./typing { fill_lamp }
import ./units { Percent, Watts }

fn advice_with(dimmers: [Watts]) -> Text {
  var plot = sample()
  plot.stage.dimmers = dimmers
  explain(Design.new(plot), 6)
}

test "the advice names the closest match that has room, or what's missing" {
  expect advice_with([2400, 2400, 2400, 2400])
    == "Lamp 7 has no dimmer. It could share lamp 3's, at 80% in Morning, 40% in Sunset, 60% in Midnight."
  expect advice_with([1200, 1200]) == "Lamp 7 has no dimmer. None has 1000 W to spare."
  expect advice_with([1000]) == "Lamp 7 has no dimmer. None has 1000 W to spare."
  expect advice_with([999]) == "Lamp 7 has no dimmer. None is rated for its 1000 W."
}

test "taking the advice finds the lamp a dimmer" {
  var desk = after(sample(), "2{down.repeat(6)}")
  expect desk.shows("It could share lamp 6's, at 90% in Sunset, 0% in Midnight.")
  desk.press("m")
  expect desk.app.design.patch.plugs.all(plug => plug.dimmer is not none)
  expect not desk.shows("No dimmer")
}

// The first few lamps that get any advice, each with the lamp that it's told to match.
fn first_advice(design: Design) -> List<(Size, Size)> {
  var pairs = List<(Size, Size)>()
  for index, plug in design.patch.plugs {
    if pairs.size < 3 and plug.is_left_out() and partner(design, index) is some(other) {
      pairs.push((index, other))
    }
  }

  pairs
}

// What `m` makes of each of those. The lamp has to get a dimmer.
fn advised_designs(design: Design) -> List<Design> {
  first_advice(design).map(((index, other)) => {
    outcome = design.revised(followed(design, index, other))
    expect outcome.patch.plugs[index].dimmer is not none
    outcome
  })
}

test "on a small rig, the advice finds that lamp a dimmer, and leaves fewer without" (seed: u64) {
  design = Design.new(random_show(seed, 20))
  for outcome in advised_designs(design) {
    expect outcome.patch.left_out_count() < design.patch.left_out_count()
  }
}

test "on a held rig, the advice finds that lamp a dimmer" (seed: u64) {
  _ = advised_designs(Design.new(held_show(seed, 20)))
}

test "on a held rig, the advised levels are enough for that, without the pin that m may add" (
  seed: u64,
) {
  design = Design.new(held_show(seed, 20))
  for (index, other) in first_advice(design) {
    var typed = copy design.plot
    for scene, level in design.plot.lamps[other].levels { typed.set_level(index, scene, level) }
    expect design.revised(typed).patch.plugs[index].dimmer is not none
  }
}

// It takes many groups to leave a dimmer with room for another lamp.
test "with 80 lamps on 24 dimmers, the advice still leaves fewer without" {
  var rng = random.new(52)
  stock: [Watts; 5] = [500, 575, 650, 750, 1000]
  rack: List<Watts> = List.filled_by(24, _ => 1200 * (1 + rng.below(2)))
  lamps = List.filled_by(80, _ => Lamp {
    ..sample().lamps[0],
    watts: stock[rng.below(5)],
    levels: [1 + rng.below(20), 0, 0],
  })

  design = Design.new(sample_with(rack, lamps))
  outcomes = advised_designs(design)
  expect outcomes.size > 0
  for outcome in outcomes {
    expect outcome.patch.left_out_count() < design.patch.left_out_count()
  }
}

test "while held, m pins the lamp to the dimmer that was named, if it would go elsewhere" {
  var show = rig_of([2400, 2400], 2, [(1200, 100), (1800, 100)])
  show.hold(Map.of_pairs([(1, 0), (2, 1)]))
  var desk = Desk.new(show)
  desk.on_lamp(1, "d" + fill_lamp([(:watts, "500")]) + "2{right}o1")
  desk.on_lamp(1, "d")
  desk.on_lamp(3, "2")
  expect desk.dimmers() == [0, 1, none, 0] and desk.shows("It could share lamp 2's")
  before = copy desk.app.plot()
  desk.press("m")
  expect desk.dimmers() == [0, 1, 1, 0] and desk.app.plot().pin(3) == 1 and not desk.shows("lost")
  desk.press("u")
  expect desk.app.plot() == before
}

test "while held, m leaves no pin if the lamp goes to that dimmer anyway" {
  desk = after(sample(), "h2{down.repeat(6)}m")
  expect desk.dimmers()[6] == 1 and desk.app.plot().pin(7) is none
}

test "the screen says so if m costs another lamp its dimmer" {
  show = rig_of([2400, 1200], 1, [(500, 100), (500, 50), (650, 30), (750, 50), (1200, 100)])
  var desk = after(show, "2{down}m")
  expect desk.dimmers() == [0, 0, 1, none, 0] and desk.status() == "Lamp 4 lost its dimmer."
  desk.press("u")
  expect desk.dimmers()[3] == 1 and not desk.shows("lost")
}

test "several lamps that lose their dimmers are named by their numbers, in rising order" {
  var show = sample()
  show.remove_lamp(0)
  before = Design.new(show)
  show.stage.dimmers = [1200]
  expect losses(before, Design.new(show)) == "Lamps 2, 5, 6 lost their dimmers."
}

// A rig with too few dimmers. If it's held, its record and pins are made up, and many are unmet.
fn tight_rig(edit rng: random.Rng, is_held: Bool) -> Plot {
  rack: List<Watts> = List.filled_by(2 + rng.below(3), _ => 600 * (1 + rng.below(4)))
  loads: List<(Watts, Percent)> =
    List.filled_by(5 + rng.below(8), _ => (100 * (2 + rng.below(9)), 10 * (1 + rng.below(4))))
  var show = rig_of(rack, 1, loads), record = Map<Size, Size>()
  if not is_held { return show }
  for number in 1..=loads.size {
    if rng.below(3) == 0 { record[number] = rng.below(rack.size) }
  }

  show.hold(record)
  for _ in 0..rng.below(4) {
    show.set_pin(1 + rng.below(loads.size), rng.below(rack.size))
  }

  show
}

// Presses `m` if the screen names a lamp to share with, and checks all that comes of it.
fn Desk.check_advice(edit self, number: Size) {
  @on_lamp(number, "2")
  digits = (@screen.cut_text("could share lamp ").1 else return).cut('\'').0
  named = (digits.to_int() else panic("it's a number")) - 1
  (show, before, lamp) = (copy @app.plot(), @dimmers(), number - 1)
  var wanted = copy show
  wanted.set_level(lamp, 0, show.lamps[named].levels[0])
  if show.is_held() and held_dimmers(wanted)[lamp] != before[named] {
    wanted.set_pin(number, before[named])
  }

  @press("m")
  now = @dimmers()
  expect @app.plot() == wanted and (now[lamp] == before[named] or not show.is_held())
  losers = show.lamps.filter(
    other => before[other.number - 1] is not none and now[other.number - 1] is none
  )
  numbers = losers.map(other => "{other.number}").join(", ")
  expect match losers.size {
    0 => not @shows("lost")
    1 => @shows("Lamp {numbers} lost its dimmer.")
    else => @shows("Lamps {numbers} lost their dimmers.")
  }

  @press("u")
  expect @app.plot() == show and @dimmers() == before
}

test "m keeps to the advice in a held rig, and the screen names each lamp that it costs" (
  seed: u64,
) {
  var rng = random.new(seed)
  for round in 0..12 {
    var desk = Desk.new(tight_rig(edit rng, round % 3 > 0), (70, 12))
    for index, dimmer in desk.dimmers() {
      if dimmer is none { desk.check_advice(index + 1) }
    }
  }
}
