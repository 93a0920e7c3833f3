import ./coverage { Verdict }
import ./held_model { held_dimmers }
import ./plot { Bar, Lamp }
import ./sample { sample }
import ./sharing { dimmers_of }
import ./shows { held_show, random_show }
import ./units { Point }

fn verdicts(design: Design, scene: Size?) -> List<Verdict> {
  design.plot.areas.map(area => design.coverage(area, scene).verdict())
}

test "a lamp that's off in a scene lights nothing in it" {
  design = Design.new(sample())
  expect verdicts(design, none) == [:lit, :lit, :lacks_right]
  expect verdicts(design, 2) == [:lacks_both, :lit, :lacks_both]
}

test "a lamp that has no dimmer lights nothing in any scene" {
  var plot = sample()
  plot.stage.dimmers = [1200]
  design = Design.new(sample()).revised(plot)
  expect verdicts(design, 0) == [:lit, :lacks_both, :lacks_both]
}

test "changing a level splits a dimmer, and changing it back joins it again" {
  var plot = sample()
  plot.set_level(1, 2, 5)
  split = Design.new(sample()).revised(plot)
  expect split.patch.plugs[0].dimmer != split.patch.plugs[1].dimmer
  joined = split.revised(sample())
  expect joined.patch.plugs[0].dimmer is some(dimmer) and joined.patch.plugs[1].dimmer == dimmer
}

test "beams that suit one height of face can miss another" {
  var plot = sample()
  plot.stage.face_height = 300
  expect verdicts(Design.new(plot), none)[0] == :lacks_both
}

test "an area isn't lit if half a centimeter of its rim is dark" {
  // At face height, this lamp's pool is a circle that ends 1.963 m from the center line.
  (spot, bar) = (Point { x: 0, y: 0 }, sample().bars[0])
  var plot = Plot.new()
  plot.add_bar(Bar { ..bar, center: spot, height: 500 })
  _ = plot.hang(Lamp { ..sample().lamps[0], angle: 60, offset: 0, aim: spot, levels: [100] })

  design = Design.new(plot)
  area = Area { name: "Step", center: Point { x: 186, y: 0 }, width: 20, depth: 2 }
  expect design.coverage(area, 0).is_lit_from(:left)
  expect not design.coverage(Area { ..area, width: 21 }, 0).is_lit_from(:left)
}

test "a held rig is shared out as the plain version says" (seed: u64) {
  for step in 0..20 {
    show = held_show(seed +% u64(step), 20)
    expect dimmers_of(Design.new(show).patch) == held_dimmers(show)
  }
}

test "holding changes no lamp's dimmer, whether or not the rig was held" (seed: u64) {
  design = Design.new(each(random_show(seed, 24), held_show(seed, 24)))
  expect design.revised(design.held_plot()).patch == design.patch
}

test "renumbering moves no lamp of a held rig that has nothing to replug and no unmet pin" (
  seed: u64,
) {
  design = Design.new(held_show(seed, 24))
  var show = design.held_plot()
  for index, lamp in design.plot.lamps {
    if show.pin(lamp.number) != dimmers_of(design.patch)[index] { show.set_pin(lamp.number, none) }
  }

  expect dimmers_of(Design.new(show).revised(show.renumbered()).patch)
    == show.hanging_order().map(index => dimmers_of(design.patch)[index])
}
