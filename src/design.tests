import ./coverage { Verdict }
import ./sample { sample }

fn verdicts(design: Design, scene: Size?) -> List<Verdict> {
  design.plot.areas.map(area => design.coverage(area, scene).verdict())
}

test "a lamp that's off in a scene lights nothing in it" {
  design = Design.new(sample())
  expect verdicts(design, none) == [:lit, :lit, :lacks_right]
  expect verdicts(design, 2) == [:lacks_both, :lit, :lacks_both]
}

test "a lamp that has no dimmer lights nothing in any scene" {
  var plot = sample()
  plot.stage.dimmers = [1200]
  design = Design.new(sample()).revised(plot)
  expect verdicts(design, 0) == [:lit, :lacks_both, :lacks_both]
}

test "changing a level splits a dimmer, and changing it back joins it again" {
  var plot = sample()
  plot.set_level(1, 2, 5)
  split = Design.new(sample()).revised(plot)
  expect split.patch.plugs[0].dimmer != split.patch.plugs[1].dimmer
  joined = split.revised(sample())
  expect joined.patch.plugs[0].dimmer is some(dimmer) and joined.patch.plugs[1].dimmer == dimmer
}

test "beams that suit one height of face can miss another" {
  var plot = sample()
  plot.stage.face_height = 300
  expect verdicts(Design.new(plot), none)[0] == :lacks_both
}
