// What the designer can do about a lamp that has no dimmer.
import ./design { Design, held_patch }
import ./plot { Lamp, Plot }
import ./units { Percent }

fn distance(one: [Percent], other: [Percent]) -> Int {
  var total = 0
  for scene, level in one { total += (level - other[scene]).abs() }
  total
}

// The lamp with the closest levels, among those whose dimmer has the watts for this one too.
pub fn partner(design: Design, lamp: Size) -> Size? {
  require lamp < design.plot.lamps.size

  // The advice only points to a dimmer that has the watts to spare.
  claim if result is some(other) {
    design.patch.plugs[other].dimmer is some(dimmer)
      and design.patch.watts(dimmer) + design.plot.lamps[lamp].watts
        <= design.plot.stage.dimmers[dimmer]
  }

  load = design.patch.plugs[lamp].load
  has_room =
    List.filled_by(design.patch.ratings.size, dimmer => design.patch.has_room(dimmer, load))
  var candidates = List<Size>()
  for other, plug in design.patch.plugs {
    if plug.dimmer is some(dimmer) and has_room[dimmer] { candidates.push(other) }
  }

  try candidates.min_by(other => distance(load.levels, design.plot.lamps[other].levels))
}

pub fn explain(design: Design, index: Size) -> Text {
  lamp = design.plot.lamps[index]
  problem = "Lamp {lamp.number} has no dimmer."
  if design.patch.ratings.all(rating => rating < lamp.watts) {
    return "{problem} None is rated for its {lamp.watts} W."
  }

  other = design.plot.lamps[
    partner(design, index) else return "{problem} None has {lamp.watts} W to spare."
  ]

  var changes = List<Text>()
  for scene, name in design.plot.scenes {
    if lamp.levels[scene] != other.levels[scene] {
      changes.push("{other.levels[scene]}% in {name}")
    }
  }

  "{problem} It could share lamp {other.number}'s, at {changes.join(", ")}."
}

// The plot in which the lamp has its partner's levels. In a held rig, it's also pinned to the
// partner's dimmer, if it would otherwise go elsewhere.
pub fn followed(design: Design, index: Size, other: Size) -> Plot {
  (lamp, dimmer) = (design.plot.lamps[index], design.patch.plugs[other].dimmer)
  var plot = copy design.plot
  plot.set_lamp(index, Lamp { ..lamp, levels: plot.lamps[other].levels })
  if plot.is_held() and held_patch(plot).plugs[index].dimmer != dimmer {
    plot.set_pin(lamp.number, dimmer)
  }

  plot
}

// Names the lamps that had a dimmer and now have none. The two designs have the same lamps.
pub fn losses(before: Design, after: Design) -> Text? {
  var numbers = List<Text>()
  for index, lamp in after.plot.lamps {
    if before.patch.plugs[index].dimmer is not none and after.patch.plugs[index].dimmer is none {
      numbers.push("{lamp.number}")
    }
  }

  match numbers {
    [] => none
    [number] => "Lamp {number} lost its dimmer."
    else => "Lamps {numbers.join(", ")} lost their dimmers."
  }
}
