// A plot together with its patch, and the light that the two give in each scene.
import ./beam { Beam, Side }
import ./coverage { Coverage }
import ./packing { Problem, Proposals }
import ./patch { Load, Patch, share_held, share_out }
import ./plot { Area, Plot }
import ./units { Position }

pub type Design {
  pub readonly plot: Plot,
  pub readonly patch: Patch,
  pub readonly left_out_if_released: Size,
  proposals: Proposals,
}
  // The patch is never out of date, so its rules hold of the plot's own lamps and dimmers.
  claim @patch.ratings == @plot.stage.dimmers and @patch.plugs.size == @plot.lamps.size
  claim every i in 0..@plot.lamps.size {
    @patch.plugs[i].load.watts == @plot.lamps[i].watts
      and @patch.plugs[i].load.levels == @plot.lamps[i].levels
  }

  // The patch isn't saved, so it mustn't depend on the order of the edits. Otherwise a show that
  // was opened again wouldn't match its paperwork.
  claim @proposals == problem_of(@plot).proposals()
  claim if @plot.is_held() {
    share_held(loads_of(@plot), @plot.stage.dimmers, pins_of(@plot), record_of(@plot)) returns _
      and @patch
        == share_held(loads_of(@plot), @plot.stage.dimmers, pins_of(@plot), record_of(@plot))
  } else {
    @patch == share_out(loads_of(@plot), @plot.stage.dimmers, @proposals)
  }

  claim @patch.is_full()
  claim @left_out_if_released
    == share_out(loads_of(@plot), @plot.stage.dimmers, @proposals).left_out_count()

fn loads_of(plot: Plot) -> List<Load> {
  plot.lamps.map(lamp => Load { watts: lamp.watts, levels: lamp.levels })
}

fn problem_of(plot: Plot) -> Problem { Problem.new(loads_of(plot), plot.stage.dimmers) }

fn pins_of(plot: Plot) -> List<Size?> { plot.lamps.map(lamp => plot.pin(lamp.number)) }

fn record_of(plot: Plot) -> List<Size?> {
  plot.lamps.map(lamp => plot.recorded_dimmer(lamp.number))
}

// The sharing for a held rig, which needs no search.
pub fn held_patch(plot: Plot) -> Patch {
  share_held(loads_of(plot), plot.stage.dimmers, pins_of(plot), record_of(plot))
}

pub fn Design.new(take plot: Plot) -> Design {
  claim result.plot == old plot

  proposals = problem_of(plot).proposals()
  Design.from_search(plot, proposals)
}

fn Design.from_search(take plot: Plot, take proposals: Proposals) -> Design {
  proved require proposals == problem_of(plot).proposals()
  claim result.plot == old plot

  released = share_out(loads_of(plot), plot.stage.dimmers, proposals)
  left_out_if_released = released.left_out_count()
  patch = if plot.is_held() { held_patch(plot) } else { released }
  Design { plot, patch, left_out_if_released, proposals }
}

// Like `new`, but keeps the patch after a change that the dimmers can't notice, such as aiming. It
// only searches again if the rack, the watts or which lamps match has changed.
pub fn Design.revised(self, take plot: Plot) -> Design {
  claim result.plot == old plot

  if problem_of(plot) != problem_of(@plot) { return Design.new(plot) }
  is_same = loads_of(plot) == @patch.plugs.map(plug => plug.load)
    and plot.is_held() == @plot.is_held()
    and pins_of(plot) == pins_of(@plot)
    and record_of(plot) == record_of(@plot)
  if is_same { Design { ..self, plot } } else { Design.from_search(plot, @proposals) }
}

// The plot, with each lamp's present dimmer recorded as where it's plugged.
pub fn Design.held_plot(self) -> Plot {
  claim result.is_held() and result.lamps == @plot.lamps and result.stage == @plot.stage
  claim every i, lamp in @plot.lamps {
    result.recorded_dimmer(lamp.number) == @patch.plugs[i].dimmer
      and result.pin(lamp.number) == @plot.pin(lamp.number)
  }

  claim every number: Size {
    result.recorded_dimmer(number) is none or any lamp in @plot.lamps { lamp.number == number }
  }

  claim result.held is some(hold) and hold.removed.is_empty()

  var record = Map<Size, Size>(), plot = copy @plot
  for index, lamp in @plot.lamps {
    invariant every i in 0..index { record.get(@plot.lamps[i].number) == @patch.plugs[i].dimmer }
    invariant every number, _ in record {
      any i in 0..index { @plot.lamps[i].number == number }
    }

    if @patch.plugs[index].dimmer is some(dimmer) { record[lamp.number] = dimmer }
  }

  plot.hold(record)
  plot
}

pub proof fn holding_moves_no_lamp(before: Design, after: Design) {
  require after.plot == before.held_plot()
  claim after.patch == before.patch

  prove loads_of(after.plot) == loads_of(before.plot)
    and pins_of(after.plot) == pins_of(before.plot)
  prove before.patch.is_full() by { cases before.plot.is_held() }
  prove before.patch.has_record(record_of(after.plot))
  prove if before.plot.is_held() { after.patch == before.patch }
  prove if not before.plot.is_held() { after.patch == before.patch }
}

// With no scene, every lamp that has a dimmer is on, as when they're being focused.
pub fn Design.is_on(self, lamp: Size, scene: Size?) -> Bool {
  require lamp < @plot.lamps.size

  // No view counts on a lamp that isn't plugged in.
  claim if result { @patch.plugs[lamp].dimmer is not none }

  // A lamp that can't come on in a scene is never counted there, and every other lamp is.
  claim if result and scene is some(playing) {
    @plot.lamps[lamp].levels[playing] != 0 and not @patch.plugs[lamp].is_left_out()
  }

  claim if not result {
    @patch.plugs[lamp].dimmer is none
      or (scene is some(playing) and @plot.lamps[lamp].levels[playing] == 0)
  }

  if @patch.plugs[lamp].dimmer is none { return false }
  shown = scene else return true
  @plot.lamps[lamp].levels[shown] > 0
}

fn Design.beams(self, scene: Size?) -> List<Beam> {
  require if scene is some(shown) { shown < @plot.scenes.size }

  claim every beam in result {
    any i in 0..@plot.lamps.size { @is_on(i, scene) and beam == @plot.beam(@plot.lamps[i]) }
  }

  claim every i in 0..@plot.lamps.size {
    if @is_on(i, scene) { result.has(@plot.beam(@plot.lamps[i])) }
  }

  var beams = List<Beam>()
  for index, lamp in @plot.lamps {
    if @is_on(index, scene) { beams.push(@plot.beam(lamp)) }
  }

  beams
}

pub fn Design.coverage(self, area: Area, scene: Size?) -> Coverage {
  require if scene is some(shown) { shown < @plot.scenes.size }

  // 100% is never a figure that's been rounded up.
  claim every side: Side { (result.percent(side) == 100) == result.is_lit_from(side) }

  // If the area is called lit from a side, then wherever an actor stands in it, a lamp that's on
  // lights that side of her face, at the chosen height.
  claim every side: Side, face: Position {
    if result.is_lit_from(side)
        and area.takes_in(face.x, face.y)
        and face.z == @plot.stage.face_height {
      any i in 0..@plot.lamps.size {
        @is_on(i, scene) and @plot.beam(@plot.lamps[i]).lights(side, face)
      }
    }
  }

  // The same holds of each tile that counts toward the percentage of a partly lit area.
  claim every side: Side, face: Position {
    every tile in result.tiles {
      if tile.is_lit(side)
          and tile.outline.has(face.x, face.y)
          and face.z == @plot.stage.face_height {
        any i in 0..@plot.lamps.size {
          @is_on(i, scene) and @plot.beam(@plot.lamps[i]).lights(side, face)
        }
      }
    }
  }

  // If one lamp that's on covers the area, it's never said to lack light from that side.
  claim every side: Side {
    every i in 0..@plot.lamps.size {
      if @plot.beam(@plot.lamps[i]) returns beam {
        if @is_on(i, scene) and beam.covers(side, area.outline(), @plot.stage.face_height) {
          result.is_lit_from(side)
        }
      }
    }
  }

  (beams, outline, height) = (@beams(scene), area.outline(), @plot.stage.face_height)
  measured = coverage.measure(beams, outline, height)
  prove every side: Side, face: Position {
    if measured.is_lit_from(side) and outline.has(face.x, face.y) and face.z == height {
      any beam in beams { beam.lights(side, face) }
    }
  } by {
    if outline.has(face.x, face.y) and face.z == height {
      coverage.no_face_is_dark(beams, outline, height, side, face)
    }
  }

  prove every side: Side, face: Position {
    every tile in measured.tiles {
      if tile.is_lit(side) and tile.outline.has(face.x, face.y) and face.z == height {
        any beam in beams { beam.lights(side, face) }
      }
    }
  } by {
    coverage.no_tile_is_dark(beams, outline, height, side, face)
  }

  prove every side: Side, beam: Beam {
    if beams.has(beam) and beam.covers(side, outline, height) { measured.is_lit_from(side) }
  } by {
    if beams.has(beam) and beam.covers(side, outline, height) {
      coverage.no_false_alarm(beams, beam, outline, height, side)
    }
  }

  measured
}

// The first scene that lights all of the area from both sides.
pub fn Design.scene_that_lights(self, area: Area) -> Size? {
  claim match result {
    some(scene) => scene < @plot.scenes.size and @coverage(area, scene).verdict() is :lit
    none => every scene in 0..@plot.scenes.size { @coverage(area, scene).verdict() is not :lit }
  }

  for scene in 0..@plot.scenes.size {
    if coverage.is_fully_lit(@beams(scene), area.outline(), @plot.stage.face_height) {
      return scene
    }
  }

  none
}
