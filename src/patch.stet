// Which lamps are plugged into which dimmers. No Patch can break the two rules for sharing one.
part proofs/patch

import ./keeping
import ./packing { Proposals }
import ./units { Percent, Watts }

// All that a dimmer needs to know of a lamp. There's a level for each scene.
pub data Load { watts: Watts, levels: List<Percent> }

// `dimmer` is an index in the patch's ratings.
pub data Plug { load: Load, dimmer: Size? }

// A lamp with no dimmer is `left_out` if it's on in some scene, and `unused` if it isn't.
pub type Status = plugged(dimmer: Size) | left_out | unused

// There's a plug for each lamp, in the plot's order.
pub type Patch { pub readonly ratings: List<Watts>, pub readonly plugs: List<Plug> }
  // No dimmer carries more watts than its rating.
  claim every dimmer in 0..@ratings.size { watts_on(@plugs, dimmer) <= @ratings[dimmer] }

  // Lamps share a dimmer only if their levels match in every scene.
  claim every one in @plugs {
    every other in @plugs {
      if one.dimmer is not none and one.dimmer == other.dimmer {
        one.load.levels == other.load.levels
      }
    }
  }

  // No lamp is on a dimmer that the theater doesn't have.
  claim every plug in @plugs {
    if plug.dimmer is some(dimmer) { dimmer < @ratings.size }
  }

  // A lamp that's off in every scene has no dimmer.
  claim every plug in @plugs { plug.dimmer is none or plug.load.is_used() }

spec fn watts_on(plugs: [Plug], dimmer: Int) -> Int {
  plugs.sum(plug => if plug.dimmer == dimmer { plug.load.watts } else { 0 })
}

pub fn Load.is_used(self) -> Bool { @levels.any(level => level > 0) }

// Whether the lamp is on in some scene, and has no dimmer.
pub fn Plug.is_left_out(self) -> Bool {
  claim result == (@dimmer is none and not every level in @load.levels { level == 0 })

  @dimmer is none and @load.is_used()
}

pub fn Plug.status(self) -> Status {
  claim match result {
    :plugged(dimmer) => @dimmer == dimmer
    :left_out => @is_left_out()
    :unused => @dimmer is none and not @is_left_out()
  }

  if @dimmer is some(dimmer) { return :plugged(dimmer) }
  if @load.is_used() { :left_out } else { :unused }
}

pub fn Patch.left_out_count(self) -> Size { @plugs.count(plug => plug.is_left_out()) }

pub fn Patch.watts(self, dimmer: Size) -> Int {
  claim result == watts_on(@plugs, dimmer)

  @plugs.sum(plug => if plug.dimmer == dimmer { plug.load.watts } else { 0 })
}

pub fn Patch.has_room(self, dimmer: Size, load: Load) -> Bool {
  @watts(dimmer) + load.watts <= @ratings[dimmer]
}

// Whether adding this load to the dimmer would break one of the two rules.
spec fn is_barred(ratings: [Watts], plugs: [Plug], dimmer: Int, load: Load) -> Bool {
  require 0 <= dimmer < ratings.size

  watts_on(plugs, dimmer) + load.watts > ratings[dimmer]
    or any other in plugs { other.dimmer == dimmer and other.load.levels != load.levels }
}

// Whether `more` has the same lamps, and has moved none of those that `few` has plugged in.
spec fn is_part_of(few: [Plug], more: [Plug]) -> Bool {
  few.size == more.size and every lamp in 0..few.size {
    few[lamp].load == more[lamp].load
      and (few[lamp].dimmer is none or few[lamp].dimmer == more[lamp].dimmer)
  }
}

pub fn Patch.can_take(self, dimmer: Size, load: Load) -> Bool {
  require dimmer < @ratings.size
  claim result == not is_barred(@ratings, @plugs, dimmer, load)

  not @plugs.any(other => other.dimmer == dimmer and other.load.levels != load.levels)
    and @has_room(dimmer, load)
}

// Plugs in a lamp that's been left out, if the rules allow it.
fn Patch.try_plug(edit self, lamp: Size, dimmer: Size) -> Bool {
  proved require lamp < @plugs.size and @plugs[lamp].is_left_out()

  if not @can_take(dimmer, @plugs[lamp].load) { return false }
  @plugs[lamp].dimmer = dimmer
  true
}

// Whether no dimmer could take any of the lamps that are left out.
pub spec fn Patch.is_full(self) -> Bool {
  every plug in @plugs {
    if plug.is_left_out() {
      every dimmer in 0..@ratings.size { is_barred(@ratings, @plugs, dimmer, plug.load) }
    }
  }
}

// Shares the lamps out among dimmers of these ratings, as far as it can in the way that's proposed.
pub fn share_out(loads: [Load], ratings: [Watts], proposals: Proposals) -> Patch {
  claim result.ratings == ratings and result.plugs.size == loads.size
  claim every lamp in 0..loads.size { result.plugs[lamp].load == loads[lamp] }
  claim result.is_full()

  first = plug_up(loads, ratings, proposals.whole_rig)
  if first.left_out_count() == 0 { return first }

  // Shows have been printed with the first sharing, so it only gives way to one that powers more.
  second = plug_up(loads, ratings, proposals.by_groups else return first)
  if second.left_out_count() < first.left_out_count() { second } else { first }
}

fn plug_up(loads: [Load], ratings: [Watts], proposal: [Size?]) -> Patch {
  claim result.ratings == ratings and result.plugs.size == loads.size
  claim every lamp in 0..loads.size { result.plugs[lamp].load == loads[lamp] }
  claim result.is_full()

  var patch = plug_wanted(loads, ratings, proposal)

  // A search that was cut short may have missed some room.
  patch.plug_the_rest(:lowest_number)
  patch
}

pub spec fn Patch.has_record(self, record: [Size?]) -> Bool {
  @plugs.size == record.size and every lamp, plug in @plugs { plug.dimmer == record[lamp] }
}

// Whether each lamp that's left out is barred from the dimmer that's wanted for it, if any.
spec fn Patch.has_tried(self, wanted: [Size?]) -> Bool {
  @plugs.size == wanted.size and every lamp, plug in @plugs {
    if plug.is_left_out() and wanted[lamp] is some(dimmer) and dimmer < @ratings.size {
      is_barred(@ratings, @plugs, dimmer, plug.load)
    }
  }
}

// Shares out a held rig. `pins` and `record` have a dimmer, or none, for each lamp.
pub fn share_held(loads: [Load], ratings: [Watts], pins: [Size?], record: [Size?]) -> Patch {
  require pins.size == loads.size and record.size == loads.size
  claim result.ratings == ratings and result.plugs.size == loads.size
  claim every lamp in 0..loads.size { result.plugs[lamp].load == loads[lamp] }

  // A lamp is only left out if no dimmer could take it as well as what it has.
  claim result.is_full()

  // A used lamp leaves its recorded dimmer only for its own pin, or because that dimmer is gone or
  // can't take it along with the lamps that it now has.
  claim every lamp, plug in result.plugs {
    if plug.load.is_used() and record[lamp] is some(dimmer) and plug.dimmer != dimmer {
      (plug.dimmer is not none and plug.dimmer == pins[lamp])
        or dimmer >= ratings.size
        or is_barred(ratings, result.plugs, dimmer, plug.load)
    }
  }

  // The pinned lamps are placed first, and never give way.
  spec pinned = plug_wanted(loads, ratings, pins).plugs
  claim is_part_of(pinned, result.plugs)

  // A patch comes back from its own record, whether it was a held rig's or the search's.
  claim every before: Patch {
    if before.ratings == ratings
        and is_part_of(pinned, before.plugs)
        and before.is_full()
        and before.has_record(record) {
      result == before
    }
  }

  var patch = plug_wanted(loads, ratings, pins)
  patch.plug_each(keeping.propose(patch, record))

  // The proposal isn't proved to be complete, so every recorded lamp is offered its dimmer.
  patch.plug_each(record)
  spec kept = patch
  patch.plug_the_rest(:in_use_or_smallest)

  // A lamp that its recorded dimmer turned away can't fit there now that more have been placed.
  proof stays_barred(ratings, kept.plugs, patch.plugs)
  proof record_comes_back(pinned, kept, patch, record)
  patch
}

// A new patch, in which each lamp has only been tried on the dimmer that's wanted for it.
fn plug_wanted(loads: [Load], ratings: [Watts], wanted: [Size?]) -> Patch {
  require wanted.size == loads.size
  claim result.ratings == ratings and result.plugs.size == loads.size
  claim every i, plug in result.plugs {
    plug.load == loads[i] and (plug.dimmer is none or plug.dimmer == wanted[i])
  }

  var patch = Patch { ratings, plugs: loads.map(load => Plug { load, dimmer: none }) }
  patch.plug_each(wanted)
  patch
}

// Tries each lamp that's still left out on the dimmer that's wanted for it, if that's in the rack.
fn Patch.plug_each(edit self, wanted: [Size?]) {
  proved require wanted.size == @plugs.size
  claim @ratings == old @ratings and is_part_of(old @plugs, @plugs)
  claim every i, plug in @plugs {
    plug.dimmer == (old @plugs)[i].dimmer or plug.dimmer == wanted[i]
  }

  claim @has_tried(wanted)

  for lamp in 0..@plugs.size {
    invariant every i in 0..lamp {
      if @plugs[i].is_left_out() and wanted[i] is some(tried) and tried < @ratings.size {
        is_barred(@ratings, @plugs, tried, @plugs[i].load)
      }
    }

    if wanted[lamp] is some(dimmer) and dimmer < @ratings.size and @plugs[lamp].is_left_out() {
      _ = @try_plug(lamp, dimmer)
    }
  }
}

// Which dimmer a leftover lamp gets, of those that can take it. After a search it's the lowest
// number, and in a held rig it's as step 3 in NOTES.md says. The two can't be made one: the patch
// isn't saved, so changing either would move the lamps of shows that are already printed and
// cabled.
type Preference = lowest_number | in_use_or_smallest

fn Patch.plug_the_rest(edit self, preference: Preference) {
  claim @ratings == old @ratings and is_part_of(old @plugs, @plugs)
  claim @is_full()

  for lamp in 0..@plugs.size {
    invariant every i in 0..lamp {
      if @plugs[i].is_left_out() {
        every tried in 0..@ratings.size { is_barred(@ratings, @plugs, tried, @plugs[i].load) }
      }
    }

    if @plugs[lamp].is_left_out() and @best_dimmer(@plugs[lamp].load, preference) is some(dimmer) {
      _ = @try_plug(lamp, dimmer)
    }
  }
}

// Between dimmers that are equally good, this is the one with the lowest number.
fn Patch.best_dimmer(self, load: Load, preference: Preference) -> Size? {
  claim match result {
    some(dimmer) => dimmer < @ratings.size and not is_barred(@ratings, @plugs, dimmer, load)
    none => every dimmer in 0..@ratings.size { is_barred(@ratings, @plugs, dimmer, load) }
  }

  rack: List<Size> = List.filled_by(@ratings.size, dimmer => dimmer)
  match preference {
    :lowest_number => try rack.first_where(dimmer => @can_take(dimmer, load))
    :in_use_or_smallest => {
      able = rack.filter(dimmer => @can_take(dimmer, load))
      try able.min_by(dimmer => if @watts(dimmer) > 0 { 0 } else { Int(@ratings[dimmer]) })
    }
  }
}
