part of patch

// Plugging in more lamps never makes room on a dimmer.

proof fn stays_barred(ratings: [Watts], few: [Plug], more: [Plug]) {
  require is_part_of(few, more)
  claim every dimmer in 0..ratings.size {
    every load: Load {
      if is_barred(ratings, few, dimmer, load) { is_barred(ratings, more, dimmer, load) }
    }
  }
}

// A part of a patch has room for each of the other lamps, where the whole patch has it.
proof fn part_has_room(few: Patch, more: Patch, lamp: Int) {
  require few.ratings == more.ratings, is_part_of(few.plugs, more.plugs), 0 <= lamp < few.plugs.size
  claim if few.plugs[lamp].dimmer is none and more.plugs[lamp].dimmer is some(dimmer) {
    not is_barred(few.ratings, few.plugs, dimmer, few.plugs[lamp].load)
  }
}

// No more lamps can be added to a full patch.
proof fn full_is_final(few: Patch, more: Patch) {
  require few.ratings == more.ratings, is_part_of(few.plugs, more.plugs), few.is_full()
  claim few == more

  prove every i in 0..few.plugs.size { few.plugs[i] == more.plugs[i] } by {
    part_has_room(few, more, i)
  }
}

// A part of a patch that's been offered all of that patch's record has taken it all.
proof fn record_is_taken(few: Patch, more: Patch, record: [Size?]) {
  require few.ratings == more.ratings, is_part_of(few.plugs, more.plugs)
  require few.has_tried(record), more.has_record(record)
  claim few == more
}

// The first three are a held rig's plugs after each of its three steps.
proof fn record_comes_back(pinned: [Plug], kept: Patch, last: Patch, record: [Size?]) {
  require is_part_of(pinned, kept.plugs), kept.has_tried(record)
  require every i, plug in kept.plugs {
    plug.dimmer == pinned[i].dimmer or plug.dimmer == record[i]
  }

  require kept.ratings == last.ratings, is_part_of(kept.plugs, last.plugs)
  claim every before: Patch {
    if before.ratings == kept.ratings
        and is_part_of(pinned, before.plugs)
        and before.is_full()
        and before.has_record(record) {
      last == before
    }
  } by {
    record_is_taken(kept, before, record)
    full_is_final(before, last)
  }
}
