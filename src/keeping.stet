// Chooses which of its recorded lamps each dimmer of a held rig keeps.
// This only proposes: a Patch decides what's allowed.
import ./patch { Patch }
import ./units { Percent, Watts }

data Candidate { lamp: Size, watts: Watts }

// How many of these fit in the room. The watts are in rising order.
fn most_that_fit(watts: [Watts], room: Int) -> Size {
  var left = room
  for count, next in watts {
    if next > left { return count }
    left -= next
  }

  watts.size
}

// As many lamps as fit in the room. Each one, from the lowest up, is taken if enough of the later
// ones still fit with it.
fn largest_set(group: [Candidate], room: Int) -> List<Size> {
  var later = group.map(candidate => candidate.watts).sorted()
  wanted = most_that_fit(later, room)
  var chosen = List<Size>(), left = room
  for Candidate { lamp, watts } in group {
    _ = later.remove(later.find(watts) else panic("each lamp's watts are listed"))
    if watts <= left and chosen.size + 1 + most_that_fit(later, left - watts) == wanted {
      chosen.push(lamp)
      left -= watts
    }
  }

  chosen
}

fn kept_by(pinned: Patch, record: [Size?], dimmer: Size) -> List<Size> {
  var groups = Map<List<Percent>, List<Candidate>>()
  for lamp, plug in pinned.plugs {
    if record[lamp] == dimmer and plug.is_left_out() and pinned.can_take(dimmer, plug.load) {
      groups.get_or_insert(plug.load.levels, []).push(Candidate { lamp, watts: plug.load.watts })
    }
  }

  room = pinned.ratings[dimmer] - pinned.watts(dimmer)
  sets = groups.values().map(group => largest_set(group, room))
  sets.min_by(lamps => (-lamps.size, lamps[0])) else []
}

// Returns each lamp's recorded dimmer, or none if that doesn't keep it. In `pinned`, only the
// pinned lamps have been placed.
pub fn propose(pinned: Patch, record: [Size?]) -> List<Size?> {
  claim result.size == record.size
  claim every lamp, dimmer in result { dimmer is none or dimmer == record[lamp] }

  var kept = Set<Size>()
  for dimmer in 0..pinned.ratings.size { kept.extend(kept_by(pinned, record, dimmer)) }
  List.filled_by(record.size, lamp => if kept.has(lamp) { record[lamp] } else { none })
}
