// What the crew has to change, to get from a held rig's record to its patch.
import unicode
import ./design { Design }
import ./plot { Removed }

// A removed lamp has no number here, since a crew's printout may have that on another lamp.
pub type Listed = hung(number: Size) | removed(name: Text)

// `from` and `to` are indexes of dimmers.
pub data Replug { lamp: Listed, from: Size?, to: Size? }

// Whether the row moves a hung lamp from where it's recorded to where the patch has it.
spec fn Replug.is_right(self, design: Design) -> Bool {
  @lamp is :hung(number)
    and @from == design.plot.recorded_dimmer(number)
    and @from != @to
    and any i, lamp in design.plot.lamps {
      lamp.number == number and @to == design.patch.plugs[i].dimmer
    }
}

spec fn is_listed(rows: [Replug], number: Int) -> Bool {
  any row in rows { row.lamp is :hung(listed) and listed == number }
}

fn unplugging(lamp: Removed) -> Replug {
  claim result.lamp is :removed(name) and name == lamp.name
  claim result.from == lamp.dimmer and result.to is none

  Replug { lamp: :removed(lamp.name), from: lamp.dimmer, to: none }
}

// The removed lamps, and then those whose dimmers differ from the record, in rising number.
pub fn replugs(design: Design) -> List<Replug> {
  // A crew that starts from the record and follows the list ends up with the patch: each removed
  // lamp is unplugged, each other row is right, and a lamp with no row is already where it belongs.
  spec removed = design.plot.removed_lamps()
  claim result.size >= removed.size
    and is_permutation(result[..removed.size], removed.map(lamp => unplugging(lamp)))
  claim every row in result[removed.size..] { row.is_right(design) }
  claim every i, lamp in design.plot.lamps {
    if design.plot.is_held() and not is_listed(result, lamp.number) {
      design.plot.recorded_dimmer(lamp.number) == design.patch.plugs[i].dimmer
    }
  }

  if not design.plot.is_held() { return [] }
  design.plot.removed_lamps()
      .sorted_by(lamp => (lamp.dimmer, alphabetical(lamp.name)))
      .map(lamp => unplugging(lamp))
    + moved_lamps(design)
}

// Capitals make no difference, and a letter with an accent goes with the plain one.
fn alphabetical(name: Str) -> Text { unicode.nfd(unicode.name_key(name)) }

fn moved_lamps(design: Design) -> List<Replug> {
  claim every row in result { row.is_right(design) }
  claim every i, lamp in design.plot.lamps {
    is_listed(result, lamp.number)
      or design.plot.recorded_dimmer(lamp.number) == design.patch.plugs[i].dimmer
  }

  var rows = List<Replug>()
  for index, lamp in design.plot.lamps {
    (from, to) = (design.plot.recorded_dimmer(lamp.number), design.patch.plugs[index].dimmer)
    if from != to { rows.push(Replug { lamp: :hung(lamp.number), from, to }) }
  }

  rows
}

pub proof fn holding_leaves_nothing_to_replug(before: Design, after: Design) {
  require after.plot == before.held_plot()
  claim if replugs(after) returns rows { rows.is_empty() }

  design.holding_moves_no_lamp(before, after)
  prove after.plot.removed_lamps().is_empty()
  prove every row: Replug { not row.is_right(after) }
}
