// What the crew has to change, to get from a held rig's record to its patch.
import ./design { Design }

// `from` and `to` are indexes of dimmers.
pub data Replug { number: Size, from: Size?, to: Size?, is_removed: Bool }

spec fn is_hung(design: Design, number: Int) -> Bool {
  any lamp in design.plot.lamps { lamp.number == number }
}

// Whether the row moves its lamp from where it's recorded to where the patch has it.
spec fn Replug.is_right(self, design: Design) -> Bool {
  @from == design.plot.recorded_dimmer(@number)
    and @from != @to
    and if @is_removed {
      @to is none and not is_hung(design, @number)
    } else {
      any i, lamp in design.plot.lamps {
        lamp.number == @number and @to == design.patch.plugs[i].dimmer
      }
    }
}

spec fn is_listed(rows: [Replug], number: Int) -> Bool {
  any row in rows { row.number == number }
}

// The lamps whose dimmers differ from the record, in rising number.
pub fn replugs(design: Design) -> List<Replug> {
  // A crew that starts from the record and follows the list ends up with the patch: each row is
  // right, a lamp with no row is already where it belongs, and no removed lamp is left plugged in.
  claim every row in result { row.is_right(design) }
  claim every i, lamp in design.plot.lamps {
    if design.plot.is_held() and not is_listed(result, lamp.number) {
      design.plot.recorded_dimmer(lamp.number) == design.patch.plugs[i].dimmer
    }
  }

  claim every number: Size {
    if not is_hung(design, number) and not is_listed(result, number) {
      design.plot.recorded_dimmer(number) is none
    }
  }

  hold = design.plot.held else return []
  (moved_lamps(design) + removed_lamps(design, hold.record)).sorted_by(replug => replug.number)
}

fn moved_lamps(design: Design) -> List<Replug> {
  claim every row in result { row.is_right(design) }
  claim every i, lamp in design.plot.lamps {
    is_listed(result, lamp.number)
      or design.plot.recorded_dimmer(lamp.number) == design.patch.plugs[i].dimmer
  }

  var rows = List<Replug>()
  for index, lamp in design.plot.lamps {
    (from, to) = (design.plot.recorded_dimmer(lamp.number), design.patch.plugs[index].dimmer)
    if from != to {
      rows.push(Replug { number: lamp.number, from, to, is_removed: false })
    }
  }

  rows
}

fn removed_lamps(design: Design, record: Map<Size, Size>) -> List<Replug> {
  claim every row in result {
    row.is_removed
      and row.to is none
      and not is_hung(design, row.number)
      and record.get(row.number) is some(dimmer)
      and row.from == dimmer
  }

  claim every number, _ in record { is_hung(design, number) or is_listed(result, number) }

  hung = Set.of(design.plot.lamps.map(lamp => lamp.number))
  var rows = List<Replug>()
  for number, from in record {
    if not hung.has(number) {
      rows.push(Replug { number, from, to: none, is_removed: true })
    }
  }

  rows
}

pub proof fn holding_leaves_nothing_to_replug(before: Design, after: Design) {
  require after.plot == before.held_plot()
  claim if replugs(after) returns rows { rows.is_empty() }

  design.holding_moves_no_lamp(before, after)
  prove every row: Replug { not row.is_right(after) }
}
