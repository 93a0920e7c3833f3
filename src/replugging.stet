// What the crew has to change, to get from a held rig's record to its patch.
import ./design { Design }

// `from` and `to` are indexes of dimmers.
pub data Replug { number: Size, from: Size?, to: Size?, is_removed: Bool }

spec fn is_hung(design: Design, number: Int) -> Bool {
  any lamp in design.plot.lamps { lamp.number == number }
}

spec fn is_listed(rows: [Replug], number: Int) -> Bool {
  any row in rows { row.number == number }
}

// The lamps whose dimmers differ from the record, in rising number.
pub fn replugs(design: Design) -> List<Replug> {
  // A crew that starts from the record and follows the list ends up with the patch. Each row moves
  // a lamp from where it's plugged to where it belongs, and a removed lamp belongs nowhere.
  claim every row in result {
    row.from == design.plot.recorded_dimmer(row.number) and row.from != row.to
  }

  claim every row in result {
    every i, lamp in design.plot.lamps {
      if lamp.number == row.number { row.to == design.patch.plugs[i].dimmer }
    }
  }

  claim every row in result {
    row.is_removed != is_hung(design, row.number) and (row.to is none or not row.is_removed)
  }

  // A lamp that has no row is already where it belongs.
  claim every i, lamp in design.plot.lamps {
    if design.plot.is_held() and not is_listed(result, lamp.number) {
      design.plot.recorded_dimmer(lamp.number) == design.patch.plugs[i].dimmer
    }
  }

  claim every number: Size {
    if not is_hung(design, number) and not is_listed(result, number) {
      design.plot.recorded_dimmer(number) is none
    }
  }

  hold = design.plot.held else return []
  var all = List<Replug>()
  for index, lamp in design.plot.lamps {
    (from, to) = (design.plot.recorded_dimmer(lamp.number), design.patch.plugs[index].dimmer)
    if from != to {
      all.push(Replug { number: lamp.number, from, to, is_removed: false })
    }
  }

  hung = Set.of(design.plot.lamps.map(lamp => lamp.number))
  for number, from in hold.record {
    invariant every done: Size {
      if hold.record.has(done) and not _rest.has(done) { hung.has(done) or is_listed(all, done) }
    }

    if not hung.has(number) {
      all.push(Replug { number, from, to: none, is_removed: true })
    }
  }

  all.sorted_by(replug => replug.number)
}
