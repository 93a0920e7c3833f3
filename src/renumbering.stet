// The order in which a crew counts the lamps, and numbering them in that order.
part of plot

// A crew counts bar by bar, and from each bar's left or front end. Lamps at the same place keep
// their order.
spec fn is_counted_before(lamps: [Lamp], i: Int, j: Int) -> Bool {
  (some(one), some(other)) = (lamps.get(i), lamps.get(j)) else return false
  if one.bar != other.bar { return one.bar < other.bar }
  if one.offset != other.offset { one.offset < other.offset } else { i < j }
}

// The lamps' indexes, in the order that the hanging plan lists them.
pub fn Plot.hanging_order(self) -> List<Size> {
  claim result.size == @lamps.size and every index in result { index < @lamps.size }
  claim every j in 0..result.size {
    every i in 0..j { is_counted_before(@lamps, result[i], result[j]) }
  }

  // No lamp is left out, or counted twice.
  claim every index in 0..@lamps.size { result.has(index) }
  claim every j in 0..result.size {
    every i in 0..j { result[i] != result[j] }
  }

  indexes: List<Size> = List.filled_by(@lamps.size, index => index)
  indexes.sorted_by(index => (@lamps[index].bar, @lamps[index].offset))
}

// The plot, with its lamps numbered from 1 in their hanging order.
pub fn Plot.renumbered(self) -> Plot {
  claim result.stage == @stage and result.areas == @areas and result.bars == @bars
  claim result.scenes == @scenes and result.is_held() == @is_held()
  claim result.lamps.size == @lamps.size
  claim every at, index in @hanging_order() {
    result.lamps[at] == Lamp { ..@lamps[index], number: at + 1 }
      and result.recorded_dimmer(at + 1) == @recorded_dimmer(@lamps[index].number)
      and result.pin(at + 1) == @pin(@lamps[index].number)
  }

  // Whatever the order is, no lamp is lost, or changed in anything but its number.
  claim every lamp in @lamps {
    any other in result.lamps { Lamp { ..other, number: lamp.number } == lamp }
  }

  // No removed lamp's cable is forgotten.
  claim if result.held is some(hold) {
    hold.removed == @removed_lamps().map(lamp => lamp.renumbered(@lamps.size))
  }

  order = @hanging_order()
  Plot {
    ..self,
    lamps: List.filled_by(order.size, at => Lamp { ..@lamps[order[at]], number: at + 1 }),
    held: @held.map(hold => hold.renumbered(order.map(index => @lamps[index].number))),
  }
}

pub proof fn renumbering_again_changes_nothing(before: Plot, once: Plot, twice: Plot) {
  require identical(once, before.renumbered()), identical(twice, once.renumbered())
  claim twice == once

  order = once.hanging_order()
  prove every j in 0..order.size {
    every i in 0..j { is_counted_before(once.lamps, i, j) }
  }

  prove every j in 0..order.size {
    every i in 0..j { order[i] < order[j] }
  }

  rising_indexes_are_in_place(order)
  prove twice.lamps == once.lamps
  prove every number in 1..=once.lamps.size {
    once.lamps[number - 1].number == number and order[number - 1] == number - 1
  }

  prove if once.held is some(hold) and twice.held is some(again) { again.removed == hold.removed }
  prove every number: Size { twice.pin(number) == once.pin(number) }
  prove every number: Size {
    twice.recorded_dimmer(number) == once.recorded_dimmer(number)
  }
}

// `numbers` has the old numbers of lamps 1, 2, 3 and so on.
fn Hold.renumbered(self, numbers: [Size]) -> Hold {
  claim every index, number in numbers {
    result.record.get(index + 1) == @record.get(number)
      and result.pins.get(index + 1) == @pins.get(number)
  }

  claim every number, _ in result.pins { 1 <= number <= numbers.size }
  claim every number, _ in result.record { 1 <= number <= numbers.size }
  claim result.removed == @removed.map(lamp => lamp.renumbered(numbers.size))

  var record = Map<Size, Size>(), pins = Map<Size, Size>()
  for index, number in numbers {
    invariant every i in 0..index {
      record.get(i + 1) == @record.get(numbers[i]) and pins.get(i + 1) == @pins.get(numbers[i])
    }

    invariant every other, _ in record { 1 <= other <= index }
    invariant every other, _ in pins { 1 <= other <= index }

    if @record.get(number) is some(dimmer) { record[index + 1] = dimmer }
    if @pins.get(number) is some(dimmer) { pins[index + 1] = dimmer }
  }

  Hold { record, pins, removed: @removed.map(lamp => lamp.renumbered(numbers.size)) }
}

// The hung lamps take the numbers up to `hung_count`.
fn Removed.renumbered(self, hung_count: Size) -> Removed {
  claim result.name == @name and result.dimmer == @dimmer
  claim if result.number is some(number) { number > hung_count }

  if @number is some(number) and number <= hung_count {
    Removed { ..self, number: none }
  } else {
    self
  }
}
