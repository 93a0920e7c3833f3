part of plot

proof fn rising_indexes_are_in_place(order: [Size]) {
  require every index in order { index < order.size }
  require every j in 0..order.size {
    every i in 0..j { order[i] < order[j] }
  }

  claim every at, index in order { index == at }

  prove every at in 0..order.size { order[at] >= at }

  // Each index also leaves room for those after it.
  prove every back in 0..order.size { order[order.size - 1 - back] <= order.size - 1 - back }
}

// If the hung lamps already count from 1, no removed lamp has to give way.
proof fn removed_lamps_stay(hold: Hold, hung: [Size], record: Map<Size, Size>) {
  require every i, number in hung { number == i + 1 }
  require hold.keeps_removed(hung, record), not hold.record.has(0)
  claim every number: Size {
    1 <= number <= hung.size or record.get(number) == hold.record.get(number)
  }

  prove every number: Size {
    if 1 <= number <= hung.size { hung[number - 1] == number and hung.has(number) }
  }
}
