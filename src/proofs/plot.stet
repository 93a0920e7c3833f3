part of plot

proof fn rising_indexes_are_in_place(order: [Size]) {
  require every index in order { index < order.size }
  require every j in 0..order.size {
    every i in 0..j { order[i] < order[j] }
  }

  claim every at, index in order { index == at }

  prove every at in 0..order.size { order[at] >= at }

  // Each index also leaves room for those after it.
  prove every back in 0..order.size { order[order.size - 1 - back] <= order.size - 1 - back }
}
