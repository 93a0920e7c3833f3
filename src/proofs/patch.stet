part of patch

// Plugging in more lamps never makes room on a dimmer.

proof fn watts_only_grow(few: [Plug], more: [Plug], dimmer: Int) {
  require is_part_of(few, more)
  claim watts_on(few, dimmer) <= watts_on(more, dimmer)

  if few.size > 0 {
    watts_only_grow(few[..few.size - 1], more[..more.size - 1], dimmer)
  }
}

proof fn stays_barred(ratings: [Watts], few: [Plug], more: [Plug]) {
  require is_part_of(few, more)
  claim every dimmer in 0..ratings.size {
    every load: Load {
      if is_barred(ratings, few, dimmer, load) { is_barred(ratings, more, dimmer, load) }
    }
  } by {
    watts_only_grow(few, more, dimmer)
  }
}
