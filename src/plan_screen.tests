import ./helpers { after }
import ./plot { Plot }
import ./sample { sample }

test "the plan marks the area that lacks light from one side" {
  desk = after(sample(), "")

  // Lamp 4 spills past the desk onto a corner of the door.
  expect desk.shows("Door 100% 10%") and desk.shows("Sofa 100% 100%")
  expect desk.shows("›››") and not desk.shows("‹‹") and not desk.shows("××")
}

test "a scene shows only its own light" {
  desk = after(sample(), "[")
  expect desk.shows("Scene: Midnight") and desk.shows("Sofa 0% 0%") and desk.shows("×××")
  expect after(sample(), "]]]]").shows("All lamps on")
}

test "looking at the floor doesn't change what counts as lit" {
  desk = after(sample(), "f")
  expect desk.shows("Pools on the floor") and desk.shows("Sofa 100% 100%")
}

test "Tab goes round the things of one kind" {
  expect after(sample(), "\x1b[Z").shows("No dimmer!")
  expect after(sample(), "b\t").shows("Bar: Middle")
  expect after(sample(), "a\t\t\t").shows("Area: Sofa")
  expect after(Plot.new(), "\t").shows("No bars yet.")
}
