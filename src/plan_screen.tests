import ./beam { Side }
import ./helpers { Desk, after }
import ./light_model { doubt, lamps_that_are_on, percent_lit }
import ./plot { Plot }
import ./sample { sample }
import ./shows { random_show }

test "the plan marks the area that lacks light from one side" {
  desk = after(sample(), "")

  // Lamp 4 spills past the desk onto a corner of the door.
  expect desk.shows("Door 100% 10%") and desk.shows("Sofa 100% 100%")
  expect desk.shows("›››") and not desk.shows("‹‹") and not desk.shows("××")
}

test "a scene shows only its own light" {
  desk = after(sample(), "[")
  expect desk.shows("Scene: Midnight") and desk.shows("Sofa 0% 0%") and desk.shows("×××")
  expect after(sample(), "]]]]").shows("All lamps on")
}

test "looking at the floor doesn't change what counts as lit" {
  desk = after(sample(), "f")
  expect desk.shows("Pools on the floor") and desk.shows("Sofa 100% 100%")
}

test "Tab goes round the things of one kind" {
  expect after(sample(), "\x1b[Z").shows("No dimmer!")
  expect after(sample(), "b\t").shows("Bar: Middle")
  expect after(sample(), "a\t\t\t").shows("Area: Sofa")
  expect after(Plot.new(), "\t").shows("No bars yet.")
}

// The rest of the sidebar's first line that starts with this text.
fn sidebar_after(desk: Desk, start: Str) -> Text? {
  for row in desk.glyphs() {
    line = row.last_items(sidebar_width).map(glyph => "{glyph.char}").join("")
    if line.strip_prefix(start) is some(rest) { return rest.trim() }
  }

  none
}

test "the sidebar gives each lamp's dimmer, and its level in the scene" {
  var desk = after(sample(), "]]")
  for expected in ["3, at 100%", "3, at 100%", "4, at 40%", "4, at 40%", "1, at 70%", "2, at 90%"] {
    expect sidebar_after(desk, "Dimmer ") == expected
    desk.press("\t")
  }

  expect sidebar_after(desk, "Dimmer ") is none and desk.color_of("No dimmer!") == :red
}

test "a lamp that's never on isn't counted as lacking a dimmer" {
  var show = sample()
  show.set_lamp(0, Lamp { ..show.lamps[0], levels: [0, 0, 0] })
  desk = after(show, "")
  expect desk.shows("Off in every scene") and desk.shows("No dimmer for 1 lamp ")
}

test "the sidebar's percentages agree with trigonometry" (seed: u64) {
  show = random_show(seed, 10)
  desk = after(show, each("", "]", "f["))
  lamps = lamps_that_are_on(desk.app.design, desk.app.scene)
  for area in show.areas {
    figures = sidebar_after(desk, area.name) else panic("each area is listed")
    for column, side in [Side.left, :right] {
      shown = figures.words().get(column)?.trim_suffix("%").to_int()
      expect shown is some(percent)
        and percent_lit(show, lamps, area, side, doubt) <= percent
        and percent <= percent_lit(show, lamps, area, side, -doubt)
    }
  }
}

test "an area that lacks light is listed even if there's no room for them all" {
  var show = sample()
  show.areas = List.filled(30, show.areas[0]) + [show.areas[2]]
  expect after(show, "").shows("Door 100% 10%")
}

test "the sidebar says where the selected thing is" {
  expect sidebar_after(after(sample(), ""), "At ") == "4.50 left, 2.00 out"
  expect sidebar_after(after(sample(), ""), "Aim ") == "1.25 left, 3.00 up"
  expect sidebar_after(after(sample(), "b"), "At ") == "center, 2.00 out"
  expect sidebar_after(after(sample(), "a"), "At ") == "2.00 left, 1.75 up"
}
