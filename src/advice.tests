import ./helpers { after, down }
import ./sample { sample }
import ./units { Watts }

fn advice_with(dimmers: [Watts]) -> Text {
  var plot = sample()
  plot.stage.dimmers = dimmers
  explain(Design.new(plot), 6)
}

test "the advice names the closest match that has room, or what's missing" {
  expect advice_with([2400, 2400, 2400, 2400])
    == "Lamp 7 has no dimmer. It could share lamp 3's, at 80% in Morning, 40% in Sunset, 60% in Midnight."
  expect advice_with([1200, 1200]) == "Lamp 7 has no dimmer. None has 1000 W to spare."
  expect advice_with([999]) == "Lamp 7 has no dimmer. None is rated for its 1000 W."
}

test "taking the advice finds the lamp a dimmer" {
  var desk = after(sample(), "2{down.repeat(6)}")
  expect desk.shows("It could share lamp 6's, at 90% in Sunset, 0% in Midnight.")
  desk.press("m")
  expect desk.app.design.patch.plugs.all(plug => plug.dimmer is not none)
  expect not desk.shows("No dimmer")
}
