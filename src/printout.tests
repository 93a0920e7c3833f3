import ./plot { Plot }
import ./sample { sample }

test "the printout has the three sheets, and draws each lamp turned to its aim" {
  html = page(Design.new(sample()))
  expect html.contains(
    "<h1>The Late Guest: {each("Hanging plan", "Color filter list", "Dimmer sheet")}</h1>"
  )
  expect html.contains("<tr><td>3</td><td>1200 W</td><td>1150 W</td><td>1, 2</td></tr>")
  expect html.contains("Lamp 7 has no dimmer.")

  // Lamp 1 is aimed 3.25 m to the right and 5 m upstage of where it hangs.
  expect html.contains("translate(110 710) rotate(-57)") and html.count("<circle") == 7
}

test "a name can't add markup" {
  var plot = Plot.new()
  plot.stage.title = "<b>Q&A"
  html = page(Design.new(plot))
  expect html.contains("&lt;b&gt;Q&amp;A") and not html.contains("<b>")
}
