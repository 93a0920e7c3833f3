import ./plot { Bar, Plot }
import ./sample { sample }

test "the printout has the three sheets, and draws each lamp turned to its aim" {
  html = page(Design.new(sample()))
  expect html.contains(
    "<h1>The Late Guest: {each("Hanging plan", "Color filter list", "Dimmer sheet")}</h1>"
  )
  expect html.contains("<tr><td>3</td><td>1200 W</td><td>1150 W</td><td>1, 2</td></tr>")
  expect html.contains("Lamp 7 has no dimmer.")

  // Lamp 1 is aimed 3.25 m to the right and 5 m upstage of where it hangs.
  expect html.contains("translate(110 710) rotate(-57)") and html.count("<circle") == 7
}

test "a name can't add markup" {
  var plot = Plot.new()
  plot.stage.title = "<b>Q&A"
  html = page(Design.new(plot))
  expect html.contains("&lt;b&gt;Q&amp;A") and not html.contains("<b>")
}

test "the drawing is to scale, with the audience at the bottom" {
  var plot = sample()
  plot.set_bar(1, Bar { ..plot.bars[1], runs: :upstage })

  // A meter is 80 units. The point 5 m left and 6 m up is at (70, 70).
  expect page(Design.new(plot)).contains(
    each(
      `viewBox="0 0 940 920"`,
      `<rect x="150" y="70" width="640" height="480"`,   // the stage
      `<rect x="230" y="350" width="160" height="120"`,  // the sofa
      `<line x1="70" y1="710" x2="870" y2="710"`,        // the front bar
      `<line x1="470" y1="210" x2="470" y2="850"`,       // the bar that runs upstage
      `<line x1="470" y1="770" x2="570" y2="90"`,        // from lamp 5 to its aim
      `<text x="470" y="775" font-weight="bold">5<`,
      `<text x="494" y="768" font-size="12" text-anchor="start">D1<`,
      `<circle cx="570" cy="90"`,
    )
  )
}
