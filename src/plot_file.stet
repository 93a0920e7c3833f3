// How a plot is written to plot.json, and read from one that any version of the program wrote.
part of plot

// A Plot as its file has it. A file that breaks one of these claims is refused, with that message.
// They're a Plot's own, but for one: the record may have lamps that aren't hung, since earlier
// versions left a removed lamp there.
type SavedPlot {
  stage: Stage,
  areas: List<Area>,
  bars: List<Bar>,
  scenes: List<Text>,
  lamps: List<Lamp>,
  held: Hold? = none,
}
  claim @scenes.size > 0, "there has to be a scene"
  claim every lamp in @lamps { lamp.levels.size == @scenes.size },
    "a lamp needs a level for each scene"
  claim every lamp in @lamps { lamp.bar < @bars.size and @bars[lamp.bar].has(lamp.offset) },
    "a lamp isn't on a bar"
  claim every i in 1..@lamps.size { @lamps[i - 1].number < @lamps[i].number },
    "the lamps' numbers have to rise"
  claim every lamp in @lamps { lamp.number > 0 }, "the lamps' numbers start at 1"

SavedPlot is Json { is_saved = true }

pub fn Plot.to_json(self) -> Text {
  Plot { stage, areas, bars, scenes, lamps, held } = self
  json.pretty(json.encode(SavedPlot { stage, areas, bars, scenes, lamps, held })) + "\n"
}

pub fn Plot.from_json(bytes: [u8]) -> Plot {
  SavedPlot { stage, areas, bars, scenes, lamps, held } = json.decode_saved<SavedPlot>(bytes)
  upgraded = held.map(hold => hold.upgraded(lamps))
  Plot { stage, areas, bars, scenes, lamps, held: upgraded }
}

// Moves each lamp that isn't hung from the record to the removed ones. Nothing else was saved about
// it, so it has no proper name.
fn Hold.upgraded(self, lamps: [Lamp]) -> Hold {
  claim every number, _ in result.record { is_hung(lamps, number) }
  claim result.pins == @pins and result.removed.starts_with(@removed)

  // No cable is forgotten, and none is made up.
  claim every lamp in lamps { result.record.get(lamp.number) == @record.get(lamp.number) }
  claim every number, dimmer in @record {
    is_hung(lamps, number)
      or any lamp in result.removed { lamp.number == number and lamp.dimmer == dimmer }
  }

  claim if (every number, _ in @record { is_hung(lamps, number) }) { result.removed == @removed }

  hung = Set.of(lamps.map(lamp => lamp.number))
  var hold = copy self
  hold.record.retain((number, _) => hung.has(number))
  for number, dimmer in @record {
    if not hung.has(number) {
      hold.removed.push(Removed { name: "Unknown lamp", dimmer, number })
    }
  }

  hold
}
