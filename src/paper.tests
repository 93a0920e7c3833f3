// Reads the printed page back, as a crew would. Keep this apart from the code that writes the page.
import ./design { Design }
import ./plot { Lamp, Plot }
import ./printout

pub data PrintedTable { caption: Text, headings: List<Text>, rows: List<List<Text>> }

// `tables` leaves out the first one, if that's the list of what to replug.
pub data PrintedSheet {
  warnings: List<Text>,
  notes: List<Text>,
  list: PrintedTable?,
  tables: List<PrintedTable>,
}

pub data Paper {
  drawing: Text,
  leaves_labels_off: Bool,
  hanging: PrintedSheet,
  filters: PrintedSheet,
  dimmers: PrintedSheet,
}

// What's inside each element that has this tag.
fn contents(html: Str, tag: Str) -> List<Text> {
  var found = List<Text>(), rest = html
  while rest.cut_text("</{tag}>") is (before, some(remainder)) {
    element = before.split_text("<{tag}").last() else panic("an element has a start")
    found.push(element.cut('>').1 else panic("a tag is closed"))
    rest = remainder
  }

  found
}

fn PrintedSheet.new(html: Str) -> PrintedSheet {
  var warnings = contents(html.cut_text("<svg").0, "p")
  notes = warnings.split_off(html.count("<p class='warning'>"))
  var tables = contents(html, "table").map(part => PrintedTable {
    caption: contents(part, "caption")[0],
    headings: contents(part, "th"),
    rows: contents(part, "tr")[1..].map(row => contents(row, "td")),
  })

  has_list = tables.first()?.caption == "To replug, with the power off"
  list: PrintedTable? = if has_list { tables.remove(0) } else { none }
  PrintedSheet { warnings, notes, list, tables }
}

pub fn Paper.new(show: Plot) -> Paper {
  html = printout.page(Design.new(show)).replace("&#39;", "'")
  [hanging, filters, dimmers] = contents(html, "section").map(section => PrintedSheet.new(section))
    else panic("there are three sheets")
  Paper {
    drawing: contents(html, "svg")[0],
    leaves_labels_off: html.contains("are left off"),
    hanging,
    filters,
    dimmers,
  }
}

pub fn PrintedTable.cell(self, row: [Text], heading: Str) -> Text {
  row[@headings.find(heading) else panic("the table has that heading")]
}

pub fn number(text: Str) -> Int { text.trim().to_int() else panic("it's a number") }

pub fn lamp_numbered(show: Plot, text: Str) -> Lamp {
  show.lamps.first_where(lamp => lamp.number == number(text)) else panic("the plot has that lamp")
}

pub fn lamps_listed(show: Plot, list: Str) -> List<Lamp> {
  if list == "spare" { [] } else { list.split(',').map(text => lamp_numbered(show, text)) }
}

// The number of the dimmer that the dimmer sheet gives for a lamp.
pub fn Paper.dimmer_of(self, show: Plot, lamp: Lamp) -> Text? {
  loads = @dimmers.tables[0]
  rows = loads.rows.filter(row => lamps_listed(show, loads.cell(row, "Lamps")).has(lamp))
  expect rows.size <= 1
  loads.cell(try rows.first(), "Dimmer")
}

// A lamp's number on the drawing, and the labels that follow it, up to the next lamp's or aim's.
pub fn Paper.labels_of(self, name: Str) -> List<Text> {
  rest = @drawing.cut_text("\"bold\">{name}</text>").1 else return []
  texts = contents(rest, "text")
  ["{name}"] + texts[..texts.find_where(text => text[0].is_digit()) else texts.size]
}

// The plot's lamps, in the order that the hanging plan lists them.
pub fn lamps_as_listed(show: Plot) -> List<Lamp> {
  Paper.new(show).hanging.tables.flat_map(part => {
    part.rows.map(row => lamp_numbered(show, part.cell(row, "Lamp")))
  })
}
