// The keys that fill in a form, and then press Enter to keep it.
import ./form { Field, Form, Subject }
import ./sample { sample }

// Replaces the text of the field that has the focus, and of those after it.
pub fn fill(texts: [Str]) -> Text { texts.map(text => replacing(text)).join("\t") + "\r" }

// Opens the stage's form, and replaces these fields. They have to be in the form's order.
pub fn fill_stage(changes: [(Field, Str)]) -> Text { "s" + fill_fields(:stage, changes) }

// The same, for the lamp that's selected on the plan.
pub fn fill_lamp(changes: [(Field, Str)]) -> Text { "\r" + fill_fields(:lamp(0), changes) }

fn replacing(text: Str) -> Text { "\x15{text}" }

fn fill_fields(subject: Subject, changes: [(Field, Str)]) -> Text {
  // A lamp's form only has the pin while the rig is held.
  var show = sample()
  show.hold(Map())
  fields = Form.new(show, subject).entries.map(entry => entry.0)
  var keys = "", focused = 0
  for (field, text) in changes {
    wanted = fields.find(field) else panic("the form has that field")
    keys += "\t".repeat(wanted - focused) + replacing(text)
    focused = wanted
  }

  keys + "\r"
}
