// The paperwork as one web page, which a browser prints with each sheet on its own paper.
import markup
import ./design { Design }
import ./drawing
import ./sheets { Sheet, Table }

const style: Html = embed "printout_style.html"

fn table_html(part: Table) -> Html {
  headings: List<Html> = part.headings.map(heading => "<th>{heading}</th>")
  var rows = List<Html>()
  for row in part.rows {
    cells: List<Html> = row.map(cell => "<td>{cell}</td>")
    rows.push("<tr>{cells}</tr>\n")
  }

  "<table><caption>{part.caption}</caption><thead><tr>{headings}</tr></thead>\n<tbody>{rows}</tbody></table>\n"
}

fn sheet_html(show_title: Str, sheet: Sheet, picture: Html) -> Html {
  warnings: List<Html> = sheet.warnings.map(text => "<p class='warning'>{text}</p>\n")
  notes: List<Html> = sheet.notes.map(text => "<p>{text}</p>\n")
  tables = sheet.tables.map(part => table_html(part))
  "<section><h1>{show_title}: {sheet.title}</h1>\n{warnings}{notes}{picture}{tables}</section>\n"
}

pub fn page(design: Design) -> Text {
  title = design.plot.stage.title
  picture: Html = """
    {drawing.draw(design)}
    <p>Distances are in meters. Left and right are as the audience sees them. Up is toward the back
    wall, and out is over the audience, both from the stage's front edge. A lamp that's marked
    "none" has no dimmer.</p>
    """
  all: Html = """
    <!doctype html><html lang="en"><head><meta charset="utf-8"><title>{title}</title>{style}</head><body>
    {sheet_html(title, sheets.hanging_plan(design), picture)}
    {sheet_html(title, sheets.filter_list(design), "")}
    {sheet_html(title, sheets.dimmer_sheet(design), "")}
    </body></html>
    """
  all.into_text()
}
