// Draws one page of a version's counting overlay, to be printed on clear film. It repeats each name
// exactly where the ballot has it, so the wrong overlay shows at once as a jumble.
import markup
import ./election { Limit }
import ./flow { Layout, Placed }
import ./grid { Grid, margin }
import ./sheet { Label }
import ./typeset { Typeset }

// Neither the ballot nor a voter's pen is red.
const ink: Literal = "#c4161c"

pub fn draw(set: Typeset, laid_out: Layout, label: Label) -> Text {
  var parts: List<Html> = [
    sheet.text(set.font, set.title, margin, margin, typeset.title_em(set.grid)),
  ]
  for placed in laid_out.placed {
    if placed.at.page + 1 == label.page and placed.panel.contest is some(at) {
      parts.push(contest(set, placed, set.contests[at].vote_for))
    }
  }

  // This follows the ballot's own label, so that the two read as an equation.
  parts.push(sheet.label_text(set.grid, " = {label.text()}", "start"))
  parts.push(sheet.corner_marks(set.grid, ink))
  sheet.document(set.grid.paper, set.font, ink, parts)
}

fn contest(set: Typeset, placed: Placed, vote_for: Limit?) -> Html {
  var drawn: Html = ""
  for at, section in placed.panel.sections {
    match section.role {
      :heading => {}
      :passage => continue
      // A candidate has the same number on every version, so counters can call numbers in any
      // order.
      :choice(choice) => drawn.add(marked_ring(set.grid, placed, at, "{choice + 1}"))
      :write_in => drawn.add(marked_ring(set.grid, placed, at, "W"))
    }

    drawn.add(sheet.section_text(set, placed, at))
  }

  if vote_for is some(limit) { drawn.add(limit_text(set.grid, placed, limit)) }
  "<g>\n{drawn}{sheet.frame(set.grid, placed, ink)}</g>\n"
}

// The ring is outside the ballot's oval, so it hides none of what a voter filled in.
fn marked_ring(grid: Grid, placed: Placed, at: Int, mark: Str) -> Html {
  ring = sheet.oval(grid, placed, at, grid.em() / 4, ink)
  x = grid.column_left(placed.at.column) + grid.em() * 9 / 10
  y = sheet.baseline(grid.row_top(placed.text_row(at)), grid.em())
  "{ring}{sheet.own_text(mark, x, y, grid.em() * 9 / 10, :bold, "middle")}"
}

// A heading's lines may fill their box, so this stands on top of it, in the half row that's always
// blank. It has no tails or accents, so even beside the smallest type there's room for 5 points.
fn limit_text(grid: Grid, placed: Placed, limit: Limit) -> Html {
  x = grid.column_left(placed.at.column) + grid.column_width() - grid.padding()
  y = grid.row_middle(placed.at.row) - grid.em() / 9
  sheet.own_text("max {limit}", x, y, max(grid.em() * 7 / 10, 500), :bold, "end")
}
