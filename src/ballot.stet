// Draws one page of a district's ballot.
import markup
import ./flow { Layout, Placed }
import ./grid { Grid, margin }
import ./sheet { Label }
import ./typeset { Typeset }

const ink: Literal = "#000"

pub fn draw(set: Typeset, district: Int, laid_out: Layout, label: Label) -> Text {
  grid = set.grid
  name = set.district_names[district]
  var parts: List<Html> = [
    "<rect width=\"100%\" height=\"100%\" fill=\"#fff\"/>\n",
    grid_marks(set),
    sheet.text(set.font, set.title, margin, margin, typeset.title_em(grid)),
    sheet.text(set.font, name, margin, grid.row_top(set.body.first_row - name.size), grid.em()),
  ]
  for placed in laid_out.placed {
    if placed.at.page + 1 == label.page { parts.push(panel(set, placed)) }
  }

  if label.page < label.pages {
    top = grid.row_top(set.body.first_row + set.body.rows)
    parts.push(sheet.text(set.font, set.continued, margin, top, grid.em()))
  }

  parts.push(sheet.label_text(grid, label.text(), "end"))
  parts.push(sheet.corner_marks(grid, ink))
  sheet.document(set.grid.paper, set.font, ink, parts)
}

// Marks each row in both side margins, and each column of ovals in the top one.
fn grid_marks(set: Typeset) -> Html {
  grid = set.grid
  var marks = ""
  for row in set.body.first_row..set.body.first_row + set.body.rows {
    for x in [2_500, grid.paper.width - 3_500] {
      marks.add("M{x} {grid.row_middle(row) - 125}h1000v250h-1000z")
    }
  }

  for column in 0..grid.columns {
    marks.add("M{grid.oval_x(column) - 125} 2500h250v1000h-250z")
  }

  "<path d=\"{marks}\"/>\n"
}

fn panel(set: Typeset, placed: Placed) -> Html {
  grid = set.grid
  left = grid.column_left(placed.at.column)
  var drawn: Html = ""
  for at, section in placed.panel.sections {
    top = grid.row_middle(placed.text_row(at) - 1)
    drawn.add(
      "<path d=\"M{left} {top}h{grid.column_width()}\" stroke=\"{ink}\" stroke-width=\"35\"/>\n"
    )
    match section.role {
      :heading =>
        drawn.add(sheet.shading(left, top, grid.column_width(), section.rows() * grid.row_height()))
      :passage => {}
      :choice(_) => drawn.add(sheet.oval(grid, placed, at, 0, ink))
      :write_in => {
        drawn.add(sheet.oval(grid, placed, at, 0, ink))
        drawn.add(writing_line(grid, placed, at))
      }
    }

    drawn.add(sheet.section_text(set, placed, at))
  }

  "<g>\n{drawn}{sheet.frame(grid, placed, ink)}</g>\n"
}

fn writing_line(grid: Grid, placed: Placed, at: Int) -> Html {
  section = placed.panel.sections[at]
  left = grid.column_left(placed.at.column) + grid.choice_indent()
  foot = grid.row_top(placed.text_row(at) + section.lines.size + section.writing_rows)
  width = grid.column_width() - grid.choice_indent() - grid.padding()
  "<path d=\"M{left} {foot}h{width}\" stroke=\"{ink}\" stroke-width=\"70\"/>\n"
}
