// Draws one page of a district's ballot.
import markup
import ./flow { Layout, Placed }
import ./grid { Grid, margin }
import ./sheet { Label }
import ./typeset { Typeset }

const ink: Literal = "#000"

pub fn draw(set: Typeset, district: Int, laid_out: Layout, label: Label) -> Text {
  page = set.grid
  name = set.district_names[district]
  var parts: List<Html> = [
    "<rect width=\"100%\" height=\"100%\" fill=\"#fff\"/>\n",
    grid_marks(set),
    sheet.text(set.font, set.title, margin, margin, typeset.title_em(page)),
    sheet.text(set.font, name, margin, page.row_top(set.body.first_row - name.size), page.em()),
  ]
  for placed in laid_out.placed {
    if placed.at.page + 1 == label.page { parts.push(panel(set, placed)) }
  }

  if label.page < label.pages {
    top = page.row_top(set.body.first_row + set.body.rows)
    parts.push(sheet.text(set.font, set.continued, margin, top, page.em()))
  }

  parts.push(sheet.label_text(page, label.text(), "end"))
  parts.push(sheet.corner_marks(page, ink))
  sheet.document(set.grid.paper, set.font, ink, parts)
}

// Marks each row in both side margins, and each column of ovals in the top one.
fn grid_marks(set: Typeset) -> Html {
  page = set.grid
  var marks = ""
  for row in set.body.first_row..set.body.first_row + set.body.rows {
    for x in [2_500, page.paper.width - 3_500] {
      marks.add("M{x} {page.row_middle(row) - 125}h1000v250h-1000z")
    }
  }

  for column in 0..page.columns {
    marks.add("M{page.oval_x(column) - 125} 2500h250v1000h-250z")
  }

  "<path d=\"{marks}\"/>\n"
}

fn panel(set: Typeset, placed: Placed) -> Html {
  page = set.grid
  left = page.column_left(placed.at.column)
  var drawn: Html = ""
  for at, section in placed.panel.sections {
    top = page.row_middle(placed.text_row(at) - 1)
    drawn.add(
      "<path d=\"M{left} {top}h{page.column_width()}\" stroke=\"#000\" stroke-width=\"35\"/>\n"
    )
    match section.role {
      :heading =>
        drawn.add(sheet.shading(left, top, page.column_width(), section.rows() * page.row_height()))
      :passage => {}
      :choice(_) => drawn.add(sheet.oval(page, placed, at, 0, ink))
      :write_in => {
        drawn.add(sheet.oval(page, placed, at, 0, ink))
        drawn.add(writing_line(page, placed, at))
      }
    }

    drawn.add(sheet.section_text(set, placed, at))
  }

  "<g>\n{drawn}{sheet.frame(page, placed, ink)}</g>\n"
}

fn writing_line(page: Grid, placed: Placed, at: Int) -> Html {
  section = placed.panel.sections[at]
  left = page.column_left(placed.at.column) + page.choice_indent()
  foot = page.row_top(placed.text_row(at) + section.lines.size + section.writing_rows)
  width = page.column_width() - page.choice_indent() - page.padding()
  "<path d=\"M{left} {foot}h{width}\" stroke=\"#000\" stroke-width=\"70\"/>\n"
}
