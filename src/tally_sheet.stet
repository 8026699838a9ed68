// Draws one of a district's tally sheets.
import markup
import ./font { Font }
import ./grid { Grid, line_height, margin }
import ./sheet
import ./tally {
  Row, Table, Tally, gap_above_table, name_width, number_width, own_em, padding, strokes_width,
  total_width,
}
import ./tally_layout { Sheet }

const ink: Literal = "#000"

// `page` counts from 1.
pub fn draw(font: Font, tally: Tally, district: Int, sheets: [Sheet], page: Int) -> Text {
  y = sheet.baseline(margin, own_em)
  right = margin + tally.grid.full_width()
  header = tally.title + tally.district_names[district]
  var parts: List<Html> = [
    "<rect width=\"100%\" height=\"100%\" fill=\"#fff\"/>\n",
    sheet.own_text("Tally sheet", margin, y, own_em, :bold, "start"),
    sheet.own_text("page {page} of {sheets.size}", right, y, own_em, :regular, "end"),
    sheet.text(font, header, margin, margin + line_height(own_em), tally.em),
  ]
  var top = tally.top
  for table in sheets[page - 1] {
    parts.push(contest(tally.grid, font, table, top + gap_above_table, tally.em))
    top += table.height(tally.em)
  }

  sheet.document(tally.grid.paper, font, ink, parts)
}

fn contest(grid: Grid, font: Font, table: Table, top: Int, em: Int) -> Html {
  var drawn = heading(grid, font, table, top, em), row_top = top + table.heading_height(em)
  for row in table.rows {
    drawn.add(rules(grid, row, row_top, row.height(em)))
    drawn.add(row_text(font, row, row_top, em))
    row_top += row.height(em)
  }

  "<g>\n{drawn}</g>\n"
}

fn heading(grid: Grid, font: Font, table: Table, top: Int, em: Int) -> Html {
  (width, height) = (grid.full_width(), table.heading_height(em))
  lines = table.title + table.instruction
  var drawn = sheet.shading(margin, top, width, height)
  drawn.add(box(margin, top, width, height))
  drawn.add(sheet.text(font, lines, margin + padding, centered(lines.size, em, top, height), em))
  if table.vote_for is some(limit) {
    y = own_baseline(top, height)
    drawn.add(sheet.own_text("max {limit}", margin + width - padding, y, own_em, :bold, "end"))
  }

  drawn
}

fn rules(grid: Grid, row: Row, top: Int, height: Int) -> Html {
  if row.purpose is :check(_) { return box(margin, top, grid.full_width(), height) }
  var drawn: Html = "", left = margin
  for width in [number_width, name_width(grid), strokes_width(grid), total_width] {
    drawn.add(box(left, top, width, height))
    left += width
  }

  drawn
}

fn row_text(font: Font, row: Row, top: Int, em: Int) -> Html {
  height = row.height(em)
  (left, y) = (margin + number_width + padding, own_baseline(top, height))
  match row.purpose {
    :choice(choice) => {
      name = sheet.text(font, row.name, left, centered(row.name.size, em, top, height), em)
      "{mark("{choice + 1}", y)}{name}"
    }
    :write_in => mark("W", y)
    :unused => caption("Unused votes", left, y)
    :overvoted => caption("Overvoted ballots", left, y)
    :check(limit) => {
      check = "votes ___ + unused ___ + {limit} x overvoted ___ = {limit} x ballots ___"
      caption(check, margin + padding, top + height - 2 * padding)
    }
  }
}

fn mark(words: Str, y: Int) -> Html {
  sheet.own_text(words, margin + number_width / 2, y, own_em, :bold, "middle")
}

fn caption(words: Str, x: Int, y: Int) -> Html {
  sheet.own_text(words, x, y, own_em, :regular, "start")
}

// Returns the top of that many lines, if they're in the middle of a box.
fn centered(lines: Int, em: Int, top: Int, height: Int) -> Int {
  top + (height - lines * line_height(em)) / 2
}

fn own_baseline(top: Int, height: Int) -> Int {
  sheet.baseline(centered(1, own_em, top, height), own_em)
}

fn box(left: Int, top: Int, width: Int, height: Int) -> Html {
  """
    <rect x="{left}" y="{top}" width="{width}" height="{height}" fill="none" stroke="{ink}" stroke-width="50"/>

    """
}
