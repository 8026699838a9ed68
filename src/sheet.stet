// What more than one kind of sheet draws. The SVG's units are the grid's.
import markup
import ./flow { Placed }
import ./font { Font, Weight }
import ./grid { Grid, Paper, line_height, margin }
import ./lines { Line }
import ./typeset { Typeset }

// Says which page of which version a sheet is, and which run it's from. Both numbers count from 1.
pub data Label { version: Int, page: Int, pages: Int, run_mark: Str }

// It has only figures, since every word on a ballot has to be approved.
pub fn Label.text(self) -> Text { "{@version} ({@page}/{@pages}) {@run_mark}" }

// The numbers are padded so that the files of a run with this many `versions` sort in order.
pub fn Label.file_name(self, versions: Int) -> Text {
  version = @version.zero_pad(max(figures(versions), 3))
  "version-{version}-{page_file_name(@page, @pages)}"
}

pub fn page_file_name(page: Int, pages: Int) -> Text { "page-{page.zero_pad(figures(pages))}.svg" }

fn figures(number: Int) -> Int { "{number}".size }

type Points = Decimal(2)

// Without this, a browser shrinks the sheet to fit margins of its own, and cuts it where its usual
// paper ends. The sizes are written out, since data isn't safe in an SVG's style sheet.
table print_style(paper: Paper) -> Html {
  :letter  => "<style>@page \{ size: 612.00pt 792.00pt; margin: 0 }</style>"
  :legal   => "<style>@page \{ size: 612.00pt 1008.00pt; margin: 0 }</style>"
  :tabloid => "<style>@page \{ size: 792.00pt 1224.00pt; margin: 0 }</style>"
  :a4      => "<style>@page \{ size: 595.28pt 841.89pt; margin: 0 }</style>"
}

// Kerning and ligatures are off, because the clerk's widths know nothing of them.
pub fn document(paper: Paper, font: Font, ink: Literal, parts: [Html]) -> Text {
  svg: Html = """
    <svg xmlns="http://www.w3.org/2000/svg"
      width="{Points.units(paper.width)}pt" height="{Points.units(paper.height)}pt"
      viewBox="0 0 {paper.width} {paper.height}"
      font-family="'{font.family}', sans-serif" fill="{ink}" text-rendering="geometricPrecision"
      style="font-kerning: none; font-variant-ligatures: none">
    {print_style(paper)}
    {parts}</svg>
    """
  "<?xml version=\"1.0\" encoding=\"UTF-8\"?>\n{svg.xml()}\n"
}

// An overlay is lined up by these crosses. One has a ring, to show which way is up.
pub fn corner_marks(grid: Grid, ink: Literal) -> Html {
  inset = 3_000
  var crosses = ""
  for x in [inset, grid.paper.width - inset] {
    for y in [inset, grid.paper.height - inset] {
      crosses.add("M{x - 800} {y}h1600M{x} {y - 800}v1600")
    }
  }

  """
    <path d="{crosses}" stroke="{ink}" stroke-width="50"/>
    <circle cx="{inset}" cy="{inset}" r="500" fill="none" stroke="{ink}" stroke-width="50"/>

    """
}

// Returns where the baseline is, in a line of type whose top is at `top`.
pub fn baseline(top: Int, em: Int) -> Int { top + em * 105 / 100 }

// Draws lines one below another. `textLength` holds each to its measured width, so that a printer
// that lacks the font can't push it into the next column. Chromium ignores an `xml:space` that
// isn't on the text itself.
pub fn text(font: Font, lines: [Line], left: Int, top: Int, em: Int) -> Html {
  var drawn: Html = ""
  for at, line in lines {
    if line.text.is_empty() { continue }
    y = baseline(top + at * line_height(em), em)
    weight = font_weight(line.weight)
    drawn.add("""
      <text x="{left}" y="{y}" font-size="{em}" font-weight="{weight}" textLength="{line.width * em / font.units_per_em}" lengthAdjust="spacingAndGlyphs" xml:space="preserve">{line.text}</text>

      """)
  }

  drawn
}

// Draws the program's own words or figures, for which the clerk gives no widths. `y` is their
// baseline.
pub fn own_text(words: Str, x: Int, y: Int, em: Int, weight: Weight, anchor: Literal) -> Html {
  """
    <text x="{x}" y="{y}" font-size="{em}" font-weight="{font_weight(weight)}" text-anchor="{anchor}">{words}</text>

    """
}

table font_weight(weight: Weight) -> Int {
  :regular => 400
  :bold    => 700
}

pub fn section_text(set: Typeset, placed: Placed, at: Int) -> Html {
  section = placed.panel.sections[at]
  indent = if section.role is :choice(_) | :write_in {
    set.grid.choice_indent()
  } else {
    set.grid.padding()
  }

  left = set.grid.column_left(placed.at.column) + indent
  text(set.font, section.lines, left, set.grid.row_top(placed.text_row(at)), set.grid.em())
}

// Draws the gray behind a heading.
pub fn shading(left: Int, top: Int, width: Int, height: Int) -> Html {
  """
    <rect x="{left}" y="{top}" width="{width}" height="{height}" fill="#e4e4e4"/>

    """
}

// Draws the box around a panel.
pub fn frame(grid: Grid, placed: Placed, ink: Literal) -> Html {
  top = grid.row_middle(placed.at.row)
  """
    <rect x="{grid.column_left(placed.at.column)}" y="{top}" width="{grid.column_width()}" height="{grid.row_middle(placed.end() - 1) - top}" fill="none" stroke="{ink}" stroke-width="100"/>

    """
}

// Draws an oval on the grid, `extra` larger all round than the one that a voter fills in.
pub fn oval(grid: Grid, placed: Placed, at: Int, extra: Int, ink: Literal) -> Html {
  """
    <ellipse cx="{grid.oval_x(placed.at.column)}" cy="{grid.row_middle(placed.text_row(at))}" rx="{grid.em() * 85 / 100 + extra}" ry="{grid.em() / 2 + extra}" fill="none" stroke="{ink}" stroke-width="90"/>

    """
}

// Draws a sheet's label in the bottom margin. It starts or ends at the middle of the page.
pub fn label_text(grid: Grid, label: Str, anchor: Literal) -> Html {
  """
    <text x="{grid.paper.width / 2}" y="{grid.paper.height - margin / 2}" font-size="1300" font-weight="700" text-anchor="{anchor}" xml:space="preserve">{label}</text>

    """
}
