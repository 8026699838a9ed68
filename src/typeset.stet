// Sets all of an election's wording in lines, once for every version. Whatever can't fit is refused
// here, before anything is printed or saved.
import ./election { Contest, Election, Mistake }
import ./font { Face, Font }
import ./grid { Grid }
import ./lines { Line }
import ./wording { Name, Wording }

// A choice holds its position in the clerk's order, which stays with it wherever it's listed.
pub type Role = heading | passage | choice(Int)

// A blank row with a rule through it, and then the lines.
pub data Section { role: Role, lines: List<Line> }

pub fn Section.rows(self) -> Int { 1 + @lines.size }

// A contest or the instructions, with the choices in the clerk's order.
pub data Block { lead: List<Section>, choices: List<Section> = [] }

// One more row holds the rule at the bottom.
pub fn rows_of(sections: [Section]) -> Int { sections.sum(section => section.rows()) + 1 }

// The columns of every page run from `first_row`, below the header, for `rows` rows.
pub data Body { first_row: Int, rows: Int }

pub data Typeset {
  grid: Grid,
  font: Font,
  body: Body,
  title: List<Line>,
  district_names: List<List<Line>>,
  continued: List<Line>,
  instructions: Block,
  contests: List<Block>,
}

pub fn title_em(page: Grid) -> Int { page.em() * 14 / 10 }

pub fn typeset(election: Election, font: Font) -> Typeset {
  page = election.page
  full_width = Measure { font, em: page.em(), width: page.full_width() }
  title = Measure { ..full_width, em: title_em(page) }.label("title", election.title)
  district_names = election.districts.map(district => {
    full_width.label("district {district.id}", district.name)
  })

  continued = full_width.label("continued", election.continued)

  // Every district's header takes the same rows, so that districts can share an overlay.
  title_rows = (title.size * grid.line_height(title_em(page))).ceil_div(page.row_height())
  name_rows = district_names.map(name => name.size).max() else panic("an election has a district")
  first_row = title_rows + name_rows
  body = Body { first_row, rows: page.rows() - first_row - continued.size }
  if body.rows <= 0 {
    fail Mistake {
      message: "the title, district name and \"continued\" wording fill the whole page",
    }
  }

  instructions = Block { lead: passages(page, font, "instructions", election.instructions) }
  check_height("instructions", instructions, body)
  contests = election.contests.map(contest => contest_block(page, font, contest, body))
  Typeset { grid: page, font, body, title, district_names, continued, instructions, contests }
}

fn contest_block(page: Grid, font: Font, contest: Contest, body: Body) -> Block {
  place = "contest {contest.id}"
  column = in_column(page, font, page.padding())
  heading = column.both(place, contest.title, font.bold)
    + column.both(place, contest.instruction, font.regular)
  var lead: List<Section> = [Section { role: :heading, lines: heading }]
  if contest.question is some(question) { lead += passages(page, font, place, question) }

  beside_oval = in_column(page, font, page.choice_indent())
  var choices = List<Section>()
  for at, name in contest.choices() {
    choices.push(Section { role: :choice(at), lines: beside_oval.name(place, name) })
  }

  block = Block { lead, choices }
  check_height(place, block, body)
  block
}

fn passages(page: Grid, font: Font, place: Str, wording: Wording) -> List<Section> {
  column = in_column(page, font, page.padding())
  [wording.nation, wording.english].map(words => {
    Section { role: :passage, lines: column.wrap(place, words, font.regular) }
  })
}

fn check_height(place: Str, block: Block, body: Body) {
  rows = rows_of(block.lead + block.choices)
  if rows > body.rows {
    fail Mistake {
      message: "{place}: it needs {rows} rows and a column has {body.rows}: "
        + "use longer paper, fewer columns or smaller type",
    }
  }
}

// A type size, and the width that its lines may fill.
type Measure { font: read Font, em: Int, width: Int }

fn in_column(page: Grid, font: Font, indent: Int) -> Measure {
  Measure { font, em: page.em(), width: page.column_width() - indent - page.padding() }
}

fn Measure.wrap(self, place: Str, text: Str, face: Face) -> List<Line> {
  room = (@width * @font.units_per_em).floor_div(@em)
  lines.wrap(text, face, room) catch mistake {
    fail Mistake { message: "{place}: {mistake.message}" }
  }
}

fn Measure.both(self, place: Str, wording: Wording, face: Face) -> List<Line> {
  @wrap(place, wording.nation, face) + @wrap(place, wording.english, face)
}

// The weights differ so that a name in two languages doesn't look like two names.
fn Measure.label(self, place: Str, wording: Wording) -> List<Line> {
  @wrap(place, wording.nation, @font.bold) + @wrap(place, wording.english, @font.regular)
}

fn Measure.name(self, place: Str, name: Name) -> List<Line> {
  match name {
    :same(words) => @wrap(place, words, @font.bold)
    :both(wording) => @label(place, wording)
  }
}
