// Sets the wording of the tally sheets, once for every district. Lengths are in the grid's units.
import ./block { spell_choice }
import ./election { Contest, Election, Limit }
import ./font { Font }
import ./grid { Grid, line_height, margin }
import ./lines { Line }
import ./measure { Measure }
import ./mistake { Mistake }

// A choice holds its position in the clerk's order, as it does on the ballots.
pub type Purpose = choice(Int) | write_in | unused | overvoted | check(Limit)

pub data Row { purpose: Purpose, name: List<Line> = [] }

// A contest, or as much of it as is on one page.
pub data Table {
  title: List<Line>,
  instruction: List<Line> = [],
  vote_for: Limit? = none,
  rows: List<Row> = [],
}

// `em` is the size of the clerk's wording. Every page's tables start at `top`.
pub data Tally {
  grid: Grid,
  em: Int,
  top: Int,
  title: List<Line>,
  district_names: List<List<Line>>,
  tables: List<Table>,
}

// The size of the program's own words, which never shrink.
pub const own_em = 1_100

pub const padding = 500
pub const gap_above_table = 1_200

// From the left, a row has its number, its name, the space for strokes and the box for its total.
// A heading has the limit at its right.
pub const number_width = 3_000
pub const total_width = 4_800
const limit_width = 6_000

// No row or heading is shorter: 24 points to make strokes in, and one for the rules around them.
const least_height = 2_500

// The extra point is for the rules around the space.
pub fn strokes_width(grid: Grid) -> Int { grid.paper.width.ceil_div(3) + 100 }

pub fn name_width(grid: Grid) -> Int {
  grid.full_width() - number_width - strokes_width(grid) - total_width
}

pub fn Row.height(self, em: Int) -> Int {
  // The check's numbers are written above its blanks.
  if @purpose is :check(_) { return 3_600 }
  max(least_height, @name.size * line_height(em) + padding)
}

pub fn Table.heading_height(self, em: Int) -> Int {
  max(least_height, (@title.size + @instruction.size) * line_height(em) + padding)
}

pub fn Table.height(self, em: Int) -> Int {
  gap_above_table + @heading_height(em) + @rows.sum(row => row.height(em))
}

// The height that a page has for its tables.
pub fn Tally.room(self) -> Int { @grid.paper.height - margin - @top }

// True if any row fits on a page under its heading.
pub fn Table.can_run_on(self, em: Int, room: Int) -> Bool {
  @rows.all(row => gap_above_table + @heading_height(em) + row.height(em) <= room)
}

// True if the table starts with each of the contest's choices, by name and in the clerk's order,
// and has no other.
spec fn counts_choices_of(table: Table, contest: Contest) -> Bool {
  choices = contest.candidates.size + contest.answers.size
  table.rows.size >= choices and every at, row in table.rows {
    if at < choices {
      row.purpose is :choice(number) and number == at and spell_choice(row.name, contest, at)
    } else {
      row.purpose is not :choice(_)
    }
  }
}

// The election's ballots have to have been set, on whatever grids. Then some size fits, since at
// 1.5 points a name's cell holds more than any ballot's column, and a sheet over twice any ballot's
// rows.
pub fn Tally.new(election: Election, font: Font) -> Tally {
  claim result.tables.size == election.contests.size
  claim every at, table in result.tables { counts_choices_of(table, election.contests[at]) }

  var em = min(election.grid.em(), 1_200)
  while em > 0 {
    if try_size(election, font, em) is some(tally) { return tally }
    em -= 50
  }

  panic("wording that fits the ballots fits the tally sheets in smaller type")
}

// Returns none if a word is too wide or a row too tall.
fn try_size(election: Election, font: Font, em: Int) -> Tally? {
  tally = tally_in_size(election, font, em) catch Mistake(_) { return none }
  if tally.tables.all(table => table.can_run_on(em, tally.room())) { tally } else { none }
}

// Each wording has the weights that it has on the ballot, since the clerk may give no other widths.
fn tally_in_size(election: Election, font: Font, em: Int) -> Tally {
  grid = election.grid
  across = Measure { font, em, width: grid.full_width() }
  title = across.bold_then_regular(election.title)
  district_names = election.districts.map(district => across.bold_then_regular(district.name))
  name_lines = district_names.map(name => name.size).max() else panic("an election has a district")
  top = margin + line_height(own_em) + (title.size + name_lines) * line_height(em)
  tables = election.contests.map(contest => table_for(contest, grid, font, em))
  Tally { grid, em, top, title, district_names, tables }
}

fn table_for(contest: Contest, grid: Grid, font: Font, em: Int) -> Table {
  claim if succeeds { counts_choices_of(result, contest) }

  heading = Measure { font, em, width: grid.full_width() - limit_width - padding }
  cell = Measure { font, em, width: name_width(grid) - 2 * padding }
  var rows = List<Row>()
  for at, name in contest.choices() {
    invariant rows.size == at and every done, row in rows {
      row.purpose is :choice(number) and number == done and spell_choice(row.name, contest, done)
    }

    rows.push(Row { purpose: :choice(at), name: cell.name(name) })
  }

  // Voters may write in more people than there are seats.
  if contest.write_ins {
    rows.grow_by(contest.write_in_lines() + 2, Row { purpose: :write_in })
  }

  rows.push(Row { purpose: :unused })
  rows.push(Row { purpose: :overvoted })
  if contest.vote_for is some(limit) { rows.push(Row { purpose: :check(limit) }) }
  Table {
    title: heading.both(contest.title, font.bold, font.bold),
    instruction: heading.both(contest.instruction, font.regular, font.regular),
    vote_for: contest.vote_for,
    rows,
  }
}
