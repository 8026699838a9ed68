// Sets an election's wording in lines, once for all the versions that share a page. Whatever can't
// fit where it's printed is refused here, before anything is printed or saved.
import ./election { Contest, District, Election, Limit }
import ./font { Font }
import ./grid { Grid }
import ./layout
import ./lines { Line, spell }
import ./measure { Measure, fit, in_both, spell_name }
import ./mistake { Mistake }
import ./wording { Wording, has_ink }

// A choice holds its position in the clerk's order, which stays with it wherever it's listed.
pub type Role = heading | passage | choice(Int) | write_in

// A blank row with a rule through it, then the lines, and then any rows for a voter to write in.
pub data Section { role: Role, lines: List<Line>, writing_rows: Size = 0 }

pub fn Section.rows(self) -> Int { 1 + @lines.size + @writing_rows }

// A contest or the instructions, with the choices in the clerk's order.
pub data Block {
  lead: List<Section>,
  choices: List<Section> = [],
  write_ins: List<Section> = [],
  vote_for: Limit? = none,
}

// One more row holds the rule at the bottom.
pub fn rows_of(sections: [Section]) -> Int { sections.sum(section => section.rows()) + 1 }

// The columns of every page run from `first_row`, below the header, for `rows` rows.
pub data Body { first_row: Int, rows: Int }

// What's printed on one kind of page. Its districts and contests go by their positions in the
// election.
pub data Typeset {
  grid: Grid,
  font: Font,
  body: Body,
  title: List<Line>,
  district_names: Map<Int, List<Line>>,
  continued: List<Line>,
  instructions: Block,
  contests: Map<Int, Block>,
}

// There's one for each page that some district uses.
pub type Typesets = Map<Grid, Typeset>

pub fn title_em(page: Grid) -> Int { page.em() * 14 / 10 }

spec fn are_passages_of(sections: [Section], wording: Wording) -> Bool {
  sections.size == 2
    and sections[0].role == :passage
    and spell(sections[0].lines, wording.nation)
    and sections[1].role == :passage
    and spell(sections[1].lines, wording.english)
}

// True if the lines are the name of the contest's choice at this position in the clerk's order.
pub spec fn spell_choice(lines: [Line], contest: Contest, at: Int) -> Bool {
  if contest.candidates.get(at) is some(name) { return spell_name(lines, name) }
  contest.answers.get(at - contest.candidates.size) is some(answer)
    and spell(lines, in_both(answer))
}

// True if the lead and the choices have all of the contest's wording, in order, and nothing else.
spec fn is_worded_as(block: Block, contest: Contest) -> Bool {
  block.lead.size >= 1
    and block.lead[0].role == :heading
    and spell(block.lead[0].lines, in_both(contest.title) + ['\n'] + in_both(contest.instruction))
    and match contest.question {
      some(question) => are_passages_of(block.lead[1..], question)
      none => block.lead.size == 1
    }
    and block.choices.size == contest.candidates.size + contest.answers.size
    and every at, choice in block.choices {
      choice.role is :choice(number) and number == at and spell_choice(choice.lines, contest, at)
    }
}

// True if a contest with write-ins has a line for each vote, and any other has none.
spec fn has_write_ins_for(block: Block, contest: Contest, election: Election, page: Grid) -> Bool {
  block.write_ins.size == (if contest.write_ins { contest.vote_for else 0 } else { 0 })
    and every section in block.write_ins { is_write_in(section, election, page) }
}

spec fn is_write_in(section: Section, election: Election, page: Grid) -> Bool {
  section.role == :write_in
    and election.write_in is some(wording)
    and spell(section.lines, in_both(wording))
    and section.writing_rows * page.row_height() >= 1_800
    and every line in section.lines { line.weight == :regular }
}

// True if there's something to read on each choice's first line, which is where its oval goes.
spec fn names_each_oval(block: Block) -> Bool {
  every choice in block.choices + block.write_ins {
    choice.lines.size >= 1 and has_ink(choice.lines[0].text)
  }
}

// True if each line ends short of its column's right edge, given where it starts.
spec fn fit_across(sections: [Section], page: Grid, font: Font) -> Bool {
  every section in sections {
    indent = if section.role is :choice(_) | :write_in {
      page.choice_indent()
    } else {
      page.padding()
    }

    fit(section.lines, font, page.em(), page.column_width() - indent - page.padding())
  }
}

spec fn fits_a_column(block: Block, page: Grid, font: Font, body: Body) -> Bool {
  fit_across(block.lead, page, font)
    and fit_across(block.choices, page, font)
    and fit_across(block.write_ins, page, font)
    and 1 + (block.lead + block.choices + block.write_ins).sum(
      section => 1 + section.lines.size + section.writing_rows
    ) <= body.rows
}

spec fn is_printed_on(election: Election, page: Grid, contest: Contest) -> Bool {
  any district in election.districts {
    election.page_of(district) == page and district.contests.has(contest.id)
  }
}

pub fn typeset(election: Election, font: Font) -> Typesets {
  // Each district's own page is set, and what's claimed of `set_on` holds for it.
  claim if succeeds {
    every district in election.districts { result.has(election.page_of(district)) }
  }

  claim if succeeds {
    every page, set in result {
      set_on(election, page, font) succeeds and identical(set, set_on(election, page, font))
    }
  }

  var sets: Typesets = Map()
  for district in election.districts {
    page = election.page_of(district)
    if not sets.has(page) { sets[page] = set_on(election, page, font) }
  }

  sets
}

fn set_on(election: Election, page: Grid, font: Font) -> Typeset {
  // Each place gets the clerk's wording for it.
  claim if succeeds {
    spell(result.title, in_both(election.title))
      and spell(result.continued, in_both(election.continued))
      and are_passages_of(result.instructions.lead, election.instructions)
  }

  claim if succeeds {
    every at, name in result.district_names {
      election.districts.get(at) is some(district) and spell(name, in_both(district.name))
    }
  }

  claim if succeeds {
    every at, block in result.contests {
      election.contests.get(at) is some(contest)
        and is_worded_as(block, contest)
        and has_write_ins_for(block, contest, election, page)
    }
  }

  // A page has the names and the contests of its own districts, and no others.
  claim if succeeds {
    every at, district in election.districts {
      result.district_names.has(at) == (election.page_of(district) == page)
    }
  }

  claim if succeeds {
    every at, contest in election.contests {
      result.contests.has(at) == is_printed_on(election, page, contest)
    }
  }

  claim if succeeds {
    every _, block in result.contests { names_each_oval(block) }
  }

  // No line is wider than its place, at the size that it's meant for, and no block is too tall.
  claim if succeeds {
    result.grid == page
      and identical(result.font, font)
      and fit(result.title, font, title_em(page), page.full_width())
      and every _, name in result.district_names { fit(name, font, page.em(), page.full_width()) }
  }

  // Only a ballot with a second page prints `continued`.
  claim if succeeds {
    every district in election.districts {
      if election.page_of(district) == page
          and layout.runs_on(result, election.contests_of(district)) {
        fit(result.continued, font, page.em(), page.full_width())
      }
    }
  }

  claim if succeeds {
    fits_a_column(result.instructions, page, font, result.body)
      and every _, block in result.contests { fits_a_column(block, page, font, result.body) }
  }

  // The columns start below the title and any district's name, and end above the `continued` lines.
  claim if succeeds {
    result.body.first_row + result.body.rows + result.continued.size <= page.rows()
      and every _, name in result.district_names {
        result.title.size * grid.line_height(title_em(page))
          <= (result.body.first_row - name.size) * page.row_height()
      }
  }

  districts = districts_on(election, page)
  across = Measure { font, em: page.em(), width: page.full_width() }
  title = Measure { ..across, em: title_em(page) }.bold_then_regular(election.title) catch mistake {
    fail blame(mistake.at("title"), districts)
  }

  district_names = names_for(districts, across)

  // Room is always left for this, but whether it's printed isn't known until the contests are set.
  foot = Measure { ..across, allows_wide_words: true }
  continued = foot.bold_then_regular(election.continued) catch mistake {
    fail blame(mistake.at("continued"), districts)
  }

  // Every header on this page takes the same rows, so that its districts can share an overlay.
  title_rows = (title.size * grid.line_height(title_em(page))).ceil_div(page.row_height())
  name_rows = district_names.map((_, name) => name.size).max() else panic("a page has a district")
  first_row = title_rows + name_rows
  body = Body { first_row, rows: page.rows() - first_row - continued.size }
  if body.rows <= 0 {
    message = `the title, district name and "continued" wording fill the whole page`
    tallest = districts.filter((at, _) => district_names[at].size == name_rows)
    fail blame(Mistake { message }, tallest)
  }

  instructions = instructions_block(election.instructions, page, font, body) catch mistake {
    fail blame(mistake.at("instructions"), districts)
  }

  contests = contests_for(election, districts, page, font, body)
  set = Typeset { grid: page, font, body, title, district_names, continued, instructions, contests }
  check_continued(election, districts, set, across)
  set
}

// Some of the election's districts, by their positions in it, and in the clerk's order.
type Districts = Map<Int, District>

fn districts_on(election: Election, page: Grid) -> Districts {
  claim every at, district in election.districts {
    result.has(at) == (election.page_of(district) == page)
  }

  claim every at, district in result {
    0 <= at < election.districts.size and identical(district, election.districts[at])
  }

  var districts: Districts = Map()
  for at, district in election.districts {
    if election.page_of(district) == page { districts[at] = district }
  }

  districts
}

// Tells the clerk whose `page` to change: that of the first district to give one, of those that
// print the wording. If they all follow the election's, none is named.
fn blame(mistake: Mistake, printing: Districts) -> Mistake {
  for _, district in printing {
    if district.page is not none { return mistake.at("district {district.id}") }
  }

  mistake
}

fn names_for(districts: Districts, across: Measure) -> Map<Int, List<Line>> {
  claim if succeeds {
    every at, _ in districts { result.has(at) }
  }

  claim if succeeds {
    every at, name in result {
      districts.get(at) is some(district)
        and spell(name, in_both(district.name))
        and across.admits(name)
    }
  }

  var names = Map<Int, List<Line>>()
  for at, district in districts {
    names[at] = across.bold_then_regular(district.name) catch mistake {
      fail mistake.at("district {district.id}")
    }
  }

  names
}

// Sets just the contests that `districts` vote on.
fn contests_for(
  election: Election,
  districts: Districts,
  page: Grid,
  font: Font,
  body: Body,
) -> Map<Int, Block> {
  claim if succeeds {
    every at, contest in election.contests {
      result.has(at) == any _, district in districts { district.contests.has(contest.id) }
    }
  }

  claim if succeeds {
    every at, block in result {
      election.contests.get(at) is some(contest)
        and is_worded_as(block, contest)
        and has_write_ins_for(block, contest, election, page)
        and names_each_oval(block)
        and fits_a_column(block, page, font, body)
    }
  }

  var blocks = Map<Int, Block>()
  for at, contest in election.contests {
    if not districts.any((_, district) => district.contests.has(contest.id)) { continue }
    blocks[at] = contest_block(election, contest, page, font, body) catch mistake {
      voting = districts.filter((_, district) => district.contests.has(contest.id))
      fail blame(mistake.at("contest {contest.id}"), voting)
    }
  }

  blocks
}

// A word of `continued` that's too wide is only refused if some district's ballots print it.
fn check_continued(election: Election, districts: Districts, set: Typeset, across: Measure) {
  claim fails
    == (set.continued.any(line => line.width > across.room())
      and any _, district in districts { layout.runs_on(set, election.contests_of(district)) })

  lines.check_widths(set.continued, across.room()) catch mistake {
    printing =
      districts.filter((_, district) => layout.has_second_page(set, election.contests_of(district)))
    if not printing.is_empty() { fail blame(mistake.at("continued"), printing) }
  }
}

fn instructions_block(instructions: Wording, page: Grid, font: Font, body: Body) -> Block {
  claim if succeeds {
    are_passages_of(result.lead, instructions) and fits_a_column(result, page, font, body)
  }

  block = Block { lead: passages(instructions, page, font) }
  check_height(block, body)
  block
}

fn contest_block(
  election: Election,
  contest: Contest,
  page: Grid,
  font: Font,
  body: Body,
) -> Block {
  claim if succeeds {
    is_worded_as(result, contest)
      and has_write_ins_for(result, contest, election, page)
      and names_each_oval(result)
      and fits_a_column(result, page, font, body)
  }

  column = in_column(page, font, page.padding())
  title = column.both(contest.title, font.bold, font.bold)
  instruction = column.both(contest.instruction, font.regular, font.regular)
  proof lines.spelled_in_turn(
    title,
    in_both(contest.title),
    instruction,
    in_both(contest.instruction),
  )
  var lead: List<Section> = [Section { role: :heading, lines: title + instruction }]
  if contest.question is some(question) { lead += passages(question, page, font) }

  beside_oval = in_column(page, font, page.choice_indent())
  var choices = List<Section>()
  for at, name in contest.choices() {
    choice = Section { role: :choice(at), lines: beside_oval.name(name) }
    check_first_line("choice {at + 1}", choice.lines)
    choices.push(choice)
  }

  var block = Block { lead, choices, vote_for: contest.vote_for }
  if contest.write_ins {
    block.write_ins = List.filled(contest.write_in_lines(), write_in(election, page, font))
  }

  check_height(block, body)
  block
}

// Every name starts in bold, so wording that's all regular can't pass for one.
fn write_in(election: Election, page: Grid, font: Font) -> Section {
  claim if succeeds {
    is_write_in(result, election, page)
      and has_ink(result.lines[0].text)
      and fit_across([result], page, font)
  }

  wording = election.write_in else panic("write-ins are refused without their wording")
  beside_oval = in_column(page, font, page.choice_indent())
  words = beside_oval.both(wording, font.regular, font.regular) catch mistake {
    fail mistake.at("write_in")
  }

  check_first_line("write_in", words)
  Section { role: :write_in, lines: words, writing_rows: page.writing_rows() }
}

fn check_first_line(place: Str, beside_oval: [Line]) {
  if not has_ink(beside_oval[0].text) {
    fail Mistake {
      message: "{place} would have a blank line beside its oval: "
        + "remove the space or line break that it starts with",
    }
  }
}

fn passages(wording: Wording, page: Grid, font: Font) -> List<Section> {
  claim if succeeds {
    are_passages_of(result, wording) and fit_across(result, page, font)
  }

  column = in_column(page, font, page.padding())
  [wording.nation, wording.english].map(words => {
    Section { role: :passage, lines: column.wrap(words, font.regular) }
  })
}

fn check_height(block: Block, body: Body) {
  rows = rows_of(block.lead + block.choices + block.write_ins)
  if rows > body.rows {
    fail Mistake {
      message: "it needs {rows} rows and a column has {body.rows}: "
        + "use longer paper, fewer columns or smaller type",
    }
  }
}

fn in_column(page: Grid, font: Font, indent: Int) -> Measure {
  Measure { font, em: page.em(), width: page.column_width() - indent - page.padding() }
}
