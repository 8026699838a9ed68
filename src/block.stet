// Sets a contest or the instructions as a block, which has to fit whole in one column.
import ./election { Contest, Election, Limit }
import ./font { Font }
import ./grid { Body, Grid }
import ./lines { Line, spell }
import ./measure { Measure, fit, in_both, spell_name }
import ./mistake { Mistake }
import ./wording { Wording, has_ink }

// A choice holds its position in the clerk's order, which stays with it wherever it's listed.
pub type Role = heading | passage | choice(Int) | write_in

// A blank row with a rule through it, then the lines, and then any rows for a voter to write in.
pub data Section { role: Role, lines: List<Line>, writing_rows: Size = 0 }

pub fn Section.rows(self) -> Int { 1 + @lines.size + @writing_rows }

// A contest or the instructions, with the choices in the clerk's order.
pub data Block {
  lead: List<Section>,
  choices: List<Section> = [],
  write_ins: List<Section> = [],
  vote_for: Limit? = none,
}

pub fn Block.sections(self) -> List<Section> { @lead + @choices + @write_ins }

// One more row holds the rule at the bottom.
pub fn rows_of(sections: [Section]) -> Int { sections.sum(section => section.rows()) + 1 }

pub spec fn are_passages_of(sections: [Section], wording: Wording) -> Bool {
  sections.size == 2
    and sections[0].role == :passage
    and spell(sections[0].lines, wording.nation)
    and sections[1].role == :passage
    and spell(sections[1].lines, wording.english)
}

// True if the lines are the name of the contest's choice at this position in the clerk's order.
pub spec fn spell_choice(lines: [Line], contest: Contest, at: Int) -> Bool {
  if contest.candidates.get(at) is some(name) { return spell_name(lines, name) }
  contest.answers.get(at - contest.candidates.size) is some(answer)
    and spell(lines, in_both(answer))
}

// True if the lead and the choices have all of the contest's wording, in order, and nothing else.
pub spec fn is_worded_as(block: Block, contest: Contest) -> Bool {
  block.lead.size >= 1
    and block.lead[0].role == :heading
    and spell(block.lead[0].lines, in_both(contest.title) + ['\n'] + in_both(contest.instruction))
    and match contest.question {
      some(question) => are_passages_of(block.lead[1..], question)
      none => block.lead.size == 1
    }
    and block.choices.size == contest.candidates.size + contest.answers.size
    and every at, choice in block.choices {
      choice.role is :choice(number) and number == at and spell_choice(choice.lines, contest, at)
    }
}

// True if a contest with write-ins has a line for each vote, and any other has none.
pub spec fn has_write_ins_for(
  block: Block,
  contest: Contest,
  election: Election,
  grid: Grid,
) -> Bool {
  block.write_ins.size == (if contest.write_ins { contest.vote_for else 0 } else { 0 })
    and every section in block.write_ins { is_write_in(section, election, grid) }
}

spec fn is_write_in(section: Section, election: Election, grid: Grid) -> Bool {
  section.role == :write_in
    and election.write_in is some(wording)
    and spell(section.lines, in_both(wording))
    and section.writing_rows * grid.row_height() >= 1_800
    and every line in section.lines { line.weight == :regular }
}

// True if there's something to read on each choice's first line, which is where its oval goes.
pub spec fn names_each_oval(block: Block) -> Bool {
  every choice in block.choices + block.write_ins {
    choice.lines.size >= 1 and has_ink(choice.lines[0].text)
  }
}

// True if each line ends short of its column's right edge, given where it starts.
spec fn fit_across(sections: [Section], grid: Grid, font: Font) -> Bool {
  every section in sections {
    indent = if section.role is :choice(_) | :write_in {
      grid.choice_indent()
    } else {
      grid.padding()
    }

    fit(section.lines, font, grid.em(), grid.column_width() - indent - grid.padding())
  }
}

pub spec fn fits_a_column(block: Block, grid: Grid, font: Font, body: Body) -> Bool {
  fit_across(block.lead, grid, font)
    and fit_across(block.choices, grid, font)
    and fit_across(block.write_ins, grid, font)
    and 1 + (block.lead + block.choices + block.write_ins).sum(
      section => 1 + section.lines.size + section.writing_rows
    ) <= body.rows
}

pub fn for_instructions(instructions: Wording, grid: Grid, font: Font, body: Body) -> Block {
  claim if succeeds {
    are_passages_of(result.lead, instructions) and fits_a_column(result, grid, font, body)
  }

  block = Block { lead: passages(instructions, grid, font) }
  check_height(block, body)
  block
}

pub fn for_contest(
  election: Election,
  contest: Contest,
  grid: Grid,
  font: Font,
  body: Body,
) -> Block {
  claim if succeeds {
    is_worded_as(result, contest)
      and has_write_ins_for(result, contest, election, grid)
      and names_each_oval(result)
      and fits_a_column(result, grid, font, body)
  }

  column = in_column(grid, font, grid.padding())
  title = column.both(contest.title, font.bold, font.bold)
  instruction = column.both(contest.instruction, font.regular, font.regular)
  proof lines.spelled_in_turn(
    title,
    in_both(contest.title),
    instruction,
    in_both(contest.instruction),
  )
  var lead: List<Section> = [Section { role: :heading, lines: title + instruction }]
  if contest.question is some(question) { lead += passages(question, grid, font) }

  beside_oval = in_column(grid, font, grid.choice_indent())
  var choices = List<Section>()
  for at, name in contest.choices() {
    choice = Section { role: :choice(at), lines: beside_oval.name(name) }
    check_first_line("choice {at + 1}", choice.lines)
    choices.push(choice)
  }

  var block = Block { lead, choices, vote_for: contest.vote_for }
  if contest.write_ins {
    block.write_ins = List.filled(contest.write_in_lines(), write_in(election, grid, font))
  }

  check_height(block, body)
  block
}

// Every name starts in bold, so wording that's all regular can't pass for one.
fn write_in(election: Election, grid: Grid, font: Font) -> Section {
  claim if succeeds {
    is_write_in(result, election, grid)
      and has_ink(result.lines[0].text)
      and fit_across([result], grid, font)
  }

  wording = election.write_in else panic("write-ins are refused without their wording")
  beside_oval = in_column(grid, font, grid.choice_indent())
  words = beside_oval.both(wording, font.regular, font.regular) catch mistake {
    fail mistake.at("write_in")
  }

  check_first_line("write_in", words)
  Section { role: :write_in, lines: words, writing_rows: grid.writing_rows() }
}

fn check_first_line(place: Str, beside_oval: [Line]) {
  if not has_ink(beside_oval[0].text) {
    fail Mistake {
      message: "{place} would have a blank line beside its oval: "
        + "remove the space or line break that it starts with",
    }
  }
}

fn passages(wording: Wording, grid: Grid, font: Font) -> List<Section> {
  claim if succeeds {
    are_passages_of(result, wording) and fit_across(result, grid, font)
  }

  column = in_column(grid, font, grid.padding())
  [wording.nation, wording.english].map(words => {
    Section { role: :passage, lines: column.wrap(words, font.regular) }
  })
}

fn check_height(block: Block, body: Body) {
  rows = rows_of(block.sections())
  if rows > body.rows {
    fail Mistake {
      message: "it needs {rows} rows and a column has {body.rows}: "
        + "use longer paper, fewer columns or smaller type",
    }
  }
}

fn in_column(grid: Grid, font: Font, indent: Int) -> Measure {
  Measure { font, em: grid.em(), width: grid.column_width() - indent - grid.padding() }
}
