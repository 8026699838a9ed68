// Sets an election's wording in lines, once for all the versions that share a grid. Whatever can't
// fit where it's printed is refused here, before anything is printed or saved.
import ./block {
  Block, are_passages_of, fits_a_column, has_write_ins_for, is_worded_as, names_each_oval,
}
import ./election { Contest, District, Election }
import ./flow { Panel, filled, height }
import ./font { Font }
import ./grid { Body, Grid, line_height }
import ./lines { Line, spell }
import ./measure { Measure, fit, in_both }
import ./mistake { Mistake }

// What's printed on one grid. Its districts and contests go by their positions in the
// election.
pub data Typeset {
  grid: Grid,
  font: Font,
  body: Body,
  title: List<Line>,
  district_names: Map<Int, List<Line>>,
  continued: List<Line>,
  instructions: Block,
  contests: Map<Int, Block>,
}

// There's one for each grid that some district uses.
pub type Typesets = Map<Grid, Typeset>

pub fn title_em(grid: Grid) -> Int { grid.em() * 14 / 10 }

// True if the instructions and these contests need more columns than a page has.
pub spec fn runs_on(set: Typeset, contests: [Int]) -> Bool {
  heights = contests.map(contest => contest_height(set, contest))
  filled([height(set.instructions.lead)] + heights, set.body.rows).0 > set.grid.columns
}

spec fn contest_height(set: Typeset, contest: Int) -> Int {
  block = set.contests.get(contest) else return 0
  height(block.lead + block.choices + block.write_ins)
}

spec fn is_printed_on(election: Election, grid: Grid, contest: Contest) -> Bool {
  any district in election.districts {
    election.grid_of(district) == grid and district.contests.has(contest.id)
  }
}

pub fn typeset(election: Election, font: Font) -> Typesets {
  // Each district's grid is set, and what's claimed of `set_on` holds for it.
  claim if succeeds {
    every district in election.districts { result.has(election.grid_of(district)) }
  }

  claim if succeeds {
    every grid, set in result {
      set_on(election, grid, font) succeeds and identical(set, set_on(election, grid, font))
    }
  }

  var sets: Typesets = Map()
  for district in election.districts {
    grid = election.grid_of(district)
    if not sets.has(grid) { sets[grid] = set_on(election, grid, font) }
  }

  sets
}

fn set_on(election: Election, grid: Grid, font: Font) -> Typeset {
  // Each place gets the clerk's wording for it.
  claim if succeeds {
    spell(result.title, in_both(election.title))
      and spell(result.continued, in_both(election.continued))
      and are_passages_of(result.instructions.lead, election.instructions)
  }

  claim if succeeds {
    every at, name in result.district_names {
      election.districts.get(at) is some(district) and spell(name, in_both(district.name))
    }
  }

  claim if succeeds {
    every at, block in result.contests {
      election.contests.get(at) is some(contest)
        and is_worded_as(block, contest)
        and has_write_ins_for(block, contest, election, grid)
    }
  }

  // A grid has the names and the contests of its own districts, and no others.
  claim if succeeds {
    every at, district in election.districts {
      result.district_names.has(at) == (election.grid_of(district) == grid)
    }
  }

  claim if succeeds {
    every at, contest in election.contests {
      result.contests.has(at) == is_printed_on(election, grid, contest)
    }
  }

  claim if succeeds {
    every _, block in result.contests { names_each_oval(block) }
  }

  // No line is wider than its place, at the size that it's meant for, and no block is too tall.
  claim if succeeds {
    result.grid == grid
      and identical(result.font, font)
      and fit(result.title, font, title_em(grid), grid.full_width())
      and every _, name in result.district_names { fit(name, font, grid.em(), grid.full_width()) }
  }

  // Only a ballot with a second page prints `continued`.
  claim if succeeds {
    every district in election.districts {
      if election.grid_of(district) == grid and runs_on(result, election.contests_of(district)) {
        fit(result.continued, font, grid.em(), grid.full_width())
      }
    }
  }

  claim if succeeds {
    fits_a_column(result.instructions, grid, font, result.body)
      and every _, block in result.contests { fits_a_column(block, grid, font, result.body) }
  }

  // The columns start below the title and any district's name, and end above the `continued` lines.
  claim if succeeds {
    result.body.first_row + result.body.rows + result.continued.size <= grid.rows()
      and every _, name in result.district_names {
        result.title.size * line_height(title_em(grid))
          <= (result.body.first_row - name.size) * grid.row_height()
      }
  }

  districts = districts_on(election, grid)
  across = Measure { font, em: grid.em(), width: grid.full_width() }
  title = Measure { ..across, em: title_em(grid) }.bold_then_regular(election.title) catch mistake {
    fail blame(mistake.at("title"), districts)
  }

  district_names = names_for(districts, across)

  // Room is always left for this, but whether it's printed isn't known until the contests are set.
  foot = Measure { ..across, allows_wide_words: true }
  continued = foot.bold_then_regular(election.continued) catch mistake {
    fail blame(mistake.at("continued"), districts)
  }

  // Every header on this grid takes the same rows, so that its districts can share an overlay.
  title_rows = (title.size * line_height(title_em(grid))).ceil_div(grid.row_height())
  name_rows = district_names.map((_, name) => name.size).max() else panic("a grid has a district")
  first_row = title_rows + name_rows
  body = Body { first_row, rows: grid.rows() - first_row - continued.size }
  if body.rows <= 0 {
    message = `the title, district name and "continued" wording fill the whole page`
    tallest = districts.filter((at, _) => district_names[at].size == name_rows)
    fail blame(Mistake { message }, tallest)
  }

  instructions = block.for_instructions(election.instructions, grid, font, body) catch mistake {
    fail blame(mistake.at("instructions"), districts)
  }

  contests = contests_for(election, districts, grid, font, body)
  set = Typeset { grid, font, body, title, district_names, continued, instructions, contests }
  check_continued(election, districts, set, across)
  set
}

// Some of the election's districts, by their positions in it, and in the clerk's order.
type Districts = Map<Int, District>

fn districts_on(election: Election, grid: Grid) -> Districts {
  claim every at, district in election.districts {
    result.has(at) == (election.grid_of(district) == grid)
  }

  claim every at, district in result {
    0 <= at < election.districts.size and identical(district, election.districts[at])
  }

  var districts: Districts = Map()
  for at, district in election.districts {
    if election.grid_of(district) == grid { districts[at] = district }
  }

  districts
}

// Tells the clerk whose `page` to change: that of the first district to give one, of those that
// print the wording. If they all follow the election's, none is named.
fn blame(mistake: Mistake, printing: Districts) -> Mistake {
  for _, district in printing {
    if district.own_grid is not none { return mistake.at("district {district.id}") }
  }

  mistake
}

fn names_for(districts: Districts, across: Measure) -> Map<Int, List<Line>> {
  claim if succeeds {
    every at, _ in districts { result.has(at) }
  }

  claim if succeeds {
    every at, name in result {
      districts.get(at) is some(district)
        and spell(name, in_both(district.name))
        and across.admits(name)
    }
  }

  var names = Map<Int, List<Line>>()
  for at, district in districts {
    names[at] = across.bold_then_regular(district.name) catch mistake {
      fail mistake.at("district {district.id}")
    }
  }

  names
}

// Sets just the contests that `districts` vote on.
fn contests_for(
  election: Election,
  districts: Districts,
  grid: Grid,
  font: Font,
  body: Body,
) -> Map<Int, Block> {
  claim if succeeds {
    every at, contest in election.contests {
      result.has(at) == any _, district in districts { district.contests.has(contest.id) }
    }
  }

  claim if succeeds {
    every at, block in result {
      election.contests.get(at) is some(contest)
        and is_worded_as(block, contest)
        and has_write_ins_for(block, contest, election, grid)
        and names_each_oval(block)
        and fits_a_column(block, grid, font, body)
    }
  }

  var blocks = Map<Int, Block>()
  for at, contest in election.contests {
    if not districts.any((_, district) => district.contests.has(contest.id)) { continue }
    blocks[at] = block.for_contest(election, contest, grid, font, body) catch mistake {
      voting = districts.filter((_, district) => district.contests.has(contest.id))
      fail blame(mistake.at("contest {contest.id}"), voting)
    }
  }

  blocks
}

// A word of `continued` that's too wide is only refused if some district's ballots print it.
fn check_continued(election: Election, districts: Districts, set: Typeset, across: Measure) {
  claim fails
    == (set.continued.any(line => line.width > across.room())
      and any _, district in districts { runs_on(set, election.contests_of(district)) })

  lines.check_widths(set.continued, across.room()) catch mistake {
    printing =
      districts.filter((_, district) => has_second_page(set, election.contests_of(district)))
    if not printing.is_empty() { fail blame(mistake.at("continued"), printing) }
  }
}

// The clerk's order of names stands for every version's, since a contest is as tall in each.
fn has_second_page(set: Typeset, contests: [Int]) -> Bool {
  claim result == runs_on(set, contests)

  instructions = Panel { contest: none, sections: set.instructions.lead }
  panels = [instructions]
    + contests.map(contest => Panel { contest, sections: set.contests[contest].sections() })
  prove panels.map(panel => height(panel.sections))
    == [height(set.instructions.lead)] + contests.map(contest => contest_height(set, contest))
  flow.into_columns(panels, set.body, set.grid.columns).pages > 1
}
