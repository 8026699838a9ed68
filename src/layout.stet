// Flows a version's contests into columns. Its ballots and its overlay are all drawn from the one
// layout, so they can't disagree about where a name is.
import ./block { Block, Section, rows_of }
import ./grid { Body, Columns }
import ./rotation
import ./typeset { Typeset }
import ./versions { Listing, Version }

// A contest as this version lists it. The instructions have no `contest`.
pub data Panel { contest: Int?, sections: List<Section> }

// All three count from 0.
pub data Cell { page: Int, column: Int, row: Int }

pub data Placed { panel: Panel, at: Cell }

pub data Layout { pages: Int, placed: List<Placed> }

// Returns the row after the panel's last.
pub fn Placed.end(self) -> Int { @at.row + rows_of(@panel.sections) }

// Returns the row of a section's first line, where a choice has its oval.
pub fn Placed.text_row(self, section: Int) -> Int {
  require 0 <= section < @panel.sections.size

  // A section's lines are inside its panel, and below those of the section before.
  spec own = @panel.sections[section]
  claim @at.row < result and result + own.lines.size + own.writing_rows < @end()
  claim result
    == @at.row
      + 1
      + section
      + @panel.sections[..section].sum(above => above.lines.size + above.writing_rows)

  @at.row + rows_of(@panel.sections[..section])
}

pub fn lay_out(set: Typeset, version: Version) -> Layout {
  require set.grid == version.page
  claim result.placed.size == 1 + version.listings.size
  claim result.placed[0].panel == Panel { contest: none, sections: set.instructions.lead }
  claim every at, listing in version.listings {
    result.placed[1 + at].panel.contest == listing.contest
  }

  claim every at, listing in version.listings {
    result.placed[1 + at].panel.sections == rotated(set.contests[listing.contest], listing.first)
  }

  // Each panel is whole in one column of one page, and starts after all those before it have ended.
  claim every placed in result.placed {
    0 <= placed.at.page < result.pages and is_in_one_column(placed, set.body, set.grid.columns)
  }

  claim every later in 0..result.placed.size {
    every earlier in 0..later { ends_before(result.placed[earlier], result.placed[later].at) }
  }

  // No voter is sent on to a blank page.
  claim every page in 0..result.pages {
    any placed in result.placed { placed.at.page == page }
  }

  // Whether there's a second page doesn't depend on who is first.
  claim (result.pages > 1) == runs_on(set, version.listings.map(listing => listing.contest))

  // The harm: no row of the paper belongs to two panels.
  claim every a, one in result.placed {
    every b, other in result.placed {
      every cell: Cell { a == b or not (covers(one, cell) and covers(other, cell)) }
    }
  }

  var panels: List<Panel> = [Panel { contest: none, sections: set.instructions.lead }]
  for listing in version.listings {
    sections = rotated(set.contests[listing.contest], listing.first)
    panels.push(Panel { contest: listing.contest, sections })
  }

  flow(panels, set.body, set.grid.columns)
}

pub fn has_second_page(set: Typeset, contests: [Int]) -> Bool {
  claim result == runs_on(set, contests)

  listings = contests.map(contest => Listing { contest, first: 0 })
  lay_out(set, Version { page: set.grid, listings }).pages > 1
}

// True if the instructions and these contests need more columns than a page has.
pub spec fn runs_on(set: Typeset, contests: [Int]) -> Bool {
  heights = contests.map(contest => contest_height(set, contest))
  filled([height(set.instructions.lead)] + heights, set.body.rows).0 > set.grid.columns
}

spec fn contest_height(set: Typeset, contest: Int) -> Int {
  block = set.contests.get(contest) else return 0
  height(block.lead + block.choices + block.write_ins)
}

// Returns how many columns are begun by panels of these heights, and the rows used in the last.
spec fn filled(heights: [Int], rows: Int) -> (Int, Int) {
  last = heights.last() else return (1, 0)
  (columns, used) = filled(heights[..heights.size - 1], rows)
  if used + last > rows { (columns + 1, last) } else { (columns, used + last) }
}

fn rotated(block: Block, first: Int) -> List<Section> {
  require 0 <= first < block.choices.size or first == 0
  claim result.size == block.lead.size + block.choices.size + block.write_ins.size
  claim result[..block.lead.size] == block.lead
  claim block.choices.is_empty() or result[block.lead.size] == block.choices[first]
  claim every choice in block.choices { result[block.lead.size..].has(choice) }

  // The write-in lines stay last, and take no part in the order of the names.
  claim result == block.lead + block.choices[first..] + block.choices[..first] + block.write_ins

  // So a contest that fits a column in the clerk's order fits in every order.
  claim height(result) == height(block.lead) + height(block.choices) + height(block.write_ins) - 2

  if block.choices.is_empty() { return block.lead + block.write_ins }
  choices = rotation.order(first, block.choices.size).map(choice => block.choices[choice])
  block.lead + choices + block.write_ins
}

spec fn is_in_one_column(placed: Placed, body: Body, columns: Int) -> Bool {
  0 <= placed.at.column < columns
    and body.first_row <= placed.at.row
    and placed.at.row + height(placed.panel.sections) <= body.first_row + body.rows
}

spec fn height(sections: [Section]) -> Int {
  1 + sections.sum(section => 1 + section.lines.size + section.writing_rows)
}

spec fn covers(placed: Placed, cell: Cell) -> Bool {
  cell.page == placed.at.page
    and cell.column == placed.at.column
    and placed.at.row <= cell.row < placed.at.row + height(placed.panel.sections)
}

// True if a reader has finished `placed` before coming to `cell`.
spec fn ends_before(placed: Placed, cell: Cell) -> Bool {
  placed.at.page < cell.page
    or placed.at.page == cell.page and placed.at.column < cell.column
    or placed.at.page == cell.page
      and placed.at.column == cell.column
      and placed.at.row + height(placed.panel.sections) <= cell.row
}

// A panel that doesn't fit in the rest of a column starts the next one.
fn flow(panels: [Panel], body: Body, columns: Columns) -> Layout {
  require panels.size >= 1, panels.all(panel => rows_of(panel.sections) <= body.rows)
  claim result.placed.map(placed => placed.panel) == panels
  claim every placed in result.placed {
    0 <= placed.at.page < result.pages and is_in_one_column(placed, body, columns)
  }

  claim every page in 0..result.pages {
    any placed in result.placed { placed.at.page == page }
  }

  spec heights = panels.map(panel => height(panel.sections))
  claim (result.pages > 1) == (filled(heights, body.rows).0 > columns)

  // The panels are in reading order, so none is printed over another.
  claim every later in 0..result.placed.size {
    every earlier in 0..later { ends_before(result.placed[earlier], result.placed[later].at) }
  }

  var placed = List<Placed>(), next = Cell { page: 0, column: 0, row: body.first_row }
  for done, panel in panels {
    invariant filled(heights[..done], body.rows)
      == (next.page * columns + next.column + 1, next.row - body.first_row)
    invariant next.page >= 0 and 0 <= next.column < columns and next.row >= body.first_row
    invariant every each in placed {
      each.at.page >= 0 and is_in_one_column(each, body, columns) and ends_before(each, next)
    }

    invariant if placed.is_empty() {
      next.page == 0 and next.row == body.first_row
    } else {
      every page in 0..=next.page {
        any each in placed { each.at.page == page }
      }
    }

    rows = rows_of(panel.sections)
    if next.row + rows > body.first_row + body.rows {
      next = if next.column + 1 < columns {
        Cell { page: next.page, column: next.column + 1, row: body.first_row }
      } else {
        Cell { page: next.page + 1, column: 0, row: body.first_row }
      }
    }

    placed.push(Placed { panel, at: next })
    next.row += rows
  }

  Layout { pages: next.page + 1, placed }
}
