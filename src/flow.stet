// Flows panels into columns and pages, keeping each one whole.
import ./block { Section, rows_of }
import ./grid { Body, Columns }

// A contest as this version lists it. The instructions have no `contest`.
pub data Panel { contest: Int?, sections: List<Section> }

// All three count from 0.
pub data Cell { page: Int, column: Int, row: Int }

pub data Placed { panel: Panel, at: Cell }

pub data Layout { pages: Int, placed: List<Placed> }

// Returns the row after the panel's last.
pub fn Placed.end(self) -> Int { @at.row + rows_of(@panel.sections) }

// Returns the row of a section's first line, where a choice has its oval.
pub fn Placed.text_row(self, section: Int) -> Int {
  require 0 <= section < @panel.sections.size

  // A section's lines are inside its panel, and below those of the section before.
  spec own = @panel.sections[section]
  claim @at.row < result and result + own.lines.size + own.writing_rows < @end()
  claim result
    == @at.row
      + 1
      + section
      + @panel.sections[..section].sum(above => above.lines.size + above.writing_rows)

  @at.row + rows_of(@panel.sections[..section])
}

pub spec fn is_in_one_column(placed: Placed, body: Body, columns: Int) -> Bool {
  0 <= placed.at.column < columns
    and body.first_row <= placed.at.row
    and placed.at.row + height(placed.panel.sections) <= body.first_row + body.rows
}

pub spec fn height(sections: [Section]) -> Int {
  1 + sections.sum(section => 1 + section.lines.size + section.writing_rows)
}

pub spec fn covers(placed: Placed, cell: Cell) -> Bool {
  cell.page == placed.at.page
    and cell.column == placed.at.column
    and placed.at.row <= cell.row < placed.at.row + height(placed.panel.sections)
}

// True if a reader has finished `placed` before coming to `cell`.
pub spec fn ends_before(placed: Placed, cell: Cell) -> Bool {
  placed.at.page < cell.page
    or placed.at.page == cell.page and placed.at.column < cell.column
    or placed.at.page == cell.page
      and placed.at.column == cell.column
      and placed.at.row + height(placed.panel.sections) <= cell.row
}

// Returns how many columns are begun by panels of these heights, and the rows used in the last.
pub spec fn filled(heights: [Int], rows: Int) -> (Int, Int) {
  last = heights.last() else return (1, 0)
  (columns, used) = filled(heights[..heights.size - 1], rows)
  if used + last > rows { (columns + 1, last) } else { (columns, used + last) }
}

// A panel that doesn't fit in the rest of a column starts the next one.
pub fn into_columns(panels: [Panel], body: Body, columns: Columns) -> Layout {
  require panels.size >= 1, panels.all(panel => rows_of(panel.sections) <= body.rows)
  claim result.placed.map(placed => placed.panel) == panels
  claim every placed in result.placed {
    0 <= placed.at.page < result.pages and is_in_one_column(placed, body, columns)
  }

  claim every page in 0..result.pages {
    any placed in result.placed { placed.at.page == page }
  }

  spec heights = panels.map(panel => height(panel.sections))
  claim (result.pages > 1) == (filled(heights, body.rows).0 > columns)

  // The panels are in reading order, so none is printed over another.
  claim every later in 0..result.placed.size {
    every earlier in 0..later { ends_before(result.placed[earlier], result.placed[later].at) }
  }

  var placed = List<Placed>(), next = Cell { page: 0, column: 0, row: body.first_row }
  for done, panel in panels {
    invariant filled(heights[..done], body.rows)
      == (next.page * columns + next.column + 1, next.row - body.first_row)
    invariant next.page >= 0 and 0 <= next.column < columns and next.row >= body.first_row
    invariant every each in placed {
      each.at.page >= 0 and is_in_one_column(each, body, columns) and ends_before(each, next)
    }

    invariant if placed.is_empty() {
      next.page == 0 and next.row == body.first_row
    } else {
      every page in 0..=next.page {
        any each in placed { each.at.page == page }
      }
    }

    rows = rows_of(panel.sections)
    if next.row + rows > body.first_row + body.rows {
      next = if next.column + 1 < columns {
        Cell { page: next.page, column: next.column + 1, row: body.first_row }
      } else {
        Cell { page: next.page + 1, column: 0, row: body.first_row }
      }
    }

    placed.push(Placed { panel, at: next })
    next.row += rows
  }

  Layout { pages: next.page + 1, placed }
}
