// The fixed grid of columns and rows that every page of a ballot shares. Lengths are in
// hundredths of a point, from the page's top left corner. A row is one line of type.
import json { Json }

pub table Paper | width: Int | height: Int {
  letter        | 61_200     | 79_200
  legal         | 61_200     | 100_800
  tabloid       | 79_200     | 122_400
  a4            | 59_528     | 84_189
}

pub type Columns = Int where 1 <= it <= 4
pub type TypeSize = Int where 6 <= it <= 24

pub data Grid { paper: Paper = :letter, columns: Columns = 2, type_size: TypeSize = 11 }

pub Grid is Json

// The columns of every page run from `first_row`, below the header, for `rows` rows.
pub data Body { first_row: Int, rows: Int }

// The grid's marks go in the margin, and still clear the quarter inch that printers can't reach.
pub const margin = 4_800
const column_gap = 900

pub fn Grid.em(self) -> Int { @type_size * 100 }

// The lines are wide apart, since a letter may have accents both above and below it.
pub fn line_height(em: Int) -> Int { em * 14 / 10 }

pub fn Grid.row_height(self) -> Int { line_height(@em()) }
pub fn Grid.rows(self) -> Int { (@paper.height - 2 * margin) / @row_height() }
pub fn Grid.row_top(self, row: Int) -> Int { margin + row * @row_height() }
pub fn Grid.row_middle(self, row: Int) -> Int { @row_top(row) + @row_height() / 2 }

pub fn Grid.full_width(self) -> Int { @paper.width - 2 * margin }
pub fn Grid.column_width(self) -> Int { (@full_width() + column_gap) / @columns - column_gap }

pub fn Grid.column_left(self, column: Int) -> Int {
  margin + column * (@column_width() + column_gap)
}

// From a column's edge to its text.
pub fn Grid.padding(self) -> Int { @em() * 6 / 10 }

// Left of an oval there's a blank space for the overlay's tally number.
pub fn Grid.oval_x(self, column: Int) -> Int { @column_left(column) + @em() * 28 / 10 }

// From a column's edge to the name beside an oval.
pub fn Grid.choice_indent(self) -> Int { @em() * 44 / 10 }

// The fewest rows that give a voter 18 points to write a name in.
pub fn Grid.writing_rows(self) -> Size {
  claim (result - 1) * @row_height() < 1_800 <= result * @row_height()

  1_800.ceil_div(@row_height())
}

// No column or row runs into the margin, or into the next one.
pub proof fn cells_are_on_the_paper(grid: Grid, column: u8, row: u8) {
  require column < grid.columns, row < grid.rows()
  claim margin <= grid.column_left(column)
  claim grid.column_left(column) + grid.column_width() <= grid.paper.width - margin
  claim grid.column_left(column) + grid.column_width() < grid.column_left(Int(column) + 1)
  claim margin <= grid.row_top(row) and grid.row_top(Int(row) + 1) <= grid.paper.height - margin
}

test "letter paper has 45 rows of 11-point type" {
  expect Grid {}.rows() == 45 and Grid {}.column_width() == 25_350
}
