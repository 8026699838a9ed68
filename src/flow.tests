import ./lines { Line }

fn panel_of(rows: Int) -> Panel {
  line = Line { text: "", weight: :regular, width: 0 }
  Panel {
    contest: none,
    sections: [Section { role: :passage, lines: List.filled(rows - 2, line) }],
  }
}

fn cells(heights: [Int], columns: Columns) -> List<(Int, Int, Int)> {
  laid_out =
    into_columns(heights.map(rows => panel_of(rows)), Body { first_row: 5, rows: 10 }, columns)
  laid_out.placed.map(placed => (placed.at.page, placed.at.column, placed.at.row))
}

test "a panel stays in the column if it just fits, and otherwise moves whole" {
  expect cells([6, 4, 3], 2) == [(0, 0, 5), (0, 0, 11), (0, 1, 5)]
  expect cells([6, 5, 3], 2) == [(0, 0, 5), (0, 1, 5), (0, 1, 10)]
}

test "after the last column comes a new page, and no column is left empty" {
  expect cells([10, 10, 10], 2) == [(0, 0, 5), (0, 1, 5), (1, 0, 5)]
  expect cells([10, 3, 10], 1) == [(0, 0, 5), (1, 0, 5), (2, 0, 5)]
}
