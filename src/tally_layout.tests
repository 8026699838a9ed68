// Returns how many rows each table has on each sheet. A sheet has room for one heading and ten
// rows, and a second heading takes the place of two.
fn rows_on_sheets(sizes: [Size]) -> List<List<Int>> {
  tables = sizes.map(size => Table { title: [], rows: List.filled(size, Row { purpose: :unused }) })
  flow(tables, 1_100, 1_200 + 11 * 2_500).map(sheet => sheet.map(table => Int(table.rows.size)))
}

test "a table stays on the sheet if it fits, and otherwise moves whole" {
  expect rows_on_sheets([4, 4, 3]) == [[4, 4], [3]]
  expect rows_on_sheets([4, 5, 3]) == [[4], [5, 3]]
  expect rows_on_sheets([3, 10, 10]) == [[3], [10], [10]]
}

test "a table that's too tall starts a sheet and runs on, and the next may follow it" {
  expect rows_on_sheets([11]) == [[10], [1]]
  expect rows_on_sheets([3, 23, 3]) == [[3], [10], [10], [3, 3]]
}
