// Flows a district's tally tables onto sheets.
import ./lines { Line }
import ./tally { Row, Table }

// The tables of one tally sheet, from the top.
pub type Sheet = List<Table>

// Returns the rows from top to bottom, each with the title that it's under.
spec fn titled_rows(tables: [Table]) -> [(List<Line>, Row)] {
  tables.flat_map(table => table.rows.map(row => (table.title, row)))
}

// A table that doesn't fit in the rest of a sheet starts the next one.
pub fn flow(tables: [Table], em: Int, room: Int) -> List<Sheet> {
  require em >= 1, tables.all(table => not table.rows.is_empty() and table.can_run_on(em, room))

  // No row is lost, repeated, moved or put under another contest's title.
  claim titled_rows(result.flat_map(sheet => sheet)) == titled_rows(tables)

  // No sheet is empty, and nothing runs off the foot of one.
  claim every sheet in result {
    sheet.size >= 1 and sheet.sum(table => table.height(em)) <= room
  }

  var sheets = List<Sheet>()
  for table in tables {
    if sheets.last() is some(sheet)
        and sheet.sum(above => above.height(em)) + table.height(em) <= room {
      spec before = sheets
      sheets[sheets.size - 1].push(table)
      proof added_at_the_foot(before, sheets, table)
    } else {
      sheets.append(own_sheets(table, em, room))
    }
  }

  sheets
}

// A table that's added to the last sheet comes after all the others.
proof fn added_at_the_foot(before: [Sheet], after: [Sheet], table: Table) {
  spec last = before.size - 1

  require last >= 0, after.size == before.size, identical(after[..last], before[..last])
  require identical(after[last][..], before[last] + [table])

  claim identical(after.flat_map(sheet => sheet), before.flat_map(sheet => sheet) + [table])
}

// Puts a table on a sheet of its own. If it's too tall, it runs on under its title again.
fn own_sheets(table: Table, em: Int, room: Int) -> List<Sheet> {
  require em >= 1, not table.rows.is_empty() and table.can_run_on(em, room)
  claim titled_rows(result.flat_map(sheet => sheet)) == titled_rows([table])
  claim every sheet in result { sheet.size == 1 and sheet[0].height(em) <= room }

  var sheets = List<Sheet>(), piece = Table { ..table, rows: [] }
  for at, row in table.rows {
    invariant piece.title == table.title and piece.height(em) <= room
    invariant titled_rows(sheets.flat_map(sheet => sheet)) + titled_rows([piece])
      == table.rows[..at].map(done => (table.title, done))

    if piece.height(em) + row.height(em) > room {
      sheets.push([piece])
      piece = Table { title: table.title }
    }

    piece.rows.push(row)
  }

  sheets.push([piece])
  sheets
}
