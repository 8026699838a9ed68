// Flows a district's tally tables onto pages.
import ./lines { Line }
import ./tally { Row, Table }

// The tables of one page, from the top.
pub type Page = List<Table>

// Returns the rows from top to bottom, each with the title that it's under.
spec fn titled_rows(tables: [Table]) -> [(List<Line>, Row)] {
  tables.flat_map(table => table.rows.map(row => (table.title, row)))
}

// A table that doesn't fit in the rest of a page starts the next one.
pub fn flow(tables: [Table], em: Int, room: Int) -> List<Page> {
  require tables.all(table => not table.rows.is_empty() and table.can_run_on(em, room))

  // No row is lost, repeated, moved or put under another contest's title.
  claim titled_rows(result.flat_map(page => page)) == titled_rows(tables)

  // No page is empty, and nothing runs off the foot of one.
  claim every page in result {
    page.size >= 1 and page.sum(table => table.height(em)) <= room
  }

  var pages = List<Page>()
  for table in tables {
    if pages.last() is some(page)
        and page.sum(above => above.height(em)) + table.height(em) <= room {
      pages[pages.size - 1].push(table)
    } else {
      for piece in split(table, em, room) { pages.push([piece]) }
    }
  }

  pages
}

// Breaks a table between rows, into pieces that each fit a page. The later ones repeat its title.
fn split(table: Table, em: Int, room: Int) -> List<Table> {
  var pieces = List<Table>(), piece = Table { ..table, rows: [] }
  for row in table.rows {
    if piece.height(em) + row.height(em) > room {
      pieces.push(piece)
      piece = Table { title: table.title }
    }

    piece.rows.push(row)
  }

  pieces + [piece]
}
