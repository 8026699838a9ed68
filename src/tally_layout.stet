// Flows a district's tally tables onto pages.
import ./lines { Line }
import ./tally { Row, Table }

// The tables of one page, from the top.
pub type Page = List<Table>

// Returns the rows from top to bottom, each with the title that it's under.
spec fn titled_rows(tables: [Table]) -> [(List<Line>, Row)] {
  tables.flat_map(table => table.rows.map(row => (table.title, row)))
}

// A table that doesn't fit in the rest of a page starts the next one.
pub fn flow(tables: [Table], em: Int, room: Int) -> List<Page> {
  require em >= 1, tables.all(table => not table.rows.is_empty() and table.can_run_on(em, room))

  // No row is lost, repeated, moved or put under another contest's title.
  claim titled_rows(result.flat_map(page => page)) == titled_rows(tables)

  // No page is empty, and nothing runs off the foot of one.
  claim every page in result {
    page.size >= 1 and page.sum(table => table.height(em)) <= room
  }

  var pages = List<Page>()
  for table in tables {
    if pages.last() is some(page)
        and page.sum(above => above.height(em)) + table.height(em) <= room {
      spec before = pages
      pages[pages.size - 1].push(table)
      proof added_at_the_foot(before, pages, table)
    } else {
      pages.append(own_pages(table, em, room))
    }
  }

  pages
}

// A table that's added to the last page comes after all the others.
proof fn added_at_the_foot(before: [Page], after: [Page], table: Table) {
  spec last = before.size - 1

  require last >= 0, after.size == before.size, identical(after[..last], before[..last])
  require identical(after[last][..], before[last] + [table])

  claim identical(after.flat_map(page => page), before.flat_map(page => page) + [table])
}

// Puts a table on a page of its own. If it's too tall, it runs on under its title again.
fn own_pages(table: Table, em: Int, room: Int) -> List<Page> {
  require em >= 1, not table.rows.is_empty() and table.can_run_on(em, room)
  claim titled_rows(result.flat_map(page => page)) == titled_rows([table])
  claim every page in result { page.size == 1 and page[0].height(em) <= room }

  var pages = List<Page>(), piece = Table { ..table, rows: [] }
  for at, row in table.rows {
    invariant piece.title == table.title and piece.height(em) <= room
    invariant titled_rows(pages.flat_map(page => page)) + titled_rows([piece])
      == table.rows[..at].map(done => (table.title, done))

    if piece.height(em) + row.height(em) > room {
      pages.push([piece])
      piece = Table { title: table.title }
    }

    piece.rows.push(row)
  }

  pages.push([piece])
  pages
}
