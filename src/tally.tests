import ./grid { TypeSize }
import ./samples
import ./wording { Words }

fn purposes(table: Table) -> List<Purpose> { table.rows.map(row => row.purpose) }

test "a contest has rows for write-ins and a check only if the clerk asked for them" {
  tables = Tally(samples.example(), samples.example_font()).tables
  expect purposes(tables[1]) == [:choice(0), :choice(1), :unused, :overvoted]
  expect purposes(tables[3])[2..]
    == [:write_in, :write_in, :write_in, :unused, :overvoted, :check(1)]
  expect purposes(tables[4]) == [:choice(0), :choice(1), :unused, :overvoted, :check(1)]
}

fn size_for(type_size: TypeSize, name: Str) -> Int {
  var sample = Election { ..samples.example(), grid: Grid { columns: 1, type_size } }
  sample.contests[1].candidates[0] = :same(Words(name))
  Tally(sample, samples.example_font()).em
}

// A name has 223 points, and a bold W is 2,259/2,048 of an em.
test size_for {
  6, "Ruth"              => 600
  11, "Ruth"             => 1_100
  14, "Ruth"             => 1_200
  11, "Ruth ".repeat(50) => 1_100
  11, "W".repeat(18)     => 1_100
  11, "W".repeat(19)     => 1_050
  11, "W".repeat(37)     => 500
}
