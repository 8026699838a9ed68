import ./block { Section, rows_of }
import ./election { OwnGrid }
import ./samples
import ./wording { Name, Wording, Words }

fn verdict_on(sample: Election) -> Text {
  samples.verdict(() => typeset(sample, samples.example_font()))
}

fn texts(section: Section) -> List<Text> { section.lines.map(line => line.text) }

test "a contest has both languages, the nation's first" {
  set = typeset(samples.example(), samples.example_font())[Grid {}]
  chair = set.contests[0]
  expect texts(chair.lead[0]) == ["Nátʼąhni Wékʼo", "Chairperson", "Łáʼo nį́hosi", "Vote for one"]
  expect texts(chair.choices[0]) == ["Ruth Alder"]
  expect texts(chair.choices[1]) == ["Tsį́ʼwe Šóhna", "Daniel Crossing"]
  expect set.contests[4].lead.map(section => section.role) == [:heading, :passage, :passage]
}

test "a contest's title is bold in both languages, and each name starts in bold" {
  chair = typeset(samples.example(), samples.example_font())[Grid {}].contests[0]
  weights = (chair.lead + chair.choices[..2]).map(section => section.lines.map(line => line.weight))
  expect weights == [[:bold, :bold, :regular, :regular], [:bold], [:bold, :regular]]
}

// On letter paper in 11-point type, the example's columns have 38 rows.
fn with_lines_in_name(count: Int) -> Election {
  var sample = samples.example()
  sample.contests[1].candidates = [Name.same("A\n".repeat(count - 1) + "A")]
  sample.grid = Grid {}
  sample
}

test "a contest may fill a column, but one more row is refused" {
  set = typeset(with_lines_in_name(31), samples.example_font())[Grid {}]
  expect rows_of(set.contests[1].lead + set.contests[1].choices) == set.body.rows
  expect typeset(with_lines_in_name(32), samples.example_font()) fails Mistake {
    message: "contest secretary: it needs 39 rows and a column has 38: use longer paper, fewer columns or smaller type",
  }
}

test "instructions that are taller than a column are refused" {
  var sample = samples.example()
  sample.instructions = Wording { nation: "A", english: "A\n".repeat(34) + "A" }
  expect typeset(sample, samples.example_font()) fails Mistake {
    message: "instructions: it needs 39 rows and a column has 38: use longer paper, fewer columns or smaller type",
  }
}

test "a header that leaves no room is refused" {
  var sample = samples.example()
  sample.districts[3].name.english = "A\n".repeat(60)
  expect typeset(sample, samples.example_font()) fails Mistake {
    message: `the title, district name and "continued" wording fill the whole page`,
  }
}

test "a character with no width is reported with its place" {
  var sample = samples.example()
  sample.contests[4].answers[0].nation = "Ꮎ"
  expect typeset(sample, samples.example_font()) fails Mistake {
    message: "contest water: the bold font has no width for U+13BE (Ꮎ)",
  }
}

test "a choice is refused if the line beside its oval would be blank" {
  var sample = samples.example()

  // The long word fits a line, but not with the space before it.
  sample.contests[1].candidates[1] = :same(each("\nJoseph", " " + "W".repeat(16) + "i"))
  expect typeset(sample, samples.example_font()) fails Mistake {
    message: "contest secretary: choice 2 would have a blank line beside its oval: remove the space or line break that it starts with",
  }
}

fn verdict_on_write_in(nation: wording.Words) -> Text {
  verdict_on(Election { ..samples.example(), write_in: Wording { nation, english: "Write-in" } })
}

test "the write-in wording is refused as a choice would be" {
  place = "contest council-hills: write_in"
  expect verdict_on_write_in("Ꮎ") == "{place}: the regular font has no width for U+13BE (Ꮎ)"
  expect verdict_on_write_in("\nA").starts_with("{place} would have a blank line beside its oval")
  expect verdict_on_write_in("W".repeat(18)) == "accepted"
  expect verdict_on_write_in("W".repeat(19)).contains("is too wide for its column")
}

// On the example's page, each of these is too wide or too tall.
table Oversized | text: Str {
  wide          | "W".repeat(50)
  tall          | "A\n".repeat(45) + "A"
}

test "a district's name and contests needn't fit the election's page, and take no room on it" {
  var sample = samples.example()
  usual = typeset(sample, samples.example_font())[sample.grid]
  words = Words(each(Oversized.all).text)
  match each("name", "candidate", "write_in") {
    "name" => sample.districts[2].name.english = words
    "candidate" => sample.contests[3].candidates[0] = :same(words)
    else => sample.write_in = Wording { nation: "A", english: words }
  }

  expect typeset(sample, samples.example_font()) fails Mistake { .. }
  sample.districts[2].own_grid = samples.roomy
  expect typeset(sample, samples.example_font())[sample.grid].body == usual.body
}

test "nothing has to fit the election's page if no district uses it" {
  var sample = Election { ..samples.example(), grid: Grid { columns: 4, type_size: 24 } }
  sample.title.english = Words(each(Oversized.all).text)
  for edit district in sample.districts { district.own_grid = samples.roomy }
  expect typeset(sample, samples.example_font()).size == 1
}

test "what doesn't fit a district's page is refused as on the election's, with the district" {
  // On letter paper, the long name sends hills's ballot on to a second page.
  var sample = Election {
    ..with_lines_in_name(20),
    grid: Grid { paper: :tabloid, columns: 1, type_size: 6 },
  }

  words = Wording { nation: "A", english: Words(each(Oversized.all).text) }
  match each("title", "instructions", "continued", "name", "candidate", "question", "write_in") {
    "title" => sample.title = words
    "instructions" => sample.instructions = words
    "continued" => sample.continued = words
    "name" => sample.districts[2].name = words
    "candidate" => sample.contests[0].candidates[0] = :both(words)
    "question" => sample.contests[4].question = words
    else => sample.write_in = words
  }

  expect verdict_on(sample) == "accepted"
  usual = verdict_on(Election { ..sample, grid: Grid {} }).trim_prefix("district hills: ")
  sample.districts[2].own_grid = OwnGrid { paper: :letter, columns: 2, type_size: 11 }
  expect verdict_on(sample) == "district hills: {usual}"
}

test "of the districts that share a page, a refusal names one that gives it and prints the wording" {
  var sample = samples.example()
  tall = Words(Oversized.tall.text)
  match each("name", "candidate") {
    "name" => for edit district in sample.districts[..2] { district.name.english = tall }
    else => sample.contests[2].candidates[0] = :same(tall)
  }

  // Now away and hills come first, and only lake and river print it.
  sample.districts.reverse()
  usual = verdict_on(sample)
  sample.districts[0].own_grid = OwnGrid {}
  expect verdict_on(sample) == usual
  sample.districts[3].own_grid = OwnGrid {}
  expect verdict_on(sample) == "district river: {usual}"
  sample.districts[2].own_grid = OwnGrid {}
  expect verdict_on(sample) == "district lake: {usual}"
}

test "a word of continued that's too wide, and is never printed, takes a line of its own" {
  var sample = Election { ..samples.example(), grid: Grid { paper: :tabloid } }
  word = Oversized.wide.text.repeat(2)
  sample.continued = Wording { nation: "a b {word} c d", english: "{word} {word}" }
  set = typeset(sample, samples.example_font())[sample.grid]
  expect set.continued.map(line => line.text) == ["a b", word, "c d", word, word]
  expect set.body.first_row + set.body.rows + 5 == sample.grid.rows()
}

test "a character of continued needs a width even if it's never printed" {
  var sample = samples.example()
  sample.continued.english = "Ꮎ"
  expect verdict_on(sample) == "continued: the regular font has no width for U+13BE (Ꮎ)"
}

test "of two mistakes in one wording, the nation's language has the one that's refused" {
  (wide, unknown) = (Words(Oversized.wide.text), Words("Ꮎ"))
  var sample = samples.example()
  sample.title = Wording { nation: wide, english: unknown }
  expect verdict_on(sample).starts_with("title: \"{wide}\" is too wide")
  sample.title = Wording { nation: unknown, english: wide }
  expect verdict_on(sample).starts_with("title: the bold font has no width")
}

test "a wide word of continued is refused after its page's other mistakes, and before the next's" {
  var sample = samples.example()
  sample.continued.nation = Words(Oversized.wide.text)
  sample.grid = Grid { columns: 1 }
  sample.districts[3].own_grid = samples.roomy
  sample.districts[3].name.english = "Ꮎ"
  expect verdict_on(sample).starts_with("continued: \"{Oversized.wide.text}\" is too wide")
  sample.contests[4].answers[0].nation = "Ꮎ"
  expect verdict_on(sample).starts_with("contest water: the bold font has no width")
  sample.continued.english = "Ꮎ"
  expect verdict_on(sample).starts_with("continued: the regular font has no width")
}
