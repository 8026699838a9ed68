// These tests read the finished ballots back, each under its overlay, and compare them with what
// the clerk supplied.
import ./election { Election, OwnGrid }
import ./folder_inspection { expect_right_files, model_grid }
import ./grid { Paper }
import ./mistake { Mistake }
import ./rotation { Rule }
import ./samples { Candidates, Choice, FewCandidates, Format, Voters, WriteIns }
import ./saved { files_of, names_in, pages_in }
import ./versions
import ./warnings
import ./wording { Name, Wording }

test "the example's ballots and overlays read back as the clerk wrote them" {
  expect_right_files(Election { ..samples.example(), grid: each(Format.all).grid })
}

test "any election's ballots and overlays read back" (
  rule: Rule,
  sizes: [Candidates; 5],
  districts: [Voters; 2],
  format: Format,
) {
  expect_right_files(Election { ..samples.generated(rule, sizes, districts), grid: format.grid })
}

test "each district's ballots and overlays read back on its own page" (
  rule: Rule,
  sizes: [Candidates; 5],
  voters: Voters,
  choices: [Choice; 3],
  format: Format,
) {
  // With the same contests, only their pages keep the districts from sharing an overlay.
  var sample = Election { ..samples.generated(rule, sizes, [voters; 3]), grid: format.grid }
  for at, choice in choices { sample.districts[at].own_grid = choice.grid }
  expect_right_files(sample)
}

// In bold, these fit some of the tests' pages, fewer of them, and none.
table LongWord | letters: Int {
  long         | 30
  longer       | 45
  longest      | 120
}

test "a wide word of continued is refused just where a ballot would print it" (
  sizes: [Candidates; 5],
  districts: [(Voters, Choice); 3],
  format: Format,
  long: LongWord,
) {
  rule = Rule { pace: :each_district, direction: :first_to_last }
  var sample = samples.generated(rule, sizes, districts.map(district => district.0))
  sample.grid = format.grid
  for at, (_, choice) in districts { sample.districts[at].own_grid = choice.grid }

  // A short word takes a line too, so it shows which ballots run to a second page.
  sample.continued = Wording { nation: "W", english: "More" }
  widths = samples.example_widths()
  files = files_of(sample, widths)
  spoiled = sample.districts.filter(district => {
    grid = model_grid(sample, district)
    long.letters * widths.bold["W"] * grid.type_size * 100 > (grid.paper.width - 9_600) * 2_048
      and names_in(files, "ballots/{district.id}").size > 1
  })

  word = "W".repeat(long.letters)
  sample.continued.nation = word
  for grid in sample.districts.map(district => model_grid(sample, district)) {
    on_grid = spoiled.filter(district => model_grid(sample, district) == grid)
    if on_grid.is_empty() { continue }
    owner =
      on_grid.first_where(it => it.own_grid is not none).map(it => "district {it.id}: ") else ""
    expect files_of(sample, widths) fails Mistake {
      message: "{owner}continued: \"{word}\" is too wide for its column: "
        + "use fewer columns or smaller type",
    }

    return
  }

  expect_right_files(sample)
}

test "any election's write-in lines read back, below the names on every version" (
  rule: Rule,
  sizes: [Candidates; 5],
  lines: [WriteIns; 5],
  voters: Voters,
) {
  sample = samples.with_write_ins(samples.generated(rule, sizes, [voters]), lines)
  expect_right_files(sample)
}

// Returns each contest's names and tally numbers on a version's sheets, from the top.
fn names_on(files: Map<Text, Text>, folder: Str, version: Int) -> List<Text> {
  texts =
    pages_in(files, folder, version).flat_map(page => page.groups).flat_map(group => group.texts)
  texts.map(it => it.text).filter(text => text.starts_with("Name") or text.to_int() is not none)
}

test "write-in lines change no order, tally number, version or warning" (
  rule: Rule,
  sizes: [FewCandidates; 5],
  lines: [WriteIns; 5],
  districts: [Voters; 2],
) {
  plain = samples.generated(rule, [sizes[0], sizes[1], sizes[2], sizes[3], sizes[4]], districts)
  sample = samples.with_write_ins(plain, lines)
  before = files_of(plain)
  after = files_of(sample)
  expect after["print-order.txt"] == before["print-order.txt"]
  plan = versions.plan(plain)
  expect warnings.all(sample, versions.plan(sample)) == warnings.all(plain, plan)
  for version in 1..=plan.versions.size {
    for folder in ["ballots/d0", "ballots/d1", "overlays"] {
      expect names_on(after, folder, version) == names_on(before, folder, version)
    }
  }
}

// Returns the copies, the names and the overlay's numbers of each version in a district's stack.
fn stack_on_paper(files: Map<Text, Text>, district: Str) -> List<List<Text>> {
  saved.stacks_in(files["print-order.txt"])[district].map(copies => {
    names_on(files, "ballots/{district}", copies.version)
      + names_on(files, "overlays", copies.version)
      + ["{copies.count}"]
  })
}

// Pages renumber the versions, so this names each by its order of candidates.
fn warnings_by_order(sample: Election) -> Text {
  plan = versions.plan(sample)
  var given = warnings.all(sample, plan).join("\n")
  for version in plan.versions {
    given = given.replace("version {plan.number(version)} ", "{version.listings} ")
  }

  given
}

test "districts' pages change no order, tally number, tally sheet or warning" (
  rule: Rule,
  sizes: [FewCandidates; 5],
  districts: [Voters; 3],
  choices: [Choice; 3],
) {
  plain = samples.generated(rule, [sizes[0], sizes[1], sizes[2], sizes[3], sizes[4]], districts)
  var sample = copy plain
  for at, choice in choices { sample.districts[at].own_grid = choice.grid }
  before = files_of(plain)
  after = files_of(sample)
  for district in plain.districts {
    expect stack_on_paper(after, district.id) == stack_on_paper(before, district.id)
  }

  expect after.filter((name, _) => name.starts_with("tally/"))
    == before.filter((name, _) => name.starts_with("tally/"))
  expect warnings_by_order(sample) == warnings_by_order(plain)
}

test "there's room to write in a name at every type size" {
  plain = samples.generated(
    samples.example().rotation,
    [0, 2, 1, 1, 1],
    [Voters { contests: 7, ballots: 2 }],
  )
  grid = Grid { paper: :tabloid, columns: 1, type_size: each(6..=24) }
  var sample = samples.with_write_ins(plain, [1, 2, 0, 0, 0])
  expect_right_files(Election { ..sample, grid })
  sample.districts[0].own_grid = OwnGrid { ..samples.roomy, type_size: grid.type_size }
  expect_right_files(sample)
}

// The words are as narrow as words can be, so a line would use any room that it wrongly got.
fn filling(word: Str, count: Int) -> Wording {
  Wording { nation: "{word}\u{301}" + " i".repeat(count), english: word + " l".repeat(count) }
}

test "wording that fills its lines stays inside its box and the margins, in any font" {
  grid = each(Format.all).grid
  line = (grid.paper.width - 9_600) / (grid.type_size * 50)
  column = line / grid.columns
  var sample = samples.generated(
    samples.example().rotation,
    [0, 1, 2, 1, 1],
    [Voters { contests: 31, ballots: 2 }, Voters { contests: 2, ballots: 1 }],
  )
  sample.grid = grid
  sample.title = filling("Title", line)
  sample.districts[1].name = filling("Name", line)
  sample.continued = filling("More", line)
  sample.instructions = filling("Mark", column)
  sample.contests[0].question = filling("Shall", column)
  sample.contests[0].answers = [samples.both("Yes")]
  sample.contests[1].candidates[0] = :both(filling("A", column))
  sample.contests[2].candidates[0] = :same(filling("B", column).nation)
  sample.contests[3].title = filling("Chair", column)
  sample.contests[4].instruction = filling("Vote", column)
  for edit contest in sample.contests { contest.vote_for = 1 }
  expect_right_files(sample, each(samples.example_widths(), samples.other_widths()))
}

test "every page setting is drawn right, or refused because a name has no room" {
  grid = Grid { paper: each(Paper.all), columns: each(1..=4), type_size: each(6..=24) }
  short = Wording { nation: "i\u{328}\u{301}", english: "l" }
  var sample = samples.worded_in(short, 5, grid)
  for edit contest in sample.contests {
    contest.vote_for = 99
    contest.candidates.push(:same("l"))
  }

  // Columns are 9 points apart. The oval and the padding take 5 ems, and a bold l 702/2048 of one.
  column = (grid.paper.width - 9_600 - 900 * (grid.columns - 1)) / grid.columns
  if (column - grid.type_size * 500) * 2_048 >= 702 * grid.type_size * 100 {
    expect_right_files(sample)
  } else {
    expect files_of(sample) fails Mistake { .. }
  }
}

test "markup, double spaces and either way of typing an accent come through unchanged" {
  var sample = samples.example()
  sample.contests[1].candidates = [
    "<b>A&amp;  \"B'",
    "\u{e9} \u{105}\u{301}",
    "e\u{301} a\u{301}\u{328}",
    "]]>",
  ].map(name => Name.same(name))
  expect_right_files(sample)
}
