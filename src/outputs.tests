// These tests read the finished files back, and compare them with what the clerk supplied.
import xxh
import ./election { Contest, District, OwnPage }
import ./folder_inspection { expect_right_files, model_page }
import ./grid { Grid }
import ./mistake { Mistake }
import ./rotation { Rule }
import ./samples {
  Candidates, Choice, FewCandidates, Format, Voters, Widths, WriteIns, one_district,
}
import ./saved { files_of, label_on, listed_mark, names_in, pages_in }
import ./tally_inspection
import ./versions
import ./wording { Name, Wording }

test "the example's ballots and overlays read back as the clerk wrote them" {
  expect_right_files(Election { ..samples.example(), page: each(Format.all).page })
}

test "any election's ballots and overlays read back" (
  rule: Rule,
  sizes: [Candidates; 5],
  districts: [Voters; 2],
  format: Format,
) {
  expect_right_files(Election { ..samples.generated(rule, sizes, districts), page: format.page })
}

test "each district's ballots and overlays read back on its own page" (
  rule: Rule,
  sizes: [Candidates; 5],
  voters: Voters,
  choices: [Choice; 3],
  format: Format,
) {
  // With the same contests, only their pages keep the districts from sharing an overlay.
  var sample = Election { ..samples.generated(rule, sizes, [voters; 3]), page: format.page }
  for at, choice in choices { sample.districts[at].page = choice.page }
  expect_right_files(sample)
}

// In bold, these fit some of the tests' pages, fewer of them, and none.
table LongWord | letters: Int {
  long         | 30
  longer       | 45
  longest      | 120
}

test "a wide word of continued is refused just where a ballot would print it" (
  sizes: [Candidates; 5],
  districts: [(Voters, Choice); 3],
  format: Format,
  long: LongWord,
) {
  rule = Rule { pace: :each_district, direction: :first_to_last }
  var sample = samples.generated(rule, sizes, districts.map(district => district.0))
  sample.page = format.page
  for at, (_, choice) in districts { sample.districts[at].page = choice.page }

  // A short word takes a line too, so it shows which ballots run to a second page.
  sample.continued = Wording { nation: "W", english: "More" }
  widths = samples.example_widths()
  files = files_of(sample, widths)
  spoiled = sample.districts.filter(district => {
    page = model_page(sample, district)
    long.letters * widths.bold["W"] * page.type_size * 100 > (page.paper.width - 9_600) * 2_048
      and names_in(files, "ballots/{district.id}").size > 1
  })

  word = "W".repeat(long.letters)
  sample.continued.nation = word
  for page in sample.districts.map(district => model_page(sample, district)) {
    on_page = spoiled.filter(district => model_page(sample, district) == page)
    if on_page.is_empty() { continue }
    owner = on_page.first_where(it => it.page is not none).map(it => "district {it.id}: ") else ""
    expect files_of(sample, widths) fails Mistake {
      message: "{owner}continued: \"{word}\" is too wide for its column: "
        + "use fewer columns or smaller type",
    }

    return
  }

  expect_right_files(sample)
}

test "any election's write-in lines read back, below the names on every version" (
  rule: Rule,
  sizes: [Candidates; 5],
  lines: [WriteIns; 5],
  voters: Voters,
) {
  sample = samples.with_write_ins(samples.generated(rule, sizes, [voters]), lines)
  expect_right_files(sample)
}

// Returns each contest's names and tally numbers on a version's sheets, from the top.
fn names_on(files: Map<Text, Text>, folder: Str, version: Int) -> List<Text> {
  texts =
    pages_in(files, folder, version).flat_map(page => page.groups).flat_map(group => group.texts)
  texts.map(it => it.text).filter(text => text.starts_with("Name") or text.to_int() is not none)
}

test "write-in lines change no order, tally number, version or warning" (
  rule: Rule,
  sizes: [FewCandidates; 5],
  lines: [WriteIns; 5],
  districts: [Voters; 2],
) {
  plain = samples.generated(rule, [sizes[0], sizes[1], sizes[2], sizes[3], sizes[4]], districts)
  sample = samples.with_write_ins(plain, lines)
  before = files_of(plain)
  after = files_of(sample)
  expect after["print-order.txt"] == before["print-order.txt"]
  plan = versions.plan(plain)
  expect print_order.warnings(sample, versions.plan(sample)) == print_order.warnings(plain, plan)
  for version in 1..=plan.versions.size {
    for folder in ["ballots/d0", "ballots/d1", "overlays"] {
      expect names_on(after, folder, version) == names_on(before, folder, version)
    }
  }
}

// Returns the copies, the names and the overlay's numbers of each version in a district's stack.
fn stack_on_paper(files: Map<Text, Text>, district: Str) -> List<List<Text>> {
  saved.stacks_in(files["print-order.txt"])[district].map(copies => {
    names_on(files, "ballots/{district}", copies.version)
      + names_on(files, "overlays", copies.version)
      + ["{copies.count}"]
  })
}

// Pages renumber the versions, so this names each by its order of candidates.
fn warnings_by_order(sample: Election) -> Text {
  plan = versions.plan(sample)
  var given = print_order.warnings(sample, plan).join("\n")
  for version in plan.versions {
    given = given.replace("version {plan.number(version)} ", "{version.listings} ")
  }

  given
}

test "districts' pages change no order, tally number, tally sheet or warning" (
  rule: Rule,
  sizes: [FewCandidates; 5],
  districts: [Voters; 3],
  choices: [Choice; 3],
) {
  plain = samples.generated(rule, [sizes[0], sizes[1], sizes[2], sizes[3], sizes[4]], districts)
  var sample = copy plain
  for at, choice in choices { sample.districts[at].page = choice.page }
  before = files_of(plain)
  after = files_of(sample)
  for district in plain.districts {
    expect stack_on_paper(after, district.id) == stack_on_paper(before, district.id)
  }

  expect after.filter((name, _) => name.starts_with("tally/"))
    == before.filter((name, _) => name.starts_with("tally/"))
  expect warnings_by_order(sample) == warnings_by_order(plain)
}

test "there's room to write in a name at every type size" {
  plain = samples.generated(
    samples.example().rotation,
    [0, 2, 1, 1, 1],
    [Voters { contests: 7, ballots: 2 }],
  )
  page = Grid { paper: :tabloid, columns: 1, type_size: each(6..=24) }
  var sample = samples.with_write_ins(plain, [1, 2, 0, 0, 0])
  expect_right_files(Election { ..sample, page })
  sample.districts[0].page = OwnPage { ..samples.roomy, type_size: page.type_size }
  expect_right_files(sample)
}

// The words are as narrow as words can be, so a line would use any room that it wrongly got.
fn filling(word: Str, count: Int) -> Wording {
  Wording { nation: "{word}\u{301}" + " i".repeat(count), english: word + " l".repeat(count) }
}

test "wording that fills its lines stays inside its box and the margins, in any font" {
  format = each(Format.all).page
  line = (format.paper.width - 9_600) / (format.type_size * 50)
  column = line / format.columns
  var sample = samples.generated(
    samples.example().rotation,
    [0, 1, 2, 1, 1],
    [Voters { contests: 31, ballots: 2 }, Voters { contests: 2, ballots: 1 }],
  )
  sample.page = format
  sample.title = filling("Title", line)
  sample.districts[1].name = filling("Name", line)
  sample.continued = filling("More", line)
  sample.instructions = filling("Mark", column)
  sample.contests[0].question = filling("Shall", column)
  sample.contests[0].answers = [samples.both("Yes")]
  sample.contests[1].candidates[0] = :both(filling("A", column))
  sample.contests[2].candidates[0] = :same(filling("B", column).nation)
  sample.contests[3].title = filling("Chair", column)
  sample.contests[4].instruction = filling("Vote", column)
  for edit contest in sample.contests { contest.vote_for = 1 }
  expect_right_files(sample, each(samples.example_widths(), samples.other_widths()))
}

test "every page setting is drawn right, or refused because a name has no room" {
  page = Grid { paper: each(grid.Paper.all), columns: each(1..=4), type_size: each(6..=24) }
  short = Wording { nation: "i\u{328}\u{301}", english: "l" }
  var sample = samples.worded_in(short, 5, page)
  for edit contest in sample.contests {
    contest.vote_for = 99
    contest.candidates.push(:same("l"))
  }

  // Columns are 9 points apart. The oval and the padding take 5 ems, and a bold l 702/2048 of one.
  column = (page.paper.width - 9_600 - 900 * (page.columns - 1)) / page.columns
  if (column - page.type_size * 500) * 2_048 >= 702 * page.type_size * 100 {
    expect_right_files(sample)
  } else {
    expect files_of(sample) fails Mistake { .. }
  }
}

test "tally numbers of two figures stay clear of the rings and the box" {
  var sample = samples.example()
  sample.page = Format.small.page
  sample.contests[3] = Contest { ..samples.contest(3, 12), id: sample.contests[3].id }
  expect_right_files(sample)
}

fn expect_tally_sheets(sample: Election, widths: Widths = samples.example_widths()) -> List<Text> {
  files = files_of(sample, widths)
  tally_inspection.expect_sheets(files, sample, sample.districts[0], widths)
  names_in(files, "tally/d0")
}

type ManyCandidates = Int where 0 <= it <= 40

test "a contest runs on to another tally sheet only if it's too tall for one" (
  sizes: [ManyCandidates; 5],
  lines: [WriteIns; 5],
) {
  contests = List.filled_by(5, at => samples.contest(at, sizes[at]))
  _ = expect_tally_sheets(
    samples.with_write_ins(one_district(contests, Grid { paper: :tabloid, type_size: 6 }), lines)
  )
}

test "ten tally sheets are numbered from 01" {
  contests = List.filled_by(5, at => samples.contest(at, 28))
  names = expect_tally_sheets(one_district(contests, Grid { type_size: 6 }))
  expect names.size == 10 and names[0] == "page-01.svg" and names[9] == "page-10.svg"
}

// Each line is one word of letters that are an em wide, and has as many as `width` has room for.
fn slab(page: Grid, width: Int, more_lines: Int) -> Wording {
  count = width / page.em()
  Wording {
    nation: "A".repeat(count),
    english: "B".repeat(count) + "\n{"B".repeat(count)}".repeat(more_lines),
  }
}

fn slab_widths() -> Widths {
  letters = Map<Text, Int>.of_pairs([("A", 1), ("B", 1)])
  Widths { family: "Any", units_per_em: 1, regular: letters, bold: letters }
}

test "whatever fills a ballot fits its tally sheets, with widths for none of the program's words" {
  page = Grid { paper: each(grid.Paper.all), columns: 1, type_size: each(6, 7, 11, 24) }

  // With narrow words, only their height can make the type shrink.
  width = each(page.full_width(), 6 * page.em())
  short = slab(page, page.em(), 0)
  var sample = samples.worded_in(short, 1, page)
  sample.contests[0].vote_for = 99
  sample.districts[0].name = short
  spare = page.rows() - 16
  match each("title", "district", "heading", "name") {
    "title" => sample.title = slab(page, width * 10 / 14, spare * 10 / 14)
    "district" => sample.districts[0].name = slab(page, width, spare)
    "heading" => sample.contests[0].title = slab(page, width - 2 * page.padding(), spare)
    else => sample.contests[0].candidates = [:both(slab(page, width - 5 * page.em(), spare))]
  }

  _ = expect_tally_sheets(sample, slab_widths())
}

// Every sheet leaves room for the tallest name, so it has to hold two ballots' worth of lines.
test "a name and a contest that each fill a page of their own still fit the election's tally sheets" {
  wide = Grid { paper: :tabloid, columns: 1, type_size: 6 }
  short = slab(wide, wide.em(), 0)
  name = slab(wide, wide.full_width() - 5 * wide.em(), wide.rows() - 16)
  page = Grid { paper: each(grid.Paper.all), columns: 4, type_size: 24 }
  var sample = samples.worded_in(short, 2, page)
  sample.contests[0].candidates = [:same("A")]
  sample.contests[1] = Contest { ..sample.contests[1], vote_for: 99, candidates: [:both(name)] }
  sample.districts = [
    District { id: "d0", name: short, contests: ["c1"], ballots: 1, page: samples.roomy },
    District {
      id: "d1",
      name: slab(wide, wide.full_width(), wide.rows() - 15),
      contests: ["c0"],
      ballots: 1,
      page: OwnPage { ..samples.roomy, columns: 2 },
    },
  ]
  files = files_of(sample, slab_widths())
  for district in sample.districts {
    tally_inspection.expect_sheets(files, sample, district, slab_widths(), smallest: 150)
  }
}

test "markup, double spaces and either way of typing an accent come through unchanged" {
  var sample = samples.example()
  sample.contests[1].candidates = [
    "<b>A&amp;  \"B'",
    "\u{e9} \u{105}\u{301}",
    "e\u{301} a\u{301}\u{328}",
    "]]>",
  ].map(name => Name.same(name))
  expect_right_files(sample)
}

test "there's one overlay for each version, and nothing on it is filled in" {
  overlays = files_of(samples.example()).filter((name, _) => name.starts_with("overlays/"))
  expect overlays.size == 14
  for _, svg in overlays {
    for line in svg.lines() {
      if ["<rect", "<ellipse", "<circle"].any(shape => line.contains(shape)) {
        expect line.contains(`fill="none"`)
      }
    }
  }
}

// Each district's ballot has that many pages, since the instructions and each contest take one.
fn with_pages(pages: [Size]) -> Election {
  short = Wording { nation: "a", english: "b" }
  sample = samples.worded_in(short, pages.max() else 0, Grid { columns: 1, type_size: 24 })
  districts = List.filled_by(pages.size, at => {
    ids = sample.contests[..pages[at] - 1].map(contest => contest.id)
    District { id: "d{at}", name: samples.both("{at}a"), contests: ids, ballots: 1 }
  })

  Election { ..sample, districts }
}

test "a ten-page ballot's files are numbered from 01" {
  names = names_in(files_of(with_pages([10])), each("ballots/d0", "overlays"))
  expect names.size == 10
  expect names[0] == "version-001-page-01.svg" and names[9] == "version-001-page-10.svg"
}

// Returns the version and the page that are printed at the foot of a sheet.
fn numbers_on(svg: Str) -> (Int, Int) {
  [version, page, _pages, _mark] = label_on(svg)
      .split_in(around_numbers)
      .filter_map(part => part.to_int()) else {
    panic("a label has four numbers")
  }

  (version, page)
}

const around_numbers = ascii_set(" (/)")

fn expect_sorted_as_printed(files: Map<Text, Text>, sample: Election) {
  for folder in sample.districts.map(district => "ballots/{district.id}") + ["overlays"] {
    sheets = names_in(files, folder).sorted().map(name => numbers_on(files["{folder}/{name}"]))
    expect not sheets.is_empty() and sheets.is_sorted()
  }
}

test "files sort in the order of their pages, however many each version has" {
  sample = with_pages([each(2, 9, 10, 11, 99, 100), 3])
  files = files_of(sample)
  expect_sorted_as_printed(files, sample)
  expect names_in(files, "ballots/d1")[0] == "version-002-page-1.svg"
}

test "files sort in the order of their versions, however many the run has" {
  (count, first) = each((999, "version-001-page-1.svg"), (1_000, "version-0001-page-1.svg"))
  var sample = samples.generated(Rule { pace: :each_ballot, direction: :first_to_last }, [1; 5], [
    Voters { contests: 1, ballots: 1 },
    Voters { contests: 6, ballots: 1 },
  ])
  sample.page = Format.small.page

  // The second district's contests take 31 * 33 ballots to come round, so each is a new version.
  sample.contests[1] = samples.contest(1, 31)
  sample.contests[2] = samples.contest(2, 33)
  sample.districts[1].ballots = count - 1
  files = files_of(sample)
  expect_sorted_as_printed(files, sample)
  expect names_in(files, "ballots/d0") == [first]
}

fn labels_in(files: Map<Text, Text>, folder: Str) -> Set<Text> {
  Set.of(names_in(files, folder).map(name => label_on(files["{folder}/{name}"])))
}

test "once another district gets large print, no new overlay has an old ballot's label" {
  var sample = samples.example()
  before = files_of(sample)
  sample.districts[0].page = samples.large_print
  after = files_of(sample)
  label = label_on(before["ballots/away/version-013-page-1.svg"])
  expect not labels_in(after, "overlays").has(label)
}

// What a clerk might change between two runs.
type Revision =
  | page(Format)
  | own_page(Choice)
  | rule(Rule)
  | ballots(samples.FewBallots)
  | write_ins([WriteIns; 5])
  | limit(election.Limit)
  | order_of_candidates
  | order_of_contests
  | order_of_districts
  | eligibility
  | spacing_of_a_name
  | district_name
  | title
  | family
  | width

fn revise(edit sample: Election, edit widths: Widths, revision: Revision) {
  match revision {
    :page(format) => sample.page = format.page
    :own_page(choice) => sample.districts[0].page = choice.page
    :rule(rule) => sample.rotation = rule
    :ballots(count) => sample.districts[0].ballots = count
    :write_ins(lines) => sample = samples.with_write_ins(sample, lines)
    :limit(limit) => sample.contests[0].vote_for = limit
    :order_of_candidates => sample.contests[0].candidates.reverse()
    :order_of_contests => sample.contests.reverse()
    :order_of_districts => sample.districts.reverse()
    :eligibility => sample.districts[0].contests = ["c0"]
    :spacing_of_a_name => sample.contests[0].candidates[0] = :same("Name 00")
    :district_name => sample.districts[1].name = samples.both("Other")
    :title => sample.title = samples.both("Other")
    :family => widths.family = "Other"
    :width => widths.bold["N"] += 100
  }
}

fn ballots_and_overlays(files: Map<Text, Text>) -> Map<Text, Text> {
  files.filter((name, _) => name.starts_with("ballots/") or name.starts_with("overlays/"))
}

// That a run's own overlays count its ballots right is tested by `expect_matching`.
test "a ballot has the label of another run's overlay only if the two runs' sheets are the same" (
  rule: Rule,
  sizes: [FewCandidates; 2],
  voters: Voters,
  revisions: [Revision; 4],
) {
  everyone = Voters { contests: 31, ballots: 2 }
  first = samples.generated(rule, [sizes[0], sizes[1], 0, 1, 1], [voters, everyone])
  before = files_of(first)
  ballots = labels_in(before, "ballots")
  for revision in revisions {
    var sample = copy first, widths = samples.example_widths()
    revise(edit sample, edit widths, revision)
    after = files_of(sample, widths)
    are_the_same = ballots_and_overlays(after) == ballots_and_overlays(before)
    expect labels_in(after, "overlays").has_any(ballots) == are_the_same
  }
}

// If the checksum changes and the mark doesn't, raise `run_mark.edition`.
test "the example's mark stands for the same sheets in every release" {
  files = files_of(samples.example())
  checksum = xxh.xxh32(ballots_and_overlays(files).values().join(""))
  expect (listed_mark(files), checksum) == ("665026", 1_071_067_235)
}
