import ./rotation { Rule }
import ./samples { Choice, FewCandidates, Format, Voters, Widths, WriteIns }
import ./saved { files_of, label_on, listed_mark, names_in }

test "marks have six figures, and use all million" {
  widths = samples.example_font()
  var sample = samples.example(), marks = Set<Text>()
  for year in 2_000..2_300 {
    sample.title.english = "Election {year}"
    marks.add(of(sample, widths))
  }

  expect marks.size == 300 and marks.all(mark => mark.size == 6)
  for place in 0..6 {
    expect Set.of(marks.map(mark => mark[place])) == Set.of("0123456789".bytes)
  }
}

test "how the clerk's files are indented makes no difference" {
  sample = election.parse(samples.example_json.replace("\n", "\r\n\t"))
  widths = font.parse(samples.font_json.replace("\n", ""))
  expect of(sample, widths) == of(samples.example(), samples.example_font())
}

fn labels_in(files: Map<Text, Text>, folder: Str) -> Set<Text> {
  Set.of(names_in(files, folder).map(name => label_on(files["{folder}/{name}"])))
}

test "once another district gets large print, no new overlay has an old ballot's label" {
  var sample = samples.example()
  before = files_of(sample)
  sample.districts[0].own_grid = samples.large_print
  after = files_of(sample)
  label = label_on(before["ballots/away/version-013-page-1.svg"])
  expect not labels_in(after, "overlays").has(label)
}

// What a clerk might change between two runs.
type Revision =
  | grid(Format)
  | own_grid(Choice)
  | rule(Rule)
  | ballots(samples.FewBallots)
  | write_ins([WriteIns; 5])
  | limit(election.Limit)
  | order_of_candidates
  | order_of_contests
  | order_of_districts
  | eligibility
  | spacing_of_a_name
  | district_name
  | title
  | family
  | width

fn revise(edit sample: Election, edit widths: Widths, revision: Revision) {
  match revision {
    :grid(format) => sample.grid = format.grid
    :own_grid(choice) => sample.districts[0].own_grid = choice.grid
    :rule(rule) => sample.rotation = rule
    :ballots(count) => sample.districts[0].ballots = count
    :write_ins(lines) => sample = samples.with_write_ins(sample, lines)
    :limit(limit) => sample.contests[0].vote_for = limit
    :order_of_candidates => sample.contests[0].candidates.reverse()
    :order_of_contests => sample.contests.reverse()
    :order_of_districts => sample.districts.reverse()
    :eligibility => sample.districts[0].contests = ["c0"]
    :spacing_of_a_name => sample.contests[0].candidates[0] = :same("Name 00")
    :district_name => sample.districts[1].name = samples.both("Other")
    :title => sample.title = samples.both("Other")
    :family => widths.family = "Other"
    :width => widths.bold["N"] += 100
  }
}

fn ballots_and_overlays(files: Map<Text, Text>) -> Map<Text, Text> {
  files.filter((name, _) => name.starts_with("ballots/") or name.starts_with("overlays/"))
}

// That a run's own overlays count its ballots right is tested by `expect_matching`.
test "a ballot has the label of another run's overlay only if the two runs' sheets are the same" (
  rule: Rule,
  sizes: [FewCandidates; 2],
  voters: Voters,
  revisions: [Revision; 4],
) {
  everyone = Voters { contests: 31, ballots: 2 }
  first = samples.generated(rule, [sizes[0], sizes[1], 0, 1, 1], [voters, everyone])
  before = files_of(first)
  ballots = labels_in(before, "ballots")
  for revision in revisions {
    var sample = copy first, widths = samples.example_widths()
    revise(edit sample, edit widths, revision)
    after = files_of(sample, widths)
    are_the_same = ballots_and_overlays(after) == ballots_and_overlays(before)
    expect labels_in(after, "overlays").has_any(ballots) == are_the_same
  }
}

// If the checksum changes and the mark doesn't, raise `edition`.
test "the example's mark stands for the same sheets in every release" {
  files = files_of(samples.example())
  checksum = xxh.xxh32(ballots_and_overlays(files).values().join(""))
  expect (listed_mark(files), checksum) == ("665026", 1_071_067_235)
}
