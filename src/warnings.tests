import ./election { District }
import ./print_order
import ./rotation { Rule }
import ./samples { Candidates, TypedName, Voters }
import ./saved

// Returns who is first on each copy that the print order asks for, if it has the contest.
fn firsts_as_printed(sample: Election, plan: Plan, contest: Int) -> List<Int> {
  var firsts = List<Int>()
  for copies in saved.stacks_in(print_order.text(sample, plan)).values().flat_map(stack => stack) {
    version = plan.versions.keys()[copies.version - 1]
    if version.listings.first_where(listing => listing.contest == contest) is some(listing) {
      firsts.grow_by(copies.count, listing.first)
    }
  }

  firsts
}

// Counts up from each district's number until no contest has ballots left over.
fn suggestions_by_counting(sample: Election) -> List<Text> {
  var lines = List<Text>()
  for district in sample.districts {
    sizes = sample.contests
      .filter(contest => district.contests.has(contest.id) and contest.answers.is_empty())
      .map(contest => contest.candidates.size)
    var ballots = Int(district.ballots)
    while sizes.any(size => ballots % size != 0) { ballots += 1 }
    if ballots > district.ballots and sample.rotation.pace != :each_district {
      lines.push("district {district.id}: {ballots} ballots would make every rotation whole")
    }
  }

  lines
}

// Returns the warnings of too few copies that the print order's own numbers call for.
fn rare_as_printed(sample: Election) -> List<Text> {
  var found = List<Text>()
  for district, stack in saved.stacks_in(print_order.text(sample, versions.plan(sample))) {
    if stack.size == 1 { continue }
    rare = stack.first_where(copies => copies.count is 1..=4) else continue
    found.push(
      "district {district}: version {rare.version} has fewer than 5 copies, "
        + "so its number could identify a voter"
    )
  }

  found
}

test "the last warnings name each district's first version that could identify a voter" (
  rule: Rule,
  sizes: [Candidates; 2],
  districts: [Voters; 4],
) {
  // With two contests to rotate, districts often share versions, and print about 5 of each.
  sample = samples.generated(rule, [sizes[0], sizes[1], 0, 1, 1], districts)
  given = all(sample, versions.plan(sample))
  first = given.find_where(warning => warning.contains("identify")) else given.size
  expect given[first..] == rare_as_printed(sample)
}

test "a version is too rare with 4 copies but not with 5, and never if it's the only one" {
  (candidates, ballots, version) =
    each((2, 10, 0), (2, 9, 2), (2, 8, 1), (2, 2, 1), (2, 1, 0), (1, 4, 0))
  rule = Rule { pace: each(:each_ballot, :equal_batches), direction: :first_to_last }
  sample = samples.generated(rule, [candidates, 1, 1, 1, 1], [Voters { contests: 31, ballots }])
  given = all(sample, versions.plan(sample)).filter(warning => warning.contains("identify"))
  expect given.size == Int(version > 0)
  expect given.all(warning => warning.starts_with("district d0: version {version} has"))
}

test "there's a warning for just those contests whose first places would be printed unequally" (
  rule: Rule,
  sizes: [Candidates; 5],
  districts: [Voters; 3],
) {
  sample = samples.generated(rule, sizes, districts)
  plan = versions.plan(sample)
  var expected = List<Text>()
  for contest, size in sizes {
    firsts = firsts_as_printed(sample, plan, contest)
    counts = List.filled_by(size, candidate => firsts.count(first => first == candidate))
    if counts.any(count => count * size != firsts.size) {
      shown = counts.map(count => "{count}").join(", ")
      expected.push(
        "contest c{contest}: the candidates aren't first on equally many ballots ({shown})"
      )
    }
  }

  expect all(sample, plan) == expected + suggestions_by_counting(sample) + rare_as_printed(sample)
}

// The warnings go by the totals, so one district's extra ballots mustn't make up for another's.
test "by ballot or by batch, a district with an unfinished rotation always causes a warning" (
  direction: rotation.Direction,
  sizes: [Candidates; 5],
  districts: [Voters; 3],
) {
  rule = Rule { pace: each(:each_ballot, :equal_batches), direction }
  sample = samples.generated(rule, sizes, districts)
  given = all(sample, versions.plan(sample))
  for at, contest in sample.contests {
    voting = sample.districts.filter(district => district.contests.has(contest.id))
    is_unfinished = sizes[at] > 0 and voting.any(district => district.ballots % sizes[at] != 0)
    expect given.any(warning => warning.starts_with("contest {contest.id}:")) == is_unfinished
  }
}

test "printing the suggested numbers puts every candidate first equally often" (
  direction: rotation.Direction,
  sizes: [Candidates; 5],
  districts: [Voters; 3],
) {
  rule = Rule { pace: each(:each_ballot, :equal_batches), direction }
  var sample = samples.generated(rule, sizes, districts)
  for warning in all(sample, versions.plan(sample)) {
    ["district", id, number, "ballots", ..] = warning.words().list() else continue
    edit district = sample.districts.first_where(it => "{it.id}:" == id) else panic("it's listed")
    district.ballots = number.to_int() else panic("it's a number")
  }

  plan = versions.plan(sample)
  expect all(sample, plan) == rare_as_printed(sample)
  for contest, size in sizes {
    firsts = firsts_as_printed(sample, plan, contest)
    for candidate in 0..size {
      expect firsts.count(first => first == candidate) * size == firsts.size
    }
  }
}

// A contest with no candidates is a question with two answers.
fn suggested(ballots: election.Ballots, sizes: [Size]) -> List<Text> {
  var sample = samples.example()
  sample.contests = List.filled_by(sizes.size, at => samples.contest(at, sizes[at]))
  ids = sample.contests.map(contest => contest.id)
  sample.districts = [District { ..sample.districts[0], contests: ids, ballots }]
  fair_numbers(sample)
    .map(line => Text(line.trim_suffix(" ballots would make every rotation whole")))
}

test suggested {
  250, [4, 3, 0]  => ["district river: 252"]
  252, [4, 3, 0]  => []
  1_000, [3]      => ["district river: 1,002"]
  3, [3, 0]       => []
  1, [4, 6]       => ["district river: 12"]
  999_999, [2]    => ["district river: 1,000,000"]
  1, [64, 15_625] => ["district river: 1,000,000"]
  1_000_000, [3]  => []

  // The product of these doesn't fit in an Int.
  1, [2, 3, 5, 7, 11, 13, 17, 19, 23, 29, 31, 37, 41, 43, 47, 53, 59] => []
}

test "a limit gets a warning just if it's above the number of ovals" {
  (candidates, ovals) = each((1, 1), (3, 3), (0, 2))
  limit = each(1, 2, 3, 4, 99)
  voters = Voters { contests: 31, ballots: 3 }
  var sample = samples.generated(samples.example().rotation, [1, candidates, 1, 1, 1], [voters])
  sample.contests[1].vote_for = election.Limit(limit)
  warning = "contest c1: vote_for is {limit}, but it has only {ovals} to choose from"
  expect all(sample, versions.plan(sample))
    == List.filled(Int(limit > ovals), warning) + rare_as_printed(sample)
}

// Pairs each name with the earliest before it that says the same in either language.
fn namesakes_in(names: [TypedName]) -> List<(Int, Int)> {
  var pairs = List<(Int, Int)>()
  for later, name in names {
    earlier = names[..later].find_where(other => {
      other.nation == name.nation or other.english == name.english
    })

    if earlier is some(at) { pairs.push((at, later)) }
  }

  pairs
}

test "each name that shares a language with an earlier one gets a warning, in the clerk's order" (
  districts: [TypedName; 4],
  contests: [[(TypedName, Bool); 4]; 2],
) {
  voters = Voters { contests: 31, ballots: 4 }
  var sample = samples.generated(samples.example().rotation, [4, 4, 0, 1, 2], [voters; 4])
  var expected = List<Text>()
  for at, name in districts { sample.districts[at].name = name.wording() }
  for (earlier, later) in namesakes_in(districts) {
    expected.push("districts d{earlier} and d{later} have the same name in one language")
  }

  for contest, candidates in contests {
    sample.contests[contest].candidates = candidates.map(((name, is_single)) => {
      if is_single { Name.same(name.wording().nation) } else { Name.both(name.wording()) }
    })

    names = candidates.map(((name, is_single)) => {
      if is_single { TypedName { ..name, english: name.nation } } else { name }
    })

    for (earlier, later) in namesakes_in(names) {
      expected.push(
        "contest c{contest}: tally numbers {earlier + 1} and {later + 1} "
          + "have the same name in one language"
      )
    }
  }

  expect all(sample, versions.plan(sample)) == expected + rare_as_printed(sample)
}
