// What the clerk should look at before printing. A warning refuses nothing, and changes no file.
import ./election { Election }
import ./rotation
import ./versions { Plan }
import ./wording { Name }

// The kinds come in this order, and each kind in the clerk's.
pub fn all(election: Election, plan: Plan) -> List<Text> {
  shared_names(election)
    + high_limits(election)
    + unequal_contests(election, plan)
    + fair_numbers(election)
    + rare_versions(election, plan)
}

// A name that's shared in one language may be meant, so it isn't refused.
fn shared_names(election: Election) -> List<Text> {
  districts = election.districts
  var pairs = List<Text>()
  for (earlier, later) in namesakes(districts.map(district => Name.both(district.name))) {
    pairs.push("districts {districts[earlier].id} and {districts[later].id}")
  }

  for contest in election.contests {
    for (earlier, later) in namesakes(contest.candidates) {
      pairs.push("contest {contest.id}: tally numbers {earlier + 1} and {later + 1}")
    }
  }

  pairs.map(pair => "{pair} have the same name in one language")
}

// Pairs each name with the earliest before it that reads the same in either language, by position.
fn namesakes(names: [Name]) -> List<(Int, Int)> {
  var pairs = List<(Int, Int)>(), by_nation = Map<Text, Int>(), by_english = Map<Text, Int>()
  for at, name in names {
    (nation, english) = name.readings()
    earliest = min(by_nation.get_or_insert(nation, at), by_english.get_or_insert(english, at))
    if earliest < at { pairs.push((earliest, at)) }
  }

  pairs
}

// Fewer may have filed than there are seats, so such a limit isn't refused.
fn high_limits(election: Election) -> List<Text> {
  election.contests.filter_map(contest => {
    limit = try contest.vote_for
    ovals = contest.choices().size + contest.write_in_lines()
    if limit <= ovals { return none }
    "contest {contest.id}: vote_for is {limit}, but it has only {ovals} to choose from"
  })
}

// Names each contest in which the board's rule and numbers don't make whole rotations.
fn unequal_contests(election: Election, plan: Plan) -> List<Text> {
  var found = List<Text>()
  for at, contest in election.contests {
    if contest.candidates.is_empty() { continue }
    counts = plan.first_places(election, at)
    if rotation.are_equal_shares(counts) { continue }
    shown = counts.map(count => "{count}").join(", ")
    found.push(
      "contest {contest.id}: the candidates aren't first on equally many ballots ({shown})"
    )
  }

  found
}

// By district, no one district's number can make a rotation whole.
fn fair_numbers(election: Election) -> List<Text> {
  if election.rotation.pace == :each_district { return [] }
  election.districts.filter_map(district => {
    ballots = try versions.fair_number(election, district)
    if ballots == district.ballots { return none }
    "district {district.id}: {ballots.with_commas()} ballots would make every rotation whole"
  })
}

const fewest_safe_copies = 5

// A ballot shows its district's name, so other districts' copies hide nobody, and a district's only
// version tells nothing more.
fn rare_versions(election: Election, plan: Plan) -> List<Text> {
  var found = List<Text>()
  for at, stack in plan.stacks {
    if stack.size == 1 { continue }
    for version, copies in stack {
      if copies >= fewest_safe_copies { continue }
      found.push(
        "district {election.districts[at].id}: version {plan.number(version)} has fewer than "
          + "{fewest_safe_copies} copies, so its number could identify a voter"
      )
      break
    }
  }

  found
}
