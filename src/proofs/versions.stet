// Why districts that each take their turn share the first places fairly.
part of versions

proof fn turns_make_it_fair(election: Election, stacks: [Stack]) {
  require stacks.size == election.districts.size
  require every district, stack in stacks { takes_its_turn(election, district, stack) }
  claim is_fair_by_district(election, stacks)

  prove every at, contest in election.contests {
    every candidate in 0..contest.candidates.size {
      is_fair_share(
        districts_first(stacks, Listing { contest: at, first: candidate }),
        voting_on(election.districts, contest.id),
        contest.candidates.size,
      )
    }
  } by {
    districts_take_turns(election, stacks, at, candidate)
    turns = voting_on(election.districts, contest.id)
    rotation.turns_are_fair(election.rotation.direction, turns, contest.candidates.size, candidate)
  }
}

proof fn districts_take_turns(election: Election, stacks: [Stack], at: Int, candidate: Int) {
  require stacks.size <= election.districts.size
  require 0 <= at < election.contests.size, 0 <= candidate < election.contests[at].candidates.size
  require every district, stack in stacks { takes_its_turn(election, district, stack) }
  claim districts_first(stacks, Listing { contest: at, first: candidate }) == turns_first(
    election.rotation.direction,
    voting_on(election.districts[..stacks.size], election.contests[at].id),
    election.contests[at].candidates.size,
    candidate,
  )

  if stacks.size > 0 {
    districts_take_turns(election, stacks[..stacks.size - 1], at, candidate)
  }
}
