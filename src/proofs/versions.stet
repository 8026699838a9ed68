// Why districts that each take their turn share the first places fairly, and why a district's fair
// number is the fewest.
part of versions

proof fn turns_make_it_fair(election: Election, stacks: [Stack]) {
  require stacks.size == election.districts.size
  require every district, stack in stacks { takes_its_turn(election, district, stack) }
  claim is_fair_by_district(election, stacks)

  prove every at, contest in election.contests {
    every candidate in 0..contest.candidates.size {
      is_fair_share(
        districts_first(stacks, Listing { contest: at, first: candidate }),
        voting_on(election.districts, contest.id),
        contest.candidates.size,
      )
    }
  } by {
    districts_take_turns(election, stacks, at, candidate)
    turns = voting_on(election.districts, contest.id)
    rotation.turns_are_fair(election.rotation.direction, turns, contest.candidates.size, candidate)
  }
}

proof fn districts_take_turns(election: Election, stacks: [Stack], at: Int, candidate: Int) {
  require stacks.size <= election.districts.size
  require 0 <= at < election.contests.size, 0 <= candidate < election.contests[at].candidates.size
  require every district, stack in stacks { takes_its_turn(election, district, stack) }
  claim districts_first(stacks, Listing { contest: at, first: candidate }) == turns_first(
    election.rotation.direction,
    voting_on(election.districts[..stacks.size], election.contests[at].id),
    election.contests[at].candidates.size,
    candidate,
  )

  if stacks.size > 0 {
    districts_take_turns(election, stacks[..stacks.size - 1], at, candidate)
  }
}

// What's a multiple of both `a` and `b` is just what's a multiple of `least`.
proof fn least_common_multiple(a: Int, b: Int, least: Int, n: Int) {
  require 1 <= a <= Int.max_value(), 1 <= b <= Int.max_value(), 1 <= n <= Int.max_value()
  require least == a / a.gcd(b) * b, 1 <= least <= Int.max_value()
  claim (n % a == 0 and n % b == 0) == (n % least == 0)

  common = a.gcd(b)
  prove least == b / common * a
  division_is_unique(least, b, a / common, 0)
  if n % a == 0 and n % b == 0 and n % least != 0 {
    // Then a smaller number would be a multiple of both, and they'd have a greater common divisor.
    smaller = least.gcd(n)
    times = least / smaller
    prove times >= 2 and least == times * smaller
    division_is_unique(a, common * times, smaller / b, 0)
    division_is_unique(b, common * times, smaller / a, 0)

    // This is the contradiction, since `times` is at least 2.
    prove common % (common * times) == 0
  }
}
