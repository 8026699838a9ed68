// Works out the distinct ballot versions, and how many of each every district needs.
import ./election { Ballots, Contest, District, Election, Id }
import ./grid { Grid }
import ./rotation { first_on_turn, is_fair_share, turns_first }

part proofs/versions

// A contest, by its position in the election, and the choice that's listed first in it.
pub data Listing { contest: Int, first: Int }

// Ballots can only share an overlay if they're set on the same grid.
pub data Version { grid: Grid, listings: List<Listing> }

// How many copies of each version a district needs, in the order of their first use.
pub type Stack = Map<Version, Int>

pub data Plan {
  versions: Set<Version>,  // Districts share a version if its grid and listings are the same.
  stacks: List<Stack>,     // There's one for each district.
}

pub fn plan(election: Election) -> Plan {
  claim result.stacks.size == election.districts.size
  claim every district, stack in result.stacks { identical(stack, stack_for(election, district)) }

  // The versions that get an overlay are just those that some district prints.
  claim every stack in result.stacks {
    every version, _ in stack { result.versions.has(version) }
  }

  claim every version in result.versions {
    any stack in result.stacks { stack.has(version) }
  }

  claim if election.rotation.pace == :each_district { is_fair_by_district(election, result.stacks) }

  var versions = Set<Version>(), stacks = List<Stack>()
  for district in 0..election.districts.size {
    stack = stack_for(election, district)
    versions.extend(stack.keys())
    stacks.push(stack)
  }

  prove if election.rotation.pace == :each_district { is_fair_by_district(election, stacks) } by {
    turns_make_it_fair(election, stacks)
  }

  Plan { versions, stacks }
}

spec fn voting_on(districts: [District], contest: Id) -> Int {
  districts.count(district => district.contests.has(contest))
}

// True if the district has ballots, and every one of them has this listing.
spec fn always_lists(stack: Stack, listing: Listing) -> Bool {
  stack.size >= 1 and every version, _ in stack { version.listings.has(listing) }
}

spec fn districts_first(stacks: [Stack], listing: Listing) -> Int {
  stacks.count(stack => always_lists(stack, listing))
}

// True if each candidate heads the ballots of a fair share of the districts that vote on the
// contest.
spec fn is_fair_by_district(election: Election, stacks: [Stack]) -> Bool {
  every at, contest in election.contests {
    every candidate in 0..contest.candidates.size {
      is_fair_share(
        districts_first(stacks, Listing { contest: at, first: candidate }),
        voting_on(election.districts, contest.id),
        contest.candidates.size,
      )
    }
  }
}

// True if a district's ballots have the orders that the earlier districts leave it.
spec fn takes_its_turn(election: Election, district: Int, stack: Stack) -> Bool {
  0 <= district < election.districts.size and every at, contest in election.contests {
    turn = voting_on(election.districts[..district], contest.id)
    every candidate in 0..contest.candidates.size {
      always_lists(stack, Listing { contest: at, first: candidate })
        == (election.districts[district].contests.has(contest.id)
          and candidate
            == first_on_turn(election.rotation.direction, turn, contest.candidates.size))
    }
  }
}

// Returns the number that's printed on a version's ballots and on its overlay.
pub fn Plan.number(self, version: Version) -> Int {
  1 + (@versions.position(version) else panic("a version comes from this plan"))
}

// Returns how many ballots list each of a contest's choices first, over all the districts.
pub fn Plan.first_places(self, election: Election, contest: Int) -> List<Int> {
  var counts = List.filled(election.contests[contest].choices().size, 0)
  for stack in @stacks {
    for version, copies in stack {
      for listing in version.listings {
        if listing.contest == contest { counts[listing.first] += copies }
      }
    }
  }

  counts
}

// True if the candidates of each of the district's contests can share `ballots` equally.
spec fn is_whole(contests: [Contest], district: District, ballots: Int) -> Bool {
  every contest in contests {
    if district.contests.has(contest.id) and contest.candidates.size > 0 {
      ballots % contest.candidates.size == 0
    }
  }
}

// Returns the fewest ballots, from the district's own number up, that make all its rotations whole.
// Returns none if that's more than a district may have.
pub fn fair_number(election: Election, district: District) -> Ballots? {
  claim if result is some(ballots) {
    ballots >= district.ballots and is_whole(election.contests, district, ballots)
  }

  claim every ballots in district.ballots..=1_000_000 {
    if is_whole(election.contests, district, ballots) {
      result is some(fewest) and fewest <= ballots
    }
  }

  // This is the fewest that are whole for the contests so far.
  var step: Ballots = 1
  for at, contest in election.contests {
    invariant every ballots in 1..=1_000_000 {
      is_whole(election.contests[..at], district, ballots) == (ballots % step == 0)
    }

    candidates = contest.candidates.size
    if candidates == 0 or not district.contests.has(contest.id) { continue }
    multiple = step / step.gcd(candidates) * candidates
    prove every ballots in 1..=1_000_000 {
      (ballots % step == 0 and ballots % candidates == 0) == (ballots % multiple == 0)
    } by {
      least_common_multiple(step, candidates, multiple, ballots)
    }

    step = try Ballots.of(multiple)
  }

  Ballots.of(district.ballots.round_up(step))
}

spec fn times_first(stack: Stack, slot: Int, candidate: Int) -> Int {
  stack.entry_list().sum(entry => {
    if entry.key.listings.get(slot) is some(listing) and listing.first == candidate {
      entry.value
    } else {
      0
    }
  })
}

fn stack_for(election: Election, district: Int) -> Stack {
  require 0 <= district < election.districts.size
  spec ballots = election.districts[district].ballots
  spec eligible = election.contests_of(election.districts[district])
  claim result.values().sum() == ballots
  claim every _, copies in result { copies >= 1 }

  // Each ballot is on its district's grid, so districts whose grids differ share no overlay.
  claim every version, _ in result {
    version.grid == election.grid_of(election.districts[district])
  }

  // Each ballot carries exactly its district's contests.
  claim every version, _ in result { version.listings.map(listing => listing.contest) == eligible }
  claim if election.rotation.pace != :each_district {
    every slot, contest in eligible {
      every candidate in 0..election.contests[contest].candidates.size {
        is_fair_share(
          times_first(result, slot, candidate),
          ballots,
          election.contests[contest].candidates.size,
        )
      }
    }
  }

  claim if election.rotation.pace == :each_district { takes_its_turn(election, district, result) }

  // A question's answers stay in the clerk's order.
  claim every version, _ in result {
    every slot, contest in eligible {
      if election.contests[contest].candidates.is_empty() { version.listings[slot].first == 0 }
    }
  }

  contests = election.contests_of(election.districts[district])
  firsts = contests.map(contest => firsts_for(election, district, contest))
  grid = election.grid_of(election.districts[district])
  stack = gather(grid, contests, firsts, election.districts[district].ballots)
  prove if election.rotation.pace == :each_district {
    every version, _ in stack {
      every slot, listing in version.listings {
        contest = election.contests[contests[slot]]
        turn = voting_on(election.districts[..district], contest.id)
        listing.contest == contests[slot]
          and listing.first
            == first_on_turn(election.rotation.direction, turn, contest.candidates.size)
      }
    }
  }

  stack
}

// Returns who is first in a contest on each of a district's ballots.
fn firsts_for(election: Election, district: Int, contest: Int) -> List<Int> {
  require 0 <= district < election.districts.size, 0 <= contest < election.contests.size
  claim result.size == election.districts[district].ballots
  claim if election.contests[contest].candidates.is_empty() { result.all(first => first == 0) }
  claim if election.rotation.pace == :each_district {
    turn = voting_on(election.districts[..district], election.contests[contest].id)
    every first in result {
      first == first_on_turn(
        election.rotation.direction,
        turn,
        election.contests[contest].candidates.size,
      )
    }
  }

  ballots = election.districts[district].ballots
  Contest { id, candidates, .. } = election.contests[contest]

  // A question's answers never move, and nor do write-in lines.
  if candidates.is_empty() { return List.filled(ballots, 0) }

  direction = election.rotation.direction
  match election.rotation.pace {
    :each_ballot => rotation.firsts_in_turn(direction, ballots, candidates.size)
    :equal_batches => rotation.firsts_in_batches(direction, ballots, candidates.size)
    :each_district => {
      earlier = election.districts[..district].count(other => other.contests.has(id))
      List.filled(
        ballots,
        rotation.firsts_in_turn(direction, earlier + 1, candidates.size)[earlier],
      )
    }
  }
}

// Who is first on a ballot depends on neither write-ins nor limits, in this contest or any other.
pub proof fn write_ins_move_no_name(one: Election, other: Election, district: Int, contest: Int) {
  require 0 <= district < one.districts.size,
    0 <= contest < min(one.contests.size, other.contests.size)
  require one.rotation == other.rotation, identical(one.districts, other.districts)
  require one.contests[contest].id == other.contests[contest].id
  require one.contests[contest].candidates == other.contests[contest].candidates
  claim firsts_for(one, district, contest) == firsts_for(other, district, contest)
}

// Who is first on a ballot depends on no grid: not its district's, another's or the election's.
pub proof fn pages_move_no_name(one: Election, other: Election, district: Int, contest: Int) {
  require 0 <= district < one.districts.size, 0 <= contest < one.contests.size
  require one.rotation == other.rotation, identical(one.contests, other.contests)
  require one.districts.size == other.districts.size
  require every at, each in one.districts {
    identical(other.districts[at], District { ..each, own_grid: other.districts[at].own_grid })
  }

  claim firsts_for(one, district, contest) == firsts_for(other, district, contest)
}

// Counts the ballots that are alike. `firsts` has a list for each of `contests`.
fn gather(grid: Grid, contests: [Int], firsts: [List<Int>], ballots: Size) -> Stack {
  require firsts.size == contests.size, firsts.all(each_ballot => each_ballot.size == ballots)
  claim result.values().sum() == ballots
  claim every _, copies in result { copies >= 1 }
  claim every version, _ in result { version.listings.map(listing => listing.contest) == contests }
  claim every slot in 0..contests.size {
    every candidate: Int {
      times_first(result, slot, candidate) == firsts[slot].count_of(candidate)
    }
  }

  claim every version, _ in result {
    every slot, listing in version.listings { firsts[slot].has(listing.first) }
  }

  var stack: Stack = Map()
  for ballot in 0..ballots {
    invariant stack.values().sum() == ballot
    invariant every slot in 0..contests.size {
      every candidate: Int {
        times_first(stack, slot, candidate) == firsts[slot][..ballot].count_of(candidate)
      }
    }

    listings = List.filled_by(contests.size, slot => {
      Listing { contest: contests[slot], first: firsts[slot][ballot] }
    })

    stack.get_or_insert(Version { grid, listings }, 0) += 1
  }

  stack
}
