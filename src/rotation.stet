// The board's rule for rotating names. A contest's candidates are numbered from 0 in the clerk's
// order, and keep that order around a circle, so an order is known by who is first in it.
import json { Json }

part proofs/rotation

// When the names move.
pub table Pace  | text: Str {
  each_ballot   | "with each ballot"
  equal_batches | "with each of a district's equal batches"
  each_district | "with each district that votes on the contest"
}

pub table Direction | text: Str {
  first_to_last     | "the first name moves to the bottom"
  last_to_first     | "the last name moves to the top"
}

pub data Rule { pace: Pace, direction: Direction }

pub Rule is Json

// True if `share` is as near to an equal share of `total` as a whole number can be. Over full
// rotations, where `candidates` divides `total`, only the equal share is.
pub spec fn is_fair_share(share: Int, total: Int, candidates: Int) -> Bool {
  total - candidates < share * candidates < total + candidates
}

// True if every candidate has as many first places as every other.
pub fn are_equal_shares(first_places: [Int]) -> Bool { first_places.min() == first_places.max() }

// Returns the candidates from top to bottom.
pub fn order(first: Int, candidates: Size) -> List<Int> {
  require 0 <= first < candidates
  claim result.size == candidates and result[0] == first

  // Nobody is left off, and so nobody is listed twice.
  claim every candidate in 0..candidates { result.has(candidate) }
  claim every candidate in result { 0 <= candidate < candidates }

  listed = List.filled_by(candidates, place => {
    if first + place < candidates { first + place } else { first + place - candidates }
  })

  prove every c in 0..candidates {
    listed[if c >= first { c - first } else { c - first + candidates }] == c
  }

  listed
}

// Returns who is first once the names have moved `moves` times.
pub spec fn first_on_turn(direction: Direction, moves: Int, candidates: Int) -> Int {
  if candidates < 1 { return 0 }
  match direction {
    :first_to_last => moves.floor_mod(candidates)
    :last_to_first => (-moves).floor_mod(candidates)
  }
}

// Returns on how many of the first `turns` turns a candidate is first.
pub spec fn turns_first(direction: Direction, turns: Int, candidates: Int, candidate: Int) -> Int {
  if turns <= 0 { return 0 }
  turns_first(direction, turns - 1, candidates, candidate)
    + Int(first_on_turn(direction, turns - 1, candidates) == candidate)
}

// Returns who is first on each of `count` ballots or districts, if the names move after each one.
pub fn firsts_in_turn(direction: Direction, count: Size, candidates: Size) -> List<Int> {
  require candidates >= 1
  claim result.size == count and result.all(first => 0 <= first < candidates)
  claim every candidate in 0..candidates {
    is_fair_share(result.count_of(candidate), count, candidates)
  }

  claim every turn, first in result { first == first_on_turn(direction, turn, candidates) }

  var firsts = List<Int>(), moves = 0
  spec var rotations = 0
  for done in 0..count {
    invariant firsts.size == done
      and 0 <= moves < candidates
      and done == rotations * candidates + moves
    invariant every c in 0..candidates {
      firsts.count_of(c) == rotations + Int(first_after(direction, c, candidates) < moves)
    }

    firsts.push(first_after(direction, moves, candidates))
    moves += 1
    if moves == candidates {
      moves = 0
      spec rotations += 1
    }
  }

  firsts
}

// Returns who is first on each of `count` ballots, if they're cut into one batch for each
// candidate.
pub fn firsts_in_batches(direction: Direction, count: Size, candidates: Size) -> List<Int> {
  require candidates >= 1
  claim result.size == count and result.all(first => 0 <= first < candidates)
  claim every candidate in 0..candidates {
    is_fair_share(result.count_of(candidate), count, candidates)
  }

  var firsts = List<Int>()
  for moves in 0..candidates {
    invariant every c in 0..candidates {
      if first_after(direction, c, candidates) < moves {
        is_fair_share(firsts.count_of(c), count, candidates)
      } else {
        firsts.count_of(c) == 0
      }
    }

    first = first_after(direction, moves, candidates)
    size = batch_start(moves + 1, count, candidates) - firsts.size
    prove is_fair_share(size, count, candidates)
    batch = List.filled(size, first)

    firsts.append(batch)
  }

  firsts
}

// Contests whose batches end at the same fraction of the ballots change on the same ballot, which
// keeps the versions few.
fn batch_start(batch: Int, count: Size, candidates: Size) -> Int {
  require candidates >= 1

  (batch * count).ceil_div(candidates)
}

// Given a candidate in place of `moves`, this also returns how many moves make them first.
fn first_after(direction: Direction, moves: Int, candidates: Size) -> Int {
  require 0 <= moves < candidates

  match direction {
    :first_to_last => moves
    :last_to_first => if moves == 0 { 0 } else { candidates - moves }
  }
}

test "each turn moves one name, in the board's direction" {
  down = firsts_in_turn(:first_to_last, 4, 3).map(first => order(first, 3))
  expect down == [[0, 1, 2], [1, 2, 0], [2, 0, 1], [0, 1, 2]]
  up = firsts_in_turn(:last_to_first, 4, 3).map(first => order(first, 3))
  expect up == [[0, 1, 2], [2, 0, 1], [1, 2, 0], [0, 1, 2]]
}

test "batches are as equal as they can be, even with fewer ballots than candidates" {
  expect firsts_in_batches(:first_to_last, 7, 3) == [0, 0, 0, 1, 1, 2, 2]
  expect firsts_in_batches(:last_to_first, 6, 3) == [0, 0, 2, 2, 1, 1]
  expect firsts_in_batches(:first_to_last, 2, 5) == [0, 2]
}
