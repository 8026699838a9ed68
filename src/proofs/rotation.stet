// Why taking turns gives each candidate a fair share of first places.
part of rotation

pub proof fn turns_are_fair(direction: Direction, turns: Int, candidates: Size, candidate: Int) {
  require turns >= 0, 0 <= candidate < candidates
  claim is_fair_share(turns_first(direction, turns, candidates, candidate), turns, candidates)

  turns_so_far(direction, turns / candidates, turns % candidates, candidates, candidate)
}

proof fn turns_so_far(
  direction: Direction,
  rotations: Int,
  moves: Int,
  candidates: Size,
  candidate: Int,
) {
  require rotations >= 0, 0 <= moves <= candidates, 0 <= candidate < candidates
  claim turns_first(direction, rotations * candidates + moves, candidates, candidate)
    == rotations + Int(first_after(direction, candidate, candidates) < moves)
  decreases (rotations, moves)

  if moves > 0 {
    turns_so_far(direction, rotations, moves - 1, candidates, candidate)
  } else if rotations > 0 {
    turns_so_far(direction, rotations - 1, candidates, candidates, candidate)
  }
}
