import ./rotation { Rule }
import ./samples { Voters }

test "the print order gives each district's versions and copies" {
  sample = samples.generated(
    Rule { pace: :each_ballot, direction: :last_to_first },
    [2, 3, 0, 1, 1],
    [
      Voters { contests: 1, ballots: 3 },
      Voters { contests: 6, ballots: 8 },
      Voters { contests: 1, ballots: 1 },
    ],
  )
  expect text(sample, versions.plan(sample)) == """
    PRINT ORDER
    5 versions, 12 ballots
    Rotation: the last name moves to the top with each ballot.
    Stack each district's ballots in the order below, one of each at a time.

    d0: c0
      version 1: 2 copies
      version 2: 1 copy

    d1: c2, c1
      version 3: 3 copies
      version 4: 3 copies
      version 5: 2 copies

    d2: c0
      version 1: 1 copy

    """
}

fn rule_lines(pace: Pace) -> List<Text> {
  sample = Election { ..samples.example(), rotation: Rule { pace, direction: :first_to_last } }
  text(sample, versions.plan(sample)).lines()[2..4].map(line => Text(line))
}

test "the print order says which rule was followed" {
  expect rule_lines(:equal_batches) == [
    "Rotation: the first name moves to the bottom with each of a district's equal batches.",
    "Mix each district's batches evenly, or a low turnout will favor the top one.",
  ]
  expect rule_lines(:each_district) == [
    "Rotation: the first name moves to the bottom with each district that votes on the contest.",
    "Each district has one version.",
  ]
}
