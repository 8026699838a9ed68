import ./election { OwnGrid }
import ./rotation { Rule }
import ./samples { Candidates, Voters }

// Moves the names by hand, as a printer would move lines of type.
fn model_order(rule: Rule, candidates: Int, moves: Int) -> List<Int> {
  var names = List.filled_by(candidates, n => n)
  for _ in 0..moves {
    match rule.direction {
      :first_to_last => names = names[1..] + names[..1]
      :last_to_first => names = names[candidates - 1..] + names[..candidates - 1]
    }
  }

  names
}

// Each contest on a ballot, with its choices from top to bottom.
type Printed = List<(Int, List<Int>)>

fn model_ballot(
  rule: Rule,
  sizes: [Candidates; 5],
  districts: [Voters],
  at: Int,
  ballot: Int,
) -> Printed {
  var printed: Printed = []
  for contest, size in sizes {
    if (districts[at].contests >> contest) & 1 == 0 { continue }
    moves = match rule.pace {
      :each_ballot => ballot
      :equal_batches => ballot * size / districts[at].ballots
      :each_district => districts[..at].count(other => (other.contests >> contest) & 1 == 1)
    }

    printed.push((contest, if size == 0 { [0, 1] } else { model_order(rule, size, moves) }))
  }

  printed
}

fn printed(sample: Election, version: Version) -> Printed {
  version.listings.map(listing => {
    (
      listing.contest,
      rotation.order(listing.first, sample.contests[listing.contest].choices().size),
    )
  })
}

test "the versions are those of a model that makes each ballot by hand" (
  rule: Rule,
  sizes: [Candidates; 5],
  districts: [Voters; 4],
) {
  sample = samples.generated(rule, sizes, districts)
  planned = plan(sample)
  var distinct = List<Printed>()
  for at, district in districts {
    var copies = Map<Printed, Int>()
    for ballot in 0..district.ballots {
      model = model_ballot(rule, sizes, districts, at, ballot)
      copies.increment(model)
      distinct.push_unique(model)
    }

    expect planned.stacks[at].map((version, n) => (printed(sample, version), n))
      == copies.into_list()
  }

  expect planned.versions.map(version => printed(sample, version)) == distinct
}

test "districts with the same contests share their versions" {
  planned = plan(samples.example())
  numbers = planned.stacks.map(stack => stack.map((version, _) => planned.number(version)))
  expect numbers == [[1, 2, 3, 4, 5, 6], [1, 2, 3, 4, 5, 6], [7, 8, 9, 10], [11, 12, 13, 14]]
  expect planned.stacks[0].values() == [90, 30, 60, 60, 30, 90]
}

test "they share them only if their pages are the same, whoever gave the settings" {
  var sample = samples.example()
  (river, lake, is_shared) = each(
    (OwnGrid { columns: 2 }, OwnGrid { paper: :letter, type_size: 11 }, true),
    (samples.large_print, OwnGrid { ..samples.large_print, paper: :letter }, true),
    (OwnGrid {}, OwnGrid { paper: :legal }, false),
    (OwnGrid {}, OwnGrid { columns: 1 }, false),
    (OwnGrid {}, OwnGrid { type_size: 12 }, false),
  )
  sample.districts[0].own_grid = river
  sample.districts[1].own_grid = lake
  planned = plan(sample)
  expect planned.stacks[1].map((version, _) => planned.number(version))
    == if is_shared { [1, 2, 3, 4, 5, 6] } else { [7, 8, 9, 10, 11, 12] }
}

test "a full rotation by district puts everyone first equally often" {
  rule = Rule { pace: :each_district, direction: each(rotation.Direction.all) }

  // Every second district has contest 1, so the others mustn't move its names.
  districts =
    List.filled_by(6, at => Voters { contests: if at % 2 == 0 { 1 } else { 3 }, ballots: 10 })
  sample = samples.generated(rule, [2, 3, 1, 1, 1], districts)
  expect plan(sample).first_places(sample, 0) == [30, 30]
  expect plan(sample).first_places(sample, 1) == [10, 10, 10]
}
