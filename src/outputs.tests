// The names of a run's files. What's in them is tested beside the modules that make them.
import ./election { District }
import ./grid { Grid }
import ./rotation { Rule }
import ./samples { Format, Voters }
import ./saved { files_of, label_on, names_in }
import ./wording { Wording }

// Each district's ballot has that many pages, since the instructions and each contest take one.
fn with_pages(pages: [Size]) -> Election {
  short = Wording { nation: "a", english: "b" }
  sample = samples.worded_in(short, pages.max() else 0, Grid { columns: 1, type_size: 24 })
  districts = List.filled_by(pages.size, at => {
    ids = sample.contests[..pages[at] - 1].map(contest => contest.id)
    District { id: "d{at}", name: samples.both("{at}a"), contests: ids, ballots: 1 }
  })

  Election { ..sample, districts }
}

test "a ten-page ballot's files are numbered from 01" {
  names = names_in(files_of(with_pages([10])), each("ballots/d0", "overlays"))
  expect names.size == 10
  expect names[0] == "version-001-page-01.svg" and names[9] == "version-001-page-10.svg"
}

// Returns the version and the page that are printed at the foot of a sheet.
fn numbers_on(svg: Str) -> (Int, Int) {
  [version, page, _pages, _mark] = label_on(svg)
      .split_in(around_numbers)
      .filter_map(part => part.to_int()) else {
    panic("a label has four numbers")
  }

  (version, page)
}

const around_numbers = ascii_set(" (/)")

fn expect_sorted_as_printed(files: Map<Text, Text>, sample: Election) {
  for folder in sample.districts.map(district => "ballots/{district.id}") + ["overlays"] {
    sheets = names_in(files, folder).sorted().map(name => numbers_on(files["{folder}/{name}"]))
    expect not sheets.is_empty() and sheets.is_sorted()
  }
}

test "files sort in the order of their pages, however many each version has" {
  sample = with_pages([each(2, 9, 10, 11, 99, 100), 3])
  files = files_of(sample)
  expect_sorted_as_printed(files, sample)
  expect names_in(files, "ballots/d1")[0] == "version-002-page-1.svg"
}

test "files sort in the order of their versions, however many the run has" {
  (count, first) = each((999, "version-001-page-1.svg"), (1_000, "version-0001-page-1.svg"))
  var sample = samples.generated(Rule { pace: :each_ballot, direction: :first_to_last }, [1; 5], [
    Voters { contests: 1, ballots: 1 },
    Voters { contests: 6, ballots: 1 },
  ])
  sample.grid = Format.small.grid

  // The second district's contests take 31 * 33 ballots to come round, so each is a new version.
  sample.contests[1] = samples.contest(1, 31)
  sample.contests[2] = samples.contest(2, 33)
  sample.districts[1].ballots = count - 1
  files = files_of(sample)
  expect_sorted_as_printed(files, sample)
  expect names_in(files, "ballots/d0") == [first]
}
