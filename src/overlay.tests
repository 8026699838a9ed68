// Each test in ballot.tests also lays the overlays on its ballots. These are about overlays alone.
import ./election { Contest }
import ./folder_inspection { expect_right_files }
import ./samples { Format }
import ./saved { files_of }

test "tally numbers of two figures stay clear of the rings and the box" {
  var sample = samples.example()
  sample.grid = Format.small.grid
  sample.contests[3] = Contest { ..samples.contest(3, 12), id: sample.contests[3].id }
  expect_right_files(sample)
}

test "there's one overlay for each version, and nothing on it is filled in" {
  overlays = files_of(samples.example()).filter((name, _) => name.starts_with("overlays/"))
  expect overlays.size == 14
  for _, svg in overlays {
    for line in svg.lines() {
      if ["<rect", "<ellipse", "<circle"].any(shape => line.contains(shape)) {
        expect line.contains(`fill="none"`)
      }
    }
  }
}
