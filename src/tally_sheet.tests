// These tests read the finished tally sheets back.
import ./election { Contest, District, Election, OwnGrid }
import ./grid { Paper }
import ./samples { Widths, WriteIns, one_district }
import ./saved { files_of, names_in }
import ./tally_inspection
import ./wording { Wording }

fn expect_tally_sheets(sample: Election, widths: Widths = samples.example_widths()) -> List<Text> {
  files = files_of(sample, widths)
  tally_inspection.expect_sheets(files, sample, sample.districts[0], widths)
  names_in(files, "tally/d0")
}

type ManyCandidates = Int where 0 <= it <= 40

test "a contest runs on to another tally sheet only if it's too tall for one" (
  sizes: [ManyCandidates; 5],
  lines: [WriteIns; 5],
) {
  contests = List.filled_by(5, at => samples.contest(at, sizes[at]))
  _ = expect_tally_sheets(
    samples.with_write_ins(one_district(contests, Grid { paper: :tabloid, type_size: 6 }), lines)
  )
}

test "ten tally sheets are numbered from 01" {
  contests = List.filled_by(5, at => samples.contest(at, 28))
  names = expect_tally_sheets(one_district(contests, Grid { type_size: 6 }))
  expect names.size == 10 and names[0] == "page-01.svg" and names[9] == "page-10.svg"
}

// Each line is one word of letters that are an em wide, and has as many as `width` has room for.
fn slab(grid: Grid, width: Int, more_lines: Int) -> Wording {
  count = width / grid.em()
  Wording {
    nation: "A".repeat(count),
    english: "B".repeat(count) + "\n{"B".repeat(count)}".repeat(more_lines),
  }
}

fn slab_widths() -> Widths {
  letters = Map<Text, Int>.of_pairs([("A", 1), ("B", 1)])
  Widths { family: "Any", units_per_em: 1, regular: letters, bold: letters }
}

test "whatever fills a ballot fits its tally sheets, with widths for none of the program's words" {
  grid = Grid { paper: each(Paper.all), columns: 1, type_size: each(6, 7, 11, 24) }

  // With narrow words, only their height can make the type shrink.
  width = each(grid.full_width(), 6 * grid.em())
  short = slab(grid, grid.em(), 0)
  var sample = samples.worded_in(short, 1, grid)
  sample.contests[0].vote_for = 99
  sample.districts[0].name = short
  spare = grid.rows() - 16
  match each("title", "district", "heading", "name") {
    "title" => sample.title = slab(grid, width * 10 / 14, spare * 10 / 14)
    "district" => sample.districts[0].name = slab(grid, width, spare)
    "heading" => sample.contests[0].title = slab(grid, width - 2 * grid.padding(), spare)
    else => sample.contests[0].candidates = [:both(slab(grid, width - 5 * grid.em(), spare))]
  }

  _ = expect_tally_sheets(sample, slab_widths())
}

// Every sheet leaves room for the tallest name, so it has to hold two ballots' worth of lines.
test "a name and a contest that each fill a page of their own still fit the election's tally sheets" {
  wide = Grid { paper: :tabloid, columns: 1, type_size: 6 }
  short = slab(wide, wide.em(), 0)
  name = slab(wide, wide.full_width() - 5 * wide.em(), wide.rows() - 16)
  grid = Grid { paper: each(Paper.all), columns: 4, type_size: 24 }
  var sample = samples.worded_in(short, 2, grid)
  sample.contests[0].candidates = [:same("A")]
  sample.contests[1] = Contest { ..sample.contests[1], vote_for: 99, candidates: [:both(name)] }
  sample.districts = [
    District { id: "d0", name: short, contests: ["c1"], ballots: 1, own_grid: samples.roomy },
    District {
      id: "d1",
      name: slab(wide, wide.full_width(), wide.rows() - 15),
      contests: ["c0"],
      ballots: 1,
      own_grid: OwnGrid { ..samples.roomy, columns: 2 },
    },
  ]
  files = files_of(sample, slab_widths())
  for district in sample.districts {
    tally_inspection.expect_sheets(files, sample, district, slab_widths(), smallest: 150)
  }
}
