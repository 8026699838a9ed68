// Makes the files of an election, one at a time, so that they needn't all be in memory.
import ./ballot
import ./election { Election }
import ./font { Font }
import ./layout
import ./overlay
import ./print_order
import ./proofreading
import ./run_mark
import ./sheet { Label }
import ./tally { Tally }
import ./tally_layout
import ./tally_sheet
import ./typeset { Typesets }
import ./versions { Plan }

// Passes each file's path and contents to `save`.
pub fn each_file<E>(
  election: Election,
  font: Font,
  sets: Typesets,
  plan: Plan,
  save: fn(Str, Str) fails E,
) {
  mark = run_mark.of(election, font)
  save("print-order.txt", print_order.text(election, plan))
  save("proofreading.txt", proofreading.text(election, sets, plan, mark))
  for version in plan.versions {
    set = sets[version.grid]
    laid_out = layout.lay_out(set, version)
    for page in 1..=laid_out.pages {
      label = Label { version: plan.number(version), page, pages: laid_out.pages, run_mark: mark }
      name = label.file_name(plan.versions.size)
      save("overlays/{name}", overlay.draw(set, laid_out, label))
      for at, district in election.districts {
        if not plan.stacks[at].has(version) { continue }
        save("ballots/{district.id}/{name}", ballot.draw(set, at, laid_out, label))
      }
    }
  }

  tally = Tally(election, font)
  for at, district in election.districts {
    tables = election.contests_of(district).map(contest => tally.tables[contest])
    sheets = tally_layout.flow(tables, tally.em, tally.room())
    for page in 1..=sheets.size {
      name = sheet.page_file_name(page, sheets.size)
      save("tally/{district.id}/{name}", tally_sheet.draw(font, tally, at, sheets, page))
    }
  }
}
