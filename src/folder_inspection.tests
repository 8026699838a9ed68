// Reads all of a run's files back, and compares them with what the clerk supplied and one another.
import ./election { Contest, District, Election }
import ./grid { Grid }
import ./inspection { names_from, said, write_in }
import ./readback { Page, joined }
import ./samples { Widths }
import ./saved { files_of, listed_mark, names_in, pages_in }
import ./tally_inspection
import ./versions

// Returns what the proofreading list has to say of a version, going by its ballot's pages.
fn ovals_on(pages: [Page], contests: [Contest]) -> Text {
  var out = "", slot = 0
  for done, page in pages {
    for group in page.groups[Int(done == 0)..] {
      contest = contests[slot]
      (column, _) = inspection.count_marks(page, group.ovals()[0])
      out.add("      {contest.id}, page {done + 1}, column {column}\n")
      for place, name in group.names() {
        (_, row) = inspection.count_marks(page, group.ovals()[place])
        choice = names_from(contest, 0).find(name) else panic("it's one of the clerk's names")
        tally = match contest.choices().get(choice) {
          some(found) => "{choice + 1}  {found.parts().join(" / ")}"
          none => "W  {write_in.nation} / {write_in.english}"
        }

        out.add("        row {"{row}".pad_start(2)}  tally {tally}\n")
      }

      slot += 1
    }
  }

  out
}

// Returns the districts and the ovals that the proofreading list gives for a version.
fn listed(files: Map<Text, Text>, version: Int) -> (Text, Text) {
  [_, rest] = files["proofreading.txt"].split_text("\n[ ] version {version}: ").list() else {
    panic("a version is listed once")
  }

  (districts, ovals) = rest.cut_text("\n[ ] ").0.cut('\n')
  (districts, ovals else "")
}

// Returns the districts that have a ballot of this version.
fn districts_with(files: Map<Text, Text>, sample: Election, version: Int) -> Text {
  start = "version-{version.zero_pad(3)}-page-"
  ids = sample.districts.map(district => Text(district.id))
  ids.filter(id => names_in(files, "ballots/{id}").any(name => name.starts_with(start))).join(", ")
}

// Returns the wording of one size that's outside the boxes.
fn in_size(page: Page, size: Int) -> Text {
  joined(page.loose_texts.filter(text => text.size == size and text.width is not none))
}

// Starts from the election's grid, and changes each setting that the district gives.
pub fn model_grid(sample: Election, district: District) -> Grid {
  var grid = sample.grid
  own = district.own_grid else return grid
  if own.paper is some(paper) { grid.paper = paper }
  if own.columns is some(columns) { grid.columns = columns }
  if own.type_size is some(type_size) { grid.type_size = type_size }
  grid
}

pub fn expect_right_files(sample: Election, widths: Widths = samples.example_widths()) {
  files = files_of(sample, widths)
  plan = versions.plan(sample)
  mark = listed_mark(files)
  var page_count = 0
  for at, district in sample.districts {
    contests = sample.contests.filter(contest => district.contests.has(contest.id))
    grid = model_grid(sample, district)
    tally_inspection.expect_sheets(files, sample, district, widths)
    for version, _ in plan.stacks[at] {
      number = plan.number(version)
      pages = pages_in(files, "ballots/{district.id}", number)
      page_count += pages.size
      overlays = pages_in(files, "overlays", number)
      inspection.expect_matching(overlays, pages, contests)
      expect listed(files, number)
        == (districts_with(files, sample, number), ovals_on(pages, contests))
      for page in pages + overlays {
        inspection.expect_paper(page, grid.paper)
        inspection.expect_true_to_font(page, widths)
      }

      groups = pages.flat_map(page => page.groups)
      expect groups.size == 1 + contests.size
      expect joined(groups[0].texts) == said(sample.instructions)
      for slot, contest in contests {
        inspection.expect_contest(groups[1 + slot], contest, version.listings[slot].first)
      }

      for done, page in pages {
        inspection.expect_tidy(page, grid)
        foot = if done + 1 < pages.size { "{said(sample.continued)} " } else { "" }
        label = "{number} ({done + 1}/{pages.size}) {mark}"
        expect joined(page.loose_texts)
          == "{said(sample.title)} {said(district.name)} {foot}{label}"
        expect in_size(page, grid.type_size * 140) == said(sample.title)
        expect in_size(page, grid.type_size * 100) == "{said(district.name)} {foot}".trim()
      }
    }
  }

  expect files.count((name, _) => name.starts_with("ballots/")) == page_count
}
