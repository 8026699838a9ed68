// What a counter with a ruler checks on a district's tally sheets.
import ./election { Contest, District, Election }
import ./inspection { said }
import ./readback { Frame, Group, Page, frames_of, joined }
import ./samples { Widths }

// The boxes that are side by side across the page, and what each of them says.
data Band { boxes: List<Frame>, says: List<Text> }

fn Band.height(self) -> Int { @boxes[0].height() }

fn bands(group: Group) -> List<Band> {
  boxes = frames_of(group.shapes, :outline).sorted_by(box => (box.top, box.left))
  expect group.texts.all(text => boxes.count(box => box.holds(text.frame())) == 1)
  boxes.chunks_by(box => box.top).map(across => {
    says = across.map(box => joined(group.texts.filter(text => box.holds(text.frame()))))
    Band { boxes: copy across, says }
  })
}

// Returns what the boxes of each of a contest's rows have to say.
fn rows_for(contest: Contest) -> List<List<Text>> {
  var rows = List<List<Text>>()
  for at, name in inspection.choices_said(contest) { rows.push(["{at + 1}", name, "", ""]) }
  if contest.write_ins and contest.vote_for is some(limit) {
    rows.grow_by(limit + 2, ["W", "", "", ""])
  }

  rows.push(["", "Unused votes", "", ""])
  rows.push(["", "Overvoted ballots", "", ""])
  if contest.vote_for is some(n) {
    rows.push(["votes ___ + unused ___ + {n} x overvoted ___ = {n} x ballots ___"])
  }

  rows
}

fn expect_room_to_count(page: Page) {
  var bottom = page.loose_texts.map(text => text.frame().bottom).max() else panic("it has a header")
  for band in page.groups.flat_map(group => bands(group)) {
    expect band.boxes[0].top >= bottom and band.height() >= 2_400
    bottom = band.boxes[0].bottom
    for at, box in band.boxes {
      expect page.whole().grown(-4_800).holds(box) and box.bottom == bottom
      expect at == 0 or box.left == band.boxes[at - 1].right
    }

    [_, name, strokes, total] = band.boxes else continue
    space = strokes.grown(-50)
    expect space.width() * 3 >= page.whole().width() and space.height() >= 2_400
    expect not page.shapes().any(shape => shape.color != "#fff" and shape.touches(space))
    expect name.width() >= 14_400 and total.width() >= 3_600
  }
}

// A contest, or the part of it that's on one page. `spare` is what's left of the page below it.
data Piece { heading: Band, rows: List<Band>, starts_page: Bool, height: Int, spare: Int }

fn pieces_on(page: Page) -> List<Piece> {
  expect not page.groups.is_empty()
  List.filled_by(page.groups.size, at => {
    found = bands(page.groups[at])
    height = found.sum(band => band.height())
    spare = page.whole().bottom - 4_800 - found[0].boxes[0].top - height
    expect found.size >= 2
    Piece { heading: found[0], rows: copy found[1..], starts_page: at == 0, height, spare }
  })
}

fn expect_contests(pieces: [Piece], contests: [Contest]) {
  var next = 0
  for contest in contests {
    (start, wanted) = (next, rows_for(contest))
    limit = contest.vote_for.map(n => " max {n}") else ""
    expect pieces[start].heading.says
      == ["{said(contest.title)} {said(contest.instruction)}{limit}"]
    var rows = List<Band>()
    while rows.size < wanted.size {
      piece = pieces[next]
      if next > start {
        expect piece.starts_page and piece.heading.says == [said(contest.title)]

        // It had the page before to itself, and filled it.
        expect pieces[next - 1].starts_page and pieces[next - 1].spare < piece.rows[0].height()
      }

      rows.extend(piece.rows)
      next += 1
    }

    expect rows.map(row => row.says) == wanted

    // Contests are 12 points apart, and one only starts a page if it didn't fit on the last.
    if start > 0 and pieces[start].starts_page {
      height = pieces[start].heading.height() + rows.sum(row => row.height())
      expect pieces[start - 1].spare < 1_200 + height
    }
  }

  expect next == pieces.size
}

pub fn expect_sheets(
  files: Map<Text, Text>,
  sample: Election,
  district: District,
  widths: Widths,
  smallest: Int = 250,
) {
  folder = "tally/{district.id}/"
  count = files.count((name, _) => name.starts_with(folder))
  var pieces = List<Piece>()
  for number in 1..=count {
    page = readback.page(files["{folder}page-{number.zero_pad("{count}".size)}.svg"])
    inspection.expect_size(page, sample.grid.paper)
    inspection.expect_true_to_font(page, widths)
    inspection.expect_clear(page, "#000", smallest)
    expect page.texts().all(text => text.width is not none or text.size == 1_100)
    expect page.shapes().all(shape => shape.kind is :block | :outline)
    expect joined(page.loose_texts)
      == "Tally sheet page {number} of {count} {said(sample.title)} {said(district.name)}"
    expect_room_to_count(page)
    pieces.append(pieces_on(page))
  }

  expect_contests(pieces, sample.contests.filter(contest => district.contests.has(contest.id)))
}
