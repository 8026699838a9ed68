// What someone with a ruler checks on printed sheets. The lengths here are in hundredths of a
// point, and none is taken from the code that draws.
import ./election { Contest }
import ./grid { Grid, Paper }
import ./readback { Frame, Group, Page, Printed, frames_of, joined }
import ./samples { Widths }
import ./wording { Wording }

// Returns a wording's drawn lines, as `joined` gives them. Nothing is drawn for an empty line.
pub fn said(words: Wording) -> Text { as_drawn([words.nation, words.english]) }

fn as_drawn(parts: [Text]) -> Text {
  parts.join("\n").split('\n').filter(line => not line.is_empty()).join(" ")
}

// Returns the names that have a tally number, in the clerk's order.
pub fn choices_said(contest: Contest) -> List<Text> {
  contest.candidates.map(name => as_drawn(name.parts())) + contest.answers.map(it => said(it))
}

pub const write_in = Wording { nation: "Yį́zhi ʼádęłki", english: "Write-in" }  // as in the example

// Returns the wording beside each oval, from the top.
pub fn names_from(contest: Contest, first: Int) -> List<Text> {
  names = choices_said(contest)
  lines = if contest.write_ins { contest.vote_for else 0 } else { 0 }
  names[first..] + names[..first] + List.filled(lines, said(write_in))
}

table size_of(paper: Paper) -> (Str, Str, Str) {
  :letter  => ("612.00pt", "792.00pt", "0 0 61200 79200")
  :legal   => ("612.00pt", "1008.00pt", "0 0 61200 100800")
  :tabloid => ("792.00pt", "1224.00pt", "0 0 79200 122400")
  :a4      => ("595.28pt", "841.89pt", "0 0 59528 84189")
}

// Printed at 100%, the sheet is as large as its paper.
pub fn expect_size(page: Page, paper: Paper) {
  expect (page.width[..], page.height[..], page.view_box[..]) == size_of(paper)

  // A browser is told the paper too, and nothing else that could move or hide what's drawn.
  expect page.style_sheet == "@page \{ size: {page.width} {page.height}; margin: 0 }"
}

// A ballot or an overlay also has a cross near each corner.
pub fn expect_paper(page: Page, paper: Paper) {
  expect_size(page, paper)
  (right, bottom) = (page.whole().right - 3_000, page.whole().bottom - 3_000)
  corners = [(3_000, 3_000), (3_000, bottom), (right, 3_000), (right, bottom)]
  lines = frames_of(page.loose_shapes, :line)
  expect lines.size == 8 and lines.all(line => line.width() + line.height() == 1_600)
  expect lines.filter(line => line.left < line.right).map(line => line.middle()).sorted() == corners
  expect lines.filter(line => line.top < line.bottom).map(line => line.middle()).sorted() == corners

  // Without the ring, film could be laid on upside down.
  expect frames_of(page.loose_shapes, :circle).map(ring => ring.middle()) == corners[..1]
}

// When the film's crosses are on the ballot's, each ring goes around an oval without touching it.
fn expect_lined_up(film: Page, ballot: Page) {
  expect frames_of(film.loose_shapes, :line) == frames_of(ballot.loose_shapes, :line)
  rings = film.groups.flat_map(group => group.shapes).filter(shape => shape.kind == :oval)
  ovals = ballot.groups.flat_map(group => group.shapes).filter(shape => shape.kind == :oval)
  expect rings.map(ring => ring.frame.middle()) == ovals.map(oval => oval.frame.middle())
  for at, ring in rings {
    oval = ovals[at]
    gap = (ring.thickness + oval.thickness) / 2
    expect ring.frame.left + gap < oval.frame.left and ring.frame.top + gap < oval.frame.top
  }
}

// Wording is in the clerk's font, as wide as the clerk's widths make it, and inside the margins.
pub fn expect_true_to_font(page: Page, widths: Widths) {
  expect page.family == "'{widths.family}', sans-serif"
  for printed in page.texts() {
    drawn = printed.width else continue
    expect printed.weight is 400 | 700
    face = if printed.weight == 700 { widths.bold } else { widths.regular }
    units = printed.text.char_list().sum(c => face.get("{c}") else panic("{c} has no width"))
    expect drawn == units * printed.size / widths.units_per_em
    expect page.whole().grown(-4_800).holds(printed.frame())
  }
}

const white = "#fff"
const gray = "#e4e4e4"

// Nothing is printed over a word or an oval, and nothing is too faint or too near the edge to
// print.
pub fn expect_clear(page: Page, ink: Str, smallest: Int = 500) {
  expect page.ink == ink
  printable = page.whole().grown(-1_800)
  texts = page.texts()
  shapes = page.shapes()
  boxes = page.groups.flat_map(group => frames_of(group.shapes, :outline))
  for shape in shapes {
    if shape.color == white {
      expect shapes.all(other => other.layer >= shape.layer)
      expect texts.all(text => text.layer > shape.layer)
    } else if shape.color == gray {
      expect shape.kind == :block and boxes.any(box => box.holds(shape.frame))
      expect texts.all(text => text.layer > shape.layer or not shape.touches(text.frame()))
    } else {
      expect shape.color == ink and (shape.kind == :block or 25 <= shape.thickness <= 150)
      expect printable.holds(shape.frame)
    }

    if shape.kind == :oval {
      expect shapes.count(other => other.color != white and other.touches(shape.frame)) == 1
    }
  }

  inked = shapes.filter(shape => shape.color == ink)
  spaces = texts.map(text => text.frame())
  for at, space in spaces {
    expect texts[at].size >= smallest and printable.holds(space)
    expect not inked.any(shape => shape.touches(space))
    expect not spaces[..at].any(other => other.overlaps(space))
  }
}

// The film hides nothing: its wording lies exactly on the ballot's, and its figures on blank paper.
fn expect_see_through(film: Page, ballot: Page) {
  expect frames_of(film.shapes(), :block) == []
  under = ballot.texts().map(text => Printed { ..text, layer: 0 })
  inked = ballot.shapes().filter(shape => shape.color != white)
  for text in film.texts() {
    if text.width is not none {
      expect under.has(Printed { ..text, layer: 0 })
    } else {
      space = text.frame()
      expect not under.any(other => other.frame().overlaps(space))
      expect not inked.any(shape => shape.touches(space))
    }
  }
}

// Beside the group's oval at `place` there's only regular type. Below that come the fewest rows
// that make 18 points, blank on both the paper and the film, and a line as wide as a name may be.
fn expect_room_to_write(film: Page, ballot: Page, group: Group, place: Int) {
  (x, y) = group.ovals()[place]
  line = frames_of(group.shapes, :line)
      .filter(it => it.left > x and it.top > y)
      .min_by(it => it.top) else {
    panic("there's a line to write on")
  }

  words = group.texts.filter(text => y < text.y < line.top)
  expect joined(words) == group.names()[place] and words.all(text => text.weight == 400)
  last = words[words.size - 1]
  expect line.left == last.x and line.right == group.frame().right - last.size * 6 / 10
  expect line.top < group.frame().bottom

  (row, top) = (last.size * 14 / 10, last.y + last.size * 35 / 100)
  expect (line.top - top) % row == 0 and 1_800 <= line.top - top < 1_800 + row
  space = Frame { ..line, top, bottom: line.top - 50 }
  for page in [ballot, film] {
    expect not page.texts().any(text => text.frame().overlaps(space))
    expect not page.shapes().any(shape => shape.color != white and shape.touches(space))
  }
}

// Returns the column and the row of an oval, as a proofreader counts them by the margins' marks.
pub fn count_marks(page: Page, oval: (Int, Int)) -> (Int, Int) {
  marks = frames_of(page.loose_shapes, :block).filter(block => block != page.whole())
  left = marks.filter(mark => mark.right <= 4_800).map(mark => mark.middle().1).sorted()
  right = marks.filter(mark => mark.left >= page.whole().right - 4_800)
  top = marks.filter(mark => mark.bottom <= 4_800).map(mark => mark.middle().0).sorted()
  expect right.map(mark => mark.middle().1).sorted() == left
  expect marks.size == left.size + right.size + top.size
  column = top.find(oval.0) else panic("no mark is above the oval")
  row = left.find(oval.1) else panic("no mark is beside the oval")
  (column + 1, row + 1)
}

pub fn expect_contest(group: Group, contest: Contest, first: Int) {
  var words: List<Text> = [said(contest.title), said(contest.instruction)]
  if contest.question is some(question) { words.push(said(question)) }
  expect joined(group.texts) == (words + names_from(contest, first)).join(" ")
  expect group.names() == names_from(contest, first)
}

fn are_apart(a: Frame, b: Frame) -> Bool { a.right < b.left or a.bottom < b.top }

pub fn expect_tidy(page: Page, grid: Grid) {
  row = grid.type_size * 140
  for at, group in page.groups {
    frame = group.frame()
    expect 4_800 <= frame.left and frame.right <= grid.paper.width - 4_800
    expect frame.width() == (grid.paper.width - 8_700) / grid.columns - 900
    expect frame.bottom <= grid.paper.height - 4_800
    expect page.groups[..at].all(earlier => are_apart(earlier.frame(), frame))
    expect page.loose_texts.all(text => text.y < frame.top or text.y - row > frame.bottom)
    for line, text in group.texts {
      expect frame.left < text.x and text.frame().right < frame.right
      expect text.size == grid.type_size * 100
      expect frame.top < text.y - row and text.y < frame.bottom
      expect line == 0 or group.texts[line - 1].y + row <= text.y
    }

    // An oval is as tall as the type, so that there's something to fill in.
    for oval in frames_of(group.shapes, :oval) {
      expect oval.width() == grid.type_size * 170 and oval.height() == grid.type_size * 100
    }

    for (x, y) in group.ovals() {
      expect x == frame.left + grid.type_size * 280 and (y - 4_800) % row == row / 2
    }
  }
}

// A limit is shown just if the clerk gave one, and is within a quarter of a row of its heading.
fn expect_limit(film: Group, contest: Contest) {
  shown = film.texts.filter(text => text.is_limit())
  expect joined(shown) == (contest.vote_for.map(limit => "max {limit}") else "")
  box = film.frame()
  for text in shown {
    expect box.left < text.frame().left and text.frame().right < box.right
    expect 0 < box.top - text.y < film.texts[0].size * 35 / 100
  }
}

// Lays each page of the overlay on the ballot's, and reads the tally number beside every oval.
pub fn expect_matching(overlays: [Page], ballot: [Page], contests: [Contest]) {
  expect overlays.size == ballot.size
  var slot = 0
  for page, film in overlays {
    expect_lined_up(film, ballot[page])
    expect_see_through(film, ballot[page])
    expect_clear(ballot[page], "#000")
    expect_clear(film, "#c4161c")

    // The first group of the first page is the instructions.
    under = ballot[page].groups[Int(page == 0)..]
    expect film.groups.size == under.size
    expect film.loose_texts.last()?.text == " = {ballot[page].loose_texts.last()?.text else ""}"
    for at, group in film.groups {
      expect group.frame() == under[at].frame() and group.ovals() == under[at].ovals()
      expect group.names() == under[at].names()
      expect joined(group.texts).starts_with(said(contests[slot].title))
      expect_limit(group, contests[slot])
      for place, (x, y) in group.ovals() {
        [number] = group.texts.filter(text => text.x < x and y < text.y < y + 1_000) else {
          panic("each oval has one number")
        }

        if under[at].names()[place] == said(write_in) {
          expect number.text == "W"
          expect_room_to_write(film, ballot[page], under[at], place)
          continue
        }

        tally = number.text.to_int() else panic("it's a number")
        expect names_from(contests[slot], 0)[tally - 1] == under[at].names()[place]
      }

      slot += 1
    }
  }
}
