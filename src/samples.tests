// Elections for the tests.
import json { Json }
import unicode
import ./election { Contest, District, Election, OwnGrid }
import ./font { Font }
import ./grid { Grid }
import ./mistake { Mistake }
import ./rotation { Rule }
import ./wording { Name, Wording }

pub const example_json: [u8] = embed "../example/election.json"
pub const font_json: [u8] = embed "../example/font.json"

pub fn example_font() -> Font { font.parse(font_json) }
pub fn example() -> Election { election.parse(example_json) }

// Returns the message of the mistake that `attempt` fails with, or else "accepted".
pub fn verdict<T>(attempt: fn() -> T fails Mistake) -> Text {
  _ = attempt() catch mistake { return mistake.message }
  "accepted"
}

// A font file, read without the program's help, so that a test can measure text for itself.
pub data Widths { family: Text, units_per_em: Int, regular: Map<Text, Int>, bold: Map<Text, Int> }

pub Widths is Json

pub fn example_widths() -> Widths { json.decode<Widths>(font_json) }

// This has the example's characters, in other units and with other widths.
pub fn other_widths() -> Widths {
  var widths = Widths { ..example_widths(), family: `Nation & "Friends"`, units_per_em: 1_000 }
  for _, edit width in widths.regular { width = min(width, 450) }
  for _, edit width in widths.bold { width = min(width, 550) }
  widths
}

pub fn Widths.font(self) -> Font { font.parse(json.encode(self)) }

pub fn both(text: Str) -> Wording { Wording { nation: "{text}\u{328}\u{301}", english: text } }

// With no candidates, a contest is a question.
pub type Candidates = Int where 0 <= it <= 7
pub type FewCandidates = Int where 1 <= it <= 4
pub type FewBallots = Int where 1 <= it <= 40

// Bit n of `contests` says whether the district votes on contest n.
pub data Voters { contests: u8, ballots: FewBallots } where 1 <= contests < 32

pub fn generated(rule: Rule, contests: [Candidates; 5], districts: [Voters]) -> Election {
  Election {
    ..example(),
    rotation: rule,
    contests: List.filled_by(5, at => contest(at, contests[at])),
    districts: List.filled_by(districts.size, at => district(at, districts[at])),
  }
}

pub fn contest(at: Int, candidates: Size) -> Contest {
  Contest {
    id: "c{at}",
    title: both("Title {at}a"),
    instruction: both("Vote in {at}a"),
    question: if candidates == 0 {
      both("Shall the words of this question fill some lines or not")
    } else {
      none
    },
    candidates: List.filled_by(candidates, n => {
      if n % 3 == 1 { Name.both(both("Name {at} {n}a")) } else { Name.same("Name {at} {n}") }
    }),
    answers: if candidates == 0 { [both("Yes"), both("No")] } else { [] },
  }
}

pub fn one_district(contests: [Contest], grid: Grid) -> Election {
  ids = contests.map(contest => contest.id)
  district = District { id: "d0", name: both("Name"), contests: ids, ballots: 1 }
  Election { ..example(), grid, contests: copy contests, districts: [district] }
}

// One district's election, whose wording is all `short`. Each contest has one candidate.
pub fn worded_in(short: Wording, contests: Size, grid: Grid) -> Election {
  listed = List.filled_by(contests, at => {
    Contest { id: "c{at}", title: short, instruction: short, candidates: [:both(short)] }
  })

  Election { ..one_district(listed, grid), title: short, instructions: short, continued: short }
}

pub type WriteIns = Int where 0 <= it <= 2

// Gives each contest that many write-in lines. A question that gets some loses its answers, and so
// becomes a contest for which nobody filed.
pub fn with_write_ins(take sample: Election, lines: [WriteIns; 5]) -> Election {
  for at, edit each in sample.contests {
    if lines[at] == 0 { continue }
    each = Contest { ..each, vote_for: election.Limit(lines[at]), write_ins: true, answers: [] }
  }

  sample
}

pub table Format | grid: Grid {
  usual          | Grid {}
  narrow         | Grid { paper: :a4, columns: 3, type_size: 10 }
  large          | Grid { paper: :letter, columns: 1, type_size: 14 }
  long           | Grid { paper: :legal, columns: 2, type_size: 13 }
  small          | Grid { paper: :tabloid, columns: 4, type_size: 6 }
}

// Any mix of these has room for a generated contest.
pub table Choice | grid: OwnGrid? {
  no_grid        | none
  no_settings    | OwnGrid {}
  large_print    | OwnGrid { paper: :legal, columns: 1, type_size: 18 }
  only_paper     | OwnGrid { paper: :tabloid }
  only_columns   | OwnGrid { columns: 2 }
  only_type_size | OwnGrid { type_size: 10 }
}

pub const large_print = OwnGrid { columns: 1, type_size: 18 }

// No other grid holds as much.
pub const roomy = OwnGrid { paper: :tabloid, columns: 1, type_size: 6 }

fn district(at: Int, voters: Voters) -> District {
  District {
    id: "d{at}",
    name: both("District {at}a"),
    contests: [4, 3, 2, 1, 0]
      .filter(n => (voters.contests >> n) & 1 == 1)
      .map(n => election.Id("c{n}")),
    ballots: voters.ballots,
  }
}

// Each of these reads differently from the others.
pub table Reading | text: Str {
  accented        | "R\u{e9}a Lo"
  plain           | "Rea Lo"
  small           | "r\u{e9}a Lo"
  hyphenated      | "R\u{e9}a-Lo"
}

pub table Gap | text: Str {
  space       | " "
  double      | "  "
  no_break    | "\u{a0}"
  new_line    | "\n"
  unseen      | " \u{200b}"
  missing     | ""
}

// None of this changes how a text reads.
pub data Typing { gap: Gap, is_padded: Bool, splits_accents: Bool, has_soft_hyphen: Bool }

pub fn typed(reading: Reading, typing: Typing) -> wording.Words {
  var text = if typing.is_padded { " {reading.text} " } else { Text(reading.text) }
  if typing.splits_accents { text = text.replace("\u{e9}", "e\u{301}") }
  if typing.has_soft_hyphen { text = text.replace("L", "L\u{ad}") }
  wording.Words(text.replace(" ", typing.gap.text))
}

// What a name says in each language, and how the clerk typed it.
pub data TypedName { nation: Reading, english: Reading, typings: [Typing; 2] }

pub fn TypedName.wording(self) -> Wording {
  Wording { nation: typed(@nation, @typings[0]), english: typed(@english, @typings[1]) }
}

// Returns all the characters that have one of Unicode's properties.
pub fn characters(property: Str) -> List<Char> {
  ranges = unicode.property_ranges(property) else panic("Unicode has this property")
  var found = List<Char>()
  for range in ranges.chunks(2) {
    for code in range[0]..=range[1] {
      found.push(Char.of(u32(code)) else panic("it's a character"))
    }
  }

  found
}
