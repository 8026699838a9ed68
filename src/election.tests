import ./font
import ./samples { Reading, TypedName, Typing, typed }

const example: [u8] = embed "../example/election.json"

fn edited(from: Str, to: Str) -> List<u8> {
  expect example.contains(from)
  example.replace(from, to)
}

fn mistake_after(from: Str, to: Str) -> Text {
  _ = parse(edited(from, to)) catch Mistake(mistake) { return mistake.message }
  "accepted"
}

test "a district's contests come in the election's order, however it lists them" {
  election = parse(
    edited(`["chair", "secretary", "council-river"`, `["council-river", "chair", "secretary"`)
  )
  expect election.contests_of(election.districts[0]) == [0, 1, 2, 4]
}

test "eligibility that doesn't add up is refused" {
  hills = `"council-hills", "water"]`
  expect mistake_after(hills, `"council-hill"]`)
    == "district hills: there's no contest council-hill"
  expect mistake_after(hills, `"water"]`) == "contest council-hills: no district votes on it"
  expect mistake_after(hills, `"chair"]`) == `district hills: "chair" is listed twice`
  expect mistake_after(`["chair", "secretary"]`, "[]") == "district away: it has no contests"
  expect mistake_after(`"id": "hills"`, `"id": "river"`) == `districts: "river" is listed twice`
  expect mistake_after(`"id": "water"`, `"id": "chair"`) == `contests: "chair" is listed twice`
}

test "an election with no districts is refused" {
  source = example.utf8() else panic("the example is text")
  expect parse(source.cut_text(`"districts"`).0 + `"districts": []}`) fails Mistake {
    message: "there are no districts",
  }
}

test "a candidate can't be listed twice, even with the accent typed another way" {
  expect mistake_after("Ruth Alder", "Rene\u{301}e Marsh")
    == "contest chair: \"Ren\u{e9}e Marsh\" is listed twice"
  expect mistake_after("Joseph Pe\u{f1}a", "Marie Fontaine ")
    == `contest secretary: "Marie Fontaine " is listed twice`
}

test "a candidate can't be listed twice with other spacing" {
  name = each("Marie\u{a0}Fontaine", "Marie  Fontaine")
  expect mistake_after("Joseph Pe\u{f1}a", name) == "contest secretary: \"{name}\" is listed twice"
}

test "a single name repeats one that says it in both languages" {
  twice = `{"nation": "Ruth", "english": "Ruth"}`
  names = each("\"Ruth\", {twice}", "{twice}, \"Ruth\"")
  expect mistake_after(`"Ruth Alder"`, names) == `contest chair: "Ruth" is listed twice`
}

test "letters that only look alike make different names" {
  expect mistake_after(`"Ruth Alder"`, `"K'ewa", {"nation": "K\u02bcewa", "english": "K'ewa"}`)
    == "accepted"
}

test "two answers can't be the same in one language" {
  expect mistake_after(`"english": "No"`, `"english": "Yes"`)
    == `contest water: "Yes" is listed twice`
}

fn has_repeat(candidates: [Name], answers: [Wording]) -> Bool {
  var sample = parse(example)
  sample.contests[0] = Contest { ..sample.contests[0], candidates, answers }
  _ = parse(json.encode(sample)) catch Mistake(mistake) {
    expect mistake.message.ends_with("is listed twice")
    return true
  }

  false
}

test "two choices are a repeat just if they read the same, however they were typed" (
  readings: [Reading; 4],
  typings: [Typing; 4],
) {
  texts = List.filled_by(4, at => typed(readings[at], typings[at]))
  one = Wording { nation: texts[0], english: texts[1] }
  other = Wording { nation: texts[2], english: texts[3] }
  (same_nation, same_english) = (readings[0] == readings[2], readings[1] == readings[3])
  expect has_repeat([:same(one.nation), :same(other.nation)], []) == same_nation
  expect has_repeat([:both(one), :both(other)], []) == (same_nation and same_english)
  expect has_repeat([:both(one), :same("{other.nation}\n{other.english}")], [])
    == (same_nation and same_english)
  expect has_repeat([:both(one), :same(other.nation)], [])
    == (same_nation and readings[1] == readings[2])
  expect has_repeat([], [one, other]) == (same_nation or same_english)
}

test "districts are refused just if two names read the same in both languages" (
  names: [TypedName; 4],
) {
  var sample = parse(example)
  for at, name in names { sample.districts[at].name = name.wording() }
  readings = names.map(name => (name.nation, name.english))
  for later, district in sample.districts {
    earlier = readings[..later].find(readings[later]) else continue
    expect parse(json.encode(sample)) fails Mistake {
      message: "districts {sample.districts[earlier].id} and {district.id} have the same name",
    }

    return
  }

  expect parse(json.encode(sample)).districts == sample.districts
}

test "a mistake in the file's shape says where it is" {
  expect mistake_after(`"id": "hills"`, `"id": "../hills"`).contains("districts[2].id")
  expect mistake_after(`"english": "Chairperson"`, `"english": " "`).contains("can't be blank")
  expect mistake_after(`, "english": "Chairperson"`, "").contains("contests[0].title.english")
  expect mistake_after(`"ballots": 240`, `"ballots": 0`).contains("districts[1].ballots")
  expect mistake_after(`"ballots": 240`, `"ballots": 240, "page": {"size": 18}`)
    .contains("districts[1].page")
  expect mistake_after(`"question"`, `"qestion"`).contains("qestion")
  expect mistake_after(`"answers"`, `"candidates": ["A"], "answers"`).contains("but not both")
}

test "a district's page takes the election's settings, in the same ranges" {
  (setting, is_accepted) = each(
    (`"paper": "a4"`, true),
    (`"columns": 1, "type_size": 24`, true),
    (`"columns": 4, "type_size": 6`, true),
    (`"paper": "a5"`, false),
    (`"columns": 0`, false),
    (`"columns": 5`, false),
    (`"type_size": 5`, false),
    (`"type_size": 25`, false),
  )
  own = mistake_after(`"ballots": 240`, "\"ballots\": 240, \"page\": \{{setting}}")
  expect (own == "accepted") == is_accepted
  expect own == mistake_after(`"paper": "letter", "columns": 2, "type_size": 11`, setting)
    .replace(`"page`, `"districts[1].page`)
}

test "a limit is a whole number from 1 to 99" {
  id = `"id": "secretary",`
  expect mistake_after(id, "{id} \"vote_for\": {each(1, 99)},") == "accepted"
  expect mistake_after(id, "{id} \"vote_for\": {each("0", "100", "-1", "1.5", `"2"`)},")
    .contains("contests[1].vote_for")
}

test "write-ins need a limit and their wording, and the wording needs a contest" {
  expect mistake_after(
    `"answers"`,
    each(`"write_ins": true, "answers"`, `"write_ins": true, "candidates": ["A"], "answers"`),
  ) == "contest water: it can't have both write_ins and answers"
  expect mistake_after(`"id": "secretary",`, `"id": "secretary", "write_ins": true,`)
    == "contest secretary: write_ins needs vote_for"
  expect parse(json.encode(Election { ..parse(example), write_in: none })) fails Mistake {
    message: "contest council-hills: write_ins needs the election's write_in wording",
  }

  expect mistake_after(`"write_ins": true`, `"write_ins": false`)
    == "write_in: no contest has write_ins"
}

test "only a contest with write-ins may have nobody to choose" {
  expect mistake_after(`["Irene Stone", "Walter Reed-Lafleur"]`, "[]") == "accepted"
  expect mistake_after(`["Marie Fontaine", "Joseph Peña"]`, "[]")
    .contains("needs candidates or answers")
}

test "a candidate can't read the same as the write-in line below" {
  name = `{"nation": "Yį́zhi  ʼádęłki", "english": "Write-in"}`
  expect mistake_after(`"Irene Stone"`, name)
    == `contest council-hills: "Yį́zhi ʼádęłki Write-in" is listed twice`
  expect mistake_after(`"Ruth Alder"`, name) == "accepted"
}

test "a character that can't be seen is named, with its position" {
  expect mistake_after("To vote", "To v\u{200e}ote")
    == `"instructions.english": has a control character or a damaged one: U+200E at character 5`
  expect mistake_after("Ruth Alder", `Ruth\u200e Alder`)
    == `"contests[0].candidates[0]": has a control character or a damaged one: `
      + "U+200E at character 5"
}

// A variation selector counts as an accent, and leaves no ink.
test "an accent with no letter is named, with its position" {
  expect mistake_after("To vote", "To \u{fe0f}vote")
    == `"instructions.english": has an accent mark with no letter before it: U+FE0F at character 4`
}

// These take from one to four bytes, and JSON escapes some.
table Harmless | text: Str {
  letter       | "a"
  accented     | "\u{e9}"
  syllable     | "\u{13a3}"
  osage        | "\u{104b0}"
  quote        | "\""
  backslash    | "\\"
  line_break   | "\n"
  joiner       | "\u{200d}"
}

table Refused     | text: Str   | number: Str {
  tab             | "\t"        | "U+0009"
  carriage_return | "\r"        | "U+000D"
  delete          | "\u{7f}"    | "U+007F"
  next_line       | "\u{85}"    | "U+0085"
  direction_mark  | "\u{200e}"  | "U+200E"
  separator       | "\u{2028}"  | "U+2028"
  damaged         | "\u{fffd}"  | "U+FFFD"
  stray_accent    | "\u{301}"   | "U+0301"
  stray_selector  | "\u{e0100}" | "U+E0100"
}

table Place | text: Str                                  | path: Str {
  title     | `"Official Ballot, General Election 2027"` | "title.english"
  one_name  | `"Ruth Alder"`                             | "contests[0].candidates[0]"
  two_names | `"Daniel Crossing"`                        | "contests[0].candidates[1].english"
  answer    | `"Dóʼwe"`                                  | "contests[4].answers[1].nation"
  write_in  | `"Write-in"`                               | "write_in.english"
  district  | `"Voters Living Away"`                     | "districts[3].name.english"
}

test "a refusal leads to the first such character, whatever comes before it" (
  before: List<Harmless>,
  refused: Refused,
  place: Place,
  has_byte_order_mark: Bool,
) {
  text = "A{before.map(c => c.text).join("")} {refused.text}b {refused.text}"
  start = if has_byte_order_mark { "\u{feff}" } else { "" }
  _ = parse(concat([start, edited(place.text, json.quote(text))])) catch Mistake(mistake) {
    expect mistake.message.starts_with("\"{place.path}\": has a")
    expect mistake.message.ends_with(": {refused.number} at character {before.size + 3}")
    return
  }

  panic("it's refused")
}

type File = election | font

fn mistake_in(file: File, source: [u8]) -> Text {
  match file {
    :election => {
      _ = parse(source) catch Mistake(mistake) { return mistake.message }
    }
    :font => {
      _ = font.parse(source) catch Mistake(mistake) { return mistake.message }
    }
  }

  "accepted"
}

type Damage =
  | latin_1
  | cut_off
  | encoded_half
  | high_half
  | low_half
  | swapped_halves
  | after_backslash

table bytes_of(damage: Damage) -> List<u8> {
  :latin_1         => [0xe9]
  :cut_off         => [0xe2, 0x80]
  :encoded_half    => [0xed, 0xa0, 0x80]
  :high_half       => concat([`\ud800`])
  :low_half        => concat([`\uDFFF`])
  :swapped_halves  => concat([`\udcb0\ud801`])
  :after_backslash => concat([`\\\ud800`])
}

test "in either file, a refusal gives the line of the first thing that's no character" (
  file: File,
  damages: [(Damage, u8); 2],
  is_from_windows: Bool,
) {
  // A whole pair is no mistake. In wording, nor is a backslash that's followed by ud800.
  (whole, string) = match file {
    :election => (example.replace("Official", `\ud801\udcb0 \\ud800`), `"english": "`)
    :font => (samples.font_json.replace("DejaVu", `\ud801\udcb0`), `  "`)
  }

  var lines =
    whole.split('\n').map(line => concat([line, if is_from_windows { "\r\n" } else { "\n" }]))
  places = List.filled_by(lines.size, at => at).filter(at => lines[at].contains(string))
  damaged = Map.of(damages, ((damage, pick)) => (places[Int(pick) % places.size], damage))
  for at, damage in damaged {
    lines[at] = lines[at].replace(string, concat([string, bytes_of(damage)]))
  }

  first = damaged.keys().min() else panic("a line is damaged")
  problem = if bytes_of(damaged[first]).is_ascii() {
    "has half of a surrogate pair"
  } else {
    "must be JSON in UTF-8"
  }

  start = if is_from_windows { "\u{feff}" } else { "" }
  expect mistake_in(file, concat([start, lines.join("")])) == "line {first + 1}: {problem}"
}

test "a font's family is refused by its first control character, whatever else it has" {
  // Wording can't have the last two, but a family can.
  before = each("", " ", "Deja", "O'\\", "\u{104b0}\u{200e}", "\u{301}")
  for code in 0..=0xa0 {
    family = json.quote("{before}{Char(u8(code))}\t")
    (first, at) = if code < 0x20 or 0x7f <= code < 0xa0 { (code, 1) } else { (9, 2) }
    expect mistake_in(:font, samples.font_json.replace(`"DejaVu Sans"`, family))
      == `"family": has a control character: `
        + "U+{first.hex(4).upper_ascii()} at character {before.char_count() + at}"
  }
}

test "a font's other refusals blame no control character" {
  expect mistake_in(:font, samples.font_json.replace("DejaVu", `O'\u200e`))
    == `"family": must be a font's name, with no apostrophe or backslash`
  expect mistake_in(:font, samples.font_json.replace(`"A"`, `"A\t"`))
    .ends_with("must be one character (list an accent by itself)")
}
