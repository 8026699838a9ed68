import ./clerk { example }
import ./samples { Reading, TypedName, Typing, typed, verdict }

fn verdict_after(from: Str, to: Str) -> Text {
  verdict(() => parse(example().edited(from, to).election))
}

test "a district's contests come in the election's order, however it lists them" {
  given = example()
    .edited(`["chair", "secretary", "council-river"`, `["council-river", "chair", "secretary"`)
  election = parse(given.election)
  expect election.contests_of(election.districts[0]) == [0, 1, 2, 4]
}

test "eligibility that doesn't add up is refused" {
  hills = `"council-hills", "water"]`
  expect verdict_after(hills, `"council-hill"]`)
    == "district hills: there's no contest council-hill"
  expect verdict_after(hills, `"water"]`) == "contest council-hills: no district votes on it"
  expect verdict_after(hills, `"chair"]`) == `district hills: "chair" is listed twice`
  expect verdict_after(`["chair", "secretary"]`, "[]") == "district away: it has no contests"
  expect verdict_after(`"id": "hills"`, `"id": "river"`) == `districts: "river" is listed twice`
  expect verdict_after(`"id": "water"`, `"id": "chair"`) == `contests: "chair" is listed twice`
}

test "an election with no districts is refused" {
  source = samples.example_json.utf8() else panic("the example is text")
  expect parse(source.cut_text(`"districts"`).0 + `"districts": []}`) fails Mistake {
    message: "there are no districts",
  }
}

test "a candidate can't be listed twice, even with the accent typed another way" {
  expect verdict_after("Ruth Alder", "Rene\u{301}e Marsh")
    == "contest chair: \"Ren\u{e9}e Marsh\" is listed twice"
  expect verdict_after("Joseph Pe\u{f1}a", "Marie Fontaine ")
    == `contest secretary: "Marie Fontaine " is listed twice`
}

test "a candidate can't be listed twice with other spacing" {
  name = each("Marie\u{a0}Fontaine", "Marie  Fontaine")
  expect verdict_after("Joseph Pe\u{f1}a", name) == "contest secretary: \"{name}\" is listed twice"
}

test "a single name repeats one that says it in both languages" {
  twice = `{"nation": "Ruth", "english": "Ruth"}`
  names = each("\"Ruth\", {twice}", "{twice}, \"Ruth\"")
  expect verdict_after(`"Ruth Alder"`, names) == `contest chair: "Ruth" is listed twice`
}

test "letters that only look alike make different names" {
  expect verdict_after(`"Ruth Alder"`, `"K'ewa", {"nation": "K\u02bcewa", "english": "K'ewa"}`)
    == "accepted"
}

test "two answers can't be the same in one language" {
  expect verdict_after(`"english": "No"`, `"english": "Yes"`)
    == `contest water: "Yes" is listed twice`
}

fn has_repeat(candidates: [Name], answers: [Wording]) -> Bool {
  var sample = samples.example()
  sample.contests[0] = Contest { ..sample.contests[0], candidates, answers }
  message = verdict(() => parse(json.encode(sample)))
  expect message == "accepted" or message.ends_with("is listed twice")
  message != "accepted"
}

test "two choices are a repeat just if they read the same, however they were typed" (
  readings: [Reading; 4],
  typings: [Typing; 4],
) {
  texts = List.filled_by(4, at => typed(readings[at], typings[at]))
  one = Wording { nation: texts[0], english: texts[1] }
  other = Wording { nation: texts[2], english: texts[3] }
  (same_nation, same_english) = (readings[0] == readings[2], readings[1] == readings[3])
  expect has_repeat([:same(one.nation), :same(other.nation)], []) == same_nation
  expect has_repeat([:both(one), :both(other)], []) == (same_nation and same_english)
  expect has_repeat([:both(one), :same("{other.nation}\n{other.english}")], [])
    == (same_nation and same_english)
  expect has_repeat([:both(one), :same(other.nation)], [])
    == (same_nation and readings[1] == readings[2])
  expect has_repeat([], [one, other]) == (same_nation or same_english)
}

test "districts are refused just if two names read the same in both languages" (
  names: [TypedName; 4],
) {
  var sample = samples.example()
  for at, name in names { sample.districts[at].name = name.wording() }
  readings = names.map(name => (name.nation, name.english))
  for later, district in sample.districts {
    earlier = readings[..later].find(readings[later]) else continue
    expect parse(json.encode(sample)) fails Mistake {
      message: "districts {sample.districts[earlier].id} and {district.id} have the same name",
    }

    return
  }

  expect parse(json.encode(sample)).districts == sample.districts
}

test "a mistake in the file's shape says where it is" {
  expect verdict_after(`"id": "hills"`, `"id": "../hills"`).contains("districts[2].id")
  expect verdict_after(`"english": "Chairperson"`, `"english": " "`).contains("can't be blank")
  expect verdict_after(`, "english": "Chairperson"`, "").contains("contests[0].title.english")
  expect verdict_after(`"ballots": 240`, `"ballots": 0`).contains("districts[1].ballots")
  expect verdict_after(`"ballots": 240`, `"ballots": 240, "page": {"size": 18}`)
    .contains("districts[1].page")
  expect verdict_after(`"question"`, `"qestion"`).contains("qestion")
  expect verdict_after(`"answers"`, `"candidates": ["A"], "answers"`).contains("but not both")
}

test "a district's page takes the election's settings, in the same ranges" {
  (setting, is_accepted) = each(
    (`"paper": "a4"`, true),
    (`"columns": 1, "type_size": 24`, true),
    (`"columns": 4, "type_size": 6`, true),
    (`"paper": "a5"`, false),
    (`"columns": 0`, false),
    (`"columns": 5`, false),
    (`"type_size": 5`, false),
    (`"type_size": 25`, false),
  )
  own = verdict_after(`"ballots": 240`, "\"ballots\": 240, \"page\": \{{setting}}")
  expect (own == "accepted") == is_accepted
  expect own == verdict_after(`"paper": "letter", "columns": 2, "type_size": 11`, setting)
    .replace(`"page`, `"districts[1].page`)
}

test "a limit is a whole number from 1 to 99" {
  id = `"id": "secretary",`
  expect verdict_after(id, "{id} \"vote_for\": {each(1, 99)},") == "accepted"
  expect verdict_after(id, "{id} \"vote_for\": {each("0", "100", "-1", "1.5", `"2"`)},")
    .contains("contests[1].vote_for")
}

test "write-ins need a limit and their wording, and the wording needs a contest" {
  expect verdict_after(
    `"answers"`,
    each(`"write_ins": true, "answers"`, `"write_ins": true, "candidates": ["A"], "answers"`),
  ) == "contest water: it can't have both write_ins and answers"
  expect verdict_after(`"id": "secretary",`, `"id": "secretary", "write_ins": true,`)
    == "contest secretary: write_ins needs vote_for"
  expect parse(json.encode(Election { ..samples.example(), write_in: none })) fails Mistake {
    message: "contest council-hills: write_ins needs the election's write_in wording",
  }

  expect verdict_after(`"write_ins": true`, `"write_ins": false`)
    == "write_in: no contest has write_ins"
}

test "only a contest with write-ins may have nobody to choose" {
  expect verdict_after(`["Irene Stone", "Walter Reed-Lafleur"]`, "[]") == "accepted"
  expect verdict_after(`["Marie Fontaine", "Joseph Peña"]`, "[]")
    .contains("needs candidates or answers")
}

test "a candidate can't read the same as the write-in line below" {
  name = `{"nation": "Yį́zhi  ʼádęłki", "english": "Write-in"}`
  expect verdict_after(`"Irene Stone"`, name)
    == `contest council-hills: "Yį́zhi ʼádęłki Write-in" is listed twice`
  expect verdict_after(`"Ruth Alder"`, name) == "accepted"
}

test "the write-in line is compared with the candidates, and not after them" {
  twins = `"Ruth", {"nation": "Ruth", "english": "Ruth"}`
  expect verdict_after(`"Irene Stone"`, twins) == `contest council-hills: "Ruth" is listed twice`

  // Whole names are compared before their languages are.
  expect verdict_after(`"Irene Stone"`, twins + `, "Yį́zhiʼádęłki Write-in"`)
    == `contest council-hills: "Yį́zhi ʼádęłki Write-in" is listed twice`
}

test "a character that can't be seen is named, with its position" {
  expect verdict_after("To vote", "To v\u{200e}ote")
    == `"instructions.english": has a control character or a damaged one: U+200E at character 5`
  expect verdict_after("Ruth Alder", `Ruth\u200e Alder`)
    == `"contests[0].candidates[0]": has a control character or a damaged one: `
      + "U+200E at character 5"
}

// A variation selector counts as an accent, and leaves no ink.
test "an accent with no letter is named, with its position" {
  expect verdict_after("To vote", "To \u{fe0f}vote")
    == `"instructions.english": has an accent mark with no letter before it: U+FE0F at character 4`
}

// These take from one to four bytes, and JSON escapes some.
table Harmless | text: Str {
  letter       | "a"
  accented     | "\u{e9}"
  syllable     | "\u{13a3}"
  osage        | "\u{104b0}"
  quote        | "\""
  backslash    | "\\"
  line_break   | "\n"
  joiner       | "\u{200d}"
}

table Refused     | text: Str   | number: Str {
  tab             | "\t"        | "U+0009"
  carriage_return | "\r"        | "U+000D"
  delete          | "\u{7f}"    | "U+007F"
  next_line       | "\u{85}"    | "U+0085"
  direction_mark  | "\u{200e}"  | "U+200E"
  separator       | "\u{2028}"  | "U+2028"
  damaged         | "\u{fffd}"  | "U+FFFD"
  stray_accent    | "\u{301}"   | "U+0301"
  stray_selector  | "\u{e0100}" | "U+E0100"
}

table Place | text: Str                                  | path: Str {
  title     | `"Official Ballot, General Election 2027"` | "title.english"
  one_name  | `"Ruth Alder"`                             | "contests[0].candidates[0]"
  two_names | `"Daniel Crossing"`                        | "contests[0].candidates[1].english"
  answer    | `"Dóʼwe"`                                  | "contests[4].answers[1].nation"
  write_in  | `"Write-in"`                               | "write_in.english"
  district  | `"Voters Living Away"`                     | "districts[3].name.english"
}

test "a refusal leads to the first such character, whatever comes before it" (
  before: List<Harmless>,
  refused: Refused,
  place: Place,
  has_byte_order_mark: Bool,
) {
  text = "A{before.map(c => c.text).join("")} {refused.text}b {refused.text}"
  start = if has_byte_order_mark { "\u{feff}" } else { "" }
  given = example().edited(place.text, json.quote(text))
  message = verdict(() => parse(concat([start, given.election])))
  expect message.starts_with("\"{place.path}\": has a")
  expect message.ends_with(": {refused.number} at character {before.size + 3}")
}
