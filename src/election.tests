const example: [u8] = embed "../example/election.json"

fn edited(from: Str, to: Str) -> List<u8> {
  expect example.contains(from)
  example.replace(from, to)
}

fn mistake_after(from: Str, to: Str) -> Text {
  _ = parse(edited(from, to)) catch Mistake(mistake) { return mistake.message }
  "accepted"
}

test "a district's contests come in the election's order, however it lists them" {
  election = parse(
    edited(`["chair", "secretary", "council-river"`, `["council-river", "chair", "secretary"`)
  )
  expect election.contests_of(election.districts[0]) == [0, 1, 2, 4]
}

test "eligibility that doesn't add up is refused" {
  hills = `"council-hills", "water"]`
  expect mistake_after(hills, `"council-hill"]`)
    == "district hills: there's no contest council-hill"
  expect mistake_after(hills, `"water"]`) == "contest council-hills: no district votes on it"
  expect mistake_after(hills, `"chair"]`) == `district hills: "chair" is listed twice`
  expect mistake_after(`["chair", "secretary"]`, "[]") == "district away: it has no contests"
  expect mistake_after(`"id": "hills"`, `"id": "river"`) == `districts: "river" is listed twice`
  expect mistake_after(`"id": "water"`, `"id": "chair"`) == `contests: "chair" is listed twice`
}

test "an election with no districts is refused" {
  source = example.utf8() else panic("the example is text")
  expect parse(source.cut_text(`"districts"`).0 + `"districts": []}`) fails Mistake {
    message: "there are no districts",
  }
}

test "a candidate can't be listed twice, even with the accent typed another way" {
  expect mistake_after("Ruth Alder", "Rene\u{301}e Marsh")
    == "contest chair: \"Ren\u{e9}e Marsh\" is listed twice"
  expect mistake_after("Joseph Pe\u{f1}a", "Marie Fontaine ")
    == `contest secretary: "Marie Fontaine " is listed twice`
}

test "a candidate can't be listed twice with other spacing" {
  name = each("Marie\u{a0}Fontaine", "Marie  Fontaine")
  expect mistake_after("Joseph Pe\u{f1}a", name) == "contest secretary: \"{name}\" is listed twice"
}

test "two answers can't be the same in one language" {
  expect mistake_after(`"english": "No"`, `"english": "Yes"`)
    == `contest water: "Yes" is listed twice`
}

test "a mistake in the file's shape says where it is" {
  expect mistake_after(`"id": "hills"`, `"id": "../hills"`).contains("districts[2].id")
  expect mistake_after(`"english": "Chairperson"`, `"english": " "`).contains("can't be blank")
  expect mistake_after(`, "english": "Chairperson"`, "").contains("contests[0].title.english")
  expect mistake_after(`"ballots": 240`, `"ballots": 0`).contains("districts[1].ballots")
  expect mistake_after(`"question"`, `"qestion"`).contains("qestion")
  expect mistake_after(`"answers"`, `"candidates": ["A"], "answers"`).contains("but not both")
}
