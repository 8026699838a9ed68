import ./election { OwnGrid }
import ./samples

fn list_for(sample: Election) -> Text {
  text(sample, typeset.typeset(sample, samples.example_font()), versions.plan(sample), "402917")
}

test "the second line is the run mark" {
  expect list_for(samples.example())
    .starts_with("PROOFREADING LIST\nrun mark: 402917\n\n1. WORDING\n")
}

test "every wording in the file is listed" {
  list = list_for(samples.example())
  source = samples.example_json.utf8() else panic("the example is text")
  for language in [`"nation": "`, `"english": "`] {
    for rest in source.split_text(language).list()[1..] {
      for line in rest.cut('"').0.split_text(`\n`) { expect list.contains("\n      {line}\n") }
    }
  }

  expect list.contains("[ ] chair: tally number 3\n      Renée Marsh\n")
  expect list.contains("[ ] chair: title\n      Nátʼąhni Wékʼo\n      Chairperson\n")
}

test "a limit comes right after its contest's instruction, and is never guessed" {
  list = list_for(samples.example())
  expect list.contains(
    "Vote for up to two\n\n[ ] council-river: vote for 2\n\n[ ] council-river: t"
  )
  expect list.contains("Vote yes or no\n\n[ ] water: vote for 1\n\n[ ] water: question\n")
  expect not list.contains("secretary: vote for")
}

const between_words = ascii_set(" \".,?")

test "every accented word in the file is spelled out" {
  list = list_for(samples.example())
  source = samples.example_json.utf8() else panic("the example is text")
  for word in source.replace(`\n`, " ").split_in(between_words) {
    if not word.bytes.is_ascii() { expect list.contains("\n[ ] {word} ") }
  }
}

test "words that look alike are spelled out side by side" {
  entries = [
    Entry {
      description: "",
      parts: ["t\u{2bc}\u{e1}, plain z\u{e9}", "t\u{2019}a\u{301} t\u{2bc}\u{e1}"],
    },
  ]
  expect spellings(entries).lines().map(line => line.words().list()[3..].join(" "))
    == ["t U+02BC U+00E1", "t U+2019 a U+0301", "z U+00E9"]
}

test "a glottal stop that's typed as a plain apostrophe is spelled out beside the right one" {
  var sample = samples.example()
  sample.title = Wording { nation: "K'ewa K\u{2bc}ewa", english: "The Nation's Ballot" }
  expect list_for(sample)
    .contains("[ ] K'ewa            K U+0027 e w a\n[ ] K\u{2bc}ewa            K U+02BC e w a\n")
  expect list_for(sample).contains("[ ] Nation's         N a t i o n U+0027 s\n")
}

table Letter  | text: Str  | spelled: Str {
  k           | "k"        | "k"
  a           | "a"        | "a"
  hyphen      | "-"        | "-"
  accented    | "\u{e9}"   | "U+00E9"
  glottal     | "\u{2bc}"  | "U+02BC"
  curly_quote | "\u{2019}" | "U+2019"
  apostrophe  | "'"        | "U+0027"
}

type Word = List<Letter> where 1 <= it.size <= 4

test "a word is spelled out just if it has a character that could be taken for another" (
  parts: [List<Word>; 2],
) {
  typed = parts.map(words => {
    words.map(word => "({word.map(letter => letter.text).join("")}),").join(" ")
  })

  var expected = Set<Text>()
  for word in parts[0] + parts[1] {
    spelled = word.map(letter => letter.spelled).join(" ")
    if spelled.contains("U+") { expected.add(spelled) }
  }

  listed = spellings([Entry { description: "", parts: typed }])
    .lines()
    .map(line => line.words().list()[3..].join(" "))
  expect listed.sorted() == expected.into_list().sorted()
}

test "it shows who votes on what, and how often each candidate is first" {
  var sample = samples.example()
  expect list_for(sample).contains("""
    [ ] away: Nę́ʼzahi / Voters Living Away
          chair: Nátʼąhni Wékʼo / Chairperson
          secretary: Ąʼkwéhsi dóo Béšoni / Secretary-Treasurer

    4.
    """)
  expect list_for(sample).contains("Hills (equal)\n          90  Irene Stone\n          90  Walter")
  sample.districts[2].ballots = 3
  expect list_for(sample)
    .contains("Hills (NOT EQUAL)\n           2  Irene Stone\n           1  Walter")
}

test "a district that gives a page has all three settings under its name, and no other has" {
  var sample = samples.example()
  sample.grid.type_size = 10
  (own, settings) = each(
    (samples.large_print, "letter, 1 column, 18 points"),
    (OwnGrid { paper: :a4 }, "a4, 2 columns, 10 points"),
    (OwnGrid {}, "letter, 2 columns, 10 points"),
  )
  sample.districts[3].own_grid = own
  list = list_for(sample)
  expect list.contains("/ Voters Living Away\n      page: {settings}\n      chair: ")
  expect list.count("page: ") == 1
}

// The rows here were counted on a picture of the ballot.
test "it says where each name's oval is" {
  expect list_for(samples.example()).contains("""
    [ ] version 2: river, lake
          chair, page 1, column 1
            row 19  tally 2  Tsį́ʼwe Šóhna / Daniel Crossing
            row 22  tally 3  Renée Marsh
            row 24  tally 4  Thomas O’Dell Jr.
            row 26  tally 1  Ruth Alder
          secretary, page 1, column 1
            row 34  tally 1  Marie Fontaine
            row 36  tally 2  Joseph Peña
          council-river, page 1, column 2
            row  7  tally 1  Lena Birch
    """)
}
