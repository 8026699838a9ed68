// The clerk's two files, as text, for the tests that start from them. samples.tests has elections
// that are already read.
import json
import ./samples { Widths }

pub data Files { election: List<u8>, font: List<u8> }

pub fn example() -> Files {
  Files { election: samples.example_json, font: samples.font_json }
}

// Replaces some text wherever it is in the election's file, and leaves the font as it was.
pub fn Files.edited(self, from: Str, to: [u8]) -> Files {
  expect @election.contains(from)
  Files { ..self, election: @election.replace(from, to) }
}

pub fn Files.with_font_edited(self, from: Str, to: [u8]) -> Files {
  expect @font.contains(from)
  Files { ..self, font: @font.replace(from, to) }
}

// Here and in a district, `Hąʼ|Yes` is short for a wording in both languages.
pub data Contest {
  id: Text,
  title: Text,
  candidates: List<Text> = [],
  answers: List<Text> = [],
  vote_for: Int? = none,
  write_ins: Bool = false,
}

pub const chair = Contest {
  id: "chair",
  title: "Nátʼa|Chair",
  candidates: ["Ruth Alder", "Lena Birch", "Sam Ford"],
}

pub const judge = Contest {
  id: "judge",
  title: "Béšo|Judge",
  candidates: ["Marie Fontaine", "Joe Peña"],
}

pub const water = Contest { id: "water", title: "Tóʼ|Water", answers: ["Hąʼ|Yes", "Dóʼwe|No"] }

pub fn council(candidates: Size) -> Contest {
  letters = "ABCDEFGHIJKLMNOPQRST"[..candidates].char_list()
  Contest { id: "council", title: "Hóčʼa|Council", candidates: letters.map(it => "Name {it}") }
}

pub table Area | wording: Str {
  river        | "Tóʼwę|River"
  elders       | "Sáʼni|Elders"
  hills        | "Dzíła|Hills"
  lake         | "Síʼkwa|Lake"
  away         | "Nęʼzahi|Away"
}

// A `page` is given as JSON.
pub fn district(area: Area, ballots: Int, contests: [Text], page: Str? = none) -> Text {
  json_object([
    ("id", json.quote(area.name)),
    ("name", typed(area.wording)),
    ("ballots", "{ballots}"),
    ("contests", json.encode(contests)),
    ("page", page.map(it => Text(it))),
  ])
}

// Types a small election. Its font has only the characters of that file, each half an em wide.
pub fn files(
  contests: [Contest],
  districts: [Text],
  pace: Str = "equal_batches",
  direction: Str = "first_to_last",
  continued: Str = "Wémbi|Go on",
  write_in: Str? = none,
  page: Str? = none,
) -> Files {
  election = json_object([
    ("title", typed("Łéyoni|Ballot")),
    ("instructions", typed("Kʼéwa|Fill the oval")),
    ("continued", typed(continued)),
    ("write_in", write_in.map(it => typed(it))),
    ("page", page.map(it => Text(it))),
    ("rotation", json_object([("pace", json.quote(pace)), ("direction", json.quote(direction))])),
    ("contests", json_list(contests.map(contest => contest.typed()))),
    ("districts", json_list(districts)),
  ])
  widths = Map.of(election.char_list(), c => ("{c}", 500))
  font = Widths { family: "Any", units_per_em: 1_000, regular: widths, bold: widths }
  Files { election: election.into_bytes(), font: json.encode(font).into_bytes() }
}

fn Contest.typed(self) -> Text {
  json_object([
    ("id", json.quote(@id)),
    ("title", typed(@title)),
    ("instruction", typed("Łáʼo|Vote")),
    ("vote_for", @vote_for.map(limit => "{limit}")),
    ("write_ins", if @write_ins { "true" } else { none }),
    ("candidates", json_list(@candidates.map(name => typed(name)))),
    ("answers", json_list(@answers.map(answer => typed(answer)))),
  ])
}

fn typed(words: Str) -> Text {
  (nation, some(english)) = words.cut('|') else return json.quote(words)
  json_object([("nation", json.quote(nation)), ("english", json.quote(english))])
}

// A field that's none is left out.
fn json_object(fields: [(Str, Text?)]) -> Text {
  given = fields.filter_map(((name, value)) => "\"{name}\": {try value}")
  "\{{given.join(", ")}}"
}

fn json_list(items: [Text]) -> Text? {
  if items.is_empty() { none } else { "[{items.join(", ")}]" }
}
