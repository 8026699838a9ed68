// The list that two people read aloud against the approved wording and the printed ballots.
import unicode
import ./election { Contest, Election }
import ./flow { Placed }
import ./font
import ./layout
import ./rotation
import ./typeset { Typeset, Typesets }
import ./versions { Plan, Version }
import ./wording { Name, Wording }

// Something to tick off, with its text in each language.
data Entry { description: Text, parts: List<Text> }

pub fn text(election: Election, sets: Typesets, plan: Plan, run_mark: Str) -> Text {
  entries = all_wording(election)
  var out = "PROOFREADING LIST\nrun mark: {run_mark}\n\n1. WORDING\n"
  for entry in entries {
    out.add("\n[ ] {entry.description}\n")
    for part in entry.parts { out.add("      {part.replace("\n", "\n      ")}\n") }
  }

  out.add("\n2. WORDS WITH ACCENTS OR SPECIAL CHARACTERS\n\n{spellings(entries)}")
  out.add("\n3. CONTESTS IN EACH DISTRICT\n{eligibility(election)}")
  out.add("\n4. BALLOTS THAT LIST EACH CANDIDATE FIRST\n{first_places(election, plan)}")
  out.add(
    "\n5. VERSIONS\nEach oval's row is counted by the marks in the side margins, from the top.\n"
  )
  for version in plan.versions {
    out.add(version_text(election, sets[version.grid], plan, version))
  }

  out
}

fn entry_for(description: Str, wording: Wording) -> Entry {
  Entry { description, parts: [wording.nation, wording.english] }
}

fn all_wording(election: Election) -> List<Entry> {
  var entries: List<Entry> = [
    entry_for("title", election.title),
    entry_for("instructions", election.instructions),
    entry_for("continued", election.continued),
  ]
  if election.write_in is some(write_in) { entries.push(entry_for("write_in", write_in)) }
  for district in election.districts {
    entries.push(entry_for("district {district.id}", district.name))
  }

  for contest in election.contests {
    entries.push(entry_for("{contest.id}: title", contest.title))
    entries.push(entry_for("{contest.id}: instruction", contest.instruction))
    if contest.vote_for is some(limit) {
      ending = if contest.write_ins { ", with write-ins" } else { "" }
      entries.push(Entry { description: "{contest.id}: vote for {limit}{ending}", parts: [] })
    }

    if contest.question is some(question) {
      entries.push(entry_for("{contest.id}: question", question))
    }

    for at, name in contest.choices() {
      entries.push(Entry {
        description: "{contest.id}: tally number {at + 1}",
        parts: name.parts(),
      })
    }
  }

  entries
}

// A plain apostrophe is the one ASCII character here, since it's easily typed for a glottal stop.
fn needs_number(c: Char) -> Bool { c == '\'' or Int(c) >= 128 }

// Sorting without the accents puts two spellings of one word next to each other.
fn spellings(entries: [Entry]) -> Text {
  var words = Set<Text>()
  for part in entries.flat_map(entry => entry.parts) {
    for word in part.words() {
      if word.chars.any(c => needs_number(c)) { words.add(word.trim_chars(punctuation)) }
    }
  }

  var out = ""
  for word in words.into_list().sorted_by(word => plain_letters(word)) {
    spelled = word.char_list().map(c => if needs_number(c) { wording.code_point(c) } else { "{c}" })
    out.add("[ ] {unicode.pad_end(word, 16)} {spelled.join(" ")}\n")
  }

  out
}

const punctuation = ascii_set(".,;!?()\"")

fn plain_letters(word: Str) -> List<u8> {
  unicode.nfd(word).lower_ascii().bytes.filter(byte => byte.is_letter())
}

fn one_line(name: Name) -> Text { name.parts().join(" / ").replace("\n", " ") }

fn heading(contest: Contest) -> Text { "{contest.id}: {one_line(:both(contest.title))}" }

fn eligibility(election: Election) -> Text {
  var out = ""
  for district in election.districts {
    out.add("\n[ ] {district.id}: {one_line(:both(district.name))}\n")
    if district.own_grid is not none {
      grid = election.grid_of(district)
      columns = grid.columns.with_noun("column", "columns")
      out.add("      page: {grid.paper.name}, {columns}, {grid.type_size} points\n")
    }

    for at in election.contests_of(district) { out.add("      {heading(election.contests[at])}\n") }
  }

  out
}

fn first_places(election: Election, plan: Plan) -> Text {
  var out = ""
  for at, contest in election.contests {
    if contest.candidates.is_empty() { continue }
    counts = plan.first_places(election, at)
    verdict = if rotation.are_equal_shares(counts) { "equal" } else { "NOT EQUAL" }
    out.add("\n[ ] {heading(contest)} ({verdict})\n")
    for choice, name in contest.candidates {
      out.add("{counts[choice].with_commas().pad_start(12)}  {one_line(name)}\n")
    }
  }

  out
}

fn version_text(election: Election, set: Typeset, plan: Plan, version: Version) -> Text {
  var districts = List<Text>()
  for at, district in election.districts {
    if plan.stacks[at].has(version) { districts.push(district.id) }
  }

  var out = "\n[ ] version {plan.number(version)}: {districts.join(", ")}\n"
  for placed in layout.lay_out(set, version).placed {
    if placed.panel.contest is some(at) { out.add(ovals_text(election, at, set, placed)) }
  }

  out
}

fn ovals_text(election: Election, position: Int, set: Typeset, placed: Placed) -> Text {
  contest = election.contests[position]
  names = contest.choices()
  var out = "      {contest.id}, page {placed.at.page + 1}, column {placed.at.column + 1}\n"
  for at, section in placed.panel.sections {
    tally = match section.role {
      :heading | :passage => continue
      :choice(choice) => "{choice + 1}  {one_line(names[choice])}"
      :write_in => "W  {one_line(:both(election.write_in else panic("the line was set from it")))}"
    }

    row = placed.text_row(at) - set.body.first_row + 1
    out.add("        row {"{row}".pad_start(2)}  tally {tally}\n")
  }

  out
}
