// The election as the clerk describes it, and the checks that it has to pass.
import json { Json }
import ./grid { Columns, Grid, Paper, TypeSize }
import ./json_errors
import ./mistake { Mistake }
import ./rotation
import ./wording { Name, Wording }

// A district's id names a folder, so it has to mean the same on every kind of disk.
pub type Id = Text
  where not it.is_empty() and it.bytes.all(b => b is 'a'..='z' | '0'..='9' | '-'),
    "must be made of a to z, digits and hyphens"

// No folder's name can be longer.
pub type DistrictId = Id where it.size <= 255, "a district's id has at most 255 characters"

// How many ovals a voter may fill.
pub type Limit = Int where 1 <= it <= 99

pub data Contest {
  id: Id,
  title: Wording,
  instruction: Wording,
  question: Wording? = none,
  vote_for: Limit? = none,
  write_ins: Bool = false,
  candidates: List<Name> = [],
  answers: List<Wording> = [],
}
  where write_ins or candidates.is_empty() != answers.is_empty(),
    "needs candidates or answers, but not both"

// More than this is a slip of the keyboard.
pub type Ballots = Int where 1 <= it <= 1_000_000

// The settings that a district gives in place of the election's. The clerk's file calls a grid's
// settings a `page`, but in the code `page` is always a page's number.
pub data OwnGrid { paper: Paper? = none, columns: Columns? = none, type_size: TypeSize? = none }

pub data District {
  id: DistrictId,
  name: Wording,
  contests: List<Id>,
  ballots: Ballots,
  own_grid: OwnGrid? = none,
}

pub District is Json { own_grid as "page" }

pub data Election {
  title: Wording,
  instructions: Wording,
  continued: Wording,         // This is at the foot of every page but the last.
  write_in: Wording? = none,  // This is beside the oval of every write-in line.
  grid: Grid = Grid {},
  rotation: rotation.Rule,
  contests: List<Contest>,
  districts: List<District>,
}

pub Election is Json { grid as "page" }

// Returns what has a tally number, in the clerk's order.
pub fn Contest.choices(self) -> List<Name> {
  @candidates + @answers.map(answer => Name.both(answer))
}

pub fn Contest.write_in_lines(self) -> Size {
  if @write_ins and @vote_for is some(limit) { limit } else { 0 }
}

// Returns the grid that the district's ballots are set on.
pub fn Election.grid_of(self, district: District) -> Grid {
  // One district's large print is never another's.
  claim if district.own_grid is none { result == @grid }

  Grid {
    paper: district.own_grid?.paper else @grid.paper,
    columns: district.own_grid?.columns else @grid.columns,
    type_size: district.own_grid?.type_size else @grid.type_size,
  }
}

// Returns the positions in `contests` of those that the district votes on, in order.
pub fn Election.contests_of(self, district: District) -> List<Int> {
  claim every at in result { 0 <= at < @contests.size }
  claim every at, contest in @contests { result.has(at) == district.contests.has(contest.id) }
  claim every i in 1..result.size { result[i - 1] < result[i] }

  var found = List<Int>()
  for at, contest in @contests {
    if district.contests.has(contest.id) { found.push(at) }
  }

  found
}

spec fn read_the_same(one: Wording, other: Wording) -> Bool {
  wording.as_read(one.nation) == wording.as_read(other.nation)
    and wording.as_read(one.english) == wording.as_read(other.english)
}

spec fn have_different_names(districts: [District]) -> Bool {
  every later, district in districts {
    every earlier in 0..later { not read_the_same(districts[earlier].name, district.name) }
  }
}

spec fn read_differently(texts: [Text]) -> Bool {
  every later, text in texts {
    every earlier in 0..later { wording.as_read(texts[earlier]) != wording.as_read(text) }
  }
}

spec fn has_different_choices(contest: Contest) -> Bool {
  read_differently(contest.candidates.map(name => name.in_full()))
    and read_differently(contest.answers.map(answer => Text(answer.nation)))
    and read_differently(contest.answers.map(answer => Text(answer.english)))
}

pub fn parse(source: [u8]) -> Election {
  // With `wording.spacing_is_ignored`, no contest lists two names that differ only in spacing.
  claim if succeeds {
    every contest in result.contests { has_different_choices(contest) }
  }

  // No two districts' ballots carry the same name.
  claim if succeeds { have_different_names(result.districts) }

  election = json.decode_strict<Election>(source) catch e {
    fail Mistake { message: json_errors.explain(e, source, wording.point_to_refused) }
  }

  if election.districts.is_empty() { fail Mistake { message: "there are no districts" } }
  refuse_repeated_texts("contests", election.contests.map(contest => Text(contest.id)))
  refuse_repeated_texts("districts", election.districts.map(district => Text(district.id)))
  for district in election.districts { check_district(election, district) }
  for contest in election.contests { check_contest(election, contest) }
  if election.write_in is not none and not election.contests.any(contest => contest.write_ins) {
    fail Mistake { message: "write_in: no contest has write_ins" }
  }

  refuse_repeated_district_names(election.districts)
  election
}

fn check_district(election: Election, district: District) {
  place = "district {district.id}"
  if district.contests.is_empty() { fail Mistake { message: "{place}: it has no contests" } }
  refuse_repeated_texts(place, district.contests.map(id => Text(id)))
  for id in district.contests {
    if not election.contests.any(contest => contest.id == id) {
      fail Mistake { message: "{place}: there's no contest {id}" }
    }
  }
}

fn check_contest(election: Election, contest: Contest) {
  claim if succeeds { has_different_choices(contest) }

  place = "contest {contest.id}"

  // A write-in line is a choice too, so no candidate may read as its wording.
  var names = copy contest.candidates
  if contest.write_ins { names.push(:both(write_in_for(place, contest, election))) }
  refuse_repeated_candidates(place, names)
  refuse_repeated_answers(place, contest.answers)
  if not election.districts.any(district => district.contests.has(contest.id)) {
    fail Mistake { message: "{place}: no district votes on it" }
  }
}

// Returns the wording of a contest's write-in lines, or fails if it can't have them.
fn write_in_for(place: Str, contest: Contest, election: Election) -> Wording {
  if not contest.answers.is_empty() {
    fail Mistake { message: "{place}: it can't have both write_ins and answers" }
  }

  if contest.vote_for is none {
    fail Mistake { message: "{place}: write_ins needs vote_for" }
  }

  election.write_in
    else fail Mistake { message: "{place}: write_ins needs the election's write_in wording" }
}

// Candidates are repeats if their names read the same from top to bottom, or in both languages.
fn refuse_repeated_candidates(place: Str, names: [Name]) {
  claim if succeeds { read_differently(names.map(name => name.in_full())) }

  refuse_repeated_texts(place, names.map(name => name.in_full()))
  var seen = Set<(Text, Text)>()
  for name in names {
    if not seen.add(name.readings()) { fail listed_twice(place, name.parts()[0]) }
  }
}

// Answers are repeats if they read the same in either language, since a voter may read only one.
fn refuse_repeated_answers(place: Str, answers: [Wording]) {
  refuse_repeated_texts(place, answers.map(answer => Text(answer.nation)))
  refuse_repeated_texts(place, answers.map(answer => Text(answer.english)))
}

// Districts' names are repeats if they read the same in both languages.
fn refuse_repeated_district_names(districts: [District]) {
  claim if succeeds { have_different_names(districts) }

  var seen = Map<(Text, Text), Id>()
  for at, district in districts {
    invariant have_different_names(districts[..at])
    invariant every earlier in districts[..at] {
      seen.has((wording.as_read(earlier.name.nation), wording.as_read(earlier.name.english)))
    }

    if seen.put(Name.both(district.name).readings(), district.id) is some(earlier) {
      fail Mistake { message: "districts {earlier} and {district.id} have the same name" }
    }
  }
}

// Refuses the first text that reads as an earlier one does. Ids are checked by this alone.
fn refuse_repeated_texts(place: Str, texts: [Text]) {
  claim if succeeds { read_differently(texts) }

  var seen = Set<Text>()
  for at, text in texts {
    invariant every earlier in texts[..at] { seen.has(wording.as_read(earlier)) }

    if not seen.add(wording.as_read(text)) { fail listed_twice(place, text) }
  }
}

fn listed_twice(place: Str, text: Str) -> Mistake {
  Mistake { message: "{place}: \"{text}\" is listed twice" }
}
