// These tests run the real main on a simulated machine.
import json
import server/scenarios {
  CommandResult, check_all_or_nothing, check_concurrent, main_host, read_file, run_command,
  write_file,
}
import ./samples { example_json, font_json }

fn with_tool(scene: fn()) {
  files: List<(Str, [u8])> = [("election.json", example_json), ("font.json", font_json)]
  scenarios.run(main, autostart: false, files: files, scene)
}

fn run_edited(from: Str, to: Str, options: Str = "") -> CommandResult {
  write_file("edited.json", example_json.replace(from, to))
  run_command("edited.json font.json {options}")
}

test "it prints the print order" with scenarios {
  with_tool(() => {
    result = run_command("election.json font.json")
    expect result.stdout.contains("14 versions, 1,180 ballots\n")
    expect result.exit_code == 0 and result.stderr == ""
  })
}

test "a rotation that isn't whole gets a warning" with scenarios {
  with_tool(() => {
    result = run_edited(`"ballots": 400`, `"ballots": 402`)
    expect result.exit_code == 0
    expect result.stderr
      == "ballots: warning: contest chair: the candidates aren't first on "
        + "equally many ballots (296, 295, 296, 295)\n"
        + "ballots: warning: district away: 404 ballots would make every rotation whole\n"

    // Only one district has this contest, so the rule never moves its names.
    expect run_edited("equal_batches", "each_district").stderr
      .contains("council-hills: the candidates aren't first on equally many ballots (180, 0)")
  })
}

test "a mistake in a file exits with 1, and a missing file with 2" with scenarios {
  with_tool(() => {
    expect run_edited(`"id": "hills"`, `"id": "river"`) == CommandResult {
      exit_code: 1,
      stderr: "ballots: edited.json: districts: \"river\" is listed twice\n",
    }

    expect run_command("x font.json")
      == CommandResult { exit_code: 2, stderr: "ballots: \"x\": no such file or folder\n" }
  })
}

test "two districts can't print the same name" with scenarios {
  with_tool(() => {
    hills = `"Dzį́łahe Kéyahi", "english": "Hills District"`
    river = each(
      `"Tóʼwę Kéyahi", "english": "River District"`,
      `"To\u0301ʼwę Kéyahi", "english": "River  District"`,
    )
    expect run_edited(hills, river, "-o out") == CommandResult {
      exit_code: 1,
      stderr: "ballots: edited.json: districts river and hills have the same name\n",
    }

    expect read_file("out/print-order.txt") is none
  })
}

test "a name that's shared in one language gets a warning" with scenarios {
  with_tool(() => {
    districts = run_edited("Hills District", "River District")
    expect districts.exit_code == 0
    expect districts.stderr
      == "ballots: warning: districts river and hills have the same name in one language\n"

    candidates = run_edited("Ruth Alder", "Daniel Crossing")
    expect candidates.exit_code == 0
    expect candidates.stderr
      == "ballots: warning: contest chair: tally numbers 1 and 2 "
        + "have the same name in one language\n"
  })
}

test "warnings come in order, and change neither the files nor the exit code" with scenarios {
  with_tool(() => {
    source = example_json
      .replace("Hills District", "Lake District")
      .replace("Ruth Alder", "Daniel Crossing")
      .replace(`"id": "secretary",`, `"id": "secretary", "vote_for": 3,`)
      .replace(`"ballots": 360`, `"ballots": 250`)
      .replace(`"ballots": 400`, `"ballots": 1002`)
    write_file("warned.json", source)
    result = run_command("warned.json font.json -o out")
    expect result.exit_code == 0
    expect result.stderr
      == """
        districts lake and hills have the same name in one language
        contest chair: tally numbers 1 and 2 have the same name in one language
        contest secretary: vote_for is 3, but it has only 2 to choose from
        contest chair: the candidates aren't first on equally many ballots (419, 417, 419, 417)
        contest council-river: the candidates aren't first on equally many ballots (164, 163, 163)
        district river: 252 ballots would make every rotation whole
        district away: 1,004 ballots would make every rotation whole
        """.lines()
        .map(line => "ballots: warning: {line}\n")
        .join("")

    expect_saved(election.parse(source))
  })
}

test "nothing is saved if any wording can't be set" with scenarios {
  with_tool(() => {
    expect run_edited("Irene Stone", "Ir\u{e8}ne Stone", "-o out") == CommandResult {
      exit_code: 1,
      stderr: "ballots: contest council-hills: the bold font has no width for U+00E8 (\u{e8})\n",
    }

    expect read_file("out/print-order.txt") is none
  })
}

fn expect_saved(sample: Election) {
  widths = samples.example_font()
  sets = typeset.typeset(sample, widths)
  var count = 0
  outputs.each_file(sample, widths, sets, versions.plan(sample), (name, contents) => {
    expect read_file("out/{name}") == contents
    count += 1
  })

  expect main_host().edit_disk(disk => disk.files.count((name, _) => name.contains("out/")))
    == count
}

test "the folder gets each file byte for byte, and no other" with scenarios {
  with_tool(() => {
    expect run_command("election.json font.json -o out").exit_code == 0
    expect_saved(samples.example())
  })
}

test "an empty folder may be filled" with scenarios {
  with_tool(() => {
    main_host().edit_disk(disk => { disk.folders["out"] = true })
    result = run_command("election.json font.json -o out")
    expect result.exit_code == 0 and read_file("out/print-order.txt") == result.stdout
  })
}

test "a second run can't mix its files with the first's" with scenarios {
  with_tool(() => {
    first = run_command("election.json font.json -o out")
    expect first.exit_code == 0 and read_file("out/ballots/away/version-014-page-1.svg") is not none
    expect run_edited("equal_batches", "each_ballot", "-o out") == CommandResult {
      exit_code: 2,
      stderr: "ballots: \"out\": it already exists: name a new or empty folder\n",
    }

    expect read_file("out/print-order.txt") == first.stdout
    expect read_file("out/proofreading.txt") is some(list) and list.contains("version 14: away")
  })
}

const smallest = """
  \{
    "title": @, "instructions": @, "continued": @,
    "rotation": \{"pace": "each_ballot", "direction": "first_to_last"},
    "contests": [\{"id": "c", "title": @, "instruction": @, "candidates": ["A", "B"]}],
    "districts": [\{"id": "d", "name": @, "ballots": 2, "contests": ["c"]}]
  }
  """.replace("@", `{"nation": "a", "english": "b"}`)

test "whatever fails, the folder is whole or isn't there" with scenarios {
  with_tool(() => {
    write_file("small.json", smallest)
    check_all_or_nothing("small.json font.json -o out")
  })
}

test "whichever change the disk fails, ballots aren't saved without their warnings" with scenarios {
  with_tool(() => {
    write_file("small.json", smallest.replace(`"ballots": 2`, `"ballots": 1`))
    failing = each(0..=40)
    main_host().edit_disk(disk => { disk.failing_changes = [failing] })
    result = run_command("small.json font.json -o out")
    if read_file("out/print-order.txt") is not none {
      expect result.stderr.contains("warning: district d: 2 ballots")
    }

    // The run has made all its changes by then, so each of them has been tried.
    if failing == 40 { expect result.exit_code == 0 }
  })
}

test "of two runs that save to one folder at once, only one's files are there" with scenarios {
  with_tool(() => {
    write_file("small.json", smallest)
    write_file("other.json", smallest.replace(`"A", "B"`, `"C", "D"`).replace(`"d"`, `"e"`))
    check_concurrent("small.json font.json -o out", "other.json font.json -o out")
  })
}

// The cases below are those of the ticket for write-ins. In their JSON, `<Ha|Yes>` is short for a
// wording. Their font has only the characters of the clerk's file.
fn run_case(
  contests: [Text],
  districts: [Text],
  pace: Str = "equal_batches",
  more: Str = write_in,
  common: Str = plain_wording,
) -> CommandResult {
  source = """
    \{{common},
    {more} "rotation": \{"pace": "{pace}", "direction": "first_to_last"},
    "contests": [{contests.join(", ")}], "districts": [{districts.join(", ")}]}
    """
    .replace("<", `{"nation": "`)
    .replace("|", `", "english": "`)
    .replace(">", `"}`)
  widths = Map.of(source.char_list(), c => ("{c}", 500))
  write_file("case.json", source)
  write_file("widths.json", json.encode(samples.Widths {
    family: "Any",
    units_per_em: 1_000,
    regular: widths,
    bold: widths,
  }))

  run_command("case.json widths.json --out out")
}

const plain_wording =
  `"title": <Leyoni|Ballot>, "instructions": <Wembi|Fill the oval>, "continued": <Nasi|Turn over>`

const write_in = `"write_in": <Yízhi|Write-in>,`

fn chair(fields: Str) -> Text {
  `{"id": "chair", "title": <Weko|Chair>, "instruction": <Lao|Vote for one>, ` + "{fields}}"
}

fn council(votes: Str, fields: Str) -> Text {
  `{"id": "council", "title": <Hocani|Council>, "instruction": `
    + "<Naki|Vote for up to {votes}>, {fields}}"
}

fn water(fields: Str) -> Text {
  `{"id": "water", "title": <To|Water Code>, "instruction": <Ha dowe|Vote yes or no>, `
    + `"answers": [<Ha|Yes>, <Dowe|No>], `
    + "{fields}}"
}

fn river(ballots: Int, contests: [Text]) -> Text {
  `{"id": "river", "name": <Towe|River>, ` + votes_on(ballots, contests)
}

fn hills(ballots: Int, contests: [Text]) -> Text {
  `{"id": "hills", "name": <Dzilahe|Hills>, ` + votes_on(ballots, contests)
}

fn votes_on(ballots: Int, contests: [Text]) -> Text {
  "\"ballots\": {ballots}, \"contests\": {json.encode(contests)}}"
}

fn in_batches(totals: Str, districts: Str) -> Text {
  """
    PRINT ORDER
    {totals}
    Rotation: the first name moves to the bottom with each of a district's equal batches.
    Mix each district's batches evenly, or a low turnout will favor the top one.

    {districts}
    """
}

fn few_copies(district: Str, version: Int) -> Text {
  "ballots: warning: district {district}: version {version} has fewer than 5 copies, "
    + "so its number could identify a voter\n"
}

test "write-in lines make no more versions" with scenarios {
  with_tool(() => {
    contests = [
      chair(`"vote_for": 1, "write_ins": true, "candidates": ["Ruth", "Lena"]`),
      council(
        "two",
        `"vote_for": 2, "write_ins": true, "candidates": ["Sam", <Wáli|Grace>, "Irene"]`,
      ),
      water(`"vote_for": 1`),
    ]
    districts = [river(6, ["chair", "council", "water"]), hills(4, ["water", "chair"])]
    stdout = in_batches(
      "6 versions, 10 ballots",
      """
        river: chair, council, water
          version 1: 2 copies
          version 2: 1 copy
          version 3: 1 copy
          version 4: 2 copies

        hills: water, chair
          version 5: 2 copies
          version 6: 2 copies

        """,
    )
    expect run_case(contests, districts)
      == CommandResult { stdout, stderr: few_copies("river", 1) + few_copies("hills", 5) }
  })
}

test "a contest for which nobody filed has only write-in lines, and no rotation" with scenarios {
  with_tool(() => {
    contests = [
      chair(`"candidates": ["Ruth", "Lena"]`),
      council("two", `"vote_for": 2, "write_ins": true`),
    ]
    districts = [river(3, ["chair", "council"]), hills(5, ["council"])]
    expect run_case(contests, districts, "each_ballot") == CommandResult {
      stdout: """
        PRINT ORDER
        3 versions, 8 ballots
        Rotation: the first name moves to the bottom with each ballot.
        Stack each district's ballots in the order below, one of each at a time.

        river: chair, council
          version 1: 2 copies
          version 2: 1 copy

        hills: council
          version 3: 5 copies

        """,
      stderr: """
        ballots: warning: contest chair: the candidates aren't first on equally many ballots (2, 1)
        ballots: warning: district river: 4 ballots would make every rotation whole
        {few_copies("river", 1)}
        """,
    }
  })
}

test "a limit above the number of ovals gets a warning" with scenarios {
  with_tool(() => {
    contest = council("three", `"vote_for": 3, "candidates": ["Ruth", "Lena"]`)
    expect run_case([contest], [river(4, ["council"])], more: "") == CommandResult {
      stdout: in_batches(
        "2 versions, 4 ballots",
        "river: council\n  version 1: 2 copies\n  version 2: 2 copies\n",
      ),
      stderr: "ballots: warning: contest council: vote_for is 3, but it has only 2 to choose from\n"
        + few_copies("river", 1),
    }
  })
}

test "write-in lines count toward a contest's height" with scenarios {
  with_tool(() => {
    start = `"vote_for": 3, "write_ins": true, `
      + `"candidates": ["Ruth", "Lena", "Sam", "Irene", "Walter", "Marie", "Joseph", `
    nine = council("three", start + `"Grace", "Daniel"]`)
    expect run_case([nine], [river(9, ["council"])]) == CommandResult {
      exit_code: 1,
      stderr: "ballots: contest council: it needs 39 rows and a column has 38: "
        + "use longer paper, fewer columns or smaller type\n",
    }

    eight = council("three", start + `<Wáli|Grace>]`)
    copies = List.filled_by(8, done => "  version {done + 1}: 1 copy\n").join("")
    expect run_case([eight], [river(8, ["council"])]) == CommandResult {
      stdout: in_batches("8 versions, 8 ballots", "river: council\n{copies}"),
      stderr: few_copies("river", 1),
    }
  })
}

fn refusal(message: Str) -> CommandResult {
  CommandResult { exit_code: 1, stderr: "ballots: case.json: {message}\n" }
}

test "write-ins with answers or with no wording, and a repeated name, exit with 1" with scenarios {
  with_tool(() => {
    expect run_case([water(`"vote_for": 1, "write_ins": true`)], [river(2, ["water"])])
      == refusal("contest water: it can't have both write_ins and answers")
    unworded = chair(`"vote_for": 1, "write_ins": true, "candidates": ["Ruth", "Lena"]`)
    expect run_case([unworded], [river(2, ["chair"])], more: "")
      == refusal("contest chair: write_ins needs the election's write_in wording")
    expect run_case([chair(`"candidates": ["Ruth", <Ruth|Ruth>]`)], [river(2, ["chair"])], more: "")
      == refusal(`contest chair: "Ruth" is listed twice`)
  })
}

// The cases below are those of the ticket for a district's own page.
fn run_paged(
  contests: [Text],
  districts: [Text],
  pace: Str = "equal_batches",
  more: Str = "",
  continued: Str = "Wémbi",
) -> CommandResult {
  common = `"title": <Łéyoni|Ballot>, "instructions": <Kʼéwa|Fill the oval>, `
    + "\"continued\": <{continued}|Go on>"
  run_case(contests, districts, pace, more, common)
}

fn race(id: Str, title: Str, names: [Text]) -> Text {
  """
    \{"id": "{id}", "title": <{title}>, "instruction": <Łáʼo|Vote for one>,
    "candidates": {json.encode(names)}}
    """
}

fn chair_of_three() -> Text {
  race("chair", "Nátʼa|Chair", ["Ruth Alder", "Lena Birch", "Sam Ford"])
}

fn clerk_of_two() -> Text { race("clerk", "Béšo|Clerk", ["Marie Fontaine", "Joe Peña"]) }

fn council_of(candidates: Size) -> Text {
  letters = "ABCDEFGHIJKLMNOPQRST"[..candidates].char_list()
  race("council", "Hóčʼa|Council", letters.map(letter => "Name {letter}"))
}

const yes_or_no = """
  \{"id": "water", "title": <Tóʼ|Water>, "instruction": <Łáʼo|Yes or no>,
  "answers": [<Hąʼ|Yes>, <Dóʼwe|No>]}
  """

table Area | wording: Str {
  river    | "Tóʼwę|River"
  elders   | "Sáʼni|Elders"
  hills    | "Dzíła|Hills"
  lake     | "Síʼkwa|Lake"
  away     | "Nęʼzahi|Away"
}

fn district(area: Area, ballots: Int, contests: [Text], page: Str? = none) -> Text {
  own = page.map(settings => "\"page\": {settings}, ") else ""
  "\{\"id\": \"{area.name}\", \"name\": <{area.wording}>, {own}" + votes_on(ballots, contests)
}

fn version_lines(first: Int, last: Int, copies: Str) -> Text {
  List.filled_by(last - first + 1, done => "  version {first + done}: {copies}\n").join("")
}

test "one district gets large print, and the other keeps the election's" with scenarios {
  with_tool(() => {
    districts = [
      district(:river, 60, ["chair", "clerk", "water"]),
      district(:elders, 30, ["chair", "water"], `{"columns": 1, "type_size": 18}`),
    ]
    stdout = in_batches(
      "7 versions, 90 ballots",
      """
        river: chair, clerk, water
          version 1: 20 copies
          version 2: 10 copies
          version 3: 10 copies
          version 4: 20 copies

        elders: chair, water
        {version_lines(5, 7, "10 copies")}
        """,
    )
    expect run_paged([chair_of_three(), clerk_of_two(), yes_or_no], districts)
      == CommandResult { stdout }
    expect read_file("out/ballots/river/version-001-page-1.svg") is some(usual)
      and usual.contains(`font-size="1100"`)
    expect read_file("out/ballots/elders/version-005-page-1.svg") is some(large)
      and large.contains(`font-size="1800"`)
  })
}

test "a district with its own page still takes its turn in a rotation by district" with scenarios {
  with_tool(() => {
    districts = [
      district(:river, 10, ["chair", "water"]),
      district(:elders, 20, ["chair"], `{"paper": "legal", "columns": 1, "type_size": 24}`),
      district(:hills, 30, ["chair", "council"]),
    ]
    contests = [chair_of_three(), yes_or_no, council_of(1)]
    expect run_paged(contests, districts, "each_district") == CommandResult {
      stdout: """
        PRINT ORDER
        3 versions, 60 ballots
        Rotation: the first name moves to the bottom with each district that votes on the contest.
        Each district has one version.

        river: chair, water
          version 1: 10 copies

        elders: chair
          version 2: 20 copies

        hills: chair, council
          version 3: 30 copies

        """,
      stderr: "ballots: warning: contest chair: the candidates aren't first on "
        + "equally many ballots (10, 20, 30)\n",
    }
  })
}

test "a contest is too tall for a district's page only if it's printed there" with scenarios {
  with_tool(() => {
    (contests, page) = ([chair_of_three(), council_of(10)], `{"columns": 1, "type_size": 24}`)
    together = [
      district(:river, 30, ["chair", "council"]),
      district(:elders, 10, ["council"], page),
    ]
    expect run_paged(contests, together) == CommandResult {
      exit_code: 1,
      stderr: "ballots: district elders: contest council: it needs 26 rows and a column has 13: "
        + "use longer paper, fewer columns or smaller type\n",
    }

    expect read_file("out/print-order.txt") is none
    apart = [district(:river, 10, ["council"]), district(:elders, 6, ["chair"], page)]
    stdout = in_batches(
      "13 versions, 16 ballots",
      "river: council\n{version_lines(1, 10, "1 copy")}\n"
        + "elders: chair\n{version_lines(11, 13, "2 copies")}",
    )
    expect run_paged(contests, apart)
      == CommandResult { stdout, stderr: few_copies("river", 1) + few_copies("elders", 11) }
  })
}

test "a contest that's only on longer paper may be too tall for the election's" with scenarios {
  with_tool(() => {
    districts = [
      district(:river, 6, ["chair"]),
      district(:hills, 20, ["council"], `{"paper": "legal"}`),
    ]
    expect run_paged([chair_of_three(), council_of(20)], districts, "each_ballot")
      == CommandResult {
        stdout: """
          PRINT ORDER
          23 versions, 26 ballots
          Rotation: the first name moves to the bottom with each ballot.
          Stack each district's ballots in the order below, one of each at a time.

          river: chair
          {version_lines(1, 3, "2 copies")}
          hills: council
          {version_lines(4, 23, "1 copy")}
          """,
        stderr: few_copies("river", 1) + few_copies("hills", 4),
      }
  })
}

test "a district that gives only a type size keeps the election's columns" with scenarios {
  with_tool(() => {
    districts = [
      district(:river, 6, ["chair", "clerk"]),
      district(:elders, 4, ["clerk"], `{"type_size": 18}`),
    ]
    more = `"page": {"columns": 4, "type_size": 8},`
    expect run_paged([chair_of_three(), clerk_of_two()], districts, more: more) == CommandResult {
      exit_code: 1,
      stderr: `ballots: district elders: contest clerk: "Marie" is too wide for its column: `
        + "use fewer columns or smaller type\n",
    }
  })
}

test "a district that gives only a type size keeps the election's paper" with scenarios {
  with_tool(() => {
    districts = [
      district(:river, 6, ["chair"]),
      district(:elders, 12, ["council"], `{"type_size": 18}`),
    ]
    more = `"page": {"paper": "tabloid"},`
    stdout = in_batches(
      "15 versions, 18 ballots",
      "river: chair\n{version_lines(1, 3, "2 copies")}\n"
        + "elders: council\n{version_lines(4, 15, "1 copy")}",
    )
    expect run_paged([chair_of_three(), council_of(12)], districts, more: more)
      == CommandResult { stdout, stderr: few_copies("river", 1) + few_copies("elders", 4) }
  })
}

test "a district's type size above 24 exits with 1" with scenarios {
  with_tool(() => {
    expect run_paged([chair_of_three()], [district(:elders, 6, ["chair"], `{"type_size": 25}`)])
      == refusal(`"districts[0].page.type_size": must be 6 to 24`)
  })
}

// The cases below are those of the ticket for split votes and stale sheets.
fn river_and_elders() -> List<Text> {
  [
    district(:river, 60, ["chair", "clerk", "water"]),
    district(:elders, 30, ["chair", "water"], `{"columns": 1, "type_size": 18}`),
  ]
}

test "a name that's listed again with a space missing is refused" with scenarios {
  with_tool(() => {
    twice = race("chair", "Nátʼa|Chair", ["J.R. Peña", "Lena Birch", "J. R. Peña"])
    expect run_paged([twice, clerk_of_two(), yes_or_no], river_and_elders())
      == refusal(`contest chair: "J. R. Peña" is listed twice`)
  })
}

test "a district's name that's another's with a space missing gets a warning" with scenarios {
  with_tool(() => {
    districts = river_and_elders()
      .map(each => each.replace("River", "Lake District").replace("Elders", "LakeDistrict"))
    result = run_paged([chair_of_three(), clerk_of_two(), yes_or_no], districts)
    expect result.exit_code == 0 and result.stdout.contains("7 versions, 90 ballots\n")
    expect result.stderr
      == "ballots: warning: districts river and elders have the same name in one language\n"
  })
}

test "a version with 4 copies gets a warning, whatever other districts print" with scenarios {
  with_tool(() => {
    ids: List<Text> = ["chair", "clerk", "water"]
    districts = [district(:river, 60, ids), district(:lake, 29, ids)]
    result = run_paged([chair_of_three(), clerk_of_two(), yes_or_no], districts, "each_ballot")
    expect result.exit_code == 0
    expect result.stdout.ends_with(version_lines(1, 5, "5 copies") + "  version 6: 4 copies\n")
    expect result.stderr.ends_with("every rotation whole\n" + few_copies("lake", 6))
  })
}

test "a word of continued is too wide only for a district that has a second page" with scenarios {
  with_tool(() => {
    contests = [chair_of_three(), clerk_of_two(), yes_or_no]
    (word, page) = ("Wémbi".repeat(9), `{"paper": "legal", "columns": 1, "type_size": 24}`)
    var districts: List<Text> = [
      district(:river, 60, ["chair", "clerk", "water"]),
      district(:elders, 30, ["clerk"], page),
    ]
    result = run_paged(contests, districts, continued: word)
    expect result.stderr == "" and result.exit_code == 0
    expect result.stdout.ends_with("elders: clerk\n{version_lines(5, 6, "15 copies")}")

    districts.push(district(:away, 60, ["chair", "clerk"], page))
    expect run_paged(contests, districts, continued: word) == CommandResult {
      exit_code: 1,
      stderr: "ballots: district away: continued: \"{word}\" is too wide for its column: "
        + "use fewer columns or smaller type\n",
    }
  })
}

fn refusal_of(election_file: [u8], font_file: [u8]) -> Text {
  write_file("e.json", election_file)
  write_file("f.json", font_file)
  result = run_command("e.json f.json")
  expect result.exit_code == 1 and result.stdout == ""
  expect run_command("e.json f.json --out out") == result
  result.stderr.trim_prefix("ballots: ").trim()
}

test "a district's id that's too long for a folder is refused" with scenarios {
  with_tool(() => {
    expect refusal_of(example_json.replace(`"river"`, json.quote("a".repeat(256))), font_json)
      == `e.json: "districts[0].id": a district's id has at most 255 characters`
  })
}

test "a Latin-1 letter and half of a surrogate pair are refused with their line" with scenarios {
  with_tool(() => {
    expect refusal_of(example_json.replace("Renée", ['R', 'e', 'n', 0xe9, 'e']), font_json)
      == "e.json: line 23: must be JSON in UTF-8"
    expect refusal_of(example_json.replace("Ruth", `Ru\ud800th`), font_json)
      == "e.json: line 21: has half of a surrogate pair"
    expect refusal_of(example_json, font_json.replace("Sans", `\ud800`))
      == "f.json: line 2: has half of a surrogate pair"
  })
}

test "a tab in the font's family is named" with scenarios {
  with_tool(() => {
    expect refusal_of(example_json, font_json.replace("DejaVu", `Deja\tVu`))
      == `f.json: "family": has a control character: U+0009 at character 5`
  })
}

test "ids of any length are saved, or else refused by the check" with scenarios {
  with_tool(() => {
    length = each(1, 254, 255, 256, 5_000)
    source = smallest
      .replace(`"d"`, json.quote("d".repeat(length)))
      .replace(`"c"`, json.quote("c".repeat(5_000)))
    if length > 255 {
      expect refusal_of(source, font_json).contains("at most 255")
    } else {
      write_file("long.json", source)
      expect run_command("long.json font.json -o out").exit_code == 0
      expect_saved(election.parse(source))
    }
  })
}
