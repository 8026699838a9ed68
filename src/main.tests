// These tests run the real main on a simulated machine. They're grouped by subject, and build their
// elections with clerk.tests.
import json
import server/scenarios {
  CommandResult, check_all_or_nothing, check_concurrent, main_host, read_file, run_command,
  write_file,
}
import ./clerk { Contest, Files, chair, council, district, example, files, judge, water }

// The machine starts with the example's two files.
fn with_tool(scene: fn()) {
  Files { election, font } = example()
  given: List<(Str, [u8])> = [("election.json", election), ("font.json", font)]
  scenarios.run(main, autostart: false, files: given, scene)
}

// Returns the operands that name the two files.
fn write_files(given: Files, name: Str = "case") -> Text {
  write_file("{name}.json", given.election)
  write_file("{name}-font.json", given.font)
  "{name}.json {name}-font.json"
}

fn run_on(given: Files, options: Str = "--out out") -> CommandResult {
  run_command("{write_files(given)} {options}")
}

// Returns the message of a run that has to exit with 1 and make nothing, with a folder or without.
fn refusal_of(given: Files) -> Text {
  result = run_on(given, options: "")
  message = result.stderr.trim_prefix("ballots: ").trim_suffix("\n")
  expect result == CommandResult { exit_code: 1, stderr: "ballots: {message}\n" }
  before = read_file("out/print-order.txt")
  expect run_on(given) == result and read_file("out/print-order.txt") == before
  message
}

fn expect_saved(given: Files) {
  (sample, widths) = (election.parse(given.election), font.parse(given.font))
  sets = typeset.typeset(sample, widths)
  var count = 0
  outputs.each_file(sample, widths, sets, versions.plan(sample), (name, contents) => {
    expect read_file("out/{name}") == contents
    count += 1
  })

  expect main_host().edit_disk(disk => disk.files.count((name, _) => name.contains("out/")))
    == count
}

fn in_batches(totals: Str, districts: Str) -> Text {
  """
    PRINT ORDER
    {totals}
    Rotation: the first name moves to the bottom with each of a district's equal batches.
    Mix each district's batches evenly, or a low turnout will favor the top one.

    {districts}
    """
}

fn version_lines(first: Int, last: Int, copies: Str) -> Text {
  List.filled_by(last - first + 1, done => "  version {first + done}: {copies}\n").join("")
}

fn few_copies(id: Str, version: Int) -> Text {
  "ballots: warning: district {id}: version {version} has fewer than 5 copies, "
    + "so its number could identify a voter\n"
}

const write_in = "Yízhi|Write-in"

fn smallest(ballots: Int = 2) -> Files { files([judge], [district(:river, ballots, ["judge"])]) }

fn river_and_elders() -> List<Text> {
  [
    district(:river, 60, ["chair", "judge", "water"]),
    district(:elders, 30, ["chair", "water"], `{"columns": 1, "type_size": 18}`),
  ]
}

// ---- The print order ----

test "it prints the print order" with scenarios {
  with_tool(() => {
    result = run_command("election.json font.json")
    expect result.stdout.contains("14 versions, 1,180 ballots\n")
    expect result.exit_code == 0 and result.stderr == ""
  })
}

test "by district, the names come round again and share the first version" with scenarios {
  with_tool(() => {
    districts = [
      district(:river, 10, ["chair"]),
      district(:lake, 20, ["chair"]),
      district(:hills, 30, ["chair"]),
      district(:away, 40, ["chair"]),
    ]
    expect run_on(files([chair], districts, "each_district", "last_to_first")) == CommandResult {
      stdout: """
        PRINT ORDER
        3 versions, 100 ballots
        Rotation: the last name moves to the top with each district that votes on the contest.
        Each district has one version.

        river: chair
          version 1: 10 copies

        lake: chair
          version 2: 20 copies

        hills: chair
          version 3: 30 copies

        away: chair
          version 1: 40 copies

        """,
      stderr: "ballots: warning: contest chair: the candidates aren't first on "
        + "equally many ballots (50, 30, 20)\n",
    }
  })
}

// ---- Write-ins ----

test "write-in lines make no more versions" with scenarios {
  with_tool(() => {
    contests = [
      Contest { ..chair, vote_for: 1, write_ins: true, candidates: ["Ruth", "Lena"] },
      Contest {
        ..council(0),
        vote_for: 2,
        write_ins: true,
        candidates: ["Sam", "Wáli|Grace", "Irene"],
      },
      Contest { ..water, vote_for: 1 },
    ]
    districts = [
      district(:river, 6, ["chair", "council", "water"]),
      district(:hills, 4, ["water", "chair"]),
    ]
    stdout = in_batches(
      "6 versions, 10 ballots",
      """
        river: chair, council, water
          version 1: 2 copies
          version 2: 1 copy
          version 3: 1 copy
          version 4: 2 copies

        hills: water, chair
          version 5: 2 copies
          version 6: 2 copies

        """,
    )
    expect run_on(files(contests, districts, write_in: write_in))
      == CommandResult { stdout, stderr: few_copies("river", 1) + few_copies("hills", 5) }
  })
}

test "a contest for which nobody filed has only write-in lines, and no rotation" with scenarios {
  with_tool(() => {
    contests = [
      Contest { ..chair, candidates: ["Ruth", "Lena"] },
      Contest { ..council(0), vote_for: 2, write_ins: true },
    ]
    districts = [district(:river, 3, ["chair", "council"]), district(:hills, 5, ["council"])]
    expect run_on(files(contests, districts, "each_ballot", write_in: write_in)) == CommandResult {
      stdout: """
        PRINT ORDER
        3 versions, 8 ballots
        Rotation: the first name moves to the bottom with each ballot.
        Stack each district's ballots in the order below, one of each at a time.

        river: chair, council
          version 1: 2 copies
          version 2: 1 copy

        hills: council
          version 3: 5 copies

        """,
      stderr: """
        ballots: warning: contest chair: the candidates aren't first on equally many ballots (2, 1)
        ballots: warning: district river: 4 ballots would make every rotation whole
        {few_copies("river", 1)}
        """,
    }
  })
}

test "write-in lines count toward a contest's height" with scenarios {
  with_tool(() => {
    nine = Contest { ..council(9), vote_for: 3, write_ins: true }
    expect refusal_of(files([nine], [district(:river, 9, ["council"])], write_in: write_in))
      == "contest council: it needs 39 rows and a column has 38: "
        + "use longer paper, fewer columns or smaller type"

    // A name in two languages takes one more row, so this just fills the column.
    eight = Contest { ..nine, candidates: council(7).candidates + ["Wáli|Grace"] }
    expect run_on(files([eight], [district(:river, 8, ["council"])], write_in: write_in))
      == CommandResult {
        stdout: in_batches(
          "8 versions, 8 ballots",
          "river: council\n{version_lines(1, 8, "1 copy")}",
        ),
        stderr: few_copies("river", 1),
      }
  })
}

test "write-ins with answers or with no wording are refused" with scenarios {
  with_tool(() => {
    answered = Contest { ..water, vote_for: 1, write_ins: true }
    expect refusal_of(files([answered], [district(:river, 2, ["water"])], write_in: write_in))
      == "case.json: contest water: it can't have both write_ins and answers"
    unworded = Contest { ..chair, vote_for: 1, write_ins: true }
    expect refusal_of(files([unworded], [district(:river, 2, ["chair"])]))
      == "case.json: contest chair: write_ins needs the election's write_in wording"
  })
}

// ---- A district's own page ----

test "one district gets large print, and the other keeps the election's" with scenarios {
  with_tool(() => {
    stdout = in_batches(
      "7 versions, 90 ballots",
      """
        river: chair, judge, water
          version 1: 20 copies
          version 2: 10 copies
          version 3: 10 copies
          version 4: 20 copies

        elders: chair, water
        {version_lines(5, 7, "10 copies")}
        """,
    )
    expect run_on(files([chair, judge, water], river_and_elders())) == CommandResult { stdout }
    expect read_file("out/ballots/river/version-001-page-1.svg") is some(usual)
      and usual.contains(`font-size="1100"`)
    expect read_file("out/ballots/elders/version-005-page-1.svg") is some(large)
      and large.contains(`font-size="1800"`)
  })
}

test "a district with its own page still takes its turn in a rotation by district" with scenarios {
  with_tool(() => {
    districts = [
      district(:river, 10, ["chair", "water"]),
      district(:elders, 20, ["chair"], `{"paper": "legal", "columns": 1, "type_size": 24}`),
      district(:hills, 30, ["chair", "council"]),
    ]
    expect run_on(files([chair, water, council(1)], districts, "each_district")) == CommandResult {
      stdout: """
        PRINT ORDER
        3 versions, 60 ballots
        Rotation: the first name moves to the bottom with each district that votes on the contest.
        Each district has one version.

        river: chair, water
          version 1: 10 copies

        elders: chair
          version 2: 20 copies

        hills: chair, council
          version 3: 30 copies

        """,
      stderr: "ballots: warning: contest chair: the candidates aren't first on "
        + "equally many ballots (10, 20, 30)\n",
    }
  })
}

test "a contest is too tall for a district's page only if it's printed there" with scenarios {
  with_tool(() => {
    (contests, page) = ([chair, council(10)], `{"columns": 1, "type_size": 24}`)
    together = [
      district(:river, 30, ["chair", "council"]),
      district(:elders, 10, ["council"], page),
    ]
    expect refusal_of(files(contests, together))
      == "district elders: contest council: it needs 26 rows and a column has 13: "
        + "use longer paper, fewer columns or smaller type"

    apart = [district(:river, 10, ["council"]), district(:elders, 6, ["chair"], page)]
    stdout = in_batches(
      "13 versions, 16 ballots",
      "river: council\n{version_lines(1, 10, "1 copy")}\n"
        + "elders: chair\n{version_lines(11, 13, "2 copies")}",
    )
    expect run_on(files(contests, apart))
      == CommandResult { stdout, stderr: few_copies("river", 1) + few_copies("elders", 11) }
  })
}

test "a contest that's only on longer paper may be too tall for the election's" with scenarios {
  with_tool(() => {
    districts = [
      district(:river, 6, ["chair"]),
      district(:hills, 20, ["council"], `{"paper": "legal"}`),
    ]
    expect run_on(files([chair, council(20)], districts, "each_ballot")) == CommandResult {
      stdout: """
        PRINT ORDER
        23 versions, 26 ballots
        Rotation: the first name moves to the bottom with each ballot.
        Stack each district's ballots in the order below, one of each at a time.

        river: chair
        {version_lines(1, 3, "2 copies")}
        hills: council
        {version_lines(4, 23, "1 copy")}
        """,
      stderr: few_copies("river", 1) + few_copies("hills", 4),
    }
  })
}

test "a district that gives only a type size keeps the election's columns" with scenarios {
  with_tool(() => {
    districts = [
      district(:river, 6, ["chair", "judge"]),
      district(:elders, 4, ["judge"], `{"type_size": 18}`),
    ]
    expect refusal_of(files([chair, judge], districts, page: `{"columns": 4, "type_size": 8}`))
      == `district elders: contest judge: "Marie" is too wide for its column: `
        + "use fewer columns or smaller type"
  })
}

test "a district that gives only a type size keeps the election's paper" with scenarios {
  with_tool(() => {
    districts = [
      district(:river, 6, ["chair"]),
      district(:elders, 12, ["council"], `{"type_size": 18}`),
    ]
    stdout = in_batches(
      "15 versions, 18 ballots",
      "river: chair\n{version_lines(1, 3, "2 copies")}\n"
        + "elders: council\n{version_lines(4, 15, "1 copy")}",
    )
    expect run_on(files([chair, council(12)], districts, page: `{"paper": "tabloid"}`))
      == CommandResult { stdout, stderr: few_copies("river", 1) + few_copies("elders", 4) }
  })
}

test "a page or a setting that's null counts as left out" with scenarios {
  with_tool(() => {
    districts = [
      district(:river, 10, ["judge"]),
      district(:lake, 10, ["judge"], `{"columns": 2, "paper": null}`),
      district(:elders, 10, ["judge"], `{"type_size": 18}`),
      district(:away, 10, ["judge"], "null"),
    ]
    (usual, large) = (version_lines(1, 2, "5 copies"), version_lines(3, 4, "5 copies"))
    stdout = in_batches(
      "4 versions, 40 ballots",
      "river: judge\n{usual}\nlake: judge\n{usual}\nelders: judge\n{large}\naway: judge\n{usual}",
    )
    expect run_on(files([judge], districts)) == CommandResult { stdout }
  })
}

test "a district's type size above 24 exits with 1" with scenarios {
  with_tool(() => {
    expect refusal_of(files([chair], [district(:elders, 6, ["chair"], `{"type_size": 25}`)]))
      == `case.json: "districts[0].page.type_size": must be 6 to 24`
  })
}

// ---- Warnings ----

test "warnings come in order, and change neither the files nor the exit code" with scenarios {
  with_tool(() => {
    given = example()
      .edited("Hills District", "Lake District")
      .edited("Ruth Alder", "Daniel Crossing")
      .edited(`"id": "secretary",`, `"id": "secretary", "vote_for": 3,`)
      .edited(`"ballots": 360`, `"ballots": 250`)
      .edited(`"ballots": 400`, `"ballots": 1002`)
    result = run_on(given)
    expect result.exit_code == 0
    expect result.stderr
      == """
        districts lake and hills have the same name in one language
        contest chair: tally numbers 1 and 2 have the same name in one language
        contest secretary: vote_for is 3, but it has only 2 to choose from
        contest chair: the candidates aren't first on equally many ballots (419, 417, 419, 417)
        contest council-river: the candidates aren't first on equally many ballots (164, 163, 163)
        district river: 252 ballots would make every rotation whole
        district away: 1,004 ballots would make every rotation whole
        """.lines()
        .map(line => "ballots: warning: {line}\n")
        .join("")

    expect_saved(given)
  })
}

test "a name that's shared in one language gets a warning" with scenarios {
  with_tool(() => {
    districts = run_on(example().edited("Hills District", "River District"), options: "")
    expect districts.exit_code == 0
    expect districts.stderr
      == "ballots: warning: districts river and hills have the same name in one language\n"

    candidates = run_on(example().edited("Ruth Alder", "Daniel Crossing"), options: "")
    expect candidates.exit_code == 0
    expect candidates.stderr
      == "ballots: warning: contest chair: tally numbers 1 and 2 "
        + "have the same name in one language\n"
  })
}

test "a district's name that's another's with a space missing gets a warning" with scenarios {
  with_tool(() => {
    districts = river_and_elders()
      .map(each => each.replace("River", "Lake District").replace("Elders", "LakeDistrict"))
    result = run_on(files([chair, judge, water], districts))
    expect result.exit_code == 0 and result.stdout.contains("7 versions, 90 ballots\n")
    expect result.stderr
      == "ballots: warning: districts river and elders have the same name in one language\n"
  })
}

test "a limit above the number of ovals gets a warning" with scenarios {
  with_tool(() => {
    given = files([Contest { ..council(2), vote_for: 3 }], [district(:river, 4, ["council"])])
    expect run_on(given) == CommandResult {
      stdout: in_batches(
        "2 versions, 4 ballots",
        "river: council\n{version_lines(1, 2, "2 copies")}",
      ),
      stderr: "ballots: warning: contest council: vote_for is 3, but it has only 2 to choose from\n"
        + few_copies("river", 1),
    }
  })
}

test "a rotation that isn't whole gets a warning" with scenarios {
  with_tool(() => {
    result = run_on(example().edited(`"ballots": 400`, `"ballots": 402`), options: "")
    expect result.exit_code == 0
    expect result.stderr
      == "ballots: warning: contest chair: the candidates aren't first on "
        + "equally many ballots (296, 295, 296, 295)\n"
        + "ballots: warning: district away: 404 ballots would make every rotation whole\n"

    // Only one district has this contest, so the rule never moves its names.
    expect run_on(example().edited("equal_batches", "each_district"), options: "").stderr
      .contains("council-hills: the candidates aren't first on equally many ballots (180, 0)")
  })
}

test "a version with 4 copies gets a warning, whatever other districts print" with scenarios {
  with_tool(() => {
    ids: List<Text> = ["chair", "judge", "water"]
    districts = [district(:river, 60, ids), district(:lake, 29, ids)]
    result = run_on(files([chair, judge, water], districts, "each_ballot"))
    expect result.exit_code == 0
    expect result.stdout.ends_with(version_lines(1, 5, "5 copies") + "  version 6: 4 copies\n")
    expect result.stderr.ends_with("every rotation whole\n" + few_copies("lake", 6))
  })
}

// ---- Mistakes in the clerk's files ----

test "a mistake in a file exits with 1, and a missing file with 2" with scenarios {
  with_tool(() => {
    expect refusal_of(example().edited(`"id": "hills"`, `"id": "river"`))
      == `case.json: districts: "river" is listed twice`
    expect run_command("x font.json")
      == CommandResult { exit_code: 2, stderr: "ballots: \"x\": no such file or folder\n" }
  })
}

test "a Latin-1 letter and half of a surrogate pair are refused with their line" with scenarios {
  with_tool(() => {
    expect refusal_of(example().edited("Renée", ['R', 'e', 'n', 0xe9, 'e']))
      == "case.json: line 23: must be JSON in UTF-8"
    expect refusal_of(example().edited("Ruth", `Ru\ud800th`))
      == "case.json: line 21: has half of a surrogate pair"
    expect refusal_of(example().with_font_edited("Sans", `\ud800`))
      == "case-font.json: line 2: has half of a surrogate pair"
  })
}

test "a tab in the font's family is named" with scenarios {
  with_tool(() => {
    expect refusal_of(example().with_font_edited("DejaVu", `Deja\tVu`))
      == `case-font.json: "family": has a control character: U+0009 at character 5`
  })
}

test "a district's id that's too long for a folder is refused" with scenarios {
  with_tool(() => {
    expect refusal_of(example().edited(`"river"`, json.quote("a".repeat(256))))
      == `case.json: "districts[0].id": a district's id has at most 255 characters`
  })
}

test "ids of any length are saved, or else refused by the check" with scenarios {
  with_tool(() => {
    length = each(1, 254, 255, 256, 5_000)
    given = smallest()
      .edited(`"river"`, json.quote("d".repeat(length)))
      .edited(`"judge"`, json.quote("c".repeat(5_000)))
    if length > 255 {
      expect refusal_of(given).contains("at most 255")
    } else {
      expect run_on(given).exit_code == 0
      expect_saved(given)
    }
  })
}

// ---- Repeated names ----

test "two districts can't print the same name" with scenarios {
  with_tool(() => {
    hills = `"Dzį́łahe Kéyahi", "english": "Hills District"`
    river = each(
      `"Tóʼwę Kéyahi", "english": "River District"`,
      `"To\u0301ʼwę Kéyahi", "english": "River  District"`,
    )
    expect refusal_of(example().edited(hills, river))
      == "case.json: districts river and hills have the same name"
  })
}

test "a single name that's listed again in both languages is refused" with scenarios {
  with_tool(() => {
    twice = Contest { ..chair, candidates: ["Ruth", "Ruth|Ruth"] }
    expect refusal_of(files([twice], [district(:river, 2, ["chair"])]))
      == `case.json: contest chair: "Ruth" is listed twice`
  })
}

test "a name that's listed again with a space missing is refused" with scenarios {
  with_tool(() => {
    twice = Contest { ..chair, candidates: ["J.R. Peña", "Lena Birch", "J. R. Peña"] }
    expect refusal_of(files([twice, judge, water], river_and_elders()))
      == `case.json: contest chair: "J. R. Peña" is listed twice`
  })
}

test "the break between a name's two languages is only spacing" with scenarios {
  with_tool(() => {
    twice = Contest { ..chair, candidates: ["Ann|Lee", "Sam Ford", "AnnLee"] }
    expect refusal_of(files([twice], [district(:river, 30, ["chair"])]))
      == `case.json: contest chair: "AnnLee" is listed twice`
  })
}

test "a candidate who reads as the write-in wording is refused" with scenarios {
  with_tool(() => {
    twice = Contest { ..chair, vote_for: 1, write_ins: true, candidates: ["Ruth Alder", write_in] }
    expect refusal_of(files([twice], [district(:river, 30, ["chair"])], write_in: write_in))
      == `case.json: contest chair: "Yízhi Write-in" is listed twice`
  })
}

// ---- Wording that can't be set ----

test "nothing is saved if any wording can't be set" with scenarios {
  with_tool(() => {
    expect refusal_of(example().edited("Irene Stone", "Ir\u{e8}ne Stone"))
      == "contest council-hills: the bold font has no width for U+00E8 (\u{e8})"
  })
}

test "a word of continued is too wide only for a district that has a second page" with scenarios {
  with_tool(() => {
    contests = [chair, judge, water]
    (word, page) = ("Wémbi".repeat(9), `{"paper": "legal", "columns": 1, "type_size": 24}`)
    var districts: List<Text> = [
      district(:river, 60, ["chair", "judge", "water"]),
      district(:elders, 30, ["judge"], page),
    ]
    result = run_on(files(contests, districts, continued: "{word}|Go on"))
    expect result.stderr == "" and result.exit_code == 0
    expect result.stdout.ends_with("elders: judge\n{version_lines(5, 6, "15 copies")}")

    districts.push(district(:away, 60, ["chair", "judge"], page))
    expect refusal_of(files(contests, districts, continued: "{word}|Go on"))
      == "district away: continued: \"{word}\" is too wide for its column: "
        + "use fewer columns or smaller type"
  })
}

test "a character of continued needs a width even on a one-page ballot" with scenarios {
  with_tool(() => {
    expect refusal_of(smallest(ballots: 10).edited("Wémbi", "W\u{e8}mbi"))
      == "continued: the bold font has no width for U+00E8 (\u{e8})"
  })
}

test "a contest that's too tall is refused before a wide word of continued" with scenarios {
  with_tool(() => {
    elders = district(:elders, 60, ["judge", "council"], `{"columns": 1, "type_size": 24}`)
    given = files([judge, council(10)], [elders], continued: "{"Wémbi".repeat(9)}|Go on")
    expect refusal_of(given)
      == "district elders: contest council: it needs 26 rows and a column has 13: "
        + "use longer paper, fewer columns or smaller type"
  })
}

test "a header that fills the page is blamed on the district with the tallest name" with scenarios {
  with_tool(() => {
    page = `{"columns": 1, "type_size": 24}`
    districts = [district(:river, 10, ["judge"], page), district(:elders, 10, ["judge"], page)]
    expect refusal_of(files([judge], districts).edited("Elders", `Elders\n`.repeat(13) + "Elders"))
      == `district elders: the title, district name and "continued" wording fill the whole page`
  })
}

// ---- Saving the folder ----

test "the folder gets each file byte for byte, and no other" with scenarios {
  with_tool(() => {
    expect run_command("election.json font.json -o out").exit_code == 0
    expect_saved(example())
  })
}

test "an empty folder may be filled" with scenarios {
  with_tool(() => {
    main_host().edit_disk(disk => { disk.folders["out"] = true })
    result = run_command("election.json font.json -o out")
    expect result.exit_code == 0 and read_file("out/print-order.txt") == result.stdout
  })
}

test "a folder that has any file in it is refused, and left as it was" with scenarios {
  with_tool(() => {
    main_host().edit_disk(disk => { disk.folders["out"] = true })
    write_file("out/old.txt", "From an earlier run.\n")
    expect run_on(smallest(ballots: 10)) == CommandResult {
      exit_code: 2,
      stderr: "ballots: \"out\": it already exists: name a new or empty folder\n",
    }

    expect read_file("out/old.txt") == "From an earlier run.\n"
    expect read_file("out/print-order.txt") is none
  })
}

test "a second run can't mix its files with the first's" with scenarios {
  with_tool(() => {
    first = run_command("election.json font.json -o out")
    expect first.exit_code == 0 and read_file("out/ballots/away/version-014-page-1.svg") is not none
    expect run_on(example().edited("equal_batches", "each_ballot")) == CommandResult {
      exit_code: 2,
      stderr: "ballots: \"out\": it already exists: name a new or empty folder\n",
    }

    expect read_file("out/print-order.txt") == first.stdout
    expect read_file("out/proofreading.txt") is some(list) and list.contains("version 14: away")
  })
}

test "whatever fails, the folder is whole or isn't there" with scenarios {
  with_tool(() => check_all_or_nothing("{write_files(smallest())} -o out"))
}

test "whichever change the disk fails, ballots aren't saved without their warnings" with scenarios {
  with_tool(() => {
    operands = write_files(smallest(ballots: 1))
    failing = each(0..=40)
    main_host().edit_disk(disk => { disk.failing_changes = [failing] })
    result = run_command("{operands} -o out")
    if read_file("out/print-order.txt") is not none {
      expect result.stderr.contains("warning: district river: 2 ballots")
    }

    // The run has made all its changes by then, so each of them has been tried.
    if failing == 40 { expect result.exit_code == 0 }
  })
}

test "of two runs that save to one folder at once, only one's files are there" with scenarios {
  with_tool(() => {
    one = write_files(smallest())
    other = write_files(files([council(2)], [district(:hills, 2, ["council"])]), "other")
    check_concurrent("{one} -o out", "{other} -o out")
  })
}
