// These tests run the real main on a simulated machine.
import server/scenarios { CommandResult, run_command, write_file }

const example: [u8] = embed "../example/election.json"

fn with_tool(scene: fn()) {
  scenarios.run(main, autostart: false, files: [("election.json", example)], scene)
}

test "it prints the print order" with scenarios {
  with_tool(() => {
    result = run_command("election.json")
    expect result.stdout.contains("14 versions, 1,180 ballots\n")
    expect result.exit_code == 0 and result.stderr == ""
  })
}

test "a rotation that isn't whole gets a warning" with scenarios {
  with_tool(() => {
    write_file("odd.json", example.replace(`"ballots": 400`, `"ballots": 402`))
    result = run_command("odd.json")
    expect result.exit_code == 0
    expect result.stderr
      == "ballots: warning: contest chair: the candidates aren't first on "
        + "equally many ballots (296, 295, 296, 295)\n"

    // Only one district has this contest, so the rule never moves its names.
    write_file("fixed.json", example.replace("equal_batches", "each_district"))
    expect run_command("fixed.json").stderr
      .contains("council-hills: the candidates aren't first on equally many ballots (180, 0)")
  })
}

test "a mistake in a file exits with 1, and a missing file with 2" with scenarios {
  with_tool(() => {
    write_file("bad.json", example.replace(`"id": "hills"`, `"id": "river"`))
    expect run_command("bad.json")
      == CommandResult { exit_code: 1, stderr: "ballots: districts: \"river\" is listed twice\n" }
    expect run_command("x")
      == CommandResult { exit_code: 2, stderr: "ballots: \"x\": no such file or folder\n" }
  })
}
