// These tests run the real main on a simulated machine.
import server/scenarios { CommandResult, run_command, write_file }

const example: [u8] = embed "../example/election.json"

fn with_tool(scene: fn()) {
  scenarios.run(main, autostart: false, files: [("election.json", example)], scene)
}

test "it prints the print order" with scenarios {
  with_tool(() => {
    expect run_command("election.json").stdout.contains("14 versions, 1,180 ballots\n")
  })
}

test "a mistake in a file exits with 1, and a missing file with 2" with scenarios {
  with_tool(() => {
    write_file("bad.json", example.replace(`"id": "hills"`, `"id": "river"`))
    expect run_command("bad.json")
      == CommandResult { exit_code: 1, stderr: "ballots: districts: \"river\" is listed twice\n" }
    expect run_command("x")
      == CommandResult { exit_code: 2, stderr: "ballots: \"x\": no such file or folder\n" }
  })
}
