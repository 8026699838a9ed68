// The command. Only this module reads or writes files.
import cli
import io
import system
import ./election { Mistake }

// Lays out two-language ballots for each voting district.
data Options {
  election: cli.File,  // the wording, contests, districts and rotation rule, as JSON
}

Options is cli.Cli { election as "ELECTION" }

fn run(options: Options) {
  parsed = election.parse(io.read(options.election.path()))
  for district in parsed.districts {
    ids = parsed.contests_of(district).map(at => Text(parsed.contests[at].id))
    io.write_stdout("{district.id}: {ids.join(", ")}\n")
  }
}

fn main() -> u8 {
  options = cli.read<Options>("ballots") catch e { return cli.report(e) }
  run(options) catch e {
    return match e {
      Mistake(mistake) => io.report(1, "ballots: {system.unquoted_line(mistake.message)}")
      io.Error(reason) => io.report(2, "ballots: {reason}")
    }
  }

  0
}
