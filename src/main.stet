// The command. Only this module reads or writes files.
import cli
import io
import system
import ./election { Mistake }
import ./print_order
import ./versions

// Lays out two-language ballots for each voting district.
data Options {
  election: cli.File,  // the wording, contests, districts and rotation rule, as JSON
}

Options is cli.Cli { election as "ELECTION" }

fn run(options: Options) {
  parsed = election.parse(io.read(options.election.path()))
  plan = versions.plan(parsed)
  io.write_stdout(print_order.text(parsed, plan))
  for warning in print_order.warnings(parsed, plan) {
    io.print_error("ballots: warning: {warning}")
  }
}

fn main() -> u8 {
  options = cli.read<Options>("ballots") catch e { return cli.report(e) }
  run(options) catch e {
    return match e {
      Mistake(mistake) => io.report(1, "ballots: {system.unquoted_line(mistake.message)}")
      io.Error(reason) => io.report(2, "ballots: {reason}")
    }
  }

  0
}
