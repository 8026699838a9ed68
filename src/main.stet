// The command. Only this module reads or writes files.
import cli
import error
import file_trees
import io
import system
import ./election { Election }
import ./font { Font }
import ./mistake { Mistake }
import ./outputs
import ./print_order
import ./typeset { Typesets }
import ./versions { Plan }
import ./warnings

// Lays out two-language ballots for each voting district, and prints how many of each to print.
data Options {
  election: cli.File,  // the wording, contests, districts and rotation rule, as JSON
  font: cli.File,      // the character widths, as JSON
  out: cli.File?,      // save the files in this folder, which has to be new or empty
}

Options is cli.Cli {
  election as "ELECTION", font as "FONT", out as "-o --out FOLDER"
}

// The folder appears whole or not at all. One that has files in it is refused, since a ballot
// that's left from an earlier run could be printed with the wrong overlay.
fn save(folder: Path, parsed: Election, widths: Font, sets: Typesets, plan: Plan) {
  options = system.TreeOptions {
    max_total_bytes: Size.largest(),
    max_entries: Size.largest(),
    mode: 0o666,
    allow_empty_target: true,
  }

  file_trees.save_tree_with(folder, options, (edit tree) => {
    outputs.each_file(
      parsed,
      widths,
      sets,
      plan,
      (name, contents) => tree.add_file(name, add => add(contents)),
    )
  })
}

fn run(options: Options) {
  // Whatever fails later, ballots aren't saved without their warnings.
  claim after save returned _ { warnings.all called }

  parsed = election.parse(io.read(options.election.path())) catch Mistake(mistake) {
    fail mistake.at("{options.election}")
  }

  widths = font.parse(io.read(options.font.path())) catch Mistake(mistake) {
    fail mistake.at("{options.font}")
  }

  sets = typeset.typeset(parsed, widths)
  plan = versions.plan(parsed)
  if options.out is some(folder) {
    save(folder.path(), parsed, widths, sets, plan) catch e {
      // With this code the folder may be in place, as when only its last sync failed.
      if e.code == "other" { warn(parsed, plan) }
      fail e
    }
  }

  io.write_stdout(print_order.text(parsed, plan)) catch e {
    warn(parsed, plan)
    fail e
  }

  // This comes last, so that a long print order doesn't push it off the screen.
  warn(parsed, plan)
}

fn warn(parsed: Election, plan: Plan) {
  for warning in warnings.all(parsed, plan) { io.print_error("ballots: warning: {warning}") }
}

fn main() -> u8 {
  options = cli.read<Options>("ballots") catch e { return cli.report(e) }
  run(options) catch e {
    return match e {
      Mistake(mistake) => io.report(1, "ballots: {system.unquoted_line(mistake.message)}")
      io.Error(reason) => io.report(2, "ballots: {reason}")
      error.Error(reason) if reason.code == "exists" => {
        io.report(2, "ballots: {reason}: name a new or empty folder")
      }
      error.Error(reason) => io.report(2, "ballots: {reason}")
    }
  }

  0
}
