// peerviews [SCRIPT]
//
// Exits with 1 if a run breaks one of the membership rules, and with 2 for a mistake in the options
// or the script.
import cli
import io
import system
import ./monitor { Violation }
import ./network { Settings }
import ./node { Patience }
import ./script { Mistake }
import ./session
import ./view { Limits, PassiveLimit }

// The nodes' rules work with two links each, but the network is then a ring or a line, and uniting
// two pieces can split them.
type ActiveOption = Int where 3 <= it <= 65_535

// Runs a script on a simulated network of peers. With no SCRIPT, it reads standard input.
data Options {
  script: cli.File?,
  active: ActiveOption = 5,    // the most neighbors that a node has
  passive: PassiveLimit = 30,  // the most spares that a node keeps
  patience: Patience = 5,      // rounds that a node waits for a silent peer
  seed: Int = 1,               // decides every random choice
}

Options is cli.Cli { script as "SCRIPT" }

fn run(options: Options) {
  bytes = io.reader_or_stdin(options.script?.path()).read_all()
  lines = script.parse(bytes.utf8_lossy())
  limits = Limits { active: options.active, passive: options.passive }
  session.run(Settings { limits, patience: options.patience, seed: options.seed }, lines)
}

fn main() -> u8 {
  claim result == 1 or session.run never failed Violation

  options = cli.read<Options>("peerviews") catch e { return cli.report(e) }
  exit_code_of(() => run(options))
}

// Does the work, and reports its failure if it has one.
fn exit_code_of(work: fn() fails Violation | Mistake | io.Error) -> u8 {
  work() catch e {
    return match e {
      Violation(violation) => io.report(1, "peerviews: a rule was broken: {violation}")
      Mistake(mistake) => io.report(
        2,
        "peerviews: line {mistake.line_number}: {system.unquoted_line(mistake.message)}",
      )
      io.Error(reason) => io.report(2, "peerviews: {reason}")
    }
  }

  0
}
