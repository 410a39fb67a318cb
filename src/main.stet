// The command that drives the library in holds/. Each run makes one change to a ledger file, or
// lists what's in it. This file prints the answer, and chooses the exit code.
must only panic explicitly

import cli
import io
import system
import ./command_line { Options }
import ./commands { UnreadablePlan }
import ./holds/footprint { BadFootprint }
import ./holds/plans { BadPlan }
import ./holds/refusal { Refusal, RefusedPlan }
import ./holds/storage { Damaged }
import ./names { LookAlike }
import ./report

// Every write goes through `io.update`, which takes turns with other runs and replaces a file
// whole.
claim never uses files except [files.read, io.update]

const exit_refused: u8 = 1
const exit_bad_input: u8 = 2  // as `cli.report` gives for a malformed command line
const exit_bad_ledger: u8 = 3

fn main() -> u8 {
  options = cli.read<Options>("holds") catch e { return cli.report(e) }
  path: Path = if options.ledger is some(file) { file.path() } else { "holds.json" }
  output = commands.run(options.command, path) catch failure {
    return match failure {
      Refusal(refusal) => print_error(exit_refused, report.refused(refusal))
      BadFootprint(problem) => print_error(exit_refused, report.refused(problem))
      LookAlike(twins) => print_error(exit_refused, report.refused(twins))
      RefusedPlan(plan) => {
        for line in plan.failures { _ = print_error(exit_refused, report.refused(line)) }
        exit_refused
      }
      cli.Error(error) => cli.report(error)
      BadPlan(problem) => print_error(exit_bad_input, "{problem}")
      UnreadablePlan(plan) => print_error(exit_bad_input, "{plan.error}")
      Damaged(damage) => print_error(exit_bad_ledger, report.damaged(damage))
      io.Error(error) => print_error(exit_bad_ledger, "{error}")
    }
  }

  print_lines(output)
  0
}

fn print_error(exit_code: u8, message: Str) -> u8 {
  io.report(exit_code, "holds: {system.unquoted_line(message)}")
}

// Prints a line at a time, so that the exit code is 141 if the reader closes its pipe partway, as
// `head` does. A long listing that's printed in one call would exit with 0.
fn print_lines(output: Str) {
  text = output.strip_suffix("\n") else return

  // `lines` would drop a byte order mark from the start of the first name.
  for line in text.split('\n') { Console.print(line) }
}
