// The command line, the files and the exit codes.
import cli
import io
import system
import ./counts { Counts }
import ./natural { Disagreement }
import ./verify { BadLine }

// Finds the limb count at which Karatsuba multiplication starts to beat schoolbook.
type Command =
  | verify(file: cli.FileOrDash, Verify)  // multiply the two numbers on each line, in hexadecimal

data Verify {
  thresholds: Counts = default_thresholds,  // thresholds to check, as in 16,24,32 or 8..48:8
}

const default_thresholds = Counts.range(8, 48, 8)

Command is cli.Cli
Verify is cli.Cli { thresholds as "-t --thresholds COUNTS" }

// The ways that a run can fail. Each one holds the message for the user.
type Failure = disagreement(Text) | bad_input(Text) | write_failed(Text)

fn describe(disagreement: Disagreement) -> Text {
  sizes = "{disagreement.a_size} and {disagreement.b_size} limbs"
  "{disagreement.method.label()} and schoolbook give different products for operands of {sizes}"
}

fn print(text: Str) {
  io.write_stdout(text) catch e { fail Failure.write_failed("the output is incomplete: {e}") }
}

fn run_verify(file: cli.FileOrDash, options: Verify) {
  thresholds = options.thresholds.list()
  var line_number = 0
  io.reader_or_stdin(file.path()).each_line(line => {
    line_number += 1
    if verify.product_line(line, thresholds) is some(text) { print(text) }
  }) catch e {
    fail match e {
      BadLine(problem) => Failure.bad_input("line {line_number}: {problem.message}")
      Disagreement(found) => Failure.disagreement("line {line_number}: {describe(found)}")
      io.Error(reason) => Failure.bad_input("{reason}")
      Failure(failure) => failure
    }
  }
}

fn run(command: Command) {
  match command {
    :verify(file, options) => run_verify(file, options)
  }
}

// Prints the message on standard error, with any control characters escaped, and returns the code.
fn report_error(exit_code: u8, message: Str) -> u8 {
  io.report(exit_code, "karatsuba: {system.unquoted_line(message)}")
}

fn main() -> u8 {
  command = cli.read<Command>("karatsuba") catch e { return cli.report(e) }
  run(command) catch failure {
    return match failure {
      :disagreement(message) => report_error(1, message)
      :bad_input(message) => report_error(2, message)
      :write_failed(message) => report_error(3, message)
    }
  }

  0
}
