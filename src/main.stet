// marshal-check PLAN
//
// Reads a walk's plan and prints the report. This is the only module that uses files or streams.
import cli
import io
import system
import ./line { Mistake }
import ./reader
import ./report

// Checks that a charity walk's marshals cover every post while walkers can be there.
data Options {
  plan: cli.FileOrDash,  // the posts, routes and roster, or - for standard input
}

Options is cli.Cli { plan as "PLAN" }

const exit_bad_input = 2
const exit_output_lost = 3

fn read_text(file: cli.FileOrDash) -> Text {
  io.reader_or_stdin(file.path()).read_all().into_text()
    else fail Mistake { line: none, message: "the plan isn't UTF-8 text" }
}

// Prints the message on standard error, with any control characters escaped, and returns the code.
fn report_error(exit_code: u8, message: Str) -> u8 {
  io.report(exit_code, "marshal-check: {system.unquoted_line(message)}")
}

fn main() -> u8 {
  options = cli.read<Options>("marshal-check") catch e { return cli.report(e) }
  plan = reader.read(read_text(options.plan)) catch e {
    return report_error(exit_bad_input, match e {
      Mistake { line: some(number), message } => "line {number}: {message}"
      Mistake { line: none, message } => message
      io.Error(failure) => "{failure}"
    })
  }

  io.write_stdout(report.write(plan)) catch e {
    return report_error(exit_output_lost, "the report is incomplete: {e}")
  }

  0
}
