// marshal-check [--sheets] PLAN
//
// Reads a walk's plan and prints the report, or the volunteers' sheets. This is the only module
// that uses files or streams.
import cli
import io
import system
import ./layout { Printout }
import ./line { Mistake }
import ./plan { is_too_early }
import ./reader
import ./report
import ./roster { BadMove }
import ./sheets
import ./verdict

// Checks that a charity walk's marshals cover every post while walkers can be there.
data Options {
  plan: cli.FileOrDash,  // the posts, routes and roster, or - for standard input
  sheets: Bool,          // print each volunteer's day in place of the report
}

Options is cli.Cli { plan as "PLAN" }

const exit_problems_found = 1
const exit_bad_input = 2
const exit_output_lost = 3

fn read_text(file: cli.FileOrDash) -> Text {
  io.reader_or_stdin(file.path()).read_all().into_text()
    else fail Mistake { line: none, message: "the plan isn't UTF-8 text" }
}

fn check(text: Str, as_sheets: Bool = false) -> Printout {
  claim succeeds == (reader.read(text) returns plan and roster.follow(plan) succeeds)
  claim if succeeds {
    reader.read(text) returns plan
      and roster.follow(plan) returns volunteers
      and result
        == (if as_sheets { sheets.write(plan, volunteers) } else { report.write(plan, volunteers) })
      and result.has_problems == not verdict.is_all_well(plan, volunteers)
  }

  // Nobody is counted as cover from more than three hours before the walk.
  claim if reader.read(text) returns plan and roster.follow(plan) returns volunteers {
    every volunteer in volunteers {
      every stay in volunteer.day.stays { not is_too_early(plan.routes, stay.booking.due) }
    }
  }

  plan = reader.read(text)
  volunteers = roster.follow(plan)
  if as_sheets { sheets.write(plan, volunteers) } else { report.write(plan, volunteers) }
}

fn bad_move_text(move: BadMove) -> Text {
  trouble = match move.reason {
    :no_way => "no route or path joins them"
    :too_far => "they're 10,000 km or more apart"
  }

  "\"{move.volunteer}\" has to go from \"{move.from}\" to \"{move.to}\", but {trouble}"
}

// Prints the message on standard error, with any control characters escaped, and returns the code.
fn report_error(exit_code: u8, message: Str) -> u8 {
  io.report(exit_code, "marshal-check: {system.unquoted_line(message)}")
}

fn main() -> u8 {
  // The only report that's printed is the one for the plan that was given.
  claim before io.write_stdout(printed) {
    any read_text(_) returned given {
      any check(text, _) returned checked { text == given and printed == checked.text }
    }
  }

  // It's laid out as the command line asks.
  claim before check(_, as_sheets) {
    any cli.read<Options>(_) returned asked { as_sheets == asked.sheets }
  }

  // Once the command line is understood, the plan is read, and if it can be read, it's checked.
  claim cli.read failed _ or read_text called
  claim after read_text(_) returned given { check(given, _) called }

  // A plan that can't be checked exits with 2.
  claim cli.read failed _ or check returned _ or result == 2

  // Any other exits with 3 if its report is lost, and otherwise with its verdict.
  claim after check(_, _) returned _ { io.write_stdout called }
  claim every check(_, _) returned checked {
    result == if not io.write_stdout returned _ { 3 } else if checked.has_problems { 1 } else { 0 }
  }

  options = cli.read<Options>("marshal-check") catch e { return cli.report(e) }
  checked = check(read_text(options.plan), options.sheets) catch e {
    return report_error(exit_bad_input, match e {
      Mistake { line: some(number), message } => "line {number}: {message}"
      Mistake { line: none, message } => message
      BadMove(move) => bad_move_text(move)
      io.Error(failure) => "{failure}"
    })
  }

  io.write_stdout(checked.text) catch e {
    return report_error(exit_output_lost, "the report is incomplete: {e}")
  }

  if checked.has_problems { exit_problems_found } else { 0 }
}
