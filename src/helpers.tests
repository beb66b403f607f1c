// Helpers that the tests share. Those that call main.stet are in main.tests.
import server/scenarios { CommandResult }
import ./reader

// Returns the line and the message that the plan is refused with, or else "accepted".
pub fn refusal(text: Str) -> Text {
  _ = reader.read(text) catch mistake { return "{mistake.line else 0}: {mistake.message}" }
  "accepted"
}

// How the tool ends when it has checked a plan.
pub fn printed(stdout: Str, exit_code: Int) -> CommandResult { CommandResult { exit_code, stdout } }

// How the tool ends when it refuses one.
pub fn refused(message: Str) -> CommandResult {
  CommandResult { exit_code: 2, stderr: "marshal-check: {message}\n" }
}

// Leaves single spaces between the columns of a table, and no indentation.
pub fn squeezed(text: Str) -> Text {
  text.lines().map(row => row.words().list().join(" ")).join("\n")
}
