// Helpers that the tests share.
import ./reader

// Returns the line and the message that the plan is refused with, or else "accepted".
pub fn refusal(text: Str) -> Text {
  _ = reader.read(text) catch mistake { return "{mistake.line else 0}: {mistake.message}" }
  "accepted"
}
