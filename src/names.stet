// Decides when two names are the same.
import unicode

// Returns what's left of a name without its capitals, spacing and quote marks. Two names are the
// same just if their keys are.
//
// Pasted names can have no-break spaces and invisible marks, which the organizer can't see, and
// editors curl quotes without being asked.
pub fn key(name: Str) -> Text {
  var kept = ""
  for c in name.chars {
    if not (unicode.is_default_ignorable(c) or is_quote_mark(c)) { kept.push_char(c) }
  }

  unicode.words(unicode.name_key(kept)).join(" ")
}

fn is_quote_mark(c: Char) -> Bool { c is '\'' | '‘' | '’' | '“' | '”' }
