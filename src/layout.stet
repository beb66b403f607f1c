// What the report and the sheets are both laid out with.
import unicode
import ./findings { Finding }
import ./itinerary { Stay }
import ./minutes { Period, clock }
import ./verdict { Verdict }

// The report or the sheets, ready to be printed.
pub data Printout { text: Text, has_problems: Bool }

pub type Row = List<Text>

pub const junior_headings: Row = ["Junior", "Time", "Length", "Post"]

// Puts a blank line after each part, and ends with the verdict.
pub fn Printout.new(take parts: List<Text>, ending: Verdict) -> Printout {
  claim every part in old parts { result.text.contains(part) }
  claim result.text.ends_with(ending.last_line) and result.has_problems == ending.has_problems

  parts.push(ending.last_line)
  proof join_keeps_parts(parts, "\n")
  Printout { text: parts.join("\n"), has_problems: ending.has_problems }
}

proof fn join_keeps_parts(parts: [Text], separator: Str) {
  claim every part in parts { parts.join(separator).contains(part) }

  if parts.size > 1 { join_keeps_parts(parts[..parts.size - 1], separator) }
}

pub fn section(title: Str, headings: Row, rows: [Row]) -> Text {
  if rows.is_empty() { return "{title}: none\n" }
  var text = "{title}\n"
  for line in unicode.format_table([headings] + rows, []).lines() { text.add("  {line}\n") }
  text
}

pub fn earliest_first(found: [Finding]) -> List<Row> {
  claim is_permutation(result, found.map(finding => finding_row(finding)))

  found.sorted_by(finding => finding.period.start).map(finding => finding_row(finding))
}

fn finding_row(finding: Finding) -> Row {
  [finding.subject, period_text(finding.period), "{finding.period.length()} min", finding.detail]
}

pub fn period_text(period: Period) -> Text { "{clock(period.start)}-{clock(period.end)}" }

pub fn margin_text(stay: Stay) -> Text {
  if stay.minutes_late() is some(late) { return "LATE by {late} min" }
  "{minutes.round_down(stay.booking.due - stay.arrives)} min spare"
}
