// Lays out the results of the checks for the organizer.
import unicode
import ./cover
import ./findings { Finding }
import ./itinerary { Stay }
import ./juniors
import ./minutes { Period, clock }
import ./plan { Plan }
import ./roster { WorkingVolunteer }
import ./verdict

pub type Row = List<Text>

pub const junior_headings: Row = ["Junior", "Time", "Length", "Post"]

pub data Report { text: Text, last_line: Text, has_problems: Bool }

// Whether the text has a section with this title, which was made from just these rows.
spec fn shows(text: Str, title: Str, rows: [Row]) -> Bool {
  any section(heading, _, laid_out) returned part {
    heading == title and laid_out == rows and text.contains(part)
  }
}

pub fn write(plan: Plan, volunteers: [WorkingVolunteer]) -> Report {
  claim result.has_problems == not verdict.is_all_well(plan, volunteers)
  claim result.text.ends_with(result.last_line)
  claim result.last_line.starts_with(
    if result.has_problems { "Problems: " } else { "No problems found." }
  )

  claim shows(result.text, "Posts in use", in_use_rows(plan))
  claim shows(result.text, "Moves between posts", move_rows(plan, volunteers))
  claim shows(
    result.text,
    "Uncovered periods",
    earliest_first(findings.uncovered(plan, volunteers)),
  )
  claim shows(
    result.text,
    "Understaffed road crossings",
    earliest_first(findings.understaffed(plan, volunteers)),
  )
  claim shows(result.text, "Juniors left alone", earliest_first(juniors.alone(plan, volunteers)))

  uncovered = findings.uncovered(plan, volunteers)
  understaffed = findings.understaffed(plan, volunteers)
  alone = juniors.alone(plan, volunteers)
  problems = [
    (uncovered.size, "uncovered period"),
    (understaffed.size, "understaffed period"),
    (alone.size, "unsupervised period"),
    (verdict.count_late(volunteers), "late arrival"),
  ].filter_map(((count, noun)) => if count > 0 { count.with_noun(noun) } else { none })

  last_line = verdict_line(problems)
  parts: List<Text> = [
    section("Posts in use", ["Post", "Time", "Routes"], in_use_rows(plan)),
    section(
      "Moves between posts",
      ["Marshal", "From", "To", "Distance", "Leaves", "Arrives", "Due", "Margin"],
      move_rows(plan, volunteers),
    ),
    section("Uncovered periods", ["Post", "Time", "Length", "Routes"], earliest_first(uncovered)),
    section(
      "Understaffed road crossings",
      ["Crossing", "Time", "Length", "Marshals"],
      earliest_first(understaffed),
    ),
    section("Juniors left alone", junior_headings, earliest_first(alone)),
    last_line,
  ]

  proof join_keeps_parts(parts, "\n")
  Report { text: parts.join("\n"), last_line, has_problems: not problems.is_empty() }
}

pub proof fn join_keeps_parts(parts: [Text], separator: Str) {
  claim every part in parts { parts.join(separator).contains(part) }

  if parts.size > 1 { join_keeps_parts(parts[..parts.size - 1], separator) }
}

fn verdict_line(problems: [Text]) -> Text {
  if problems.is_empty() { "No problems found.\n" } else { "Problems: {problems.join(", ")}.\n" }
}

fn in_use_rows(plan: Plan) -> List<Row> {
  claim every id, post in plan.posts {
    every period in cover.in_use(plan, id) {
      any row in result {
        row is [name, time, _] and name == post.name and time == period_text(period)
      }
    }
  }

  var rows = List<Row>()
  for id, post in plan.posts {
    periods = cover.in_use(plan, id)
    if periods.is_empty() { rows.push([post.name, "never", "none"]) }
    for period in periods {
      rows.push([post.name, period_text(period), findings.route_names(plan, id, period)])
    }
  }

  rows
}

// Whether, if the volunteer is late for this stay, a row says who is late, where, and by how much.
spec fn lists_if_late(rows: [Row], plan: Plan, volunteer: WorkingVolunteer, stay: Stay) -> Bool {
  late = (stay.arrives - stay.booking.due).ceil_div(60_000)
  late <= 0 or any row in rows {
    row is [name, _, to, _, _, _, _, margin]
      and name == volunteer.name
      and plan.posts.get(stay.booking.post) is some(post)
      and to == post.name
      and margin == "LATE by {late} min"
  }
}

fn move_rows(plan: Plan, volunteers: [WorkingVolunteer]) -> List<Row> {
  claim every volunteer in volunteers {
    every stay in volunteer.day.stays { lists_if_late(result, plan, volunteer, stay) }
  }

  volunteers.flat_map(volunteer => moves_of(plan, volunteer))
}

fn moves_of(plan: Plan, volunteer: WorkingVolunteer) -> List<Row> {
  claim every stay in volunteer.day.stays { lists_if_late(result, plan, volunteer, stay) }

  var rows = List<Row>()
  stays = volunteer.day.stays
  for next in 1..stays.size {
    invariant every done in 0..min(next, stays.size) {
      lists_if_late(rows, plan, volunteer, stays[done])
    }

    (from, to) = (stays[next - 1], stays[next])
    if from.booking.post == to.booking.post and to.minutes_late() is none { continue }
    rows.push([
      volunteer.name,
      plan.posts[from.booking.post].name,
      plan.posts[to.booking.post].name,
      "{to.booking.distance} m",
      clock(minutes.round_up(from.leaves)),
      clock(minutes.round_up(to.arrives)),
      clock(minutes.round_down(to.booking.due)),
      margin_text(to),
    ])
  }

  rows
}

pub fn margin_text(stay: Stay) -> Text {
  if stay.minutes_late() is some(late) { return "LATE by {late} min" }
  "{minutes.round_down(stay.booking.due - stay.arrives)} min spare"
}

fn finding_row(finding: Finding) -> Row {
  [finding.subject, period_text(finding.period), "{finding.period.length()} min", finding.detail]
}

pub fn earliest_first(found: [Finding]) -> List<Row> {
  claim is_permutation(result, found.map(finding => finding_row(finding)))

  found.sorted_by(finding => finding.period.start).map(finding => finding_row(finding))
}

pub fn section(title: Str, headings: Row, rows: [Row]) -> Text {
  if rows.is_empty() { return "{title}: none\n" }
  var text = "{title}\n"
  for line in unicode.format_table([headings] + rows, []).lines() { text.add("  {line}\n") }
  text
}

fn period_text(period: Period) -> Text { "{clock(period.start)}-{clock(period.end)}" }
