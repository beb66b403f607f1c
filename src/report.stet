// Lays out the report, which has the results of the checks for the organizer.
import ./cover
import ./findings
import ./itinerary { Stay }
import ./juniors
import ./layout {
  Printout, Row, earliest_first, junior_headings, margin_text, period_text, section,
}
import ./minutes { clock }
import ./plan { Plan }
import ./roster { WorkingVolunteer }
import ./verdict { Verdict }

// Whether the text has a section with this title, which was made from just these rows.
spec fn shows(text: Str, title: Str, rows: [Row]) -> Bool {
  any section(heading, _, laid_out) returned part {
    heading == title and laid_out == rows and text.contains(part)
  }
}

pub fn write(plan: Plan, volunteers: [WorkingVolunteer]) -> Printout {
  claim result.has_problems == not verdict.is_all_well(plan, volunteers)
  claim result.text.ends_with(Verdict(plan, volunteers).last_line)
  claim shows(result.text, "Posts in use", in_use_rows(plan))
  claim shows(result.text, "Moves between posts", move_rows(plan, volunteers))
  claim shows(
    result.text,
    "Uncovered periods",
    earliest_first(findings.uncovered(plan, volunteers)),
  )
  claim shows(
    result.text,
    "Understaffed road crossings",
    earliest_first(findings.understaffed(plan, volunteers)),
  )
  claim shows(result.text, "Juniors left alone", earliest_first(juniors.alone(plan, volunteers)))

  found = Verdict(plan, volunteers)
  parts: List<Text> = [
    section("Posts in use", ["Post", "Time", "Routes"], in_use_rows(plan)),
    section(
      "Moves between posts",
      ["Marshal", "From", "To", "Distance", "Leaves", "Arrives", "Due", "Margin"],
      move_rows(plan, volunteers),
    ),
    section(
      "Uncovered periods",
      ["Post", "Time", "Length", "Routes"],
      earliest_first(found.uncovered),
    ),
    section(
      "Understaffed road crossings",
      ["Crossing", "Time", "Length", "Marshals"],
      earliest_first(found.understaffed),
    ),
    section("Juniors left alone", junior_headings, earliest_first(found.alone)),
  ]

  Printout(parts, found)
}

fn in_use_rows(plan: Plan) -> List<Row> {
  claim every id, post in plan.posts {
    every period in cover.in_use(plan, id) {
      any row in result {
        row is [name, time, _] and name == post.name and time == period_text(period)
      }
    }
  }

  var rows = List<Row>()
  for id, post in plan.posts {
    periods = cover.in_use(plan, id)
    if periods.is_empty() { rows.push([post.name, "never", "none"]) }
    for period in periods {
      rows.push([post.name, period_text(period), findings.route_names(plan, id, period)])
    }
  }

  rows
}

// Whether, if the volunteer is late for this stay, a row says who is late, where, and by how much.
spec fn lists_if_late(rows: [Row], plan: Plan, volunteer: WorkingVolunteer, stay: Stay) -> Bool {
  late = (stay.arrives - stay.booking.due).ceil_div(60_000)
  late <= 0 or any row in rows {
    row is [name, _, to, _, _, _, _, margin]
      and name == volunteer.name
      and plan.posts.get(stay.booking.post) is some(post)
      and to == post.name
      and margin == "LATE by {late} min"
  }
}

fn move_rows(plan: Plan, volunteers: [WorkingVolunteer]) -> List<Row> {
  claim every volunteer in volunteers {
    every stay in volunteer.day.stays { lists_if_late(result, plan, volunteer, stay) }
  }

  volunteers.flat_map(volunteer => moves_of(plan, volunteer))
}

fn moves_of(plan: Plan, volunteer: WorkingVolunteer) -> List<Row> {
  claim every stay in volunteer.day.stays { lists_if_late(result, plan, volunteer, stay) }

  var rows = List<Row>()
  stays = volunteer.day.stays
  for next in 1..stays.size {
    invariant every done in 0..min(next, stays.size) {
      lists_if_late(rows, plan, volunteer, stays[done])
    }

    (from, to) = (stays[next - 1], stays[next])
    if from.booking.post == to.booking.post and to.minutes_late() is none { continue }
    rows.push([
      volunteer.name,
      plan.posts[from.booking.post].name,
      plan.posts[to.booking.post].name,
      "{to.booking.distance} m",
      clock(minutes.round_up(from.leaves)),
      clock(minutes.round_up(to.arrives)),
      clock(minutes.round_down(to.booking.due)),
      margin_text(to),
    ])
  }

  rows
}
