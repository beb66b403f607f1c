// Lays out each volunteer's day, to be handed out.
import unicode
import ./itinerary { Stay }
import ./minutes { clock }
import ./plan { Marshal, Plan, Until }
import ./report { Report, Row }
import ./roster { Volunteer }

const headings: Row = ["Post", "Distance", "Due", "Margin", "Until", "Leaves"]

// The sheets end with the report's verdict, so that a faulty roster isn't handed out unawares.
pub fn write(plan: Plan, volunteers: [Volunteer]) -> Report {
  var parts = List<Text>()
  for at, volunteer in volunteers {
    parts.push(report.section(title(volunteer), headings, rows(plan, plan.marshals[at], volunteer)))
  }

  full = report.write(plan, volunteers)
  parts.push(full.last_line)
  Report { ..full, text: parts.join("\n") }
}

fn title(volunteer: Volunteer) -> Text {
  // As a table's cell, so that control characters in the name are replaced, as in the report.
  name = unicode.format_table([[volunteer.name]], [])
  name.trim_suffix("\n") + if volunteer.is_junior { " (junior)" } else { "" }
}

fn rows(plan: Plan, marshal: Marshal, volunteer: Volunteer) -> List<Row> {
  var laid_out = List<Row>()
  for at, shift in roster.working_order(marshal) {
    laid_out.push(row(plan, volunteer.day.stays[at], shift.until, is_first: at == 0))
  }

  laid_out
}

fn row(plan: Plan, stay: Stay, until: Until, is_first: Bool) -> Row {
  [
    plan.posts[stay.booking.post].name,
    if is_first { "-" } else { "{stay.booking.distance} m" },
    clock(minutes.round_down(stay.booking.due)),
    if is_first { "-" } else { report.margin_text(stay) },
    until_text(until),
    clock(minutes.round_up(stay.leaves)),
  ]
}

fn until_text(until: Until) -> Text {
  match until {
    :time(end) => clock(end)
    :clear => "clear"
    :clear_of(pass) =>
      "clear of {pass.route}" + (pass.number.map(number => " pass {number}") else "")
  }
}
