// Lays out each volunteer's day, to be handed out.
import unicode
import ./itinerary { Itinerary, Stay }
import ./juniors
import ./layout { Printout, Row, earliest_first, junior_headings, margin_text, section }
import ./minutes { clock }
import ./plan { Plan, Until }
import ./roster { WorkingVolunteer }
import ./verdict { Verdict }

const headings: Row = ["Post", "Distance", "Due", "Margin", "Until", "Leaves"]
const juniors_title = "Don't leave these juniors without an adult"

// The sheets end with the report's verdict, so that a faulty roster isn't handed out unawares.
pub fn write(plan: Plan, volunteers: [WorkingVolunteer]) -> Printout {
  claim result.has_problems == not verdict.is_all_well(plan, volunteers)
  claim result.text.ends_with(Verdict(plan, volunteers).last_line)
  claim every volunteer in volunteers { result.text.contains(sheet(plan, volunteers, volunteer)) }

  parts = volunteers.map(volunteer => sheet(plan, volunteers, volunteer))
  Printout(parts, Verdict(plan, volunteers))
}

fn sheet(plan: Plan, volunteers: [WorkingVolunteer], volunteer: WorkingVolunteer) -> Text {
  // An adult's sheet ends with a table of all the times when they're a junior's company.
  spec found = juniors.accompanied(plan, volunteers, volunteer)
  claim if not volunteer.is_junior and not found.is_empty() {
    result.ends_with(section(juniors_title, junior_headings, earliest_first(found)))
  }

  shifts = section(title(volunteer), headings, rows(plan, volunteer.day))
  if volunteer.is_junior { shifts } else { shifts + juniors_table(plan, volunteers, volunteer) }
}

fn juniors_table(plan: Plan, volunteers: [WorkingVolunteer], adult: WorkingVolunteer) -> Text {
  found = juniors.accompanied(plan, volunteers, adult)
  if found.is_empty() { return "" }
  section(juniors_title, junior_headings, earliest_first(found))
}

fn title(volunteer: WorkingVolunteer) -> Text {
  // As a table's cell, so that control characters in the name are replaced, as in the report.
  name = unicode.format_table([[volunteer.name]], [])
  name.trim_suffix("\n") + if volunteer.is_junior { " (junior)" } else { "" }
}

// Whether the row names the stay's post, and its Due and Leaves enclose all of the stay's cover.
spec fn encloses(row: Row, plan: Plan, stay: Stay) -> Bool {
  row is [name, _, due, _, _, leaves]
    and plan.posts.get(stay.booking.post) is some(post)
    and name == post.name
    and any from in 0..Int.max_value() {
      any to in 0..Int.max_value() {
        due == clock(from) and leaves == clock(to) and every instant: Int {
          if stay.covers(stay.booking.post, instant) { from * 60_000 <= instant < to * 60_000 }
        }
      }
    }
}

fn rows(plan: Plan, day: Itinerary) -> List<Row> {
  claim result.size == day.stays.size
  claim every at, laid_out in result { encloses(laid_out, plan, day.stays[at]) }

  var laid_out = List<Row>()
  for at, stay in day.stays { laid_out.push(row(plan, stay, is_first: at == 0)) }
  laid_out
}

fn row(plan: Plan, stay: Stay, is_first: Bool) -> Row {
  claim if stay.leaves >= 0 { encloses(result, plan, stay) }
  claim if not is_first and stay.minutes_late() is some(late) {
    result is [_, _, _, margin, _, _] and margin == "LATE by {late} min"
  }

  [
    plan.posts[stay.booking.post].name,
    if is_first { "-" } else { "{stay.booking.distance} m" },
    clock(minutes.round_down(stay.booking.due)),
    if is_first { "-" } else { margin_text(stay) },
    until_text(stay.booking.until.value),
    clock(minutes.round_up(stay.leaves)),
  ]
}

fn until_text(until: Until) -> Text {
  match until {
    :time(end) => clock(end)
    :clear => "clear"
    :clear_of(pass) =>
      "clear of {pass.route}" + (pass.number.map(number => " pass {number}") else "")
  }
}
