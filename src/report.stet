// Lays out the results of the checks for the organizer.
import unicode
import ./cover
import ./itinerary { Stay }
import ./minutes { Period }
import ./plan { Plan, Post, PostId }
import ./roster { Volunteer }
import ./walkers

type Row = List<Text>

// A time when there's a problem with a post or a junior, who is its subject.
type Finding { subject: Text, period: Period, detail: Text }

spec fn Finding.has_minute(self, minute: Int) -> Bool { @period.start <= minute < @period.end }

spec fn lists(found: [Finding], subject: Text, minute: Int) -> Bool {
  any finding in found { finding.subject == subject and finding.has_minute(minute) }
}

pub data Report { text: Text, has_problems: Bool }

pub fn write(plan: Plan, volunteers: [Volunteer]) -> Report {
  claim result.has_problems == not cover.is_all_well(plan, volunteers)
  claim any verdict(_) returned last_line {
    result.text.ends_with(last_line)
      and last_line.starts_with(
        if result.has_problems { "Problems: " } else { "No problems found." }
      )
  }

  uncovered = find_uncovered(plan, volunteers)
  understaffed = find_understaffed(plan, volunteers)
  alone = find_alone(plan, volunteers)
  problems = [
    (uncovered.size, "uncovered period"),
    (understaffed.size, "understaffed period"),
    (alone.size, "unsupervised period"),
    (count_late(volunteers), "late arrival"),
  ].filter_map(((count, noun)) => if count > 0 { count.with_noun(noun) } else { none })

  parts: List<Text> = [
    section("Posts in use", ["Post", "Time", "Routes"], in_use_rows(plan)),
    section(
      "Moves between posts",
      ["Marshal", "From", "To", "Distance", "Leaves", "Arrives", "Due", "Margin"],
      move_rows(plan, volunteers),
    ),
    section("Uncovered periods", ["Post", "Time", "Length", "Routes"], earliest_first(uncovered)),
    section(
      "Understaffed road crossings",
      ["Crossing", "Time", "Length", "Marshals"],
      earliest_first(understaffed),
    ),
    section("Juniors left alone", ["Junior", "Time", "Length", "Post"], earliest_first(alone)),
    verdict(problems),
  ]

  Report { text: parts.join("\n"), has_problems: not problems.is_empty() }
}

fn verdict(problems: [Text]) -> Text {
  if problems.is_empty() { "No problems found.\n" } else { "Problems: {problems.join(", ")}.\n" }
}

fn count_late(volunteers: [Volunteer]) -> Int {
  claim result >= 0 and (result == 0) == cover.are_all_in_time(volunteers)

  volunteers.sum(volunteer => volunteer.day.stays.count(stay => stay.minutes_late() is not none))
}

fn in_use_rows(plan: Plan) -> List<Row> {
  var rows = List<Row>()
  for id, post in plan.posts {
    periods = cover.in_use(plan, id)
    if periods.is_empty() { rows.push([post.name, "never", "none"]) }
    for period in periods {
      rows.push([post.name, period_text(period), route_names(plan, id, period)])
    }
  }

  rows
}

fn move_rows(plan: Plan, volunteers: [Volunteer]) -> List<Row> {
  var rows = List<Row>()
  for volunteer in volunteers {
    stays = volunteer.day.stays
    for next in 1..stays.size {
      (from, to) = (stays[next - 1], stays[next])
      if from.booking.post == to.booking.post and to.minutes_late() is none { continue }
      rows.push([
        volunteer.name,
        plan.posts[from.booking.post].name,
        plan.posts[to.booking.post].name,
        "{to.booking.distance} m",
        clock(minutes.round_up(from.leaves)),
        clock(minutes.round_up(to.arrives)),
        clock(minutes.round_down(to.booking.due)),
        margin_text(to),
      ])
    }
  }

  rows
}

fn margin_text(stay: Stay) -> Text {
  if stay.minutes_late() is some(late) { return "LATE by {late} min" }
  "{minutes.round_down(stay.booking.due - stay.arrives)} min spare"
}

// Whether each post's uncovered minutes are listed under its name, and no others are.
spec fn lists_uncovered(
  found: [Finding],
  posts: [Post],
  plan: Plan,
  volunteers: [Volunteer],
) -> Bool {
  every name: Text {
    every minute: Int {
      lists(found, name, minute) == any id, post in posts {
        post.name == name and cover.is_short_in(plan, volunteers, id, 1, minute)
      }
    }
  }
}

fn find_uncovered(plan: Plan, volunteers: [Volunteer]) -> List<Finding> {
  claim result.is_empty() == cover.are_posts_covered(plan, volunteers)
  claim lists_uncovered(result, plan.posts, plan, volunteers)

  var found = List<Finding>()
  for id, post in plan.posts {
    invariant found.is_empty()
      == every done in 0..id { cover.is_staffed(plan, volunteers, done, 1) }
    invariant lists_uncovered(found, plan.posts[..id], plan, volunteers)

    found.append(cover.uncovered(plan, volunteers, id)
      .map(period => Finding { subject: post.name, period, detail: route_names(plan, id, period) }))
  }

  found
}

// Whether each crossing's understaffed minutes are listed under its name, and no others are.
spec fn lists_understaffed(
  found: [Finding],
  posts: [Post],
  plan: Plan,
  volunteers: [Volunteer],
) -> Bool {
  every name: Text {
    every minute: Int {
      lists(found, name, minute) == any id, post in posts {
        post.name == name
          and post.kind is :crossing(needs)
          and cover.is_short_in(plan, volunteers, id, needs, minute)
      }
    }
  }
}

fn find_understaffed(plan: Plan, volunteers: [Volunteer]) -> List<Finding> {
  claim result.is_empty() == cover.are_crossings_staffed(plan, volunteers)
  claim lists_understaffed(result, plan.posts, plan, volunteers)

  var found = List<Finding>()
  for id, post in plan.posts {
    invariant lists_understaffed(found, plan.posts[..id], plan, volunteers)

    :crossing(needs) = post.kind else continue
    found.append(cover.understaffed(plan, volunteers, id).map(period => {
      fewest = cover.fewest_present(plan, volunteers, id, period)
      Finding { subject: post.name, period, detail: "as few as {fewest} of {needs}" }
    }))
  }

  found
}

// Whether the minutes that each junior among `people` spends alone are listed under their name, and
// no others are.
spec fn lists_alone(found: [Finding], people: [Volunteer], volunteers: [Volunteer]) -> Bool {
  every name: Text {
    every minute: Int {
      lists(found, name, minute) == any person in people {
        person.name == name and person.is_junior and cover.is_alone_in(person, volunteers, minute)
      }
    }
  }
}

fn find_alone(plan: Plan, volunteers: [Volunteer]) -> List<Finding> {
  claim result.is_empty() == cover.are_juniors_supervised(volunteers)
  claim lists_alone(result, volunteers, volunteers)

  var found = List<Finding>()
  for at, volunteer in volunteers {
    invariant found.is_empty() == every done in volunteers[..at] {
      if done.is_junior { cover.is_always_supervised(done, volunteers) }
    }

    invariant lists_alone(found, volunteers[..at], volunteers)

    if volunteer.is_junior { found.append(times_alone(plan, volunteers, volunteer)) }
  }

  found
}

fn times_alone(plan: Plan, volunteers: [Volunteer], junior: Volunteer) -> List<Finding> {
  claim result.is_empty() == cover.is_always_supervised(junior, volunteers)
  claim every name: Text {
    every minute: Int {
      lists(result, name, minute)
        == (junior.name == name and cover.is_alone_in(junior, volunteers, minute))
    }
  }

  var found = List<Finding>()
  posts = Set.of(junior.day.stays.map(stay => stay.booking.post)).keys()
  for at, post in posts {
    invariant found.is_empty()
      == every done in posts[..at] { cover.is_supervised(junior, volunteers, done) }
    invariant every finding in found { finding.subject == junior.name }
    invariant every minute: Int {
      lists(found, junior.name, minute)
        == any done in posts[..at] { cover.is_alone_at(junior, volunteers, done, minute) }
    }

    found.append(cover.left_alone(junior, volunteers, post)
      .map(period => Finding { subject: junior.name, period, detail: plan.posts[post].name }))
  }

  found
}

fn Finding.row(self) -> Row {
  [@subject, period_text(@period), "{@period.length()} min", @detail]
}

fn earliest_first(found: [Finding]) -> List<Row> {
  claim is_permutation(result, found.map(finding => finding.row()))

  found.sorted_by(finding => finding.period.start).map(finding => finding.row())
}

// Names the routes whose walkers can be at the post during the period.
fn route_names(plan: Plan, post: PostId, period: Period) -> Text {
  plan.routes
    .filter_map(
      route => if walkers.route_windows(route, post).any(span => span.overlaps(period.span())) {
        route.name
      } else {
        none
      }
    )
    .join(", ")
}

fn section(title: Str, headings: Row, rows: [Row]) -> Text {
  if rows.is_empty() { return "{title}: none\n" }
  var text = "{title}\n"
  for line in unicode.format_table([headings] + rows, []).lines() { text.add("  {line}\n") }
  text
}

fn period_text(period: Period) -> Text { "{clock(period.start)}-{clock(period.end)}" }

// Hours go on past 24 after midnight, as they do in the plan.
fn clock(minute: Int) -> Text { "{(minute / 60).zero_pad(2)}:{(minute % 60).zero_pad(2)}" }
