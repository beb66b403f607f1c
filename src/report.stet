// Lays out the results of the checks for the organizer.
import unicode
import ./cover
import ./minutes { Period }
import ./plan { Plan, PostId }
import ./walkers

type Row = List<Text>

pub fn write(plan: Plan) -> Text {
  section("Posts in use", ["Post", "Time", "Routes"], in_use_rows(plan))
}

fn in_use_rows(plan: Plan) -> List<Row> {
  var rows = List<Row>()
  for id, post in plan.posts {
    periods = cover.in_use(plan, id)
    if periods.is_empty() { rows.push([post.name, "never", "none"]) }
    for period in periods {
      rows.push([post.name, period_text(period), route_names(plan, id, period)])
    }
  }

  rows
}

// Names the routes whose walkers can be at the post during the period.
fn route_names(plan: Plan, post: PostId, period: Period) -> Text {
  plan.routes
    .filter_map(route => if walkers.route_windows(route, post).any(span => period.overlaps(span)) {
      route.name
    } else {
      none
    })
    .join(", ")
}

fn section(title: Str, headings: Row, rows: [Row]) -> Text {
  var text = "{title}\n"
  for line in unicode.format_table([headings] + rows, []).lines() { text.add("  {line}\n") }
  text
}

fn period_text(period: Period) -> Text { "{clock(period.start)}-{clock(period.end)}" }

// Hours go on past 24 after midnight, as they do in the plan.
fn clock(minute: Int) -> Text { "{(minute / 60).zero_pad(2)}:{(minute % 60).zero_pad(2)}" }
