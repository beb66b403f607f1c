// Gathers the problems of every post.
import ./cover
import ./minutes { Period }
import ./plan { Plan, Post, PostId }
import ./roster { WorkingVolunteer }
import ./walkers

// A time that's listed for a post or a junior, who is its subject.
pub data Finding { subject: Text, period: Period, detail: Text }

spec fn Finding.has_minute(self, minute: Int) -> Bool { @period.start <= minute < @period.end }

pub spec fn lists(found: [Finding], subject: Text, minute: Int) -> Bool {
  any finding in found { finding.subject == subject and finding.has_minute(minute) }
}

// Whether each post's uncovered minutes are listed under its name, and no others are.
spec fn lists_uncovered(
  found: [Finding],
  posts: [Post],
  plan: Plan,
  volunteers: [WorkingVolunteer],
) -> Bool {
  every name: Text {
    every minute: Int {
      lists(found, name, minute) == any id, post in posts {
        post.name == name and cover.is_short_in(plan, volunteers, id, 1, minute)
      }
    }
  }
}

pub fn uncovered(plan: Plan, volunteers: [WorkingVolunteer]) -> List<Finding> {
  claim result.is_empty() == cover.are_posts_covered(plan, volunteers)
  claim lists_uncovered(result, plan.posts, plan, volunteers)

  var found = List<Finding>()
  for id, post in plan.posts {
    invariant lists_uncovered(found, plan.posts[..id], plan, volunteers)

    found.append(cover.uncovered(plan, volunteers, id)
      .map(period => Finding { subject: post.name, period, detail: route_names(plan, id, period) }))
  }

  found
}

// Whether each crossing's understaffed minutes are listed under its name, and no others are.
spec fn lists_understaffed(
  found: [Finding],
  posts: [Post],
  plan: Plan,
  volunteers: [WorkingVolunteer],
) -> Bool {
  every name: Text {
    every minute: Int {
      lists(found, name, minute) == any id, post in posts {
        post.name == name
          and post.kind is :crossing(needs)
          and cover.is_short_in(plan, volunteers, id, needs, minute)
      }
    }
  }
}

pub fn understaffed(plan: Plan, volunteers: [WorkingVolunteer]) -> List<Finding> {
  claim result.is_empty() == cover.are_crossings_staffed(plan, volunteers)
  claim lists_understaffed(result, plan.posts, plan, volunteers)

  var found = List<Finding>()
  for id, post in plan.posts {
    invariant lists_understaffed(found, plan.posts[..id], plan, volunteers)

    :crossing(needs) = post.kind else continue
    found.append(cover.understaffed(plan, volunteers, id).map(period => {
      fewest = cover.fewest_present(plan, volunteers, id, period)
      Finding { subject: post.name, period, detail: "as few as {fewest} of {needs}" }
    }))
  }

  found
}

// Names the routes whose walkers can be at the post during the period.
pub fn route_names(plan: Plan, post: PostId, period: Period) -> Text {
  plan.routes
    .filter_map(
      route => if walkers.route_windows(route, post).any(span => span.overlaps(period.span())) {
        route.name
      } else {
        none
      }
    )
    .join(", ")
}
