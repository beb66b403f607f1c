// Gathers the problems of every post and every volunteer, and the times that juniors have company.
import ./cover
import ./itinerary { Itinerary, Move }
import ./minutes { Period }
import ./plan { Plan, Post, PostId }
import ./roster { Volunteer }
import ./walkers

// A time that's listed for a post or a junior, who is its subject.
pub data Finding { subject: Text, period: Period, detail: Text }

spec fn Finding.has_minute(self, minute: Int) -> Bool { @period.start <= minute < @period.end }

spec fn lists(found: [Finding], subject: Text, minute: Int) -> Bool {
  any finding in found { finding.subject == subject and finding.has_minute(minute) }
}

pub fn count_late(volunteers: [Volunteer]) -> Int {
  claim result >= 0 and (result == 0) == cover.are_all_in_time(volunteers)

  volunteers.sum(volunteer => volunteer.day.stays.count(stay => stay.minutes_late() is not none))
}

// Whether each post's uncovered minutes are listed under its name, and no others are.
spec fn lists_uncovered(
  found: [Finding],
  posts: [Post],
  plan: Plan,
  volunteers: [Volunteer],
) -> Bool {
  every name: Text {
    every minute: Int {
      lists(found, name, minute) == any id, post in posts {
        post.name == name and cover.is_short_in(plan, volunteers, id, 1, minute)
      }
    }
  }
}

pub fn uncovered(plan: Plan, volunteers: [Volunteer]) -> List<Finding> {
  claim result.is_empty() == cover.are_posts_covered(plan, volunteers)
  claim lists_uncovered(result, plan.posts, plan, volunteers)

  var found = List<Finding>()
  for id, post in plan.posts {
    invariant lists_uncovered(found, plan.posts[..id], plan, volunteers)

    found.append(cover.uncovered(plan, volunteers, id)
      .map(period => Finding { subject: post.name, period, detail: route_names(plan, id, period) }))
  }

  found
}

// Whether each crossing's understaffed minutes are listed under its name, and no others are.
spec fn lists_understaffed(
  found: [Finding],
  posts: [Post],
  plan: Plan,
  volunteers: [Volunteer],
) -> Bool {
  every name: Text {
    every minute: Int {
      lists(found, name, minute) == any id, post in posts {
        post.name == name
          and post.kind is :crossing(needs)
          and cover.is_short_in(plan, volunteers, id, needs, minute)
      }
    }
  }
}

pub fn understaffed(plan: Plan, volunteers: [Volunteer]) -> List<Finding> {
  claim result.is_empty() == cover.are_crossings_staffed(plan, volunteers)
  claim lists_understaffed(result, plan.posts, plan, volunteers)

  var found = List<Finding>()
  for id, post in plan.posts {
    invariant lists_understaffed(found, plan.posts[..id], plan, volunteers)

    :crossing(needs) = post.kind else continue
    found.append(cover.understaffed(plan, volunteers, id).map(period => {
      fewest = cover.fewest_present(plan, volunteers, id, period)
      Finding { subject: post.name, period, detail: "as few as {fewest} of {needs}" }
    }))
  }

  found
}

// Whether the minutes that each junior among `people` spends alone are listed under their name, and
// no others are.
spec fn lists_alone(found: [Finding], people: [Volunteer], volunteers: [Volunteer]) -> Bool {
  every name: Text {
    every minute: Int {
      lists(found, name, minute) == any person in people {
        person.name == name and person.is_junior and cover.is_alone_in(person, volunteers, minute)
      }
    }
  }
}

pub fn alone(plan: Plan, volunteers: [Volunteer]) -> List<Finding> {
  claim result.is_empty() == cover.are_juniors_supervised(volunteers)
  claim lists_alone(result, volunteers, volunteers)

  var found = List<Finding>()
  for at, volunteer in volunteers {
    invariant found.is_empty() == every done in volunteers[..at] {
      if done.is_junior { cover.is_always_supervised(done, volunteers) }
    }

    if volunteer.is_junior { found.append(times_alone(plan, volunteers, volunteer)) }
  }

  found
}

fn times_alone(plan: Plan, volunteers: [Volunteer], junior: Volunteer) -> List<Finding> {
  claim result.is_empty() == cover.is_always_supervised(junior, volunteers)
  claim every name: Text {
    every minute: Int {
      lists(result, name, minute)
        == (junior.name == name and cover.is_alone_in(junior, volunteers, minute))
    }
  }

  // The report keeps this order for rows that start in the same minute.
  alone_at_posts(plan, volunteers, junior) + alone_on_the_way(plan, volunteers, junior)
}

fn alone_at_posts(plan: Plan, volunteers: [Volunteer], junior: Volunteer) -> List<Finding> {
  claim result.is_empty() == every post: PostId { cover.is_supervised(junior, volunteers, post) }
  claim every finding in result { finding.subject == junior.name }
  claim every minute: Int {
    lists(result, junior.name, minute)
      == any post: PostId { cover.is_alone_at(junior, volunteers, post, minute) }
  }

  var found = List<Finding>()
  posts = junior.day.posts()
  for at, post in posts {
    invariant found.is_empty()
      == every done in posts[..at] { cover.is_supervised(junior, volunteers, done) }
    invariant every finding in found { finding.subject == junior.name }
    invariant every minute: Int {
      lists(found, junior.name, minute)
        == any done in posts[..at] { cover.is_alone_at(junior, volunteers, done, minute) }
    }

    found.append(cover.left_alone(junior, volunteers, post)
      .map(period => Finding { subject: junior.name, period, detail: plan.posts[post].name }))
  }

  found
}

fn alone_on_the_way(plan: Plan, volunteers: [Volunteer], junior: Volunteer) -> List<Finding> {
  claim result.is_empty() == every move: Move { not cover.moves_alone(junior, volunteers, move) }
  claim every finding in result { finding.subject == junior.name }
  claim every minute: Int {
    lists(result, junior.name, minute) == cover.is_alone_on_the_way(junior, volunteers, minute)
  }

  cover.lone_moves(junior, volunteers).map(move => on_the_way(plan, junior, move))
}

fn on_the_way(plan: Plan, junior: Volunteer, move: Move) -> Finding {
  Finding {
    subject: junior.name,
    period: minutes.round_out(move.time),
    detail: "{plan.posts[move.from].name} to {plan.posts[move.to].name}",
  }
}

// Whether the minutes that each junior among `people` spends in the adult's company are listed
// under their name, and no others are.
spec fn lists_accompanied(found: [Finding], people: [Volunteer], adult: Volunteer) -> Bool {
  every name: Text {
    every minute: Int {
      lists(found, name, minute) == any person in people {
        person.name == name and person.is_junior and cover.is_accompanied_in(person, adult, minute)
      }
    }
  }
}

// Returns the times when this adult is a junior's company, whoever else is there.
pub fn accompanied(plan: Plan, volunteers: [Volunteer], adult: Volunteer) -> List<Finding> {
  claim lists_accompanied(result, volunteers, adult)

  var found = List<Finding>()
  for at, volunteer in volunteers {
    invariant lists_accompanied(found, volunteers[..at], adult)

    // In a large walk, most pairs never meet, and this is the quickest way to tell.
    if volunteer.is_junior and volunteer.day.shares_a_post(adult.day) {
      found.append(times_accompanied(plan, volunteer, adult))
    }
  }

  found
}

fn times_accompanied(plan: Plan, junior: Volunteer, adult: Volunteer) -> List<Finding> {
  claim every name: Text {
    every minute: Int {
      lists(result, name, minute)
        == (junior.name == name and cover.is_accompanied_in(junior, adult, minute))
    }
  }

  // These are in the same order as a junior's times alone.
  accompanied_at_posts(plan, junior, adult) + accompanied_on_the_way(plan, junior, adult)
}

fn accompanied_at_posts(plan: Plan, junior: Volunteer, adult: Volunteer) -> List<Finding> {
  claim every finding in result { finding.subject == junior.name }
  claim every minute: Int {
    lists(result, junior.name, minute)
      == any post: PostId { cover.is_accompanied_at(junior, adult, post, minute) }
  }

  var found = List<Finding>()
  posts = junior.day.posts()
  for at, post in posts {
    invariant every minute: Int {
      lists(found, junior.name, minute)
        == any done in posts[..at] { cover.is_accompanied_at(junior, adult, done, minute) }
    }

    found.append(cover.accompanied(junior, adult, post)
      .map(period => Finding { subject: junior.name, period, detail: plan.posts[post].name }))
  }

  found
}

fn accompanied_on_the_way(plan: Plan, junior: Volunteer, adult: Volunteer) -> List<Finding> {
  claim every finding in result { finding.subject == junior.name }
  claim every minute: Int {
    lists(result, junior.name, minute) == cover.is_accompanied_on_the_way(junior, adult, minute)
  }

  cover.shared_moves(junior, adult).map(move => on_the_way(plan, junior, move))
}

// Whether the two are at one post, or side by side between posts.
spec fn are_together(one: Itinerary, other: Itinerary, instant: Int) -> Bool {
  (any own in one.stays {
    any theirs in other.stays {
      own.booking.post == theirs.booking.post
        and max(own.arrives, theirs.arrives) <= instant < min(own.leaves, theirs.leaves)
    }
  })
    or any move: Move {
      one.makes(move) and other.makes(move) and move.time.start <= instant < move.time.end
    }
}

// Whatever a junior is doing at any instant of their day, an adult is with them, or else that
// minute is listed.
pub proof fn no_junior_is_missed(
  plan: Plan,
  volunteers: [Volunteer],
  junior: Volunteer,
  instant: Int,
) {
  require volunteers.has(junior), junior.is_junior, junior.day.includes(instant)
  claim if alone(plan, volunteers) returns found {
    lists(found, junior.name, instant.floor_div(60_000)) or any adult in volunteers {
      not adult.is_junior and are_together(junior.day, adult.day, instant)
    }
  }

  itinerary.day_has_no_holes(junior.day, instant)
  if not cover.is_alone_in(junior, volunteers, instant.floor_div(60_000)) {
    prove every post: PostId { not cover.lacks_adult(junior, volunteers, post, instant) }
  }
}

// Each minute of a junior's day is listed as alone, or else some adult is told of it.
pub proof fn no_junior_is_forgotten(
  plan: Plan,
  volunteers: [Volunteer],
  junior: Volunteer,
  instant: Int,
) {
  require volunteers.has(junior), junior.is_junior, junior.day.includes(instant)

  spec minute = instant.floor_div(60_000)
  claim if alone(plan, volunteers) returns found {
    lists(found, junior.name, minute) or any adult in volunteers {
      not adult.is_junior
        and if accompanied(plan, volunteers, adult) returns told {
          lists(told, junior.name, minute)
        }
    }
  }

  itinerary.day_has_no_holes(junior.day, instant)
  if not cover.is_alone_in(junior, volunteers, minute) {
    prove any adult in volunteers {
      not adult.is_junior and cover.is_accompanied_in(junior, adult, minute)
    }
  }
}

// Names the routes whose walkers can be at the post during the period.
pub fn route_names(plan: Plan, post: PostId, period: Period) -> Text {
  plan.routes
    .filter_map(
      route => if walkers.route_windows(route, post).any(span => span.overlaps(period.span())) {
        route.name
      } else {
        none
      }
    )
    .join(", ")
}
