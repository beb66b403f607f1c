// The checks that are made of each post.
import ./minutes { Period }
import ./plan { Plan, PostId }
import ./roster { Volunteer }
import ./spans
import ./walkers

// Whether a walker can be at the post, on any pass of any route.
pub spec fn needs_cover(plan: Plan, post: PostId, instant: Int) -> Bool {
  any route in plan.routes {
    any pass in route.passes {
      pass.post == post
        and walkers.window(route, pass.at).start <= instant < walkers.window(route, pass.at).end
    }
  }
}

pub fn in_use(plan: Plan, post: PostId) -> List<Period> {
  claim every minute: Int {
    minutes.lists(result, minute)
      == any instant in minute * 60_000..(minute + 1) * 60_000 { needs_cover(plan, post, instant) }
  }

  short_of(plan, volunteers: [], post: post, wanted: 1)
}

// How many of the volunteers are on duty at the post.
pub spec fn staff(volunteers: [Volunteer], post: PostId, instant: Int) -> Int {
  volunteers.count(volunteer => volunteer.day.covers(post, instant))
}

// Returns the minutes in which, at some instant, walkers can find fewer than `wanted` marshals.
fn short_of(plan: Plan, volunteers: [Volunteer], post: PostId, wanted: Int) -> List<Period> {
  claim every minute: Int {
    minutes.lists(result, minute) == any instant in minute * 60_000..(minute + 1) * 60_000 {
      needs_cover(plan, post, instant) and staff(volunteers, post, instant) < wanted
    }
  }

  minutes.short_of(walkers.windows(plan.routes, post), roster.on_duty(volunteers, post), wanted)
}

pub fn uncovered(plan: Plan, volunteers: [Volunteer], post: PostId) -> List<Period> {
  claim every minute: Int {
    minutes.lists(result, minute) == any instant in minute * 60_000..(minute + 1) * 60_000 {
      needs_cover(plan, post, instant) and staff(volunteers, post, instant) == 0
    }
  }

  // In a minute that isn't listed, every walker is met by somebody who has arrived and hasn't left.
  claim every instant: Int {
    if needs_cover(plan, post, instant) and not minutes.lists(result, instant.floor_div(60_000)) {
      any volunteer in volunteers {
        any stay in volunteer.day.stays {
          stay.booking.post == post and stay.arrives <= instant < stay.leaves
        }
      }
    }
  }

  short_of(plan, volunteers, post, wanted: 1)
}

// Returns the minutes in which a road crossing has too few marshals, including those with none.
pub fn understaffed(plan: Plan, volunteers: [Volunteer], post: PostId) -> List<Period> {
  require post < plan.posts.size
  claim if plan.posts[post].kind is :junction { result.is_empty() }
  claim if plan.posts[post].kind is :crossing(needs) {
    every minute: Int {
      minutes.lists(result, minute) == any instant in minute * 60_000..(minute + 1) * 60_000 {
        needs_cover(plan, post, instant) and staff(volunteers, post, instant) < needs
      }
    }
  }

  match plan.posts[post].kind {
    :junction => []
    :crossing(needs) => short_of(plan, volunteers, post, wanted: needs)
  }
}

// Returns the fewest marshals that walkers can find at the post, in a period when it's in use.
pub fn fewest_present(plan: Plan, volunteers: [Volunteer], post: PostId, period: Period) -> Int {
  present = roster.on_duty(volunteers, post)
  within = period.span()
  walkers.windows(plan.routes, post)
      .filter(window => window.overlaps(within))
      .map(window => spans.lowest_count(present, window.overlap(within)))
      .min()
    else panic("the post is in use in the period")
}

// Returns the minutes in which, at some instant, the junior is on duty at the post and no adult is.
pub fn left_alone(junior: Volunteer, volunteers: [Volunteer], post: PostId) -> List<Period> {
  claim every minute: Int {
    minutes.lists(result, minute) == any instant in minute * 60_000..(minute + 1) * 60_000 {
      junior.day.covers(post, instant) and not has_adult(volunteers, post, instant)
    }
  }

  duty = junior.day.duty_at(post)
  adults = roster.adults_on_duty(volunteers, post)
  prove every instant: Int {
    spans.includes(duty, instant) == junior.day.covers(post, instant)
  }

  prove every instant: Int {
    (spans.headcount(adults, instant) < 1) == not has_adult(volunteers, post, instant)
  }

  minutes.short_of(duty, adults, wanted: 1)
}

pub spec fn has_adult(volunteers: [Volunteer], post: PostId, instant: Int) -> Bool {
  any volunteer in volunteers {
    not volunteer.is_junior and volunteer.day.covers(post, instant)
  }
}
