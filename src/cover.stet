// The checks that are made of each post.
import ./minutes { Period }
import ./plan { Minutes, Pass, Plan, PostId, Route }
import ./roster { WorkingVolunteer }
import ./spans { Instant }
import ./walkers { Walker }

// Whether a walker can be at the post, on any pass of any route.
pub spec fn needs_cover(plan: Plan, post: PostId, instant: Int) -> Bool {
  walkers.is_open(plan.routes, post, instant)
}

pub fn in_use(plan: Plan, post: PostId) -> List<Period> {
  claim every minute: Int {
    minutes.lists(result, minute)
      == any instant in minute * 60_000..(minute + 1) * 60_000 { needs_cover(plan, post, instant) }
  }

  short_of(plan, volunteers: [], post: post, wanted: 1)
}

// How many of the volunteers are on duty at the post.
pub spec fn staff(volunteers: [WorkingVolunteer], post: PostId, instant: Int) -> Int {
  volunteers.count(volunteer => volunteer.day.covers(post, instant))
}

// Whether walkers always find at least `wanted` marshals at the post.
pub spec fn is_staffed(
  plan: Plan,
  volunteers: [WorkingVolunteer],
  post: PostId,
  wanted: Int,
) -> Bool {
  every instant: Int {
    if needs_cover(plan, post, instant) { staff(volunteers, post, instant) >= wanted }
  }
}

// Whether walkers can find fewer than `wanted` marshals at the post, at some instant of the minute.
pub spec fn is_short_in(
  plan: Plan,
  volunteers: [WorkingVolunteer],
  post: PostId,
  wanted: Int,
  minute: Int,
) -> Bool {
  any instant in minute * 60_000..(minute + 1) * 60_000 {
    needs_cover(plan, post, instant) and staff(volunteers, post, instant) < wanted
  }
}

// Returns the minutes in which, at some instant, walkers can find fewer than `wanted` marshals.
fn short_of(plan: Plan, volunteers: [WorkingVolunteer], post: PostId, wanted: Int) -> List<Period> {
  claim result.is_empty() == is_staffed(plan, volunteers, post, wanted)
  claim every minute: Int {
    minutes.lists(result, minute) == is_short_in(plan, volunteers, post, wanted, minute)
  }

  minutes.short_of(walkers.windows(plan.routes, post), roster.on_duty(volunteers, post), wanted)
}

pub fn uncovered(plan: Plan, volunteers: [WorkingVolunteer], post: PostId) -> List<Period> {
  claim result.is_empty() == is_staffed(plan, volunteers, post, 1)
  claim every minute: Int {
    minutes.lists(result, minute) == is_short_in(plan, volunteers, post, 1, minute)
  }

  short_of(plan, volunteers, post, wanted: 1)
}

// Returns the minutes in which a road crossing has too few marshals, including those with none.
pub fn understaffed(plan: Plan, volunteers: [WorkingVolunteer], post: PostId) -> List<Period> {
  require post < plan.posts.size
  claim if plan.posts[post].kind is :junction { result.is_empty() }
  claim if plan.posts[post].kind is :crossing(needs) {
    result.is_empty() == is_staffed(plan, volunteers, post, needs)
  }

  claim if plan.posts[post].kind is :crossing(needs) {
    every minute: Int {
      minutes.lists(result, minute) == is_short_in(plan, volunteers, post, needs, minute)
    }
  }

  match plan.posts[post].kind {
    :junction => []
    :crossing(needs) => short_of(plan, volunteers, post, wanted: needs)
  }
}

// Returns the fewest marshals that walkers can find at the post, in a period when it's in use.
pub fn fewest_present(
  plan: Plan,
  volunteers: [WorkingVolunteer],
  post: PostId,
  period: Period,
) -> Int {
  present = roster.on_duty(volunteers, post)
  within = period.span()
  walkers.windows(plan.routes, post)
      .filter(window => window.overlaps(within))
      .map(window => spans.lowest_count(present, window.overlap(within)))
      .min()
    else panic("the post is in use in the period")
}

pub spec fn are_posts_covered(plan: Plan, volunteers: [WorkingVolunteer]) -> Bool {
  every post in 0..plan.posts.size { is_staffed(plan, volunteers, post, 1) }
}

pub spec fn are_crossings_staffed(plan: Plan, volunteers: [WorkingVolunteer]) -> Bool {
  every id, post in plan.posts {
    if post.kind is :crossing(needs) { is_staffed(plan, volunteers, id, needs) }
  }
}

// How many of the volunteers are at the post for a shift, counting those who are just finishing.
pub spec fn in_sight(volunteers: [WorkingVolunteer], post: PostId, instant: Int) -> Int {
  volunteers.count(volunteer => any stay in volunteer.day.stays {
    stay.booking.post == post and max(stay.arrives, stay.booking.due) <= instant <= stay.finishes
  })
}

// Follows one walker to a post, at any instant from their arrival up to and including their
// departure.
pub proof fn no_walker_is_missed(
  plan: Plan,
  volunteers: [WorkingVolunteer],
  route: Route,
  pass: Pass,
  walker: Walker,
  instant: Instant,
) {
  require plan.routes.has(route), route.passes.has(pass), pass.post < plan.posts.size
  require walker.is_at(route, pass.at, instant)

  // The post is said to be in use.
  claim minutes.encloses(in_use(plan, pass.post), instant)

  // They find a marshal there, or else the time is listed as uncovered.
  claim in_sight(volunteers, pass.post, instant) >= 1
    or minutes.encloses(uncovered(plan, volunteers, pass.post), instant)

  // At a crossing they find enough marshals, or else the time is listed as understaffed.
  claim if plan.posts[pass.post].kind is :crossing(needs) {
    in_sight(volunteers, pass.post, instant) >= needs
      or minutes.encloses(understaffed(plan, volunteers, pass.post), instant)
  }

  walkers.no_walker_is_outside_the_window(route, pass.at, walker)

  // A window leaves out its end. Whoever is on duty for its last millisecond sees the last walker
  // off.
  spec checked = min(instant, walkers.closes(route, pass.at) - 1)
  prove needs_cover(plan, pass.post, checked)
  prove staff(volunteers, pass.post, checked) <= in_sight(volunteers, pass.post, instant)
}

// As the front of any wave reaches a post, a marshal is on duty there, or else that minute is
// listed. One whose shift ends at that instant doesn't count, since they'd see none of the wave.
pub proof fn no_wave_is_missed(
  plan: Plan,
  volunteers: [WorkingVolunteer],
  route: Route,
  pass: Pass,
  wave: Minutes,
) {
  require plan.routes.has(route), route.passes.has(pass), pass.post < plan.posts.size
  require route.waves.has(wave)

  spec instant = walkers.earliest_arrival(route, wave, pass.at)
  claim staff(volunteers, pass.post, instant) >= 1
    or minutes.lists(uncovered(plan, volunteers, pass.post), instant.floor_div(60_000))
  claim if plan.posts[pass.post].kind is :crossing(needs) {
    staff(volunteers, pass.post, instant) >= needs
      or minutes.lists(understaffed(plan, volunteers, pass.post), instant.floor_div(60_000))
  }

  prove needs_cover(plan, pass.post, instant)
}
