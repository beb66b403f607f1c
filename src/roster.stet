// Works out where the roster really puts each marshal, once they've had to walk between posts.
import ./itinerary { Booking, Itinerary }
import ./minutes { ms_per_minute }
import ./park { Park }
import ./plan { PlannedVolunteer, Metres, Pace, Plan, PostId, Shift }
import ./spans { Instant, Span }
import ./walkers

// An adult or a junior, with the day that they really work, after walking and packing.
pub data WorkingVolunteer { name: Text, is_junior: Bool, day: Itinerary }

// A move that can't be timed, so that the plan can't be checked.
pub data BadMove { volunteer: Text, from: Text, to: Text, reason: Reason }
pub type Reason = no_way | too_far

// Whether these are the plan's volunteers, each of them once, working just their own shifts.
pub spec fn is_roster_of(volunteers: [WorkingVolunteer], plan: Plan, park: Park) -> Bool {
  volunteers.size == plan.volunteers.size and every at, volunteer in volunteers {
    works_as_planned(volunteer, plan, park, plan.volunteers[at])
  }
}

pub spec fn works_as_planned(
  volunteer: WorkingVolunteer,
  plan: Plan,
  park: Park,
  planned: PlannedVolunteer,
) -> Bool {
  volunteer.name == planned.name
    and volunteer.is_junior == planned.is_junior
    and are_booked(
      volunteer.day.stays.map(stay => stay.booking),
      plan,
      park,
      working_order(planned),
    )
    and volunteer.day.is_packed_in(planned.pack)
    and any pace: Pace {
      is_pace_of(pace, plan, planned) and volunteer.day.is_walked_at(pace)
    }
}

// A marshal goes at their own pace, or else at the slowest walker's.
spec fn is_pace_of(pace: Pace, plan: Plan, planned: PlannedVolunteer) -> Bool {
  if planned.pace is some(own) { return pace == own }
  plan.routes.any(route => route.slowest == pace)
    and plan.routes.all(route => route.slowest <= pace)
}

// Whether there's a booking for each shift, with its own post and times, and with the distance from
// the shift before it.
spec fn are_booked(booked: [Booking], plan: Plan, park: Park, shifts: [Shift]) -> Bool {
  booked.size == shifts.size and every at, shift in shifts {
    booked[at].post == shift.post
      and booked[at].due == shift.start * 60_000
      and booked[at].until.value == shift.until
      and ends_at(plan, shift, booked[at].released)
      and park.distance(shifts[max(at - 1, 0)].post, shift.post) is some(metres)
      and booked[at].distance == metres
  }
}

// Whether the shift ends at this instant: at its set time, as its own pass ends, or else just as
// the last walker leaves.
spec fn ends_at(plan: Plan, shift: Shift, instant: Int) -> Bool {
  if shift.until is :time(end) { return instant == end * 60_000 }
  if shift.until is :clear_of(pass) { return instant == pass.ends }
  walkers.is_open(plan.routes, shift.post, instant - 1) and every route in plan.routes {
    every pass in route.passes {
      pass.post != shift.post or walkers.closes(route, pass.at) <= instant
    }
  }
}

spec fn has_bad_move(park: Park, shifts: [Shift]) -> Bool {
  any at, shift in shifts {
    not (park.distance(shifts[max(at - 1, 0)].post, shift.post) is some(metres)
      and 0 <= metres < 10_000_000)
  }
}

pub fn follow(plan: Plan) -> List<WorkingVolunteer> {
  claim if succeeds { is_roster_of(result, plan, Park(plan)) }
  claim if succeeds {
    every at, volunteer in result { volunteer.day.stays.size == plan.volunteers[at].shifts.size }
  }

  claim if fails {
    any planned in plan.volunteers { has_bad_move(Park(plan), working_order(planned)) }
  }

  park = Park(plan)
  var volunteers = List<WorkingVolunteer>()
  for planned in plan.volunteers {
    pace = planned.pace else slowest_pace(plan)
    day = Itinerary(bookings(plan, park, planned), pace, planned.pack)
    volunteers.push(WorkingVolunteer { name: planned.name, is_junior: planned.is_junior, day })
  }

  volunteers
}

fn slowest_pace(plan: Plan) -> Pace {
  plan.routes.map(route => route.slowest).max() else panic("a plan has a route")
}

fn working_order(planned: PlannedVolunteer) -> List<Shift> {
  // Each shift appears once, in order of starting time, and ties stay in the order written.
  claim is_permutation(result, planned.shifts)
  claim every at in 1..result.size { result[at - 1].start <= result[at].start }
  claim keeps_ties(result, planned.shifts, (a, b) => a.start < b.start)

  planned.shifts.sorted_by(shift => shift.start)
}

fn bookings(plan: Plan, park: Park, planned: PlannedVolunteer) -> List<Booking> {
  claim if succeeds { are_booked(result, plan, park, working_order(planned)) }
  claim if fails { has_bad_move(park, working_order(planned)) }

  var booked = List<Booking>()
  shifts = working_order(planned)
  for done, shift in shifts {
    invariant are_booked(booked, plan, park, shifts[..done])

    from = booked.last()?.post else shift.post
    distance =
      park.distance(from, shift.post) else fail bad_move(plan, planned, from, shift.post, :no_way)
    booked.push(Booking {
      post: shift.post,
      due: shift.start * ms_per_minute,
      until: Frozen.of(shift.until),
      released: release_time(plan, shift),
      distance: Metres.of(distance) else fail bad_move(plan, planned, from, shift.post, :too_far),
    })
  }

  booked
}

fn bad_move(
  plan: Plan,
  planned: PlannedVolunteer,
  from: PostId,
  to: PostId,
  reason: Reason,
) -> BadMove {
  BadMove { volunteer: planned.name, from: plan.posts[from].name, to: plan.posts[to].name, reason }
}

fn release_time(plan: Plan, shift: Shift) -> Instant {
  claim ends_at(plan, shift, result)

  match shift.until {
    :time(end) => end * ms_per_minute
    :clear_of(pass) => pass.ends
    :clear => walkers.windows(plan.routes, shift.post).map(span => span.end).max()
      else panic("a shift until clear is at a post that walkers pass")
  }
}

// Returns a span for each time that one of the volunteers is on duty at the post.
pub fn on_duty(volunteers: [WorkingVolunteer], post: PostId) -> List<Span> {
  claim every instant: Int {
    spans.headcount(result, instant)
      == volunteers.count(volunteer => volunteer.day.covers(post, instant))
  }

  var duty = List<Span>()
  for volunteer in volunteers {
    // In a large walk, most never go to the post, and this is the quickest way to tell.
    if volunteer.day.visits(post) { duty.append(volunteer.day.duty_at(post)) }
  }

  duty
}

pub proof fn nobody_leaves_before_their_pass_ends(
  plan: Plan,
  park: Park,
  planned: PlannedVolunteer,
  volunteer: WorkingVolunteer,
  shift: Shift,
) {
  require works_as_planned(volunteer, plan, park, planned), planned.shifts.has(shift)
  claim any stay in volunteer.day.stays {
    stay.booking.post == shift.post
      and stay.booking.due == shift.start * 60_000
      and if shift.until is :clear_of(pass) { pass.ends <= stay.finishes }
  }
}

pub proof fn nobody_is_counted_outside_their_shifts(
  plan: Plan,
  park: Park,
  planned: PlannedVolunteer,
  volunteer: WorkingVolunteer,
  post: PostId,
  instant: Int,
) {
  require works_as_planned(volunteer, plan, park, planned), volunteer.day.covers(post, instant)
  claim any shift in planned.shifts {
    shift.post == post
      and shift.start * 60_000 <= instant
      and (if shift.until is :time(end) { instant < end * 60_000 })
      and if shift.until is :clear_of(pass) { instant < pass.ends }
  }
}

// Once a marshal has reached a post and their shift there is over, the whole of their packing time
// and their walk come before they reach another.
pub proof fn nobody_arrives_before_packing_and_walking(
  plan: Plan,
  park: Park,
  planned: PlannedVolunteer,
  volunteer: WorkingVolunteer,
  next: Int,
) {
  require works_as_planned(volunteer, plan, park, planned), 1 <= next < volunteer.day.stays.size

  spec from = volunteer.day.stays[next - 1]
  spec to = volunteer.day.stays[next]
  claim if from.booking.post != to.booking.post {
    park.distance(from.booking.post, to.booking.post) is some(metres) and any pace: Pace {
      is_pace_of(pace, plan, planned)
        and max(from.arrives, max(from.booking.due, from.booking.released))
            + planned.pack * 60_000
            + metres * pace
          <= to.arrives
    }
  }
}
