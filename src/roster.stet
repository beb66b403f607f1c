// Works out where the roster really puts each marshal, once they've had to walk between posts.
import ./itinerary { Booking, Itinerary }
import ./minutes { ms_per_minute }
import ./park { Park }
import ./plan { Marshal, Metres, Pace, Plan, PostId, Shift }
import ./spans { Instant, Span }
import ./walkers

pub data Volunteer { name: Text, is_junior: Bool, day: Itinerary }

// A move that can't be timed, so that the plan can't be checked.
pub data BadMove { marshal: Text, from: Text, to: Text, reason: Reason }
pub type Reason = no_way | too_far

pub fn follow(plan: Plan) -> List<Volunteer> {
  park = Park(plan)
  var volunteers = List<Volunteer>()
  for marshal in plan.marshals {
    day = Itinerary(bookings(plan, park, marshal), marshal.pace else slowest_pace(plan))
    volunteers.push(Volunteer { name: marshal.name, is_junior: marshal.is_junior, day })
  }

  volunteers
}

fn slowest_pace(plan: Plan) -> Pace {
  plan.routes.map(route => route.slowest).max() else panic("a plan has a route")
}

fn bookings(plan: Plan, park: Park, marshal: Marshal) -> List<Booking> {
  var booked = List<Booking>()
  for shift in marshal.shifts.sorted_by(shift => shift.start) {
    from = booked.last()?.post else shift.post
    distance =
      park.distance(from, shift.post) else fail bad_move(plan, marshal, from, shift.post, :no_way)
    booked.push(Booking {
      post: shift.post,
      due: shift.start * ms_per_minute,
      released: release_time(plan, shift),
      distance: Metres.of(distance) else fail bad_move(plan, marshal, from, shift.post, :too_far),
    })
  }

  booked
}

fn bad_move(plan: Plan, marshal: Marshal, from: PostId, to: PostId, reason: Reason) -> BadMove {
  BadMove { marshal: marshal.name, from: plan.posts[from].name, to: plan.posts[to].name, reason }
}

fn release_time(plan: Plan, shift: Shift) -> Instant {
  // A marshal who stays until the post is clear doesn't leave before any walker.
  claim if shift.until is :clear {
    every span in walkers.windows(plan.routes, shift.post) { span.end <= result }
  }

  match shift.until {
    :time(end) => end * ms_per_minute
    // A post that's on no route is clear from the start.
    :clear => walkers.windows(plan.routes, shift.post).map(span => span.end).max()
      else shift.start * ms_per_minute
  }
}

// Returns a span for each time that one of the volunteers is on duty at the post.
pub fn on_duty(volunteers: [Volunteer], post: PostId) -> List<Span> {
  claim every instant: Int {
    spans.headcount(result, instant)
      == volunteers.count(volunteer => volunteer.day.covers(post, instant))
  }

  var duty = List<Span>()
  for volunteer in volunteers { duty.append(volunteer.day.duty_at(post)) }
  duty
}

pub fn adults_on_duty(volunteers: [Volunteer], post: PostId) -> List<Span> {
  claim every instant: Int {
    spans.headcount(result, instant) == volunteers.count(
      volunteer => not volunteer.is_junior and volunteer.day.covers(post, instant)
    )
  }

  var duty = List<Span>()
  for volunteer in volunteers {
    if not volunteer.is_junior { duty.append(volunteer.day.duty_at(post)) }
  }

  duty
}
