// Proves what tying a shift to a pass is for. The proof follows a shift from the draft, where its
// times are worked out, to the roster, where it's worked.
import ./draft { DraftShift }
import ./park { Park }
import ./plan { PlannedVolunteer, Pass, Plan, Route, Routes, Shift }
import ./roster { WorkingVolunteer }
import ./walkers

// Whether the shift is written to run from before this pass of the route until clear of it. Either
// end may name another of the route's passes, further out.
spec fn runs_through(written: DraftShift, routes: Routes, route: Route, pass: Pass) -> Bool {
  pass.post == written.post
    and written.from is :before(_, from)
    and written.until is :clear_of(until)
    and routes.get(from.key) == route
    and routes.get(until.key) == route
    and from.opening(route, pass.post) is some(first)
    and until.closing(route, pass.post) is some(last)
    and first.at <= pass.at <= last.at
}

// Whatever the waves, paces and rests, whoever has such a shift is on duty throughout the pass, or
// else is late for that shift.
pub proof fn no_tied_pass_is_missed(
  plan: Plan,
  park: Park,
  planned: PlannedVolunteer,
  volunteer: WorkingVolunteer,
  routes: Routes,
  written: DraftShift,
  shift: Shift,
  route: Route,
  pass: Pass,
) {
  require roster.works_as_planned(volunteer, plan, park, planned), planned.shifts.has(shift)
  require written.is_settled_as(routes, shift), runs_through(written, routes, route, pass)
  claim any stay in volunteer.day.stays {
    stay.booking.post == pass.post
      and stay.booking.due == shift.start * 60_000
      and (stay.minutes_late() is not none
        or every instant in walkers.opens(route, pass.at)..walkers.closes(route, pass.at) {
          stay.covers(pass.post, instant)
        })
  }

  if written.from is :before(_, from) and from.opening(route, pass.post) is some(first) {
    walkers.windows_are_in_walking_order(route, first.at, pass.at)
  }

  if written.until is :clear_of(until) and until.closing(route, pass.post) is some(last) {
    walkers.windows_are_in_walking_order(route, pass.at, last.at)
  }

  roster.nobody_leaves_before_their_pass_ends(plan, park, planned, volunteer, shift)
}
