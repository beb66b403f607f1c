// The plan as it's written. A route can come below the shifts that name it, so those can only be
// settled, and most slips only be found, once the whole plan has been read.
import ./line { Mistake, WholeNumber, Written }
import ./minutes
import ./plan {
  Clearance, Footpath, PlannedVolunteer, Minutes, Pace, Pass, Plan, Post, PostId, Route, Routes,
  Shift, Until, are_crossings_on_routes, has_wave_on_wrong_clock, is_on_a_route, is_too_early,
}
import ./slips { is_first_wave }
import ./spans { Span }
import ./walkers

// `ROUTE` or `ROUTE pass K`, with the route's name as it's typed there, and the key to find it by.
pub data PassName { route: Text, key: Text, number: WholeNumber? }

pub type Start = time(Minutes) | before(lead: WholeNumber, PassName)
pub type End = time(Minutes) | clear | clear_of(PassName)

pub data DraftShift { post: PostId, from: Start, until: End }

pub data DraftVolunteer {
  name: Text,
  is_junior: Bool,
  pace: Pace?,
  pack: Minutes,
  shifts: List<Written<DraftShift>>,
}

pub data Draft {
  posts: List<Written<Post>> = [],
  routes: Routes = Map(),
  waves: List<Written<Minutes>> = [],  // those of every route
  paths: List<Footpath> = [],
  volunteers: List<DraftVolunteer> = [],
}

// The pass of the post that a start is counted from, which is the first unless it has a number.
pub spec fn PassName.opening(self, route: Route, post: PostId) -> Pass? {
  passes = route.passes.filter(pass => pass.post == post)
  if @number is some(number) { passes.get(number - 1) } else { passes.first() }
}

// The pass of the post that an end waits for, which is the last unless it has a number.
pub spec fn PassName.closing(self, route: Route, post: PostId) -> Pass? {
  passes = route.passes.filter(pass => pass.post == post)
  if @number is some(number) { passes.get(number - 1) } else { passes.last() }
}

// The minute when the shift starts, unless it names a route or a pass that isn't there.
spec fn DraftShift.start_minute(self, routes: Routes) -> Int? {
  match @from {
    :time(start) => start
    :before(lead, name) => {
      route = try routes.get(name.key)
      pass = try name.opening(route, @post)
      walkers.opens(route, pass.at).floor_div(60_000) - lead
    }
  }
}

spec fn DraftShift.fits(self, routes: Routes) -> Bool {
  @start_minute(routes) is some(start)
    and 0 <= start < 100 * 60
    and not is_too_early(routes.values(), start * 60_000)
    and match @until {
      :time(end) => end > start
      :clear => is_on_a_route(routes.values(), @post)
      :clear_of(name) =>
        routes.get(name.key) is some(route) and name.closing(route, @post) is not none
    }
}

spec fn DraftVolunteer.fits(self, routes: Routes) -> Bool {
  every shift in @shifts { shift.value.fits(routes) }
}

pub spec fn DraftShift.is_settled_as(self, routes: Routes, shift: Shift) -> Bool {
  shift.post == @post
    and @start_minute(routes) is some(start)
    and shift.start == start
    and match @until {
      :time(end) => shift.until == :time(end)
      :clear => shift.until is :clear
      :clear_of(name) => routes.get(name.key) is some(route)
        and name.closing(route, @post) is some(pass)
        and shift.until is :clear_of(clearance)
        and clearance.route == route.name
        and clearance.number == name.number
        and clearance.ends == walkers.closes(route, pass.at)
    }
}

spec fn DraftVolunteer.is_settled_as(self, routes: Routes, volunteer: PlannedVolunteer) -> Bool {
  volunteer.name == @name
    and volunteer.is_junior == @is_junior
    and volunteer.pace == @pace
    and volunteer.pack == @pack
    and volunteer.shifts.size == @shifts.size
    and every at, shift in @shifts { shift.value.is_settled_as(routes, volunteer.shifts[at]) }
}

// Makes the checks that need the whole plan. Only the first mistake is reported, so their order is
// one of the rules in NOTES.md. The mistakes in single lines, and stray rests, have been refused by
// now, and moves are timed later, by `roster.follow`.
pub fn Draft.settle(self) -> Plan {
  claim if succeeds { result.routes == @routes.values() }
  claim if succeeds { not has_wave_on_wrong_clock(result.routes) }
  claim if succeeds { are_crossings_on_routes(result.posts, result.routes) }

  // Its roster is the one that was settled against its own routes.
  claim if succeeds {
    settle_roster(@routes, @volunteers) returns volunteers and result.volunteers == volunteers
  }

  if @routes.is_empty() {
    fail Mistake { line: none, message: "the plan has no routes" }
  }

  slips.check_waves(@routes, @waves)
  slips.check_crossings(@routes, @posts)
  volunteers = settle_roster(@routes, @volunteers)
  Plan {
    posts: @posts.map(post => post.value),
    routes: @routes.values(),
    paths: @paths,
    volunteers: volunteers,
  }
}

// Fails at the first shift written that doesn't fit the routes.
fn settle_roster(routes: Routes, drafts: [DraftVolunteer]) -> List<PlannedVolunteer> {
  claim succeeds == every draft in drafts { draft.fits(routes) }
  claim if succeeds {
    result.size == drafts.size
      and every at, draft in drafts { draft.is_settled_as(routes, result[at]) }
  }

  claim if succeeds {
    every volunteer in result {
      every shift in volunteer.shifts { not is_too_early(routes.values(), shift.start * 60_000) }
    }
  }

  first_wave = slips.find_first_wave(routes)
  var volunteers = List<PlannedVolunteer>()
  for draft in drafts { volunteers.push(draft.settle(routes, first_wave)) }
  volunteers
}

fn DraftVolunteer.settle(self, routes: Routes, first_wave: Minutes) -> PlannedVolunteer {
  proved require is_first_wave(routes.values(), first_wave)
  claim succeeds == @fits(routes)
  claim if succeeds { @is_settled_as(routes, result) }

  var shifts = List<Shift>()
  for shift in @shifts { shifts.push(settle_shift(shift, routes, first_wave)) }
  PlannedVolunteer { name: @name, is_junior: @is_junior, pace: @pace, pack: @pack, shifts }
}

fn settle_shift(shift: Written<DraftShift>, routes: Routes, first_wave: Minutes) -> Shift {
  proved require is_first_wave(routes.values(), first_wave)
  claim succeeds == shift.value.fits(routes)
  claim if succeeds { shift.value.is_settled_as(routes, result) }

  (line, post) = (shift.line, shift.value.post)
  start = start_of(shift, routes)
  is_typed = shift.value.from is :time(_)
  slips.check_start(routes, first_wave, Written { line, value: start }, is_typed)
  until: Until = match shift.value.until {
    // `read_shift` has already compared a typed start. A worked-out one wasn't known until now.
    :time(end) if end <= start => fail shift.mistake(
      "a shift has to end after it starts, and this one's start works out to {minutes.clock(start)}"
    )
    :time(end) => :time(end)
    :clear => {
      slips.check_until_clear(routes, Written { line, value: post })
      :clear
    }
    :clear_of(name) => :clear_of(clearance_of(shift, routes, name))
  }

  Shift { post, start, until }
}

fn start_of(shift: Written<DraftShift>, routes: Routes) -> Minutes {
  match shift.value.from {
    :time(start) => start
    :before(lead, name) => {
      arrival = window_of(shift, route_of(shift, routes, name), name.number else 1).start
      Minutes.of(minutes.round_down(arrival) - lead)
        else fail shift.mistake("this shift's start works out to a time outside 00:00 to 99:59")
    }
  }
}

fn clearance_of(shift: Written<DraftShift>, routes: Routes, name: PassName) -> Clearance {
  route = route_of(shift, routes, name)
  number = name.number else route.passes.count(pass => pass.post == shift.value.post)
  Clearance { route: route.name, number: name.number, ends: window_of(shift, route, number).end }
}

fn route_of(shift: Written<DraftShift>, routes: Routes, name: PassName) -> read Route {
  routes.get(name.key) else fail shift.mistake("there's no route named \"{name.route}\"")
}

// Returns the window of one of the route's passes of this shift's post, counting from 1.
fn window_of(shift: Written<DraftShift>, route: Route, number: WholeNumber) -> Span {
  passes = route.passes.filter(pass => pass.post == shift.value.post)
  if passes.is_empty() {
    fail shift.mistake("route \"{route.name}\" doesn't pass this shift's post")
  }

  pass = passes.get(number - 1) else fail shift.mistake(
    "route \"{route.name}\" has no pass {number} of this shift's post, "
      + "which it passes {passes.size.with_noun("time")}"
  )
  walkers.window(route, pass.at)
}
