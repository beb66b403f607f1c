// Works out when walkers can be at each post.
import ./minutes { ms_per_minute }
import ./plan { Metres, Minutes, Pace, PostId, Rest, Route }
import ./spans { Span }

pub spec fn earliest_arrival(route: Route, wave: Int, at: Int) -> Int {
  wave * 60_000
    + at * route.fastest
    + route.rests.sum(rest => if rest.at < at { rest.shortest * 60_000 } else { 0 })
}

spec fn latest_departure(route: Route, wave: Int, at: Int) -> Int {
  wave * 60_000
    + at * route.slowest
    + route.rests.sum(rest => if rest.at <= at { rest.longest * 60_000 } else { 0 })
}

// The ends of a window, for claims, which can't otherwise tell that `window` doesn't overflow.
pub spec fn opens(route: Route, at: Int) -> Int {
  earliest_arrival(route, route.waves.min() else 0, at)
}

pub spec fn closes(route: Route, at: Int) -> Int {
  last_wave = route.waves.max() else 0
  max(latest_departure(route, last_wave, at), earliest_arrival(route, last_wave, at) + 1)
}

// Returns the time from the earliest arrival to the latest departure, at a distance along a route.
// A rest stop at that very distance delays the departure, but not the arrival.
pub fn window(route: Route, at: Metres) -> Span {
  claim result.start == opens(route, at) and result.end == closes(route, at)
  claim every wave in route.waves {
    result.start <= earliest_arrival(route, wave, at) < result.end
      and latest_departure(route, wave, at) <= result.end
  }

  claim any wave in route.waves { result.start == earliest_arrival(route, wave, at) }
  claim any wave in route.waves {
    result.end == max(latest_departure(route, wave, at), earliest_arrival(route, wave, at) + 1)
  }

  first_wave = route.waves.min() else panic("a route has a wave")
  last_wave = route.waves.max() else panic("a route has a wave")
  least_rest = route.rests.sum(rest => if rest.at < at { rest.shortest * ms_per_minute } else { 0 })
  most_rest = route.rests.sum(rest => if rest.at <= at { rest.longest * ms_per_minute } else { 0 })
  quickest = at * route.fastest + least_rest

  // A wave leaves the start line in no time at all, and still needs a marshal.
  longest = max(at * route.slowest + most_rest, quickest + 1)
  Span { start: first_wave * ms_per_minute + quickest, end: last_wave * ms_per_minute + longest }
}

// Returns the window of each of the route's passes of a post.
pub fn route_windows(route: Route, post: PostId) -> List<Span> {
  route.passes.filter(pass => pass.post == post).map(pass => window(route, pass.at))
}

// Whether the instant is in the window of any pass of the post, on any route.
pub spec fn is_open(routes: [Route], post: PostId, instant: Int) -> Bool {
  any route in routes {
    any pass in route.passes {
      pass.post == post and opens(route, pass.at) <= instant < closes(route, pass.at)
    }
  }
}

// Returns the window of every pass of a post, on every route.
pub fn windows(routes: [Route], post: PostId) -> List<Span> {
  claim every route in routes {
    every pass in route.passes {
      if pass.post == post { result.has(window(route, pass.at)) }
    }
  }

  claim every span in result {
    any route in routes {
      any pass in route.passes { pass.post == post and span == window(route, pass.at) }
    }
  }

  claim every instant: Int {
    spans.includes(result, instant) == is_open(routes, post, instant)
  }

  routes.flat_map(route => route_windows(route, post))
}

// One person's walk, from the start of a route as far as some point on it.
pub spec data Walker { wave: Minutes, walked: List<Stretch>, stops: List<Stop> }
pub spec data Stretch { metres: Metres, pace: Pace }
pub spec data Stop { rest: Rest, ms: Int }

// Whether the walker can be `at` this distance at this instant, which includes the instants when
// they arrive and leave. They may join any wave, change pace as they like, and stay at each rest
// stop for any time that's allowed.
pub spec fn Walker.is_at(self, route: Route, at: Metres, instant: Int) -> Bool {
  @follows(route, at) and @arrives(at) <= instant <= @leaves(at)
}

pub spec fn Walker.follows(self, route: Route, at: Metres) -> Bool {
  route.waves.has(@wave)
    and @walked.sum(stretch => stretch.metres) == at
    and (every stretch in @walked { route.fastest <= stretch.pace <= route.slowest })
    and @stops.map(stop => stop.rest) == route.rests
    and every stop in @stops {
      stop.rest.shortest * 60_000 <= stop.ms <= stop.rest.longest * 60_000
    }
}

pub spec fn Walker.arrives(self, at: Metres) -> Int {
  @wave * 60_000
    + @walked.sum(stretch => stretch.metres * stretch.pace)
    + @stops.sum(stop => if stop.rest.at < at { stop.ms } else { 0 })
}

pub spec fn Walker.leaves(self, at: Metres) -> Int {
  @wave * 60_000
    + @walked.sum(stretch => stretch.metres * stretch.pace)
    + @stops.sum(stop => if stop.rest.at <= at { stop.ms } else { 0 })
}

// A walker reaches and leaves a point within its window. The last one leaves just as it ends.
pub proof fn no_walker_is_outside_the_window(route: Route, at: Metres, walker: Walker) {
  require walker.follows(route, at)
  claim opens(route, at) <= walker.arrives(at)
  claim walker.leaves(at) <= closes(route, at)

  pace_bounds_time(walker.walked, route.fastest, route.slowest)
}

// Further along a route, a window opens no sooner and closes no sooner.
pub proof fn windows_are_in_walking_order(route: Route, near: Metres, far: Metres) {
  require near <= far
  claim opens(route, near) <= opens(route, far) and closes(route, near) <= closes(route, far)
}

proof fn pace_bounds_time(walked: [Stretch], fastest: Pace, slowest: Pace) {
  require every stretch in walked { fastest <= stretch.pace <= slowest }

  spec metres = walked.sum(stretch => stretch.metres)
  claim metres * fastest <= walked.sum(stretch => stretch.metres * stretch.pace) <= metres * slowest

  if walked.size > 0 {
    pace_bounds_time(walked[..walked.size - 1], fastest, slowest)
  }
}
