// Works out when walkers can be at each post.
import ./minutes { ms_per_minute }
import ./plan { Metres, Minutes, Pace, PostId, Rest, Route }
import ./spans { Span }

spec fn earliest_arrival(route: Route, wave: Int, at: Int) -> Int {
  wave * 60_000
    + at * route.fastest
    + route.rests.sum(rest => if rest.at < at { rest.shortest * 60_000 } else { 0 })
}

spec fn latest_departure(route: Route, wave: Int, at: Int) -> Int {
  wave * 60_000
    + at * route.slowest
    + route.rests.sum(rest => if rest.at <= at { rest.longest * 60_000 } else { 0 })
}

// Returns the time from the earliest arrival to the latest departure, at a distance along a route.
// A rest stop at that very distance delays the departure, but not the arrival.
pub fn window(route: Route, at: Metres) -> Span {
  claim every wave in route.waves {
    result.start <= earliest_arrival(route, wave, at)
      and latest_departure(route, wave, at) <= result.end
  }

  claim any wave in route.waves { result.start == earliest_arrival(route, wave, at) }
  claim result.end == result.start + 1
    or any wave in route.waves { result.end == latest_departure(route, wave, at) }

  first_wave = route.waves.min() else panic("a route has a wave")
  last_wave = route.waves.max() else panic("a route has a wave")
  least_rest = route.rests.sum(rest => if rest.at < at { rest.shortest * ms_per_minute } else { 0 })
  most_rest = route.rests.sum(rest => if rest.at <= at { rest.longest * ms_per_minute } else { 0 })
  arrival = first_wave * ms_per_minute + at * route.fastest + least_rest
  departure = last_wave * ms_per_minute + at * route.slowest + most_rest

  // A single wave leaves the start line in no time at all, and still needs a marshal.
  Span { start: arrival, end: max(departure, arrival + 1) }
}

// Returns the window of each of the route's passes of a post.
pub fn route_windows(route: Route, post: PostId) -> List<Span> {
  route.passes.filter(pass => pass.post == post).map(pass => window(route, pass.at))
}

// Returns the window of every pass of a post, on every route.
pub fn windows(routes: [Route], post: PostId) -> List<Span> {
  claim every route in routes {
    every pass in route.passes {
      if pass.post == post { result.has(window(route, pass.at)) }
    }
  }

  claim every span in result {
    any route in routes {
      any pass in route.passes { pass.post == post and span == window(route, pass.at) }
    }
  }

  routes.flat_map(route => route_windows(route, post))
}

// The parts of one person's walk.
pub spec data Stretch { metres: Metres, pace: Pace }
pub spec data Stop { rest: Rest, ms: Int }

// Follows one walker, who joins any wave, changes pace as they like, and stays at each rest stop
// for any time that's allowed. They reach and leave a point within its window.
pub proof fn no_walker_is_outside_the_window(
  route: Route,
  at: Metres,
  wave: Minutes,
  walked: [Stretch],
  stops: [Stop],
) {
  require route.waves.has(wave), walked.sum(stretch => stretch.metres) == at
  require every stretch in walked { route.fastest <= stretch.pace <= route.slowest }
  require stops.map(stop => stop.rest) == route.rests
  require every stop in stops {
    stop.rest.shortest * 60_000 <= stop.ms <= stop.rest.longest * 60_000
  }

  spec walking = walked.sum(stretch => stretch.metres * stretch.pace)
  spec rest_before = stops.sum(stop => if stop.rest.at < at { stop.ms } else { 0 })
  spec rest_by_leaving = stops.sum(stop => if stop.rest.at <= at { stop.ms } else { 0 })
  claim window(route, at).start <= wave * 60_000 + walking + rest_before
  claim wave * 60_000 + walking + rest_by_leaving <= window(route, at).end

  pace_bounds_time(walked, route.fastest, route.slowest)
}

proof fn pace_bounds_time(walked: [Stretch], fastest: Pace, slowest: Pace) {
  require every stretch in walked { fastest <= stretch.pace <= slowest }

  spec metres = walked.sum(stretch => stretch.metres)
  claim metres * fastest <= walked.sum(stretch => stretch.metres * stretch.pace) <= metres * slowest

  if walked.size > 0 {
    pace_bounds_time(walked[..walked.size - 1], fastest, slowest)
  }
}
