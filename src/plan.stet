// What the organizer supplies. The ranges are far beyond any walk, and keep the arithmetic from
// overflowing.
import ./spans { Instant }

pub type Metres = Int where 0 <= it < 10_000_000

// Seconds per kilometre, up to 99:59. The faster pace is the smaller number.
pub type Pace = Int where 1 <= it < 6000

// A length of time, or a time of day counted from midnight, up to 99:59.
pub type Minutes = Int where 0 <= it < 6000

// A position in `Plan.posts`.
pub type PostId = Size

pub type Headcount = Int where it >= 1
pub type Kind = junction | crossing(needs: Headcount)
pub data Post { name: Text, kind: Kind }

// A route goes by a post, `at` this distance from its start.
pub data Pass { post: PostId, at: Metres }

pub data Rest { at: Metres, shortest: Minutes, longest: Minutes } where shortest <= longest

pub data Route {
  name: Text,
  waves: List<Minutes>,
  fastest: Pace,
  slowest: Pace,
  passes: List<Pass>,  // in walking order
  rests: List<Rest>,
} where waves.size > 0 and fastest <= slowest

// The plan's routes, by the keys of their names.
pub type Routes = Map<Text, Route>

// A way between two posts that marshals can take, besides the routes.
pub data Footpath { from: PostId, to: PostId, length: Metres }

// The pass that a shift waits for, and the instant when it stops needing cover. `route` is the name
// as it was declared, and there's only a `number` if the shift gave one.
pub data Clearance { route: Text, number: Int?, ends: Instant }

// A shift ends at a set time, once the day's last walker has left the post, or once one pass has.
pub type Until = time(Minutes) | clear | clear_of(Clearance)

// `start` is as it was typed, or as it was worked out from a pass.
pub data Shift { post: PostId, start: Minutes, until: Until }

// An adult or a junior, with the shifts that the plan gives them.
pub data PlannedVolunteer {
  name: Text,
  is_junior: Bool,
  pace: Pace?,          // between posts
  pack: Minutes,        // to pack up before leaving a post
  shifts: List<Shift>,  // in any order
}

pub data Plan {
  posts: List<Post>,
  routes: List<Route>,
  paths: List<Footpath>,
  volunteers: List<PlannedVolunteer>,
}

pub spec fn is_on_a_route(routes: [Route], post: PostId) -> Bool {
  any route in routes {
    any pass in route.passes { pass.post == post }
  }
}

pub spec fn are_crossings_on_routes(posts: [Post], routes: [Route]) -> Bool {
  every id, post in posts { post.kind is :junction or is_on_a_route(routes, id) }
}

// Whether each rest holds walkers up at a post, or on the way to one.
pub spec fn do_rests_count(rests: [Rest], passes: [Pass]) -> Bool {
  every rest in rests {
    any pass in passes { rest.at <= pass.at }
  }
}

// Whether the instant is more than three hours before every wave of every route.
pub spec fn is_too_early(routes: [Route], instant: Int) -> Bool {
  every route in routes {
    every wave in route.waves { wave * 60_000 - instant > 3 * 3_600_000 }
  }
}

// Whether a wave is before 05:00, and another, of any route, is more than six hours after it.
pub spec fn has_wave_on_wrong_clock(routes: [Route]) -> Bool {
  any route in routes {
    any wave in route.waves {
      wave < 5 * 60 and any other in routes {
        any later in other.waves { later - wave > 6 * 60 }
      }
    }
  }
}
