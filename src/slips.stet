// Refuses the five slips that read as a sound plan, but could hide a problem. Each check is claimed
// to match a spec function in plan.stet. The reader checks a route's rests where the route ends,
// and `Draft.settle` makes the other four checks, in their order.
import ./line { Written }
import ./minutes { clock }
import ./plan {
  Minutes, Pass, Post, PostId, Rest, Route, Routes, are_crossings_on_routes, do_rests_count,
  has_wave_on_wrong_clock, is_on_a_route, is_too_early,
}

const night_ends = 5 * 60
const max_minutes_after_night_wave = 6 * 60
const max_minutes_before_first_wave = 3 * 60

pub spec fn is_first_wave(routes: [Route], first: Minutes) -> Bool {
  (any route in routes { route.waves.has(first) }) and every route in routes {
    every wave in route.waves { first <= wave }
  }
}

pub fn find_first_wave(routes: Routes) -> Minutes {
  claim is_first_wave(routes.values(), result)

  routes.values().flat_map(route => route.waves).min() else panic("a plan has a wave")
}

// A wave at 1:30 that was meant for after lunch would let a shift from 1:15 count as cover all
// morning.
pub fn check_waves(routes: Routes, waves: [Written<Minutes>]) {
  claim succeeds == not has_wave_on_wrong_clock(routes.values())

  first = find_first_wave(routes)
  last = routes.values().flat_map(route => route.waves).max() else panic("a plan has a wave")
  if first < night_ends and last - first > max_minutes_after_night_wave {
    written = waves.first_where(wave => wave.value == first) else panic("each wave was kept")
    fail written.mistake(
      "the wave at {clock(first)} is before 05:00, and more than six hours "
        + "before the one at {clock(last)} (times are on the 24-hour clock, "
        + "so write 1:30 pm as 13:30, and 00:15 after midnight as 24:15)"
    )
  }
}

// A shift from 1:15 that was meant for after lunch would count as cover all morning.
pub fn check_start(routes: Routes, first_wave: Minutes, start: Written<Minutes>, is_typed: Bool) {
  proved require is_first_wave(routes.values(), first_wave)
  claim succeeds == not is_too_early(routes.values(), start.value * 60_000)

  if first_wave - start.value > max_minutes_before_first_wave {
    hint: Text = if is_typed {
      "times are on the 24-hour clock, so write 1:15 pm as 13:15"
    } else {
      "its start works out to {clock(start.value)}"
    }

    fail start.mistake("this shift starts more than three hours before the first wave ({hint})")
  }
}

// A shift that waits for walkers who never come would end as it starts, so a junior who's sent
// there alone wouldn't be listed.
pub fn check_until_clear(routes: Routes, post: Written<PostId>) {
  claim succeeds == is_on_a_route(routes.values(), post.value)

  if not is_passed(routes, post.value) {
    fail post.mistake(
      "no route passes this shift's post, so it needs a clock time, "
        + `such as "until 10:30", in place of "until clear"`
    )
  }
}

// A crossing whose pass was forgotten would never be in use, and so would need nobody.
pub fn check_crossings(routes: Routes, posts: [Written<Post>]) {
  claim succeeds == are_crossings_on_routes(posts.map(post => post.value), routes.values())

  for id, post in posts {
    if post.value.kind is :crossing(_) and not is_passed(routes, id) {
      fail post.mistake(
        "no route passes crossing \"{post.value.name}\" (add a pass to each route that crosses it)"
      )
    }
  }
}

// A rest at 500 km that was meant for 500 m would delay nobody.
pub fn check_rests(rests: [Written<Rest>], passes: [Pass]) {
  claim succeeds == do_rests_count(rests.map(rest => rest.value), passes)

  last = passes.map(pass => pass.at).max() else panic("a route has a pass")
  for rest in rests {
    if rest.value.at > last {
      fail rest.mistake(
        "this rest, at {rest.value.at.with_commas()} m, is further along than its route's "
          + "last pass, at {last.with_commas()} m"
      )
    }
  }
}

fn is_passed(routes: Routes, post: PostId) -> Bool {
  claim result == is_on_a_route(routes.values(), post)

  routes.any((_, route) => route.passes.any(pass => pass.post == post))
}
