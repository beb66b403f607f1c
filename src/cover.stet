// The checks that are made of each post.
import ./minutes { Period }
import ./plan { Plan, PostId }
import ./walkers

// Whether a walker can be at the post, on any pass of any route.
pub spec fn needs_cover(plan: Plan, post: PostId, instant: Int) -> Bool {
  any route in plan.routes {
    any pass in route.passes {
      pass.post == post
        and walkers.window(route, pass.at).start <= instant < walkers.window(route, pass.at).end
    }
  }
}

pub fn in_use(plan: Plan, post: PostId) -> List<Period> {
  claim every minute: Int {
    minutes.lists(result, minute)
      == any instant in minute * 60_000..(minute + 1) * 60_000 { needs_cover(plan, post, instant) }
  }

  minutes.short_of(walkers.windows(plan.routes, post), present: [], wanted: 1)
}
