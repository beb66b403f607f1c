import random
import ./plan { Pass, Post, Route }
import ./reader

const two_routes = """
  junction A
  junction B
  junction C
  junction D
  junction Island
  route Loop
    waves 09:00
    pace 10:00 to 20:00 per km
    pass A at 100 m
    pass B at 1000 m
    pass C at 1500 m
    pass A at 1700 m
  route Spur
    waves 09:00
    pace 10:00 to 20:00 per km
    pass D at 0 m
    pass C at 40 m

  """

test "the shortest way may go against the walkers, or change routes" {
  park = Park(reader.read(two_routes))
  expect park.distance(0, 1) == 700 and park.distance(1, 0) == 700
  expect park.distance(1, 3) == 540
  expect park.distance(4, 4) == 0
  expect park.distance(0, 4) is none
}

test "a path is taken only if it's shorter" {
  park =
    Park(reader.read(two_routes + "path B to A 0.8 km\npath Island to D 5 m\npath D to B 30 m"))
  expect park.distance(0, 1) == 270
  expect park.distance(0, 4) == 245
}

const post_count = 12

// Makes up a park in which a way can have many legs, and some posts are often cut off.
fn made_up_plan(seed: u64) -> Plan {
  var rng = random.new(seed)
  routes = List.filled_by(rng.below(6), _ => {
    passes = List.filled_by(1 + rng.below(7), _ => Pass {
      post: rng.below(post_count),
      at: rng.below(5000),
    })

    Route {
      name: "",
      waves: [0],
      fastest: 1,
      slowest: 1,
      passes: passes.sorted_by(pass => pass.at),
      rests: [],
    }
  })

  paths = List.filled_by(rng.below(6), _ => Footpath {
    from: rng.below(post_count),
    to: rng.below(post_count),
    length: rng.below(2000),
  })

  Plan {
    posts: List.filled(post_count, Post { name: "", kind: :junction }),
    routes,
    paths,
    volunteers: [],
  }
}

// Works out the distance between each pair of posts, by trying every post as a stop on the way.
fn slow_distances(plan: Plan) -> Map<(Int, Int), Int> {
  var ways = plan.paths.map(path => (Int(path.from), Int(path.to), Int(path.length)))
  for post in 0..post_count { ways.push((post, post, 0)) }
  for route in plan.routes {
    for a in route.passes {
      for b in route.passes { ways.push((a.post, b.post, (a.at - b.at).abs())) }
    }
  }

  var best = Map<(Int, Int), Int>()
  for (a, b, metres) in ways {
    for ends in [(a, b), (b, a)] { best[ends] = min(metres, best.get(ends) else metres) }
  }

  for stop in 0..post_count {
    for from in 0..post_count {
      for to in 0..post_count {
        there = best.get((from, stop)) else continue
        onward = best.get((stop, to)) else continue
        best[(from, to)] = min(there + onward, best.get((from, to)) else (there + onward))
      }
    }
  }

  best
}

test "every distance matches a slow search's" (seed: u64) {
  plan = made_up_plan(seed)
  park = Park(plan)
  best = slow_distances(plan)
  for from in 0..post_count {
    for to in 0..post_count { expect park.distance(from, to) == best.get((from, to)) }
  }
}
