// The ways that a marshal can go between posts: along any route or path, in either direction.
import graph
import ./plan { Footpath, Plan, PostId }

pub type Park { network: graph.Network, lengths: List<u32> }

pub fn Park.new(plan: Plan) -> Park {
  var paths = copy plan.paths
  for route in plan.routes {
    for next in 1..route.passes.size {
      (before, after) = (route.passes[next - 1], route.passes[next])
      paths.push(Footpath { from: before.post, to: after.post, length: after.at - before.at })
    }
  }

  network = graph.Network.undirected(plan.posts.size, paths.map(path => (path.from, path.to)))
    else panic("paths only join the plan's posts")
  Park { network, lengths: paths.map(path => u32(path.length)) }
}

// Returns the metres of the shortest way, or none if nothing joins the two posts.
pub fn Park.distance(self, from: PostId, to: PostId) -> Int? {
  @network.shortest_path(from, to, @lengths)?.cost
}
