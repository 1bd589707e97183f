// The grids that several of the large checks use.

import random
import reach { Edge, Network, Source }

// A grid with a source for every 1,000 nodes. At full size, it has 2 million edges.
pub fn grid(side: Int = 1000) -> (Network, List<Source>) {
  var rng = random.new(1), edges = List<Edge>()
  for from in 0..side * side {
    for to in [if (from + 1) % side == 0 { -1 } else { from + 1 }, from - side] {
      if to < 0 { continue }
      edges.push(Edge { from, to, length: rng.between(50, 250), is_one_way: rng.chance(0.2) })
    }
  }

  sources = List.filled_by(side * side / 1000, _ => Source {
    place: :along(rng.below(edges.size), rng.below(50)),
    head_start: rng.below(500),
  })

  network = Network { node_count: side * side, edges }
  (network, sources)
}

// Gives each edge two of the hundred paces that end at `slowest`, one for each way.
pub fn with_paces(take network: Network, slowest: Int) -> Network {
  var rng = random.new(2)
  for edit edge in network.edges {
    edge.pace = rng.between(slowest - 99, slowest)
    edge.backward_pace = rng.between(slowest - 99, slowest)
  }

  network
}
