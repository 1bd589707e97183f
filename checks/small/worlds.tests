// Generated networks, each with its sources, a budget and bands.

import random
import reach { Coverage, Direction, Edge, Network, Place, Reach, Source }

pub data World {
  network: Network,
  sources: List<Source>,
  direction: Direction,
  budget: Int,
  limits: List<Int>,
}

pub fn World.grown(self) -> Reach { reach.grow(@network, @sources, @direction) }

pub fn World.coverage(self) -> Coverage { @grown().within(@budget, @limits) }

// The most that a world has of each thing. `span` is how far apart an edge's node numbers can be.
// - A tiny one is full of ties, loops, parallel edges and sources that share a place.
// - A town fills the search's queue, and has many rival routes to each node.
// - A corridor has long trips, which cross many bands.
// - A cluster has long chains of edges of length 0.
// - A crowded one has many sources on each edge.
pub table Shape | nodes: Int | edges: Int | span: Int | length: Int | sources: Int | head_start: Int
    | budget: Int {
  tiny     | 6  | 8   | 6  | 7  | 5  | 3  | 12
  town     | 60 | 150 | 60 | 15 | 12 | 10 | 40
  corridor | 60 | 200 | 2  | 9  | 3  | 20 | 100
  cluster  | 40 | 50  | 40 | 1  | 16 | 1  | 3
  crowded  | 3  | 3   | 3  | 90 | 30 | 6  | 12
}

pub fn world_of(shape: Shape, seed: u32) -> World {
  var rng = random.new(seed)
  node_count = rng.between(1, shape.nodes)
  var network = Network { node_count, edges: [] }
  most_pace = rng.between(1, 4)
  for _ in 0..rng.between(0, shape.edges) {
    from = rng.below(node_count)
    network.edges.push(Edge {
      from,
      to: rng.between(max(from - shape.span, 0), min(from + shape.span, node_count - 1)),
      length: rng.between(0, shape.length),
      is_one_way: rng.chance(0.35),
      pace: rng.between(1, most_pace),
      backward_pace: if rng.chance(0.3) { rng.between(1, most_pace) } else { none },
    })
  }

  places = whole_places(network)
  var sources = List<Source>()
  for _ in 0..rng.between(0, shape.sources) {
    head_start = rng.between(-shape.head_start, shape.head_start)
    sources.push(Source { place: places[rng.below(places.size)], head_start })
  }

  limits = List.filled_by(shape.budget + 4, index => index - 3).filter(_ => rng.chance(0.2))
  direction: Direction = if rng.chance(0.5) { :outward } else { :inward }
  World { network, sources, direction, budget: rng.between(-2, shape.budget), limits }
}

// Every place where a source could sit.
pub fn whole_places(network: Network) -> List<Place> {
  var places = List.filled_by(network.node_count, node => Place.node(node))
  for index, edge in network.edges {
    for offset in 0..=edge.length { places.push(:along(index, offset)) }
  }

  places
}
