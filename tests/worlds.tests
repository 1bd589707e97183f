// Small networks for generated tests. With so few nodes and such short edges, they're full of ties,
// loops, parallel edges, edges of length 0 and sources that share a place.

import random
import reach { Edge, Network, Place, Source }

pub data World { network: Network, sources: List<Source>, budget: Int, limits: List<Int> }

pub fn world_of(seed: u32) -> World {
  var rng = random.new(seed)
  node_count = rng.between(1, 6)
  var network = Network { node_count, edges: [] }
  for _ in 0..rng.below(9) {
    network.edges.push(Edge {
      from: rng.below(node_count),
      to: rng.below(node_count),
      length: rng.below(8),
      is_one_way: rng.chance(0.35),
    })
  }

  places = whole_places(network)
  var sources = List<Source>()
  for _ in 0..rng.below(6) {
    sources.push(Source { place: places[rng.below(places.size)], head_start: rng.between(-3, 3) })
  }

  limits = List.filled_by(16, index => index - 3).filter(_ => rng.chance(0.2))
  World { network, sources, budget: rng.between(-2, 12), limits }
}

// Every place where a source could sit.
pub fn whole_places(network: Network) -> List<Place> {
  var places = List.filled_by(network.node_count, node => Place.node(node))
  for index, edge in network.edges {
    for offset in 0..=edge.length { places.push(:along(index, offset)) }
  }

  places
}
