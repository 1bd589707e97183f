// Networks that are written by hand, and that several tests use.

import reach { Direction, Edge, Network, Reach, Source }

pub fn network_of(take edges: List<Edge>) -> Network {
  last_node = edges.map(edge => max(edge.from, edge.to)).max() else 0
  Network { node_count: last_node + 1, edges }
}

pub fn sources_at(nodes: [Int]) -> List<Source> { nodes.map(node => Source { place: :node(node) }) }

// A fast road from node 0 to 1, and then a slow one to node 2.
pub fn fast_and_slow_roads(slow_backward_pace: Int? = none) -> Network {
  network_of([
    Edge { from: 0, to: 1, length: 1000, pace: 60 },
    Edge { from: 1, to: 2, length: 600, pace: 144, backward_pace: slow_backward_pace },
  ])
}

pub const hill = network_of([Edge { from: 0, to: 1, length: 100, pace: 3, backward_pace: 7 }])
pub const halfway_up: List<Source> = [Source { place: :along(0, 50) }]

pub fn grow_on_hill(direction: Direction = :outward) -> Reach {
  reach.grow(hill, halfway_up, direction)
}

pub const prime_paces: List<Int> = [9973, 9967, 9949, 9941, 9931, 9929]

// Grows from the middle of a star that has an edge of length 1 at each of those paces. Its totals
// have fractions that outgrow 64 bits.
pub fn grow_on_prime_star() -> Reach {
  edges = List.filled_by(prime_paces.size, index => Edge {
    from: 0,
    to: index + 1,
    length: 1,
    pace: prime_paces[index],
  })

  reach.grow(network_of(edges), sources_at([0]))
}

// Its length times its greater pace is the most that a network can have.
pub const dearest_edge = Edge {
  from: 0,
  to: 1,
  length: 10_000_000_000_000,
  pace: 10_000,
  backward_pace: 9999,
}
