// Takes the last edge off a trip, for the proofs that go by induction on its hops.

import ./input { Direction, Edge, Network, Source }
import ./rules { Trip, gets_to_node, paces_on }

// A move along the whole of one edge.
pub spec data Hop { from: Int, to: Int, cost: Int }

// The hops that an edge allows, which is one for each way that has a pace.
pub spec fn hops_along(edge: Edge, direction: Direction) -> [Hop] {
  paces = paces_on(edge, direction)
  forward =
    paces.forward.map(pace => Hop { from: edge.from, to: edge.to, cost: pace * edge.length })
  backward =
    paces.backward.map(pace => Hop { from: edge.to, to: edge.from, cost: pace * edge.length })
  [forward, backward].filter_map(hop => hop)
}

// The trip as it was one edge earlier.
pub spec fn before(trip: Trip, hop: Hop) -> Trip {
  Trip { source: trip.source, cost: trip.cost - hop.cost, hops: trip.hops - 1 }
}

pub spec fn ends_at(
  network: Network,
  sources: [Source],
  direction: Direction,
  node: Int,
  trip: Trip,
) -> Bool {
  gets_to_node(network, sources, direction, node, trip.source, trip.cost, trip.hops)
}

// A trip that has any hops gets to its node by one of them, from a node where a shorter trip ends.
pub spec fn last_hop(
  network: Network,
  sources: [Source],
  direction: Direction,
  node: Int,
  trip: Trip,
) -> Hop {
  opaque

  claim if trip.hops > 0 and ends_at(network, sources, direction, node, trip) {
    result.to == node
      and (any edge in network.edges { hops_along(edge, direction).has(result) })
      and ends_at(network, sources, direction, result.from, before(trip, result))
  }

  found = network.edges.filter_map(edge => hops_along(edge, direction).first_where(hop => {
    hop.to == node and ends_at(network, sources, direction, hop.from, before(trip, hop))
  }))

  found.first() else Hop { from: node, to: node, cost: 0 }
}
