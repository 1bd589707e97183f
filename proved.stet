// Laws about what must never happen. This file is only here for its proofs, and the package's users
// can't import it.

import ./reach { Network, Piece, Reach, Service, Source }
import ./src/length { in_ticks }
import ./src/rules { Entry, are_right, covers, gets_to_node, is_right, unserved_stretches }

// Raising the budget never uncovers anything, or changes its owner or band. The pieces of both maps
// tile the edge, so it's enough to compare those that overlap.
pub proof fn more_budget_loses_nothing(
  grown: Reach,
  budget: Int,
  raised: Int,
  limits: [Int],
  edge: Int,
) {
  require budget <= raised, 0 <= edge < grown.network.edges.size
  claim if grown.within(budget, limits) returns before
      and grown.within(raised, limits) returns after {
    keeps_service(before.pieces[edge], after.pieces[edge])
  }

  if grown.within(budget, limits) returns before and grown.within(raised, limits) returns after {
    right_pieces_keep_service(
      grown.network,
      grown.sources,
      budget,
      raised,
      limits,
      edge,
      before.pieces[edge],
      after.pieces[edge],
    )
  }
}

spec fn overlap(a: Piece, b: Piece) -> Bool {
  max(a.start.ticks(), b.start.ticks()) < min(a.end.ticks(), b.end.ticks())
}

spec fn keeps_service(before: [Piece], after: [Piece]) -> Bool {
  every piece in before {
    every later in after {
      if piece.service is not none and overlap(piece, later) { later.service == piece.service }
    }
  }
}

// A zone that can only be entered, by one-way edges, keeps its sources in. Whatever the budget,
// they serve nothing of an edge that starts outside it.
pub proof fn nothing_escapes_the_wrong_way(
  grown: Reach,
  zone: [Int],
  budget: Int,
  limits: [Int],
  edge: Int,
) {
  require is_trap(grown.network, grown.sources, zone)
  require 0 <= edge < grown.network.edges.size, not zone.has(grown.network.edges[edge].from)
  claim if grown.within(budget, limits) returns coverage {
    every piece in coverage.pieces[edge] { piece.service is none }
  }

  if grown.within(budget, limits) returns coverage {
    prove every piece in coverage.pieces[edge] { piece.service is none } by {
      outside_is_unserved(
        grown.network,
        grown.sources,
        zone,
        budget,
        limits,
        edge,
        piece.start.ticks(),
        piece.service,
      )
    }
  }
}

spec fn is_trap(network: Network, sources: [Source], zone: [Int]) -> Bool {
  (every edge in network.edges {
    zone.has(edge.from) == zone.has(edge.to) or (edge.is_one_way and zone.has(edge.to))
  })
    and every source in sources {
      match source.place {
        :node(node) => zone.has(node)
        :along(number, _) => network.edges.get(number) is some(edge) and zone.has(edge.from)
      }
    }
}

// A planner is never told that a stretch is unserved when a trip covers some of it within the
// budget.
pub proof fn unserved_is_out_of_reach(grown: Reach, budget: Int, limits: [Int]) {
  claim if grown.within(budget, limits) returns coverage {
    every stretch in coverage.unserved {
      every tick in stretch.start.ticks()..stretch.end.ticks() {
        is_right(grown.network, grown.sources, budget, limits, stretch.edge, tick, none)
      }
    }
  }

  if grown.within(budget, limits) returns coverage { stretches_are_pieces(coverage.pieces) }
}

// The rest are steps toward those laws.

proof fn right_pieces_keep_service(
  network: Network,
  sources: [Source],
  budget: Int,
  raised: Int,
  limits: [Int],
  edge: Int,
  before: [Piece],
  after: [Piece],
) {
  require budget <= raised, are_right(network, sources, budget, limits, edge, before)
  require are_right(network, sources, raised, limits, edge, after)
  claim keeps_service(before, after)

  prove every piece in before {
    every later in after {
      if piece.service is not none and overlap(piece, later) { later.service == piece.service }
    }
  } by {
    tick = max(piece.start.ticks(), later.start.ticks())
    answer_is_kept(
      network, sources, budget, raised, limits, edge, tick, piece.service, later.service,
    )
  }
}

proof fn answer_is_kept(
  network: Network,
  sources: [Source],
  budget: Int,
  raised: Int,
  limits: [Int],
  edge: Int,
  tick: Int,
  before: Service?,
  after: Service?,
) {
  require budget <= raised, is_right(network, sources, budget, limits, edge, tick, before)
  require is_right(network, sources, raised, limits, edge, tick, after)
  claim before is none or after == before
}

proof fn trip_stays_in(
  network: Network,
  sources: [Source],
  zone: [Int],
  node: Int,
  source: Int,
  cost: Int,
  hops: Int,
) {
  require is_trap(network, sources, zone)
  claim if gets_to_node(network, sources, node, source, cost, hops) { zone.has(node) }
  decreases hops

  if hops > 0 {
    prove every edge in network.edges {
      (zone.has(edge.from)
          or not gets_to_node(network, sources, edge.from, source, cost - edge.length, hops - 1))
        and (zone.has(edge.to)
          or not gets_to_node(network, sources, edge.to, source, cost - edge.length, hops - 1))
    } by {
      trip_stays_in(network, sources, zone, edge.from, source, cost - edge.length, hops - 1)
      trip_stays_in(network, sources, zone, edge.to, source, cost - edge.length, hops - 1)
    }
  }
}

proof fn outside_is_unserved(
  network: Network,
  sources: [Source],
  zone: [Int],
  budget: Int,
  limits: [Int],
  number: Int,
  tick: Int,
  answer: Service?,
) {
  require is_trap(network, sources, zone), 0 <= number < network.edges.size
  require not zone.has(network.edges[number].from), tick < in_ticks(network.edges[number].length)
  require is_right(network, sources, budget, limits, number, tick, answer)
  claim answer is none

  edge = network.edges[number]
  prove every entry: Entry { not covers(network, sources, number, tick, entry) } by {
    trip_stays_in(network, sources, zone, edge.from, entry.source, entry.cost, entry.hops)
    trip_stays_in(network, sources, zone, edge.to, entry.source, entry.cost, entry.hops)
  }
}

proof fn stretches_are_pieces(by_edge: [List<Piece>]) {
  require by_edge.size <= 1 << 48
  claim every stretch in unserved_stretches(by_edge) {
    by_edge.get(stretch.edge) is some(pieces) and any piece in pieces {
      piece.service is none and piece.start == stretch.start and piece.end == stretch.end
    }
  }
}
