// Laws about what must never happen. This file is only here for its proofs, and the package's users
// can't import it.

import ./reach { Coverage, Direction, Edge, Network, Piece, Reach, Service, Source }
import ./src/length { in_ticks }
import ./src/rounding_rules { are_in_range, figures_add_up, lengths_add_up }
import ./src/rules {
  Entry, Trip, add_up, are_right, covers, is_right, ticks_with, unserved_stretches,
}
import ./src/trips { ends_at }

// Raising the budget never uncovers anything, or changes its owner or band. The pieces of both maps
// tile the edge, so it's enough to compare those that overlap.
pub proof fn more_budget_loses_nothing(
  grown: Reach,
  budget: Int,
  raised: Int,
  limits: [Int],
  edge: Int,
) {
  require budget <= raised, 0 <= edge < grown.network.edges.size
  claim if grown.within(budget, limits) returns before
      and grown.within(raised, limits) returns after {
    keeps_service(before.pieces[edge], after.pieces[edge])
  }

  if grown.within(budget, limits) returns before and grown.within(raised, limits) returns after {
    right_pieces_keep_service(
      grown.network,
      grown.sources,
      grown.direction,
      budget,
      raised,
      limits,
      edge,
      before.pieces[edge],
      after.pieces[edge],
    )
  }
}

spec fn overlap(a: Piece, b: Piece) -> Bool {
  max(a.start.ticks(), b.start.ticks()) < min(a.end.ticks(), b.end.ticks())
}

spec fn keeps_service(before: [Piece], after: [Piece]) -> Bool {
  every piece in before {
    every later in after {
      if piece.service is not none and overlap(piece, later) { later.service == piece.service }
    }
  }
}

// A zone that can only be entered, by one-way edges, keeps its sources in. Whatever the budget,
// they serve nothing of an edge that starts outside it. Inward, the sources in a zone that can only
// be left serve nothing of an edge that ends outside it.
pub proof fn nothing_escapes_the_wrong_way(
  grown: Reach,
  zone: [Int],
  budget: Int,
  limits: [Int],
  edge: Int,
) {
  require is_trap(grown.network, grown.sources, grown.direction, zone)
  require 0 <= edge < grown.network.edges.size,
    not zone.has(gate(grown.network.edges[edge], grown.direction))
  claim if grown.within(budget, limits) returns coverage {
    every piece in coverage.pieces[edge] { piece.service is none }
  }

  if grown.within(budget, limits) returns coverage {
    prove every piece in coverage.pieces[edge] { piece.service is none } by {
      outside_is_unserved(
        grown.network,
        grown.sources,
        grown.direction,
        zone,
        budget,
        limits,
        edge,
        piece.start.ticks(),
        piece.service,
      )
    }
  }
}

spec fn is_trap(network: Network, sources: [Source], direction: Direction, zone: [Int]) -> Bool {
  (every edge in network.edges {
    zone.has(edge.from) == zone.has(edge.to)
      or (edge.is_one_way and not zone.has(gate(edge, direction)))
  })
    and every source in sources {
      match source.place {
        :node(node) => zone.has(node)
        :along(number, _) =>
          network.edges.get(number) is some(edge) and zone.has(gate(edge, direction))
      }
    }
}

// The node where an outward trip joins a one-way edge, or where an inward one leaves it.
spec fn gate(edge: Edge, direction: Direction) -> Int {
  if direction is :outward { edge.from } else { edge.to }
}

// A planner is never told that a stretch is unserved when a trip covers some of it within the
// budget.
pub proof fn unserved_is_out_of_reach(grown: Reach, budget: Int, limits: [Int]) {
  claim if grown.within(budget, limits) returns coverage {
    every stretch in coverage.unserved {
      every tick in stretch.start.ticks()..stretch.end.ticks() {
        is_right(
          grown.network, grown.sources, grown.direction, budget, limits, stretch.edge, tick, none,
        )
      }
    }
  }

  if grown.within(budget, limits) returns coverage { stretches_are_pieces(coverage.pieces) }
}

// Every map has totals in whole units, and a report of them never loses or invents a unit.
pub proof fn every_report_adds_up(grown: Reach, budget: Int, limits: [Int]) {
  claim if grown.within(budget, limits) returns coverage { not (coverage.whole_totals() fails _) }

  claim if grown.within(budget, limits) returns coverage and coverage.whole_totals() returns whole {
    figures_add_up(whole, grown.network.edges.sum(edge => edge.length))
  }

  total = grown.network.edges.sum(edge => edge.length)
  length_is_at_most_cost(grown.network)
  if grown.within(budget, limits) returns coverage { totals_are_in_range(coverage, total) }
}

// The rest are steps toward those laws.

proof fn right_pieces_keep_service(
  network: Network,
  sources: [Source],
  direction: Direction,
  budget: Int,
  raised: Int,
  limits: [Int],
  edge: Int,
  before: [Piece],
  after: [Piece],
) {
  require budget <= raised, are_right(network, sources, direction, budget, limits, edge, before)
  require are_right(network, sources, direction, raised, limits, edge, after)
  claim keeps_service(before, after)

  prove every piece in before {
    every later in after {
      if piece.service is not none and overlap(piece, later) { later.service == piece.service }
    }
  } by {
    tick = max(piece.start.ticks(), later.start.ticks())
    answer_is_kept(
      network, sources, direction, budget, raised, limits, edge, tick, piece.service, later.service,
    )
  }
}

proof fn answer_is_kept(
  network: Network,
  sources: [Source],
  direction: Direction,
  budget: Int,
  raised: Int,
  limits: [Int],
  edge: Int,
  tick: Int,
  before: Service?,
  after: Service?,
) {
  require budget <= raised,
    is_right(network, sources, direction, budget, limits, edge, tick, before)
  require is_right(network, sources, direction, raised, limits, edge, tick, after)
  claim before is none or after == before
}

// A trip sets out inside the zone, and no hop leads out of it.
proof fn trip_stays_in(
  network: Network,
  sources: [Source],
  direction: Direction,
  zone: [Int],
  node: Int,
  trip: Trip,
) {
  require is_trap(network, sources, direction, zone)
  claim if ends_at(network, sources, direction, node, trip) { zone.has(node) }
  decreases trip.hops

  if trip.hops > 0 {
    hop = trips.last_hop(network, sources, direction, node, trip)
    trip_stays_in(network, sources, direction, zone, hop.from, trips.before(trip, hop))
  }
}

proof fn outside_is_unserved(
  network: Network,
  sources: [Source],
  direction: Direction,
  zone: [Int],
  budget: Int,
  limits: [Int],
  number: Int,
  tick: Int,
  answer: Service?,
) {
  require is_trap(network, sources, direction, zone), 0 <= number < network.edges.size
  require not zone.has(gate(network.edges[number], direction)),
    0 <= tick < in_ticks(network.edges[number].length)
  require is_right(network, sources, direction, budget, limits, number, tick, answer)
  claim answer is none

  edge = network.edges[number]
  prove every entry: Entry { not covers(network, sources, direction, number, tick, entry) } by {
    trip = Trip { source: entry.source, cost: entry.cost, hops: entry.hops }
    trip_stays_in(network, sources, direction, zone, edge.from, trip)
    trip_stays_in(network, sources, direction, zone, edge.to, trip)
  }
}

proof fn stretches_are_pieces(by_edge: [List<Piece>]) {
  require by_edge.size <= 1 << 48
  claim every stretch in unserved_stretches(by_edge) {
    by_edge.get(stretch.edge) is some(pieces) and any piece in pieces {
      piece.service is none and piece.start == stretch.start and piece.end == stretch.end
    }
  }
}

proof fn length_is_at_most_cost(network: Network) {
  require every edge in network.edges { rules.is_sound_edge(network, edge) }
  claim network.edges.sum(edge => edge.length)
    <= network.edges.sum(edge => rules.greatest_cost(edge))
}

// No total is negative, so none is more than their sum.
proof fn totals_are_in_range(coverage: Coverage, total: Int) {
  require total <= reach.max_distance, add_up(coverage.territories, coverage.pieces)
  require lengths_add_up(coverage.territories, coverage.unserved_length, total)
  require coverage.unserved_length.ticks() == ticks_with(coverage.pieces, none)
  require every pieces in coverage.pieces {
    every piece in pieces { piece.start.ticks() < piece.end.ticks() }
  }

  claim are_in_range(coverage.territories, coverage.unserved_length)

  length.ticks_keep_order(total, reach.max_distance)
  prove every answer: Service? { ticks_with(coverage.pieces, answer) >= 0 }
  prove every territory in coverage.territories {
    every band in territory.by_band { band.ticks() >= 0 }
  }

  prove every territory in coverage.territories {
    territory.length.ticks() >= 0
      and every band in territory.by_band { band.ticks() <= territory.length.ticks() }
  }
}
