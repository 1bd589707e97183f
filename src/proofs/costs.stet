// Why costs can't overflow. A source's delay and its way to a first node come to at most twice
// `max_distance`. After that, the search only gets to a dearer cost by an edge that leads to a new
// node, and each edge can do that just once.

part of search

pub const max_cost = 3 * max_distance

pub spec fn Arrival.is_bounded(self) -> Bool { -max_distance <= @cost <= max_cost }

pub spec fn cost_at_most(best: [Arrival?], limit: Int) -> Bool {
  every found in best {
    if found is some(arrival) { -max_distance <= arrival.cost <= limit }
  }
}

// Whether the search has got to a node yet, at any cost.
spec fn has_arrival(best: [Arrival?], node: Int) -> Bool {
  0 <= node < best.size and best[node] is not none
}

spec fn explored_of(edge: Edge, best: [Arrival?]) -> Int {
  if has_arrival(best, edge.from) and has_arrival(best, edge.to) { greatest_cost(edge) } else { 0 }
}

// The total cost of the edges that have an arrival at both ends.
spec fn explored(edges: [Edge], best: [Arrival?]) -> Int {
  claim if every edge in edges { greatest_cost(edge) >= 0 } {
    0 <= result <= edges.sum(edge => greatest_cost(edge))
  }

  edges.sum(edge => explored_of(edge, best))
}

proof fn explored_grows(edges: [Edge], before: [Arrival?], after: [Arrival?]) {
  require every edge in edges { explored_of(edge, before) <= explored_of(edge, after) }
  claim explored(edges, before) <= explored(edges, after)
  claim every edge in edges {
    explored_of(edge, after) - explored_of(edge, before)
      <= explored(edges, after) - explored(edges, before)
  }

  if edges.size > 0 { explored_grows(edges[..edges.size - 1], before, after) }
}

// Passing an arrival on makes some nodes cheaper, and reaches others by newly explored edges.
proof fn costs_stay_bounded(
  edges: [Edge],
  direction: Direction,
  exits: [List<Exit>],
  visit: Visit,
  before: [Arrival?],
  after: [Arrival?],
) {
  require lists_exits(edges, direction, exits),
    every edge in edges { edge.length >= 0 and rules.has_paces(edge) }
  require before.size == exits.size, after.size == exits.size
  require 0 <= visit.node < exits.size, before[visit.node] == visit.arrival
  require every node, best in after {
    best == before[node]
      or (came_through(visit.arrival, exits[visit.node], node, best)
        and best is some(arrival)
        and not holds_off(before[node], arrival.cost, arrival.source))
  }

  require cost_at_most(before, 2 * max_distance + explored(edges, before))
  claim cost_at_most(after, 2 * max_distance + explored(edges, after))

  prove every exit in exits[visit.node] { exit.cost >= 0 }

  explored_grows(edges, before, after)
}
