// The spec's rules, for claims to use. They describe trips over the network, and share no logic
// with the code that they judge.

import ./input { Direction, Edge, Network, Paces, Place, Problem, Source }
import ./length { in_ticks }
import ./pieces { Piece, Service }
import ./search { Arrival }
import ./totals { Stretch, Territory }

// The edge joins two of the network's nodes, its length isn't negative, and its paces are in range.
pub spec fn is_sound_edge(network: Network, edge: Edge) -> Bool {
  is_node(network, edge.from) and is_node(network, edge.to) and edge.length >= 0 and has_paces(edge)
}

pub spec fn backward_pace(edge: Edge) -> Int { edge.backward_pace else edge.pace }

pub spec fn has_paces(edge: Edge) -> Bool {
  1 <= edge.pace <= 10_000 and 1 <= backward_pace(edge) <= 10_000
}

// What an edge counts for in the network's limit, even if it's one-way.
pub spec fn greatest_cost(edge: Edge) -> Int { max(edge.pace, backward_pace(edge)) * edge.length }

// The pace of a trip that moves toward an edge's `to` node or away from it, or none if it may not.
pub spec fn pace_of_trip(edge: Edge, moves_forward: Bool) -> Int? {
  if moves_forward { edge.pace } else if edge.is_one_way { none } else { backward_pace(edge) }
}

// The rules trace every trip from its source. An inward trip ends there, so wherever they speak of
// it going one way along an edge, it really moves the other way.
pub spec fn paces_on(edge: Edge, direction: Direction) -> Paces {
  Paces {
    forward: pace_of_trip(edge, moves_forward: direction is :outward),
    backward: pace_of_trip(edge, moves_forward: direction is :inward),
  }
}

// Every edge has valid nodes, a valid length and valid paces, and every source is at a node or on
// an edge.
pub spec fn is_sound(network: Network, sources: [Source]) -> Bool {
  (every edge in network.edges { is_sound_edge(network, edge) })
    and every source in sources { is_place(network, source.place) }
}

// The limits that README.md gives.
pub spec fn is_within_limits(network: Network, sources: [Source]) -> Bool {
  network.node_count <= 4_294_967_296
    and network.edges.sum(edge => greatest_cost(edge)) <= 100_000_000_000_000_000
    and every source in sources { distance(0, source.head_start) <= 100_000_000_000_000_000 }
}

// The problem is a real one, and the item that it names is wrong in the way that it says.
pub spec fn has_problem(network: Network, sources: [Source], problem: Problem) -> Bool {
  match problem {
    :too_many_nodes => network.node_count > 4_294_967_296
    :no_such_node(number) => network.edges.get(number) is some(edge)
      and not (is_node(network, edge.from) and is_node(network, edge.to))
    :negative_length(number) => network.edges.get(number) is some(edge) and edge.length < 0
    // A negative length further on is another problem, and doesn't make up for this one.
    :network_too_long => network.edges.sum(edge => max(edge.length, 0)) > 100_000_000_000_000_000
    :pace_out_of_range(number) => network.edges.get(number) is some(edge) and not has_paces(edge)
    :network_too_costly => network.edges.sum(edge => max(greatest_cost(edge), 0))
        > 100_000_000_000_000_000
      // Without paces, that's `network_too_long`.
      and any edge in network.edges { max(edge.pace, backward_pace(edge)) > 1 }
    :source_off_network(number) =>
      sources.get(number) is some(source) and not is_place(network, source.place)
    :head_start_too_large(number) => sources.get(number) is some(source)
      and distance(0, source.head_start) > 100_000_000_000_000_000
    :place_off_network | :limit_out_of_order(_) => false
  }
}

pub spec fn is_node(network: Network, node: Int) -> Bool { 0 <= node < network.node_count }

pub spec fn is_place(network: Network, place: Place) -> Bool {
  match place {
    :node(node) => is_node(network, node)
    :along(edge, offset) =>
      0 <= edge < network.edges.size and 0 <= offset <= network.edges[edge].length
  }
}

// A trip from a source. `hops` counts the whole edges that it follows.
pub spec data Trip { source: Int, cost: Int, hops: Int }

// Whether a source gets to a node at this cost, without passing through another node.
pub spec fn sets_out_to(
  network: Network,
  source: Source,
  direction: Direction,
  node: Int,
  cost: Int,
) -> Bool {
  traveled = cost + source.head_start
  match source.place {
    :node(home) => node == home and traveled == 0
    :along(number, offset) => network.edges.get(number) is some(edge)
      and ((node == edge.from and goes(paces_on(edge, direction), offset, 0, traveled))
        or (node == edge.to
          and goes(paces_on(edge, direction), offset, edge.length, traveled)
          // On an edge of length 0, the source is at `from`, and has to cross to get to `to`.
          and (edge.length > 0 or paces_on(edge, direction).forward is not none)))
  }
}

// Whether such a trip can end at a node. It only follows an edge a way that has a pace.
pub spec fn gets_to_node(
  network: Network,
  sources: [Source],
  direction: Direction,
  node: Int,
  source: Int,
  cost: Int,
  hops: Int,
) -> Bool {
  decreases hops

  if hops <= 0 {
    return 0 <= source < sources.size
      and sets_out_to(network, sources[source], direction, node, cost)
  }

  any edge in network.edges {
    (edge.to == node
        and paces_on(edge, direction).forward is some(pace)
        and gets_to_node(
          network,
          sources,
          direction,
          edge.from,
          source,
          cost - pace * edge.length,
          hops - 1,
        ))
      or (edge.from == node
        and paces_on(edge, direction).backward is some(pace)
        and gets_to_node(
          network,
          sources,
          direction,
          edge.to,
          source,
          cost - pace * edge.length,
          hops - 1,
        ))
  }
}

// The cheaper trip wins, and a tie goes to the earlier source.
pub spec fn is_no_worse(cost: Int, source: Int, other_cost: Int, other_source: Int) -> Bool {
  cost < other_cost or (cost == other_cost and source <= other_source)
}

// Whether there's an arrival, and a trip with this cost and source wouldn't beat it.
pub spec fn holds_off(best: Arrival?, cost: Int, source: Int) -> Bool {
  best is some(arrival) and is_no_worse(arrival.cost, arrival.source, cost, source)
}

pub spec fn is_real(
  network: Network,
  sources: [Source],
  direction: Direction,
  node: Int,
  best: Arrival?,
) -> Bool {
  if best is some(arrival) {
    any trip: Trip {
      trip.hops >= 0
        and gets_to_node(network, sources, direction, node, arrival.source, arrival.cost, trip.hops)
    }
  } else {
    true
  }
}

// The arrival is that of a real trip, and no trip beats it. If it's none, there's no trip at all.
pub spec fn wins_node(
  network: Network,
  sources: [Source],
  direction: Direction,
  node: Int,
  best: Arrival?,
) -> Bool {
  is_real(network, sources, direction, node, best) and every trip: Trip {
    if gets_to_node(network, sources, direction, node, trip.source, trip.cost, trip.hops) {
      holds_off(best, trip.cost, trip.source)
    }
  }
}

// Whether any trip gets to a node within the budget.
pub spec fn is_reached(
  network: Network,
  sources: [Source],
  direction: Direction,
  budget: Int,
  node: Int,
) -> Bool {
  any trip: Trip {
    trip.cost <= budget
      and gets_to_node(network, sources, direction, node, trip.source, trip.cost, trip.hops)
  }
}

pub spec fn reached_nodes(
  network: Network,
  sources: [Source],
  direction: Direction,
  budget: Int,
) -> [Bool] {
  range_list(0, network.node_count)
    .map(node => is_reached(network, sources, direction, budget, node))
}

// A trip that has got onto an edge, at this offset.
pub spec data Entry { offset: Int, source: Int, cost: Int, hops: Int }

// A trip gets onto an edge at one of its ends, or by starting on it.
pub spec fn enters(
  network: Network,
  sources: [Source],
  direction: Direction,
  number: Int,
  entry: Entry,
) -> Bool {
  edge = network.edges.get(number) else return false
  (entry.offset == 0
      and gets_to_node(
        network, sources, direction, edge.from, entry.source, entry.cost, entry.hops,
      ))
    or (entry.offset == edge.length
      and gets_to_node(network, sources, direction, edge.to, entry.source, entry.cost, entry.hops))
    or starts_on(sources, number, entry.offset, entry.source, entry.cost)
}

pub spec fn starts_on(sources: [Source], number: Int, offset: Int, source: Int, cost: Int) -> Bool {
  0 <= source < sources.size
    and cost == -sources[source].head_start
    and sources[source].place is :along(edge, at)
    and edge == number
    and at == offset
}

// Whether a trip that's on an edge at `from` may go on to `to`.
pub spec fn may_go(paces: Paces, from: Int, to: Int) -> Bool {
  (to <= from or paces.forward is not none) and (from <= to or paces.backward is not none)
}

// What it costs to do that, if it may.
pub spec fn cost_to_go(paces: Paces, from: Int, to: Int) -> Int {
  if from <= to {
    (paces.forward else 0) * (to - from)
  } else {
    (paces.backward else 0) * (from - to)
  }
}

pub spec fn goes(paces: Paces, from: Int, to: Int, cost: Int) -> Bool {
  may_go(paces, from, to) and cost == cost_to_go(paces, from, to)
}

pub spec fn distance(from: Int, to: Int) -> Int {
  if from <= to { to - from } else { from - to }
}

// Like `wins_node`, for a point on an edge.
pub spec fn wins_offset(
  network: Network,
  sources: [Source],
  direction: Direction,
  number: Int,
  offset: Int,
  best: Arrival?,
) -> Bool {
  edge = network.edges.get(number) else return false
  (if best is some(arrival) {
    any entry: Entry {
      enters(network, sources, direction, number, entry)
        and may_go(paces_on(edge, direction), entry.offset, offset)
        and arrival.source == entry.source
        and arrival.cost == entry.cost + cost_to_go(paces_on(edge, direction), entry.offset, offset)
    }
  } else {
    true
  })
    and every entry: Entry {
      if enters(network, sources, direction, number, entry)
          and may_go(paces_on(edge, direction), entry.offset, offset) {
        holds_off(
          best,
          entry.cost + cost_to_go(paces_on(edge, direction), entry.offset, offset),
          entry.source,
        )
      }
    }
}

pub spec fn wins_place(
  network: Network,
  sources: [Source],
  direction: Direction,
  place: Place,
  best: Arrival?,
) -> Bool {
  match place {
    :node(node) => wins_node(network, sources, direction, node, best)
    :along(number, 0) => network.edges.get(number) is some(edge)
      and wins_node(network, sources, direction, edge.from, best)
    :along(number, offset) => wins_offset(network, sources, direction, number, offset, best)
  }
}

// Pieces end at whole ticks (see proofs/length.stet), so the rules judge them a tick at a time.
// Tick t is the stretch from t to t + 1, and a trip covers it by traveling its whole length.
pub spec fn may_cover(paces: Paces, from: Int, tick: Int) -> Bool {
  may_go(paces, in_ticks(from), far_end(from, tick))
}

pub spec fn far_end(from: Int, tick: Int) -> Int {
  if in_ticks(from) <= tick { tick + 1 } else { tick }
}

// The cost, in ticks, of covering a tick after being at offset `from` for `cost`.
pub spec fn cost_to_cover(paces: Paces, cost: Int, from: Int, tick: Int) -> Int {
  in_ticks(cost) + cost_to_go(paces, in_ticks(from), far_end(from, tick))
}

pub spec fn covers(
  network: Network,
  sources: [Source],
  direction: Direction,
  number: Int,
  tick: Int,
  entry: Entry,
) -> Bool {
  enters(network, sources, direction, number, entry)
    and network.edges.get(number) is some(edge)
    and may_cover(paces_on(edge, direction), entry.offset, tick)
}

// A band is above all the limits before it, and within all the rest.
pub spec fn is_band(limits: [Int], cost: Int, band: Int) -> Bool {
  0 <= band <= limits.size
    and every index, limit in limits { (in_ticks(limit) < cost) == (index < band) }
}

// A tick is served by the source of the winning trip, in the band of that trip's cost. It's
// unserved only if every trip that covers it is over the budget.
pub spec fn is_right(
  network: Network,
  sources: [Source],
  direction: Direction,
  budget: Int,
  limits: [Int],
  number: Int,
  tick: Int,
  answer: Service?,
) -> Bool {
  edge = network.edges.get(number) else return false
  if answer is some(service) {
    any winner: Entry {
      covers(network, sources, direction, number, tick, winner)
        and winner.source == service.source
        and cost_to_cover(paces_on(edge, direction), winner.cost, winner.offset, tick)
          <= in_ticks(budget)
        and is_band(
          limits,
          cost_to_cover(paces_on(edge, direction), winner.cost, winner.offset, tick),
          service.band,
        )
        and is_unbeaten(
          network,
          sources,
          direction,
          number,
          tick,
          cost_to_cover(paces_on(edge, direction), winner.cost, winner.offset, tick),
          winner.source,
        )
    }
  } else {
    every entry: Entry {
      if covers(network, sources, direction, number, tick, entry) {
        cost_to_cover(paces_on(edge, direction), entry.cost, entry.offset, tick) > in_ticks(budget)
      }
    }
  }
}

pub spec fn is_unbeaten(
  network: Network,
  sources: [Source],
  direction: Direction,
  number: Int,
  tick: Int,
  cost: Int,
  source: Int,
) -> Bool {
  edge = network.edges.get(number) else return false
  every rival: Entry {
    if covers(network, sources, direction, number, tick, rival) {
      is_no_worse(
        cost,
        source,
        cost_to_cover(paces_on(edge, direction), rival.cost, rival.offset, tick),
        rival.source,
      )
    }
  }
}

pub spec fn are_right(
  network: Network,
  sources: [Source],
  direction: Direction,
  budget: Int,
  limits: [Int],
  number: Int,
  pieces: [Piece],
) -> Bool {
  every piece in pieces {
    every tick in piece.start.ticks()..piece.end.ticks() {
      is_right(network, sources, direction, budget, limits, number, tick, piece.service)
    }
  }
}

// The pieces run from 0 to `ticks` with no gap or overlap, and add up to it. None is empty, and
// there's a cut only where the answer changes.
pub spec fn tile(pieces: [Piece], ticks: Int) -> Bool {
  (if pieces.size == 0 {
    ticks == 0
  } else {
    pieces[0].start.ticks() == 0 and pieces[pieces.size - 1].end.ticks() == ticks
  })
    and pieces.sum(piece => piece.end.ticks() - piece.start.ticks()) == ticks
    and (every piece in pieces { piece.start.ticks() < piece.end.ticks() })
    and every index in 1..pieces.size {
      pieces[index - 1].end == pieces[index].start
        and pieces[index - 1].service != pieces[index].service
    }
}

pub spec fn all_tile(edges: [Edge], by_edge: [List<Piece>]) -> Bool {
  by_edge.size == edges.size
    and every number, pieces in by_edge { tile(pieces, in_ticks(edges[number].length)) }
}

pub spec fn is_rising(limits: [Int]) -> Bool {
  every later in 0..limits.size {
    every earlier in 0..later { limits[earlier] < limits[later] }
  }
}

// The total length, in ticks, of the pieces that have this answer.
pub spec fn ticks_with(by_edge: [List<Piece>], answer: Service?) -> Int {
  by_edge.sum(pieces => edge_ticks_with(pieces, answer))
}

pub spec fn edge_ticks_with(pieces: [Piece], answer: Service?) -> Int {
  pieces.sum(piece => if piece.service == answer {
    piece.end.ticks() - piece.start.ticks()
  } else {
    0
  })
}

// Each territory has the length of its pieces in each band, and the sum of those.
pub spec fn add_up(territories: [Territory], by_edge: [List<Piece>]) -> Bool {
  every source, territory in territories {
    territory.length.ticks() == territory.by_band.sum(length => length.ticks())
      and every band, length in territory.by_band {
        length.ticks() == ticks_with(by_edge, Service { source, band })
      }
  }
}

// The unserved pieces and nothing else, edge by edge and in order along each.
pub spec fn unserved_stretches(by_edge: [List<Piece>]) -> [Stretch] {
  require by_edge.size <= 1 << 48  // No real list is longer.

  last = by_edge.last() else return []
  unserved_stretches(by_edge[..by_edge.size - 1]) + unserved_on(by_edge.size - 1, last)
}

pub spec fn unserved_on(edge: Size, pieces: [Piece]) -> [Stretch] {
  pieces
    .filter(piece => piece.service is none)
    .map(piece => Stretch { edge, start: piece.start, end: piece.end })
}
