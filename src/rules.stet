// The spec's rules, for claims to use. They describe trips over the network, and share no logic
// with the code that they judge.

import ./input { Edge, Network, Place, Problem, Source }
import ./length { in_ticks }
import ./pieces { Piece, Service }
import ./search { Arrival }
import ./totals { Stretch, Territory }

pub spec fn joins_nodes(network: Network, edge: Edge) -> Bool {
  is_node(network, edge.from) and is_node(network, edge.to) and edge.length >= 0
}

// Every edge joins two nodes, and every source is at a node or on an edge.
pub spec fn is_sound(network: Network, sources: [Source]) -> Bool {
  (every edge in network.edges { joins_nodes(network, edge) })
    and every source in sources { is_place(network, source.place) }
}

// The limits that README.md gives.
pub spec fn is_in_range(network: Network, sources: [Source]) -> Bool {
  network.node_count <= 4_294_967_296
    and network.edges.sum(edge => edge.length) <= 100_000_000_000_000_000
    and every source in sources { distance(0, source.head_start) <= 100_000_000_000_000_000 }
}

// The problem is a real one, and the item that it names is wrong in the way that it says.
pub spec fn has_problem(network: Network, sources: [Source], problem: Problem) -> Bool {
  match problem {
    :too_many_nodes => network.node_count > 4_294_967_296
    :no_such_node(number) => network.edges.get(number) is some(edge)
      and not (is_node(network, edge.from) and is_node(network, edge.to))
    :negative_length(number) => network.edges.get(number) is some(edge) and edge.length < 0
    // A negative length further on is another problem, and doesn't make up for this one.
    :network_too_long => network.edges.sum(edge => max(edge.length, 0)) > 100_000_000_000_000_000
    :source_off_network(number) =>
      sources.get(number) is some(source) and not is_place(network, source.place)
    :head_start_too_large(number) => sources.get(number) is some(source)
      and distance(0, source.head_start) > 100_000_000_000_000_000
    :place_off_network | :limit_out_of_order(_) => false
  }
}

pub spec fn is_node(network: Network, node: Int) -> Bool { 0 <= node < network.node_count }

pub spec fn is_place(network: Network, place: Place) -> Bool {
  match place {
    :node(node) => is_node(network, node)
    :along(edge, offset) =>
      0 <= edge < network.edges.size and 0 <= offset <= network.edges[edge].length
  }
}

// A trip from a source. `hops` counts the whole edges that it follows.
pub spec data Trip { source: Int, cost: Int, hops: Int }

// Whether a source gets to a node at this cost, without passing through another node.
pub spec fn sets_out_to(network: Network, source: Source, node: Int, cost: Int) -> Bool {
  traveled = cost + source.head_start
  match source.place {
    :node(home) => node == home and traveled == 0
    :along(number, offset) => network.edges.get(number) is some(edge)
      and ((node == edge.to and traveled == edge.length - offset)
        or (node == edge.from and traveled == offset and (offset == 0 or not edge.is_one_way)))
  }
}

// Whether such a trip can end at a node. It only follows an edge backward if that's two-way.
pub spec fn gets_to_node(
  network: Network,
  sources: [Source],
  node: Int,
  source: Int,
  cost: Int,
  hops: Int,
) -> Bool {
  decreases hops

  if hops <= 0 {
    return 0 <= source < sources.size and sets_out_to(network, sources[source], node, cost)
  }

  any edge in network.edges {
    (edge.to == node
        and gets_to_node(network, sources, edge.from, source, cost - edge.length, hops - 1))
      or (edge.from == node
        and not edge.is_one_way
        and gets_to_node(network, sources, edge.to, source, cost - edge.length, hops - 1))
  }
}

// The cheaper trip wins, and a tie goes to the earlier source.
pub spec fn is_no_worse(cost: Int, source: Int, other_cost: Int, other_source: Int) -> Bool {
  cost < other_cost or (cost == other_cost and source <= other_source)
}

// Whether there's an arrival, and a trip with this cost and source wouldn't beat it.
pub spec fn holds_off(best: Arrival?, cost: Int, source: Int) -> Bool {
  best is some(arrival) and is_no_worse(arrival.cost, arrival.source, cost, source)
}

pub spec fn is_real(network: Network, sources: [Source], node: Int, best: Arrival?) -> Bool {
  if best is some(arrival) {
    any trip: Trip {
      trip.hops >= 0
        and gets_to_node(network, sources, node, arrival.source, arrival.cost, trip.hops)
    }
  } else {
    true
  }
}

// The arrival is that of a real trip, and no trip beats it. If it's none, there's no trip at all.
pub spec fn wins_node(network: Network, sources: [Source], node: Int, best: Arrival?) -> Bool {
  is_real(network, sources, node, best) and every trip: Trip {
    if gets_to_node(network, sources, node, trip.source, trip.cost, trip.hops) {
      holds_off(best, trip.cost, trip.source)
    }
  }
}

// A trip that has got onto an edge, at this offset.
pub spec data Entry { offset: Int, source: Int, cost: Int, hops: Int }

// A trip gets onto an edge at one of its ends, or by starting on it.
pub spec fn enters(network: Network, sources: [Source], number: Int, entry: Entry) -> Bool {
  edge = network.edges.get(number) else return false
  (entry.offset == 0
      and gets_to_node(network, sources, edge.from, entry.source, entry.cost, entry.hops))
    or (entry.offset == edge.length
      and gets_to_node(network, sources, edge.to, entry.source, entry.cost, entry.hops))
    or starts_on(sources, number, entry.offset, entry.source, entry.cost)
}

pub spec fn starts_on(sources: [Source], number: Int, offset: Int, source: Int, cost: Int) -> Bool {
  0 <= source < sources.size
    and cost == -sources[source].head_start
    and sources[source].place is :along(edge, at)
    and edge == number
    and at == offset
}

// Whether a trip that's on an edge at `from` may go on to `to`.
pub spec fn may_go(is_one_way: Bool, from: Int, to: Int) -> Bool { from <= to or not is_one_way }

pub spec fn distance(from: Int, to: Int) -> Int {
  if from <= to { to - from } else { from - to }
}

// Like `wins_node`, for a point on an edge.
pub spec fn wins_offset(
  network: Network,
  sources: [Source],
  number: Int,
  offset: Int,
  best: Arrival?,
) -> Bool {
  edge = network.edges.get(number) else return false
  (if best is some(arrival) {
    any entry: Entry {
      enters(network, sources, number, entry)
        and may_go(edge.is_one_way, entry.offset, offset)
        and arrival.source == entry.source
        and arrival.cost == entry.cost + distance(entry.offset, offset)
    }
  } else {
    true
  })
    and every entry: Entry {
      if enters(network, sources, number, entry) and may_go(edge.is_one_way, entry.offset, offset) {
        holds_off(best, entry.cost + distance(entry.offset, offset), entry.source)
      }
    }
}

pub spec fn wins_place(network: Network, sources: [Source], place: Place, best: Arrival?) -> Bool {
  match place {
    :node(node) => wins_node(network, sources, node, best)
    :along(number, 0) =>
      network.edges.get(number) is some(edge) and wins_node(network, sources, edge.from, best)
    :along(number, offset) => wins_offset(network, sources, number, offset, best)
  }
}

// Pieces end at whole tenths of a unit, so the rules judge them a tenth at a time. Tenth t is the
// stretch from t to t + 1, and a trip covers it by traveling its whole length.
pub spec fn may_cover(is_one_way: Bool, from: Int, tenth: Int) -> Bool {
  may_go(is_one_way, 10 * from, tenth)
}

// The cost, in tenths, of covering a tenth after being at offset `from` for `cost`.
pub spec fn cost_to_cover(cost: Int, from: Int, tenth: Int) -> Int {
  10 * cost + max(distance(10 * from, tenth), distance(10 * from, tenth + 1))
}

pub spec fn covers(
  network: Network,
  sources: [Source],
  number: Int,
  tenth: Int,
  entry: Entry,
) -> Bool {
  enters(network, sources, number, entry)
    and network.edges.get(number) is some(edge)
    and may_cover(edge.is_one_way, entry.offset, tenth)
}

// A band is above all the limits before it, and within all the rest.
pub spec fn is_band(limits: [Int], cost: Int, band: Int) -> Bool {
  0 <= band <= limits.size
    and every index, limit in limits { (10 * limit < cost) == (index < band) }
}

// A tenth is served by the source of the winning trip, in the band of that trip's cost. It's
// unserved only if every trip that covers it is over the budget.
pub spec fn is_right(
  network: Network,
  sources: [Source],
  budget: Int,
  limits: [Int],
  number: Int,
  tenth: Int,
  answer: Service?,
) -> Bool {
  if answer is some(service) {
    any winner: Entry {
      covers(network, sources, number, tenth, winner)
        and winner.source == service.source
        and cost_to_cover(winner.cost, winner.offset, tenth) <= 10 * budget
        and is_band(limits, cost_to_cover(winner.cost, winner.offset, tenth), service.band)
        and is_unbeaten(
          network,
          sources,
          number,
          tenth,
          cost_to_cover(winner.cost, winner.offset, tenth),
          winner.source,
        )
    }
  } else {
    every entry: Entry {
      if covers(network, sources, number, tenth, entry) {
        cost_to_cover(entry.cost, entry.offset, tenth) > 10 * budget
      }
    }
  }
}

pub spec fn is_unbeaten(
  network: Network,
  sources: [Source],
  number: Int,
  tenth: Int,
  cost: Int,
  source: Int,
) -> Bool {
  every rival: Entry {
    if covers(network, sources, number, tenth, rival) {
      is_no_worse(cost, source, cost_to_cover(rival.cost, rival.offset, tenth), rival.source)
    }
  }
}

pub spec fn are_right(
  network: Network,
  sources: [Source],
  budget: Int,
  limits: [Int],
  number: Int,
  pieces: [Piece],
) -> Bool {
  every piece in pieces {
    every tenth in piece.start.ticks()..piece.end.ticks() {
      is_right(network, sources, budget, limits, number, tenth, piece.service)
    }
  }
}

// The pieces run from 0 to `ticks` with no gap or overlap, and add up to it. None is empty, and
// there's a cut only where the answer changes.
pub spec fn tile(pieces: [Piece], ticks: Int) -> Bool {
  (if pieces.size == 0 {
    ticks == 0
  } else {
    pieces[0].start.ticks() == 0 and pieces[pieces.size - 1].end.ticks() == ticks
  })
    and pieces.sum(piece => piece.end.ticks() - piece.start.ticks()) == ticks
    and (every piece in pieces { piece.start.ticks() < piece.end.ticks() })
    and every index in 1..pieces.size {
      pieces[index - 1].end == pieces[index].start
        and pieces[index - 1].service != pieces[index].service
    }
}

pub spec fn all_tile(edges: [Edge], by_edge: [List<Piece>]) -> Bool {
  by_edge.size == edges.size
    and every number, pieces in by_edge { tile(pieces, in_ticks(edges[number].length)) }
}

pub spec fn is_rising(limits: [Int]) -> Bool {
  every later in 0..limits.size {
    every earlier in 0..later { limits[earlier] < limits[later] }
  }
}

// The total length, in ticks, of the pieces that have this answer.
pub spec fn ticks_with(by_edge: [List<Piece>], answer: Service?) -> Int {
  by_edge.sum(pieces => edge_ticks_with(pieces, answer))
}

pub spec fn edge_ticks_with(pieces: [Piece], answer: Service?) -> Int {
  pieces.sum(piece => if piece.service == answer {
    piece.end.ticks() - piece.start.ticks()
  } else {
    0
  })
}

// Each territory has the length of its pieces in each band, and the sum of those.
pub spec fn add_up(territories: [Territory], by_edge: [List<Piece>]) -> Bool {
  every source, territory in territories {
    territory.length.ticks() == territory.by_band.sum(length => length.ticks())
      and every band, length in territory.by_band {
        length.ticks() == ticks_with(by_edge, Service { source, band })
      }
  }
}

// The unserved pieces and nothing else, edge by edge and in order along each.
pub spec fn unserved_stretches(by_edge: [List<Piece>]) -> [Stretch] {
  require by_edge.size <= 1 << 48  // No real list is longer.

  last = by_edge.last() else return []
  unserved_stretches(by_edge[..by_edge.size - 1]) + unserved_on(by_edge.size - 1, last)
}

pub spec fn unserved_on(edge: Size, pieces: [Piece]) -> [Stretch] {
  pieces
    .filter(piece => piece.service is none)
    .map(piece => Stretch { edge, start: piece.start, end: piece.end })
}
