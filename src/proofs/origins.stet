// Why an edge's origins can stand for all the trips that get onto it.

part of origins

pub spec fn listed_on(by_edge: Map<Int, List<Origin>>, number: Int) -> [Origin] {
  by_edge.get(number) else []
}

// The map has exactly those of the first `count` sources that sit along edges.
pub spec fn lists_sources(sources: [Source], count: Int, by_edge: Map<Int, List<Origin>>) -> Bool {
  (every number: Int {
    every origin in listed_on(by_edge, number) {
      starts_on(sources, number, origin.offset, origin.arrival.source, origin.arrival.cost)
    }
  })
    and every index, source in sources {
      if index < count and source.place is :along(number, offset) {
        any origin in listed_on(by_edge, number) {
          origin.offset == offset
            and origin.arrival.source == index
            and origin.arrival.cost == -source.head_start
        }
      }
    }
}

// Whether an origin can get to an offset, and wouldn't lose there to this cost and source.
pub spec fn does_as_well(
  origin: Origin,
  paces: Paces,
  offset: Int,
  cost: Int,
  source: Int,
) -> Bool {
  may_go(paces, origin.offset, offset)
    and is_no_worse(
      origin.arrival.cost + cost_to_go(paces, origin.offset, offset),
      origin.arrival.source,
      cost,
      source,
    )
}

pub spec fn is_matched(
  origins: [Origin],
  paces: Paces,
  offset: Int,
  cost: Int,
  source: Int,
) -> Bool {
  any origin in origins { does_as_well(origin, paces, offset, cost, source) }
}

// `kept` are some of `all`, and none of the rest could beat them anywhere.
spec fn stand_for(kept: [Origin], paces: Paces, all: [Origin]) -> Bool {
  (every origin in kept { all.has(origin) }) and every origin in all {
    is_matched(kept, paces, origin.offset, origin.arrival.cost, origin.arrival.source)
  }
}

// `a` comes before `b` on the edge, and each wins its own place against the other.
spec fn stand_apart(a: Origin, b: Origin, paces: Paces) -> Bool {
  a.offset < b.offset
    and not does_as_well(a, paces, b.offset, b.arrival.cost, b.arrival.source)
    and not does_as_well(b, paces, a.offset, a.arrival.cost, a.arrival.source)
}

pub spec fn are_contenders(origins: [Origin], paces: Paces) -> Bool {
  every later in 0..origins.size {
    every earlier in 0..later { stand_apart(origins[earlier], origins[later], paces) }
  }
}

// At this offset, none of `all` could beat the best of `near`.
pub spec fn hold_off_at(near: [Origin], paces: Paces, offset: Int, all: [Origin]) -> Bool {
  every origin in all {
    if may_go(paces, origin.offset, offset) {
      is_matched(
        near,
        paces,
        offset,
        origin.arrival.cost + cost_to_go(paces, origin.offset, offset),
        origin.arrival.source,
      )
    }
  }
}

// The contenders are sources on this edge, and they stand for all the others that are on it.
pub spec fn contend_on(sources: [Source], number: Int, paces: Paces, origins: [Origin]) -> Bool {
  are_contenders(origins, paces)
    and (every origin in origins {
      starts_on(sources, number, origin.offset, origin.arrival.source, origin.arrival.cost)
    })
    and every index, source in sources {
      if source.place is :along(edge, offset) and edge == number {
        is_matched(origins, paces, offset, -source.head_start, index)
      }
    }
}

pub spec fn lists_contenders(
  network: Network,
  sources: [Source],
  direction: Direction,
  by_edge: Map<Int, List<Origin>>,
) -> Bool {
  every number, edge in network.edges {
    contend_on(sources, number, paces_on(edge, direction), listed_on(by_edge, number))
  }
}

// What a Reach knows about its fields.
pub spec fn describes(
  network: Network,
  sources: [Source],
  direction: Direction,
  at_nodes: [Arrival?],
  on_edges: Map<Int, List<Origin>>,
) -> Bool {
  is_sound(network, sources)
    and at_nodes.size == network.node_count
    and (every node, best in at_nodes { wins_node(network, sources, direction, node, best) })
    and lists_contenders(network, sources, direction, on_edges)
}

pub spec fn is_in_order(origins: [Origin]) -> Bool {
  every later in 0..origins.size {
    every earlier in 0..later { origins[earlier].offset <= origins[later].offset }
  }
}

// No cost that's worked out from these origins can overflow.
pub spec fn are_bounded(origins: [Origin], paces: Paces) -> Bool {
  every origin in origins { paces.fit(origin.offset) and origin.arrival.is_bounded() }
}

pub spec fn lie_within(origins: [Origin], length: Int) -> Bool {
  0 <= length and every origin in origins { 0 <= origin.offset <= length }
}

pub spec fn is_end(origin: Origin, edge: Edge, at_nodes: [Arrival?]) -> Bool {
  (origin.offset == 0 and 0 <= edge.from < at_nodes.size and at_nodes[edge.from] == origin.arrival)
    or (origin.offset == edge.length
      and 0 <= edge.to < at_nodes.size
      and at_nodes[edge.to] == origin.arrival)
}

pub spec fn has_end(origins: [Origin], offset: Int, best: Arrival?) -> Bool {
  best is none or any origin in origins { origin.offset == offset and best == origin.arrival }
}

// The origins are the ones that were given, and those of the edge's ends that anything reaches.
pub spec fn has_ends(origins: [Origin], given: [Origin], edge: Edge, at_nodes: [Arrival?]) -> Bool {
  (every origin in origins { given.has(origin) or is_end(origin, edge, at_nodes) })
    and (every origin in given { origins.has(origin) })
    and 0 <= edge.from < at_nodes.size
    and has_end(origins, 0, at_nodes[edge.from])
    and 0 <= edge.to < at_nodes.size
    and has_end(origins, edge.length, at_nodes[edge.to])
}

pub spec fn is_entry(
  network: Network,
  sources: [Source],
  direction: Direction,
  number: Int,
  origin: Origin,
) -> Bool {
  any entry: Entry {
    enters(network, sources, direction, number, entry)
      and entry.offset == origin.offset
      and entry.source == origin.arrival.source
      and entry.cost == origin.arrival.cost
  }
}

// Each origin is a real entry, and each entry is matched or beaten at its offset by an origin.
pub spec fn stand_for_entries(
  network: Network,
  sources: [Source],
  direction: Direction,
  number: Int,
  origins: [Origin],
) -> Bool {
  edge = network.edges.get(number) else return false
  (every origin in origins { is_entry(network, sources, direction, number, origin) })
    and every entry: Entry {
      if enters(network, sources, direction, number, entry) {
        is_matched(origins, paces_on(edge, direction), entry.offset, entry.cost, entry.source)
      }
    }
}

pub spec fn is_best_at(origins: [Origin], paces: Paces, offset: Int, best: Arrival?) -> Bool {
  (if best is some(arrival) {
    any origin in origins {
      may_go(paces, origin.offset, offset)
        and arrival.source == origin.arrival.source
        and arrival.cost == origin.arrival.cost + cost_to_go(paces, origin.offset, offset)
    }
  } else {
    true
  })
    and every origin in origins {
      if may_go(paces, origin.offset, offset) {
        holds_off(
          best,
          origin.arrival.cost + cost_to_go(paces, origin.offset, offset),
          origin.arrival.source,
        )
      }
    }
}

proof fn kept_contend(
  sources: [Source],
  listed: Map<Int, List<Origin>>,
  number: Int,
  paces: Paces,
  kept: [Origin],
) {
  require lists_sources(sources, sources.size, listed), are_contenders(kept, paces)
  require stand_for(kept, paces, listed_on(listed, number))
  claim contend_on(sources, number, paces, kept)
}

proof fn origin_is_entry(
  network: Network,
  sources: [Source],
  direction: Direction,
  at_nodes: [Arrival?],
  on_edges: Map<Int, List<Origin>>,
  number: Int,
  origin: Origin,
) {
  require describes(network, sources, direction, at_nodes, on_edges),
    0 <= number < network.edges.size
  require listed_on(on_edges, number).has(origin) or is_end(origin, network.edges[number], at_nodes)
  claim is_entry(network, sources, direction, number, origin)

  entry = Entry {
    offset: origin.offset,
    source: origin.arrival.source,
    cost: origin.arrival.cost,
    hops: 0,
  }

  prove every trip: Trip {
    if enters(network, sources, direction, number, Entry { ..entry, hops: trip.hops }) {
      is_entry(network, sources, direction, number, origin)
    }
  }
}

pub proof fn ends_and_sources_suffice(
  network: Network,
  sources: [Source],
  direction: Direction,
  at_nodes: [Arrival?],
  on_edges: Map<Int, List<Origin>>,
  number: Int,
  origins: [Origin],
) {
  require describes(network, sources, direction, at_nodes, on_edges),
    0 <= number < network.edges.size
  require has_ends(origins, listed_on(on_edges, number), network.edges[number], at_nodes)
  claim stand_for_entries(network, sources, direction, number, origins)

  prove every origin in origins { is_entry(network, sources, direction, number, origin) } by {
    origin_is_entry(network, sources, direction, at_nodes, on_edges, number, origin)
  }
}

pub proof fn ends_and_neighbors_suffice(
  network: Network,
  sources: [Source],
  direction: Direction,
  at_nodes: [Arrival?],
  on_edges: Map<Int, List<Origin>>,
  number: Int,
  offset: Int,
  neighbors: [Origin],
  origins: [Origin],
  best: Arrival?,
) {
  require describes(network, sources, direction, at_nodes, on_edges),
    0 <= number < network.edges.size
  require every origin in neighbors { listed_on(on_edges, number).has(origin) }
  require hold_off_at(
    neighbors,
    paces_on(network.edges[number], direction),
    offset,
    listed_on(on_edges, number),
  )
  require has_ends(origins, neighbors, network.edges[number], at_nodes)
  require is_best_at(origins, paces_on(network.edges[number], direction), offset, best)
  claim wins_offset(network, sources, direction, number, offset, best)

  prove every origin in origins { is_entry(network, sources, direction, number, origin) } by {
    origin_is_entry(network, sources, direction, at_nodes, on_edges, number, origin)
  }
}
