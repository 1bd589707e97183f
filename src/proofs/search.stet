// Why the search finds the winner at every node. Each arrival that it keeps is that of a real trip.
// Once the queue is empty, each has been passed on along every exit, so no trip can beat one.

part of search

// Whether an exit from this node follows the edge, in a direction that's allowed.
spec fn follows(edge: Edge, direction: Direction, node: Int, exit: Exit) -> Bool {
  (node == edge.from
      and exit.to == edge.to
      and paces_on(edge, direction).forward is some(pace)
      and exit.cost == pace * edge.length)
    or (node == edge.to
      and exit.to == edge.from
      and paces_on(edge, direction).backward is some(pace)
      and exit.cost == pace * edge.length)
}

spec fn has_exit(exits: [List<Exit>], node: Int, to: Int, cost: Int) -> Bool {
  0 <= node < exits.size and any exit in exits[node] { exit.to == to and exit.cost == cost }
}

// The exits are exactly the ways to follow these edges.
spec fn lists_exits(edges: [Edge], direction: Direction, exits: [List<Exit>]) -> Bool {
  (every edge in edges {
    (if paces_on(edge, direction).forward is some(pace) {
      has_exit(exits, edge.from, edge.to, pace * edge.length)
    } else {
      true
    })
      and (if paces_on(edge, direction).backward is some(pace) {
        has_exit(exits, edge.to, edge.from, pace * edge.length)
      } else {
        true
      })
  })
    and every node in 0..exits.size {
      every exit in exits[node] {
        any edge in edges { follows(edge, direction, node, exit) }
      }
    }
}

spec fn are_real(
  network: Network,
  sources: [Source],
  direction: Direction,
  best: [Arrival?],
) -> Bool {
  every node, arrival in best { is_real(network, sources, direction, node, arrival) }
}

spec fn has_set_out(
  network: Network,
  source: Source,
  direction: Direction,
  index: Int,
  best: [Arrival?],
) -> Bool {
  every node in 0..best.size {
    every trip: Trip {
      if sets_out_to(network, source, direction, node, trip.cost) {
        holds_off(best[node], trip.cost, index)
      }
    }
  }
}

spec fn have_set_out(
  network: Network,
  sources: [Source],
  direction: Direction,
  count: Int,
  best: [Arrival?],
) -> Bool {
  every index, source in sources {
    index >= count or has_set_out(network, source, direction, index, best)
  }
}

spec fn is_passed_on(arrival: Arrival, exits: [Exit], best: [Arrival?]) -> Bool {
  every exit in exits {
    0 <= exit.to < best.size and holds_off(best[exit.to], arrival.cost + exit.cost, arrival.source)
  }
}

spec fn came_through(from: Arrival, exits: [Exit], node: Int, best: Arrival?) -> Bool {
  best is some(arrival)
    and arrival.source == from.source
    and any exit in exits { exit.to == node and arrival.cost == from.cost + exit.cost }
}

spec fn Search.is_queued(self, node: Int, arrival: Arrival) -> Bool {
  any visit in @queue.items() { visit.node == node and visit.arrival == arrival }
}

// A node's arrival has been passed on, or is waiting in the queue to be.
spec fn Search.is_in_hand(self, node: Int, exits: [Exit]) -> Bool {
  if 0 <= node < @best.size and @best[node] is some(arrival) {
    @is_queued(node, arrival) or is_passed_on(arrival, exits, @best)
  } else {
    true
  }
}

// No arrival has got worse, each new one is in the queue, and nothing has left the queue.
spec fn Search.improves_on(self, before: Search) -> Bool {
  @best.size == before.best.size
    and (every visit in before.queue.items() { @is_queued(visit.node, visit.arrival) })
    and every node, best in @best {
      best == before.best[node]
        or (best is some(arrival)
          and @is_queued(node, arrival)
          and not holds_off(before.best[node], arrival.cost, arrival.source))
    }
}

spec fn is_settled(
  network: Network,
  sources: [Source],
  direction: Direction,
  exits: [List<Exit>],
  best: [Arrival?],
) -> Bool {
  is_sound(network, sources)
    and best.size == network.node_count
    and exits.size == best.size
    and lists_exits(network.edges, direction, exits)
    and have_set_out(network, sources, direction, sources.size, best)
    and every node in 0..best.size {
      if best[node] is some(arrival) { is_passed_on(arrival, exits[node], best) }
    }
}

// The arrival one edge earlier holds the trip off, and it has been passed on along that edge.
proof fn no_trip_beats(
  network: Network,
  sources: [Source],
  direction: Direction,
  exits: [List<Exit>],
  best: [Arrival?],
  node: Int,
  trip: Trip,
) {
  require is_settled(network, sources, direction, exits, best), 0 <= node < best.size
  require gets_to_node(network, sources, direction, node, trip.source, trip.cost, trip.hops)
  claim holds_off(best[node], trip.cost, trip.source)
  decreases trip.hops

  if trip.hops > 0 {
    hop = trips.last_hop(network, sources, direction, node, trip)
    no_trip_beats(network, sources, direction, exits, best, hop.from, trips.before(trip, hop))
  }
}

proof fn settled_wins(
  network: Network,
  sources: [Source],
  direction: Direction,
  exits: [List<Exit>],
  best: [Arrival?],
) {
  require is_settled(network, sources, direction, exits, best),
    are_real(network, sources, direction, best)
  claim every node, arrival in best { wins_node(network, sources, direction, node, arrival) }

  prove every node in 0..best.size { wins_node(network, sources, direction, node, best[node]) } by {
    prove every trip: Trip {
      if gets_to_node(network, sources, direction, node, trip.source, trip.cost, trip.hops) {
        holds_off(best[node], trip.cost, trip.source)
      }
    } by {
      no_trip_beats(network, sources, direction, exits, best, node, trip)
    }
  }
}

proof fn names_trip(
  network: Network,
  sources: [Source],
  direction: Direction,
  node: Int,
  arrival: Arrival,
  trip: Trip,
) {
  require trip.hops >= 0,
    gets_to_node(network, sources, direction, node, arrival.source, arrival.cost, trip.hops)
  claim is_real(network, sources, direction, node, arrival)
}

// Following an exit makes a real trip one hop longer.
proof fn one_more_hop(
  network: Network,
  sources: [Source],
  direction: Direction,
  exits: [List<Exit>],
  visit: Visit,
  node: Int,
  best: Arrival?,
) {
  require lists_exits(network.edges, direction, exits), 0 <= visit.node < exits.size
  require is_real(network, sources, direction, visit.node, visit.arrival)
  require came_through(visit.arrival, exits[visit.node], node, best)
  claim is_real(network, sources, direction, node, best)

  arrival = best else return
  prove every trip: Trip {
    if trip.hops >= 0
        and gets_to_node(
          network, sources, direction, visit.node, visit.arrival.source, visit.arrival.cost,
          trip.hops,
        ) {
      is_real(network, sources, direction, node, best)
    }
  } by {
    names_trip(network, sources, direction, node, arrival, Trip { ..trip, hops: trip.hops + 1 })
  }
}

// Why the search ends. A node only joins the queue when its arrival improves, and it can't do that
// forever.
spec fn Search.work_left(self) -> Int {
  claim result >= 0

  @queue.size + @best.sum(best => rank(best))
}

// Numbers all the arrivals that 64 bits can hold, from the best one up.
spec fn rank(best: Arrival?) -> Int {
  claim result >= 0

  arrival = best else return 1 << 128
  (arrival.cost + (1 << 63)) * (1 << 64) + arrival.source + (1 << 63)
}
