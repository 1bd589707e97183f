// Finds the nearest source to every node, by growing from all the sources together
// (Dijkstra's algorithm).

part proofs/costs, proofs/search

import ./input { Direction, Edge, Network, Source, max_distance, paces_of }
import ./rules {
  Trip, gets_to_node, greatest_cost, holds_off, is_within_limits, is_place, is_real, is_sound,
  is_sound_edge, paces_on, sets_out_to, wins_node,
}
import ./trips

// A source reaching a point. The cost is that of the trip, less the source's head start.
pub data Arrival { cost: Int, source: Int }

// The cheaper arrival wins, and a tie goes to the earlier source.
pub fn Arrival.beats(self, other: Arrival) -> Bool {
  @cost < other.cost or (@cost == other.cost and @source < other.source)
}

internal fn Arrival.plus(self, cost: Int) -> Arrival {
  proved require @is_bounded(), -max_distance <= cost <= max_distance

  Arrival { cost: @cost + cost, source: @source }
}

pub fn better(best: Arrival?, arrival: Arrival) -> Arrival {
  if best is some(other) and other.beats(arrival) { other } else { arrival }
}

// One way to leave a node.
data Exit { to: Int, cost: Int }

data Visit { node: Int, arrival: Arrival }

fn is_sooner(a: Visit, b: Visit) -> Bool { a.arrival.beats(b.arrival) }

// `queue` has the nodes whose best arrival hasn't been passed on to their neighbors yet.
type Search { best: List<Arrival?>, queue: Heap<Visit> }
  claim every visit in @queue.items() { 0 <= visit.node < @best.size }

// Returns the winning arrival at each node, or none where no source can get to.
pub fn nearest_to_nodes(
  network: Network,
  sources: [Source],
  direction: Direction,
) -> List<Arrival?> {
  proved require is_sound(network, sources), is_within_limits(network, sources)
  claim result.size == network.node_count and cost_at_most(result, max_cost)
  claim every node, best in result { wins_node(network, sources, direction, node, best) }

  exits = exits_by_node(network, direction)
  var search = Search { best: List.filled(network.node_count, none), queue: Heap() }
  for index, source in sources {
    invariant search.best.size == network.node_count
      and are_real(network, sources, direction, search.best)
    invariant cost_at_most(search.best, 2 * max_distance)

    search.set_out(network, source, direction, index)
  }

  while search.queue.pop(is_sooner) is some(visit) {
    invariant search.best.size == network.node_count
      and are_real(network, sources, direction, search.best)

    // Every source has got to its first nodes, and every arrival is passed on or queued.
    invariant have_set_out(network, sources, direction, sources.size, search.best)
    invariant every node in 0..exits.size { search.is_in_hand(node, exits[node]) }
    invariant cost_at_most(search.best, 2 * max_distance + explored(network.edges, search.best))
    decreases search.work_left()

    // A better arrival has replaced this one since it was queued.
    if search.best[visit.node] != visit.arrival { continue }
    spec before = search.best
    search.pass_on(visit.arrival, exits[visit.node])
    proof costs_stay_bounded(network.edges, direction, exits, visit, before, search.best)
    prove every node, best in search.best {
      if came_through(visit.arrival, exits[visit.node], node, best) {
        is_real(network, sources, direction, node, best)
      }
    } by {
      one_more_hop(network, sources, direction, exits, visit, node, best)
    }
  }

  proof settled_wins(network, sources, direction, exits, search.best)
  search.best
}

fn exits_by_node(network: Network, direction: Direction) -> List<List<Exit>> {
  proved require every edge in network.edges {
    is_sound_edge(network, edge) and greatest_cost(edge) <= max_distance
  }

  claim lists_exits(network.edges, direction, result) and result.size == network.node_count

  var exits = List.filled(network.node_count, List<Exit>())
  for edge in network.edges {
    paces = paces_of(edge, direction)
    if paces.forward is some(pace) {
      exits[edge.from].push(Exit { to: edge.to, cost: pace * edge.length })
    }

    if paces.backward is some(pace) {
      exits[edge.to].push(Exit { to: edge.from, cost: pace * edge.length })
    }
  }

  exits
}

// Takes a source to the first nodes that it can get to.
fn Search.set_out(edit self, network: Network, source: Source, direction: Direction, index: Int) {
  proved require @best.size == network.node_count, is_place(network, source.place)
  proved require -max_distance <= source.head_start <= max_distance
  proved require every edge in network.edges {
    is_sound_edge(network, edge) and greatest_cost(edge) <= max_distance
  }

  claim @improves_on(old self)
  claim has_set_out(network, source, direction, index, @best)
  claim every node, best in @best {
    best == (old @best)[node]
      or (best is some(arrival)
        and arrival.source == index
        and sets_out_to(network, source, direction, node, arrival.cost))
  }

  start = Arrival { cost: -source.head_start, source: index }
  match source.place {
    :node(node) => @offer(node, start)
    :along(number, offset) => {
      edge = network.edges[number]
      paces = paces_of(edge, direction)
      if paces.cost(offset, 0) is some(cost) { @offer(edge.from, start.plus(cost)) }

      // On an edge of length 0, the source is at `from`, and has to cross to get to `to`.
      if edge.length == 0 and paces.forward is none { return }
      if paces.cost(offset, edge.length) is some(cost) { @offer(edge.to, start.plus(cost)) }
    }
  }
}

// Takes a node's arrival on to each of its neighbors.
fn Search.pass_on(edit self, arrival: Arrival, exits: [Exit]) {
  proved require arrival.is_bounded()
  proved require every exit in exits {
    0 <= exit.to < @best.size and 0 <= exit.cost <= max_distance
  }

  claim @work_left() <= (old self).work_left()
  claim @improves_on(old self) and is_passed_on(arrival, exits, @best)
  claim every node, best in @best {
    best == (old @best)[node] or came_through(arrival, exits, node, best)
  }

  for exit in exits { @offer(exit.to, arrival.plus(exit.cost)) }
}

fn Search.offer(edit self, node: Int, arrival: Arrival) {
  proved require 0 <= node < @best.size
  claim @work_left() <= (old self).work_left()
  claim @improves_on(old self)
  claim 0 <= node < @best.size and holds_off(@best[node], arrival.cost, arrival.source)
  claim every other, best in @best {
    best == (old @best)[other] or (other == node and best == arrival)
  }

  if @best[node] is some(best) and not arrival.beats(best) { return }
  @best[node] = arrival
  @queue.push(Visit { node, arrival }, is_sooner)
}
