// Finds the nearest source to every node, by growing outward from all the sources together
// (Dijkstra's algorithm).

import ./input { Network, Source }

// A source reaching a point. The cost is the distance traveled minus the source's head start.
pub data Arrival { cost: Int, source: Int }

// The cheaper arrival wins, and a tie goes to the earlier source.
pub fn Arrival.beats(self, other: Arrival) -> Bool {
  @cost < other.cost or (@cost == other.cost and @source < other.source)
}

pub fn Arrival.plus(self, distance: Int) -> Arrival {
  Arrival { cost: @cost + distance, source: @source }
}

pub fn better(best: Arrival?, arrival: Arrival) -> Arrival {
  if best is some(other) and other.beats(arrival) { other } else { arrival }
}

// One way to leave a node.
data Exit { to: Int, length: Int }

data Visit { node: Int, arrival: Arrival }

fn is_sooner(a: Visit, b: Visit) -> Bool { a.arrival.beats(b.arrival) }

// `queue` has the nodes whose best arrival hasn't been passed on to their neighbors yet.
type Search { best: List<Arrival?>, queue: Heap<Visit> }

// Returns the winning arrival at each node, or none where no source can get to.
pub fn nearest_to_nodes(network: Network, sources: [Source]) -> List<Arrival?> {
  exits = exits_by_node(network)
  var search = Search { best: List.filled(network.node_count, none), queue: Heap() }
  for index, source in sources { search.set_out(network, source, index) }

  while search.queue.pop(is_sooner) is some(visit) {
    // A better arrival has replaced this one since it was queued.
    if search.best[visit.node] != visit.arrival { continue }
    for exit in exits[visit.node] { search.offer(exit.to, visit.arrival.plus(exit.length)) }
  }

  search.best
}

fn exits_by_node(network: Network) -> List<List<Exit>> {
  var exits = List.filled(network.node_count, List<Exit>())
  for edge in network.edges {
    exits[edge.from].push(Exit { to: edge.to, length: edge.length })
    if not edge.is_one_way {
      exits[edge.to].push(Exit { to: edge.from, length: edge.length })
    }
  }

  exits
}

// Takes a source to the first nodes that it can get to.
fn Search.set_out(edit self, network: Network, source: Source, index: Int) {
  start = Arrival { cost: -source.head_start, source: index }
  match source.place {
    :node(node) => @offer(node, start)
    :along(number, offset) => {
      edge = network.edges[number]
      @offer(edge.to, start.plus(edge.length - offset))
      if offset == 0 or not edge.is_one_way { @offer(edge.from, start.plus(offset)) }
    }
  }
}

fn Search.offer(edit self, node: Int, arrival: Arrival) {
  if @best[node] is some(best) and not arrival.beats(best) { return }
  @best[node] = arrival
  @queue.push(Visit { node, arrival }, is_sooner)
}
