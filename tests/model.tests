// A slow, plain model of the spec, which calls none of the package's functions. It puts a mark at
// every quarter of a unit, and walks from mark to mark, for one source at a time.
//
// An answer can only change at a whole or a half, so the odd marks stand for the stretches between.

import reach { Border, Length, Network, Piece, Place, Service, Source }

// A node, or a point that's strictly inside an edge.
pub type Mark = node(Int) | inside(edge: Int, quarters: Int)

pub data Winner { quarters: Int, source: Int }

pub fn mark_on(network: Network, edge: Int, quarters: Int) -> Mark {
  if quarters == 0 { return :node(network.edges[edge].from) }
  if quarters == 4 * network.edges[edge].length { return :node(network.edges[edge].to) }
  :inside(edge, quarters)
}

pub fn mark_at(network: Network, place: Place) -> Mark {
  match place {
    :node(node) => :node(node)
    :along(edge, offset) => mark_on(network, edge, 4 * offset)
  }
}

// Returns the winner at each mark that any source can get to.
pub fn winners(network: Network, sources: [Source]) -> Map<Mark, Winner> {
  steps = steps_between_marks(network)
  var best = Map<Mark, Winner>()
  for index, source in sources {
    for mark, distance in distances(steps, mark_at(network, source.place)) {
      quarters = distance - 4 * source.head_start
      if best.get(mark) is some(earlier) and earlier.quarters <= quarters { continue }
      best[mark] = Winner { quarters, source: index }
    }
  }

  best
}

// Returns the answer for each half unit of each edge.
pub fn halves(
  network: Network,
  sources: [Source],
  budget: Int,
  limits: [Int],
) -> List<List<Service?>> {
  best = winners(network, sources)
  List.filled_by(
    network.edges.size,
    edge => List.filled_by(2 * network.edges[edge].length, half => {
      winner = try best.get(:inside(edge, 2 * half + 1))
      if winner.quarters > 4 * budget { return none }
      Service { source: winner.source, band: limits.count(limit => winner.quarters > 4 * limit) }
    }),
  )
}

// Joins the neighboring halves of one edge that have the same answer.
pub fn pieces(services: [Service?]) -> List<Piece> {
  var joined = List<Piece>(), start = Length(0)
  for same in services.chunks_by(service => service) {
    end = start.add(Length(same.size, 2))
    joined.push(Piece { start, end, service: same[0] })
    start = end
  }

  joined
}

// Lists the owners of the halves that touch each point, and keeps the points that have several.
pub fn borders(network: Network, by_edge: [List<Service?>]) -> List<Border> {
  var owners = Map<Mark, Set<Int>>()
  for node in 0..network.node_count { owners[:node(node)] = Set() }
  for edge, services in by_edge {
    for half, service in services {
      source = service?.source else continue
      for quarters in [2 * half, 2 * half + 2] {
        mark = lowest_at_same_point(network, mark_on(network, edge, quarters))
        owners.get_or_insert(mark, Set()).add(source)
      }
    }
  }

  owners.filter_map((mark, sources) => {
    if sources.size < 2 { return none }
    Border {
      point: match mark {
        :node(node) => :node(node)
        :inside(edge, quarters) => :along(edge, Length(quarters, 4))
      },
      sources: sources.keys().sorted(),
    }
  })
}

fn lowest_at_same_point(network: Network, mark: Mark) -> Mark {
  :node(node) = mark else return mark
  var same = Set.of([node]), lowest = node
  for _ in 0..network.node_count {
    for edge in network.edges {
      if edge.length == 0 and (same.has(edge.from) or same.has(edge.to)) {
        same.extend([edge.from, edge.to])
        lowest = min(lowest, min(edge.from, edge.to))
      }
    }
  }

  :node(lowest)
}

// For each mark, the marks that are one step on, and the step's length in quarters.
fn steps_between_marks(network: Network) -> Map<Mark, List<(Mark, Int)>> {
  var steps = Map<Mark, List<(Mark, Int)>>()
  for index, edge in network.edges {
    var pairs = List.filled_by(
      4 * edge.length,
      at => (mark_on(network, index, at), mark_on(network, index, at + 1)),
    )
    if edge.length == 0 { pairs.push((:node(edge.from), :node(edge.to))) }
    length = min(edge.length, 1)
    for (from, to) in pairs {
      steps.get_or_insert(from, []).push((to, length))
      if not edge.is_one_way { steps.get_or_insert(to, []).push((from, length)) }
    }
  }

  steps
}

fn distances(steps: Map<Mark, List<(Mark, Int)>>, start: Mark) -> Map<Mark, Int> {
  var found = Map<Mark, Int>(), pending = Deque<(Mark, Int)>()
  pending.push_back((start, 0))
  while pending.pop_front() is some((mark, distance)) {
    if found.get(mark) is some(known) and known <= distance { continue }
    found[mark] = distance
    onward = steps.get(mark) else continue
    for (next, length) in onward { pending.push_back((next, distance + length)) }
  }

  found
}
