// A slow, plain model of the spec, which calls none of the package's functions. It puts a mark at
// every quarter of a unit, and walks from mark to mark, for one source at a time.
//
// An answer can only change at a whole or a half, so the odd marks stand for the stretches between.

import reach { Network, Place, Source }

// A node, or a point that's strictly inside an edge.
pub type Mark = node(Int) | inside(edge: Int, quarters: Int)

pub data Winner { quarters: Int, source: Int }

pub fn mark_on(network: Network, edge: Int, quarters: Int) -> Mark {
  if quarters == 0 { return :node(network.edges[edge].from) }
  if quarters == 4 * network.edges[edge].length { return :node(network.edges[edge].to) }
  :inside(edge, quarters)
}

pub fn mark_at(network: Network, place: Place) -> Mark {
  match place {
    :node(node) => :node(node)
    :along(edge, offset) => mark_on(network, edge, 4 * offset)
  }
}

// Returns the winner at each mark that any source can get to.
pub fn winners(network: Network, sources: [Source]) -> Map<Mark, Winner> {
  steps = steps_between_marks(network)
  var best = Map<Mark, Winner>()
  for index, source in sources {
    for mark, distance in distances(steps, mark_at(network, source.place)) {
      quarters = distance - 4 * source.head_start
      if best.get(mark) is some(earlier) and earlier.quarters <= quarters { continue }
      best[mark] = Winner { quarters, source: index }
    }
  }

  best
}

// For each mark, the marks that are one step on, and the step's length in quarters.
fn steps_between_marks(network: Network) -> Map<Mark, List<(Mark, Int)>> {
  var steps = Map<Mark, List<(Mark, Int)>>()
  for index, edge in network.edges {
    var pairs = List.filled_by(
      4 * edge.length,
      at => (mark_on(network, index, at), mark_on(network, index, at + 1)),
    )
    if edge.length == 0 { pairs.push((:node(edge.from), :node(edge.to))) }
    length = min(edge.length, 1)
    for (from, to) in pairs {
      steps.get_or_insert(from, []).push((to, length))
      if not edge.is_one_way { steps.get_or_insert(to, []).push((from, length)) }
    }
  }

  steps
}

fn distances(steps: Map<Mark, List<(Mark, Int)>>, start: Mark) -> Map<Mark, Int> {
  var found = Map<Mark, Int>(), pending = Deque<(Mark, Int)>()
  pending.push_back((start, 0))
  while pending.pop_front() is some((mark, distance)) {
    if found.get(mark) is some(known) and known <= distance { continue }
    found[mark] = distance
    onward = steps.get(mark) else continue
    for (next, length) in onward { pending.push_back((next, distance + length)) }
  }

  found
}
