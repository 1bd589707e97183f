// What it means for the borders to agree with the pieces. Like rules.stet, this is for claims to
// use, and shares no logic with the code that it judges.

import ./input { Edge }

// Whether two nodes are joined by edges of length 0, in either direction. Such a path either does
// without the last edge, or crosses it once.
pub spec fn is_same_point(edges: [Edge], a: Int, b: Int) -> Bool {
  last = edges.last() else return a == b
  rest = edges[..edges.size - 1]
  is_same_point(rest, a, b)
    or (last.length == 0
      and ((is_same_point(rest, a, last.from) and is_same_point(rest, last.to, b))
        or (is_same_point(rest, a, last.to) and is_same_point(rest, last.from, b))))
}

// A node's junction is the lowest node at its point.
pub spec fn is_junction_of(edges: [Edge], node: Int, junction: Int) -> Bool {
  is_same_point(edges, node, junction) and every other: Int {
    if is_same_point(edges, node, other) { junction <= other }
  }
}
