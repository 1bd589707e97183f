// What it means for the borders to agree with the pieces. Like rules.stet, this is for claims to
// use, and shares no logic with the code that it judges.

import ./borders { Border, Point }
import ./input { Edge }
import ./length { in_ticks }
import ./pieces { Piece }
import ./rules { is_rising }

// Whether two nodes are joined by edges of length 0, in either direction. Such a path either does
// without the last edge, or crosses it once.
pub spec fn is_same_point(edges: [Edge], a: Int, b: Int) -> Bool {
  claim if a == b { result }

  last = edges.last() else return a == b
  rest = edges[..edges.size - 1]
  is_same_point(rest, a, b)
    or (last.length == 0
      and ((is_same_point(rest, a, last.from) and is_same_point(rest, last.to, b))
        or (is_same_point(rest, a, last.to) and is_same_point(rest, last.from, b))))
}

// `marks` says of each node whether a trip reaches it within the budget.
pub spec fn is_marked(marks: [Bool], node: Int) -> Bool { marks.get(node) else false }

// A node's junction is the lowest node at its point that's reached. If none is, it's the lowest of
// all, so that every point has a junction, and no border can be left out for the lack of one.
pub spec fn is_junction_of(edges: [Edge], marks: [Bool], node: Int, junction: Int) -> Bool {
  is_same_point(edges, node, junction) and every other: Int {
    if is_same_point(edges, node, other) {
      if is_marked(marks, junction) == is_marked(marks, other) {
        junction <= other
      } else {
        is_marked(marks, junction)
      }
    }
  }
}

pub spec fn owns(source: Int, pieces: [Piece], index: Int) -> Bool {
  pieces.get(index) is some(piece) and piece.service is some(service) and service.source == source
}

// Whether one of a source's pieces touches a point. An edge's ends only count as nodes.
pub spec fn touches(
  edges: [Edge],
  marks: [Bool],
  by_edge: [List<Piece>],
  source: Int,
  point: Point,
) -> Bool {
  match point {
    :node(junction) => any number, edge in edges {
      by_edge.get(number) is some(pieces)
        and ((is_junction_of(edges, marks, edge.from, junction) and owns(source, pieces, 0))
          or (is_junction_of(edges, marks, edge.to, junction)
            and owns(source, pieces, pieces.size - 1)))
    }
    :along(number, offset) => edges.get(number) is some(edge)
      and 0 < offset.ticks() < in_ticks(edge.length)
      and by_edge.get(number) is some(pieces)
      and any index, piece in pieces {
        piece.start.ticks() <= offset.ticks() <= piece.end.ticks() and owns(source, pieces, index)
      }
  }
}

// A border lists exactly the sources that touch its point, and there are two or more.
pub spec fn is_border(
  edges: [Edge],
  marks: [Bool],
  by_edge: [List<Piece>],
  border: Border,
) -> Bool {
  border.sources.size >= 2
    and is_rising(border.sources)
    and (every source in border.sources { touches(edges, marks, by_edge, source, border.point) })
    and every source: Int {
      if touches(edges, marks, by_edge, source, border.point) { border.sources.has(source) }
    }
}

pub spec fn is_shared(edges: [Edge], marks: [Bool], by_edge: [List<Piece>], point: Point) -> Bool {
  any one: Int {
    any other: Int {
      one != other
        and touches(edges, marks, by_edge, one, point)
        and touches(edges, marks, by_edge, other, point)
    }
  }
}

pub spec fn comes_before(a: Point, b: Point) -> Bool {
  match (a, b) {
    (:node(node), :node(other)) => node < other
    (:node(_), :along(_, _)) => true
    (:along(_, _), :node(_)) => false
    (:along(edge, offset), :along(other, other_offset)) =>
      edge < other or (edge == other and offset.ticks() < other_offset.ticks())
  }
}

// The order is strict, so no point is listed twice.
pub spec fn are_in_order(borders: [Border]) -> Bool {
  every later in 0..borders.size {
    every earlier in 0..later { comes_before(borders[earlier].point, borders[later].point) }
  }
}

pub spec fn is_listed(borders: [Border], point: Point) -> Bool {
  any border in borders { border.point == point }
}

// There's one border for each point that several sources touch, and no others.
pub spec fn are_the_borders(
  edges: [Edge],
  marks: [Bool],
  by_edge: [List<Piece>],
  borders: [Border],
) -> Bool {
  are_in_order(borders)
    and (every border in borders { is_border(edges, marks, by_edge, border) })
    and every point: Point {
      if is_shared(edges, marks, by_edge, point) { is_listed(borders, point) }
    }
}
