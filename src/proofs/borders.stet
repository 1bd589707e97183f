// Why the borders are exactly the points that the pieces of several sources touch.

part of borders

// Each border is along an earlier edge, or before this tenth of this one.
spec fn are_before(borders: [Border], edge: Int, tenth: Int) -> Bool {
  every border in borders {
    border.point is :along(number, offset)
      and (number < edge or (number == edge and offset.units < tenth))
  }
}

// Whether a piece and the one before it are served by different sources.
spec fn changes_owner(pieces: [Piece], index: Int) -> Bool {
  0 < index < pieces.size
    and pieces[index - 1].service is some(before)
    and pieces[index].service is some(after)
    and before.source != after.source
}

// There's a border at each change of owner among an edge's first `count` pieces.
spec fn lists_changes(borders: [Border], edge: Int, pieces: [Piece], count: Int) -> Bool {
  every index, piece in pieces {
    if index < count and changes_owner(pieces, index) {
      any border in borders {
        border.point is :along(number, offset) and number == edge and offset == piece.start
      }
    }
  }
}

proof fn pieces_are_in_order(pieces: [Piece], tenths: Int) {
  require tile(pieces, tenths)
  claim every later in 0..pieces.size {
    every earlier in 0..later {
      pieces[earlier].end.units + (later - earlier - 1) <= pieces[later].start.units
    }
  }

  claim every piece in pieces { 0 <= piece.start.units and piece.end.units <= tenths }

  prove every later in 0..pieces.size {
    every earlier in 0..later {
      pieces[earlier].end.units + (later - earlier - 1) <= pieces[later].start.units
    }
  }
}

proof fn change_is_border(
  edges: [Edge],
  by_edge: [List<Piece>],
  edge: Int,
  index: Int,
  before: Int,
  after: Int,
  border: Border,
) {
  require all_tile(edges, by_edge), 0 <= edge < by_edge.size, 0 < index < by_edge[edge].size
  require owns(before, by_edge[edge], index - 1), owns(after, by_edge[edge], index), before != after
  require border.point is :along(number, offset)
    and number == edge
    and offset == by_edge[edge][index].start
  require border.sources == [min(before, after), max(before, after)]
  claim is_border(edges, by_edge, border)

  pieces_are_in_order(by_edge[edge], 10 * edges[edge].length)
  prove touches(edges, by_edge, before, border.point)
  prove touches(edges, by_edge, after, border.point)
}

proof fn shared_point_is_change(
  edges: [Edge],
  by_edge: [List<Piece>],
  borders: [Border],
  point: Point,
) {
  require all_tile(edges, by_edge), point is :along(_, _), is_shared(edges, by_edge, point)
  require every edge, pieces in by_edge { lists_changes(borders, edge, pieces, pieces.size) }
  claim is_listed(borders, point)

  :along(edge, offset) = point else return
  pieces_are_in_order(by_edge[edge], 10 * edges[edge].length)
  prove any index, piece in by_edge[edge] {
    changes_owner(by_edge[edge], index) and piece.start == offset
  }
}
