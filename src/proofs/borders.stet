// Why the borders are exactly the points that the pieces of several sources touch.

part of borders

pub spec fn is_numbered(network: Network) -> Bool {
  network.node_count <= max_nodes and every edge in network.edges { joins_nodes(network, edge) }
}

spec fn Owners.has(self, junction: Int, source: Int) -> Bool {
  (0 <= junction < @first.size and @first[junction] == source)
    or (@shared.get(junction) is some(sources) and sources.has(source))
}

// Like `touches`, but with the junctions that the code has found.
spec fn owns_end(
  source: Int,
  edge: Edge,
  pieces: [Piece],
  junction_of: [Size],
  junction: Int,
) -> Bool {
  (0 <= edge.from < junction_of.size
      and junction_of[edge.from] == junction
      and owns(source, pieces, 0))
    or (0 <= edge.to < junction_of.size
      and junction_of[edge.to] == junction
      and owns(source, pieces, pieces.size - 1))
}

// The owners are exactly those of the ends of the first `count` edges.
spec fn Owners.lists_ends(
  self,
  edges: [Edge],
  by_edge: [List<Piece>],
  junction_of: [Size],
  count: Int,
) -> Bool {
  every junction: Int {
    every source: Int {
      @has(junction, source) == any number, edge in edges {
        number < count
          and by_edge.get(number) is some(pieces)
          and owns_end(source, edge, pieces, junction_of, junction)
      }
    }
  }
}

spec fn Owners.agrees_with(self, border: Border) -> Bool {
  border.point is :node(junction)
    and border.sources.size >= 2
    and is_rising(border.sources)
    and (every source in border.sources { @has(junction, source) })
    and every source: Int {
      if @has(junction, source) { border.sources.has(source) }
    }
}

proof fn owners_touch(
  network: Network,
  by_edge: [List<Piece>],
  junction_of: [Size],
  owners: Owners,
) {
  require junction_of.size == network.node_count,
    every edge in network.edges { joins_nodes(network, edge) }
  require every node, junction in junction_of { is_junction_of(network.edges, node, junction) }
  require owners.lists_ends(network.edges, by_edge, junction_of, network.edges.size)
  claim every junction: Int {
    every source: Int {
      owners.has(junction, source) == touches(network.edges, by_edge, source, :node(junction))
    }
  }
}

// Each border is along an earlier edge, or before this tick of this one.
spec fn are_before(borders: [Border], edge: Int, tick: Int) -> Bool {
  every border in borders {
    border.point is :along(number, offset)
      and (number < edge or (number == edge and offset.ticks() < tick))
  }
}

// Whether a piece and the one before it are served by different sources.
spec fn changes_owner(pieces: [Piece], index: Int) -> Bool {
  0 < index < pieces.size
    and pieces[index - 1].service is some(before)
    and pieces[index].service is some(after)
    and before.source != after.source
}

// There's a border at each change of owner among an edge's first `count` pieces.
spec fn lists_changes(borders: [Border], edge: Int, pieces: [Piece], count: Int) -> Bool {
  every index, piece in pieces {
    if index < count and changes_owner(pieces, index) {
      any border in borders {
        border.point is :along(number, offset) and number == edge and offset == piece.start
      }
    }
  }
}

proof fn pieces_are_in_order(pieces: [Piece], ticks: Int) {
  require tile(pieces, ticks)
  claim every later in 0..pieces.size {
    every earlier in 0..later {
      pieces[earlier].end.ticks() + (later - earlier - 1) <= pieces[later].start.ticks()
    }
  }

  claim every piece in pieces { 0 <= piece.start.ticks() and piece.end.ticks() <= ticks }
}

proof fn shared_point_is_change(
  edges: [Edge],
  by_edge: [List<Piece>],
  borders: [Border],
  point: Point,
) {
  require all_tile(edges, by_edge), point is :along(_, _), is_shared(edges, by_edge, point)
  require every edge, pieces in by_edge { lists_changes(borders, edge, pieces, pieces.size) }
  claim is_listed(borders, point)

  :along(edge, offset) = point else return
  pieces_are_in_order(by_edge[edge], in_ticks(edges[edge].length))
  prove every piece in by_edge[edge] {
    (piece.start == offset) == (piece.start.ticks() == offset.ticks())
  } by {
    length.equal_by_ticks(piece.start, offset)
  }
}
