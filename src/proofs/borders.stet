// Why the borders are exactly the points that the pieces of several sources touch.

part of borders

spec fn Owners.has(self, junction: Int, source: Int) -> Bool {
  (0 <= junction < @first.size and @first[junction] == source)
    or (@shared.get(junction) is some(sources) and sources.has(source))
}

// Like `touches`, but with the junctions that the code has found.
spec fn owns_end(
  source: Int,
  edge: Edge,
  pieces: [Piece],
  junction_of: [Int],
  junction: Int,
) -> Bool {
  (0 <= edge.from < junction_of.size
      and junction_of[edge.from] == junction
      and owns(source, pieces, 0))
    or (0 <= edge.to < junction_of.size
      and junction_of[edge.to] == junction
      and owns(source, pieces, pieces.size - 1))
}

// The owners are exactly those of the ends of the first `count` edges.
spec fn Owners.lists_ends(
  self,
  edges: [Edge],
  by_edge: [List<Piece>],
  junction_of: [Int],
  count: Int,
) -> Bool {
  every junction: Int {
    every source: Int {
      @has(junction, source) == any number, edge in edges {
        number < count
          and by_edge.get(number) is some(pieces)
          and owns_end(source, edge, pieces, junction_of, junction)
      }
    }
  }
}

spec fn Owners.agrees_with(self, border: Border) -> Bool {
  border.point is :node(junction)
    and border.sources.size >= 2
    and is_rising(border.sources)
    and (every source in border.sources { @has(junction, source) })
    and every source: Int {
      if @has(junction, source) { border.sources.has(source) }
    }
}

proof fn owners_touch(
  network: Network,
  marks: [Bool],
  by_edge: [List<Piece>],
  junction_of: [Int],
  owners: Owners,
) {
  require junction_of.size == network.node_count,
    every edge in network.edges { is_sound_edge(network, edge) }
  require every node, junction in junction_of {
    0 <= junction < network.node_count and is_junction_of(network.edges, marks, node, junction)
  }

  require owners.lists_ends(network.edges, by_edge, junction_of, network.edges.size)
  claim every junction: Int {
    every source: Int {
      owners.has(junction, source)
        == touches(network.edges, marks, by_edge, source, :node(junction))
    }
  }
}

// Each border is along an earlier edge, or before this tick of this one.
spec fn are_before(borders: [Border], edge: Int, tick: Int) -> Bool {
  every border in borders {
    border.point is :along(number, offset)
      and (number < edge or (number == edge and offset.ticks() < tick))
  }
}

// Whether a piece and the one before it are served by different sources.
spec fn changes_owner(pieces: [Piece], index: Int) -> Bool {
  0 < index < pieces.size
    and pieces[index - 1].service is some(before)
    and pieces[index].service is some(after)
    and before.source != after.source
}

// The border is where an edge's pieces change owner, and it names those two sources.
spec fn is_at_change(by_edge: [List<Piece>], border: Border) -> Bool {
  border.point is :along(edge, offset)
    and by_edge.get(edge) is some(pieces)
    and border.sources is [low, high]
    and low < high
    and any index, piece in pieces {
      piece.start == offset
        and ((owns(low, pieces, index - 1) and owns(high, pieces, index))
          or (owns(high, pieces, index - 1) and owns(low, pieces, index)))
    }
}

// There's a border at each change of owner among an edge's first `count` pieces.
spec fn lists_changes(borders: [Border], edge: Int, pieces: [Piece], count: Int) -> Bool {
  every index, piece in pieces {
    if index < count and changes_owner(pieces, index) {
      any border in borders {
        border.point is :along(number, offset) and number == edge and offset == piece.start
      }
    }
  }
}

proof fn pieces_are_in_order(pieces: [Piece], ticks: Int) {
  require tile(pieces, ticks)
  claim every later in 0..pieces.size {
    every earlier in 0..later {
      pieces[earlier].end.ticks() + (later - earlier - 1) <= pieces[later].start.ticks()
    }
  }

  claim every piece in pieces { 0 <= piece.start.ticks() and piece.end.ticks() <= ticks }
}

// Inside edges, the changes of owner are exactly the borders, whichever nodes are reached.
proof fn changes_are_borders(
  edges: [Edge],
  marks: [Bool],
  by_edge: [List<Piece>],
  borders: [Border],
) {
  require all_tile(edges, by_edge), every border in borders { is_at_change(by_edge, border) }
  require every edge, pieces in by_edge { lists_changes(borders, edge, pieces, pieces.size) }
  claim every border in borders { is_border(edges, marks, by_edge, border) } by {
    change_is_border(edges, marks, by_edge, border)
  }

  claim every point: Point {
    if point is :along(_, _) and is_shared(edges, marks, by_edge, point) {
      is_listed(borders, point)
    }
  } by {
    shared_point_is_change(edges, marks, by_edge, borders, point)
  }
}

proof fn change_is_border(edges: [Edge], marks: [Bool], by_edge: [List<Piece>], border: Border) {
  require all_tile(edges, by_edge), is_at_change(by_edge, border)
  claim is_border(edges, marks, by_edge, border)

  :along(edge, _) = border.point else return
  pieces_are_in_order(by_edge[edge], in_ticks(edges[edge].length))
}

proof fn shared_point_is_change(
  edges: [Edge],
  marks: [Bool],
  by_edge: [List<Piece>],
  borders: [Border],
  point: Point,
) {
  require all_tile(edges, by_edge), point is :along(_, _), is_shared(edges, marks, by_edge, point)
  require every edge, pieces in by_edge { lists_changes(borders, edge, pieces, pieces.size) }
  claim is_listed(borders, point)

  :along(edge, offset) = point else return
  pieces_are_in_order(by_edge[edge], in_ticks(edges[edge].length))
  prove every piece in by_edge[edge] {
    (piece.start == offset) == (piece.start.ticks() == offset.ticks())
  } by {
    length.equal_by_ticks(piece.start, offset)
  }
}

// If an edge's first or last piece is served, the node at that end is reached.
proof fn served_ends_are_reached(
  network: Network,
  sources: [Source],
  direction: Direction,
  budget: Int,
  limits: [Int],
  number: Int,
  pieces: [Piece],
) {
  require is_sound(network, sources), 0 <= number < network.edges.size
  require tile(pieces, in_ticks(network.edges[number].length))
  require are_right(network, sources, direction, budget, limits, number, pieces)
  claim if pieces.first()?.service is not none {
    is_reached(network, sources, direction, budget, network.edges[number].from)
  }

  claim if pieces.last()?.service is not none {
    is_reached(network, sources, direction, budget, network.edges[number].to)
  }

  edge = network.edges[number]
  if pieces.size == 0 { return }
  pieces_are_in_order(pieces, in_ticks(edge.length))
  last_tick = in_ticks(edge.length) - 1
  prove is_right(network, sources, direction, budget, limits, number, 0, pieces[0].service)
  prove is_right(
    network,
    sources,
    direction,
    budget,
    limits,
    number,
    last_tick,
    pieces[pieces.size - 1].service,
  )
  prove every entry: Entry {
    if covers(network, sources, direction, number, 0, entry)
        and cost_to_cover(paces_on(edge, direction), entry.cost, entry.offset, 0)
          <= in_ticks(budget) {
      is_reached(network, sources, direction, budget, edge.from)
    }
  } by {
    entry_goes_on(network, sources, direction, budget, number, entry, 0, edge.from, 0)
  }

  prove every entry: Entry {
    if covers(network, sources, direction, number, last_tick, entry)
        and cost_to_cover(paces_on(edge, direction), entry.cost, entry.offset, last_tick)
          <= in_ticks(budget) {
      is_reached(network, sources, direction, budget, edge.to)
    }
  } by {
    entry_goes_on(
      network, sources, direction, budget, number, entry, last_tick, edge.to, edge.length,
    )
  }
}

// A trip that covers an edge's first or last tick within the budget gets to the node at that end.
proof fn entry_goes_on(
  network: Network,
  sources: [Source],
  direction: Direction,
  budget: Int,
  number: Int,
  entry: Entry,
  tick: Int,
  node: Int,
  offset: Int,
) {
  spec edge = network.edges[number]

  require is_sound(network, sources), 0 <= number < network.edges.size, edge.length > 0
  require covers(network, sources, direction, number, tick, entry)
  require cost_to_cover(paces_on(edge, direction), entry.cost, entry.offset, tick)
    <= in_ticks(budget)
  require (node == edge.from and offset == 0 and tick == 0)
    or (node == edge.to and offset == edge.length and tick == in_ticks(edge.length) - 1)

  claim is_reached(network, sources, direction, budget, node)

  paces = paces_on(edge, direction)
  cost = entry.cost + cost_to_go(paces, entry.offset, offset)
  prove 0 <= entry.offset <= edge.length
  length.ticks_keep_order(entry.offset, offset)
  prove may_go(paces, entry.offset, offset)
  prove in_ticks(cost) <= in_ticks(budget)
  length.ticks_keep_order(cost, budget)
  hops = if starts_on(sources, number, entry.offset, entry.source, entry.cost) {
    0
  } else if entry.offset == offset {
    entry.hops
  } else {
    max(entry.hops, 0) + 1
  }

  trip = Trip { source: entry.source, cost, hops }
  prove gets_to_node(network, sources, direction, node, trip.source, trip.cost, trip.hops)
}

// A border's point has a served piece, and so a node that's reached for the border to be at.
pub proof fn borders_are_reached(
  network: Network,
  sources: [Source],
  direction: Direction,
  budget: Int,
  limits: [Int],
  marks: [Bool],
  by_edge: [List<Piece>],
  borders: [Border],
) {
  require is_sound(network, sources),
    all_tile(network.edges, by_edge),
    marks.size == network.node_count
  require every number, pieces in by_edge {
    are_right(network, sources, direction, budget, limits, number, pieces)
  }

  require every node, mark in marks {
    mark == is_reached(network, sources, direction, budget, node)
  }

  require every border in borders { is_border(network.edges, marks, by_edge, border) }
  claim every border in borders {
    if border.point is :node(node) { is_reached(network, sources, direction, budget, node) }
  }

  prove every number, edge in network.edges {
    (if by_edge[number].first()?.service is not none { marks[edge.from] })
      and if by_edge[number].last()?.service is not none { marks[edge.to] }
  } by {
    served_ends_are_reached(network, sources, direction, budget, limits, number, by_edge[number])
  }
}
