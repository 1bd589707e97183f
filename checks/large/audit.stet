// Works a large map out again in a plain way, and panics where the package's differs. Unlike the
// model in checks/small/, it copes with millions of edges. They all have to have some length.

import reach {
  Arrival, Border, Coverage, Direction, Edge, Length, Network, Piece, Reach, Service, Source,
  Stretch, Territory,
}

// Where a trip gets onto an edge.
data Start { offset: Int, arrival: Arrival }

pub fn check(grown: Reach, budget: Int, limits: [Int], coverage: Coverage) {
  network = grown.network
  best = winners(network, grown.sources, grown.direction)
  for node, winner in best {
    if grown.nearest(:node(node)) != winner { panic("a node's nearest source is wrong") }
  }

  var starts = List.filled(network.edges.size, List<Start>())
  for index, source in grown.sources {
    :along(edge, offset) = source.place else continue
    starts[edge].push(Start {
      offset,
      arrival: Arrival { cost: -source.head_start, source: index },
    })
  }

  for number, edge in network.edges {
    var edge_starts = replace(edit starts[number], [])
    for (node, offset) in [(edge.from, 0), (edge.to, edge.length)] {
      if best[node] is some(arrival) { edge_starts.push(Start { offset, arrival }) }
    }

    if coverage.pieces[number] != pieces_of(edge, grown.direction, edge_starts, budget, limits) {
      panic("an edge's pieces are wrong")
    }
  }

  check_totals(coverage, grown.sources.size, limits.size + 1)
  if coverage.borders != borders_of(network, coverage.pieces) { panic("the borders are wrong") }
}

// Sweeps over all the edges until no node improves (Bellman-Ford).
fn winners(network: Network, sources: [Source], direction: Direction) -> List<Arrival?> {
  var best = List<Arrival?>.filled(network.node_count, none)
  for index, source in sources {
    start = Arrival { cost: -source.head_start, source: index }
    match source.place {
      :node(node) => improve(edit best[node], start, 0)
      :along(number, offset) => {
        edge = network.edges[number]
        improve(edit best[edge.to], start, cost_between(edge, direction, offset, edge.length))
        improve(edit best[edge.from], start, cost_between(edge, direction, offset, 0))
      }
    }
  }

  loop {
    before = copy best
    for edge in network.edges {
      (at_from, at_to) = (best[edge.from], best[edge.to])
      improve(edit best[edge.to], at_from, cost_between(edge, direction, 0, edge.length))
      improve(edit best[edge.from], at_to, cost_between(edge, direction, edge.length, 0))
    }

    if best == before { return best }
  }
}

// The cost of the part of a trip between two offsets, of which `near` is on the source's side.
fn cost_between(edge: Edge, direction: Direction, near: Int, far: Int) -> Int? {
  moved = if direction is :outward { far - near } else { near - far }
  if moved >= 0 { return moved * edge.pace }
  if edge.is_one_way { none } else { -moved * (edge.backward_pace else edge.pace) }
}

fn improve(edit best: Arrival?, from: Arrival?, more: Int?) {
  start = from else return
  cost = start.cost + (more else return)
  if best is some(known) and (known.cost, known.source) <= (cost, start.source) { return }
  best = Arrival { cost, source: start.source }
}

// Lists every point where an answer could change, as a numerator and a denominator, in order.
// That's wherever a cost that rises or falls from a start is at a limit, or equals another.
fn possible_cuts(
  edge: Edge,
  direction: Direction,
  starts: [Start],
  levels: [Int],
) -> List<(Int, Int)> {
  var cuts: List<(Int, Int)> = [(0, 1), (edge.length, 1)]
  rising = cost_between(edge, direction, 0, 1)
  falling = cost_between(edge, direction, 1, 0)
  for Start { offset, arrival } in starts {
    cuts.push((offset, 1))
    for level in levels {
      if rising is some(pace) { cuts.push((pace * offset + level - arrival.cost, pace)) }
      if falling is some(pace) { cuts.push((pace * offset - level + arrival.cost, pace)) }
    }

    (some(up), some(down)) = (rising, falling) else continue
    for other in starts {
      cuts.push((up * offset + down * other.offset + other.arrival.cost - arrival.cost, up + down))
    }
  }

  // These fractions are short enough for floats to tell apart.
  cuts.retain(((top, bottom)) => 0 <= top <= bottom * edge.length)
  cuts.sort_by(((top, bottom)) => F64(top) / F64(bottom))
  cuts.dedup_by(((top, bottom)) => F64(top) / F64(bottom))
  cuts
}

// Judges the stretch between each two of those points by the cost of its middle.
fn pieces_of(
  edge: Edge,
  direction: Direction,
  starts: [Start],
  budget: Int,
  limits: [Int],
) -> List<Piece> {
  cuts = possible_cuts(edge, direction, starts, limits + [budget])
  var pieces = List<Piece>()
  for index in 1..cuts.size {
    ((a, b), (c, d)) = (cuts[index - 1], cuts[index])
    (middle, scale) = (a * d + c * b, 2 * b * d)
    var best: Arrival? = none
    for start in starts {
      scaled = Arrival { ..start.arrival, cost: scale * start.arrival.cost }
      improve(edit best, scaled, cost_between(edge, direction, scale * start.offset, middle))
    }

    service = if best is some(winner) and winner.cost <= scale * budget {
      Service { source: winner.source, band: limits.count(limit => winner.cost > scale * limit) }
    } else {
      none
    }

    if edit pieces.last() is some(last) and last.service == service {
      last.end = Length(c, d)
    } else {
      pieces.push(Piece { start: Length(a, b), end: Length(c, d), service })
    }
  }

  pieces
}

fn check_totals(coverage: Coverage, source_count: Size, band_count: Size) {
  var by_band = List.filled(source_count, List.filled(band_count, Length(0)))
  var unserved = List<Stretch>()
  for edge, pieces in coverage.pieces {
    for piece in pieces {
      match piece.service {
        some(service) => {
          edit total = by_band[service.source][service.band]
          total = total.add(piece.length())
        }
        none => unserved.push(Stretch { edge, start: piece.start, end: piece.end })
      }
    }
  }

  territories = by_band.map(lengths => Territory { length: Length.sum(lengths), by_band: lengths })
  if coverage.territories != territories { panic("the territories are wrong") }
  if coverage.unserved != unserved { panic("the unserved stretches are wrong") }
}

fn borders_of(network: Network, by_edge: [List<Piece>]) -> List<Border> {
  var at_nodes =
    List.filled_by(network.node_count, node => Border { point: :node(node), sources: [] })
  var at_cuts = List<Border>()
  for number, edge in network.edges {
    pieces = by_edge[number]
    at_nodes[edge.from].sources += owners_at(pieces, Length(0))
    at_nodes[edge.to].sources += owners_at(pieces, Length(edge.length))
    for piece in pieces[1..] {
      at_cuts.push(Border {
        point: :along(number, piece.start),
        sources: owners_at(pieces, piece.start),
      })
    }
  }

  (at_nodes + at_cuts)
    .map(border => Border { point: border.point, sources: Set.of(border.sources).keys().sorted() })
    .filter(border => border.sources.size >= 2)
}

fn owners_at(pieces: [Piece], offset: Length) -> List<Int> {
  pieces
    .filter(piece => piece.start.compare(offset) <= 0 and offset.compare(piece.end) <= 0)
    .filter_map(piece => piece.service?.source)
}
