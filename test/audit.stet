// Works a large map out again in a plain way, and panics where the package's differs. Unlike the
// model in tests/, it copes with millions of edges. They all have to have some length.

import reach {
  Arrival, Border, Coverage, Edge, Length, Network, Piece, Reach, Service, Source, Stretch,
  Territory,
}

// Where a trip gets onto an edge.
data Start { offset: Int, arrival: Arrival }

pub fn check(grown: Reach, budget: Int, limits: [Int], coverage: Coverage) {
  network = grown.network
  best = winners(network, grown.sources)
  for node, winner in best {
    if grown.nearest(:node(node)) != winner { panic("a node's nearest source is wrong") }
  }

  var starts = List.filled(network.edges.size, List<Start>())
  for index, source in grown.sources {
    :along(edge, offset) = source.place else continue
    starts[edge].push(Start {
      offset,
      arrival: Arrival { cost: -source.head_start, source: index },
    })
  }

  for number, edge in network.edges {
    var edge_starts = replace(edit starts[number], [])
    for (node, offset) in [(edge.from, 0), (edge.to, edge.length)] {
      if best[node] is some(arrival) { edge_starts.push(Start { offset, arrival }) }
    }

    if coverage.pieces[number] != pieces_of(edge, edge_starts, budget, limits) {
      panic("an edge's pieces are wrong")
    }
  }

  check_totals(coverage, grown.sources.size, limits.size + 1)
  if coverage.borders != borders_of(network, coverage.pieces) { panic("the borders are wrong") }
}

// Sweeps over all the edges until no node improves (Bellman-Ford).
fn winners(network: Network, sources: [Source]) -> List<Arrival?> {
  var best = List<Arrival?>.filled(network.node_count, none)
  for index, source in sources {
    start = Arrival { cost: -source.head_start, source: index }
    match source.place {
      :node(node) => improve(edit best[node], start, 0)
      :along(number, offset) => {
        edge = network.edges[number]
        improve(edit best[edge.to], start, edge.length - offset)
        if offset == 0 or not edge.is_one_way { improve(edit best[edge.from], start, offset) }
      }
    }
  }

  loop {
    before = copy best
    for edge in network.edges {
      (at_from, at_to) = (best[edge.from], best[edge.to])
      improve(edit best[edge.to], at_from, edge.length)
      if not edge.is_one_way { improve(edit best[edge.from], at_to, edge.length) }
    }

    if best == before { return best }
  }
}

fn improve(edit best: Arrival?, from: Arrival?, distance: Int) {
  start = from else return
  cost = start.cost + distance
  if best is some(known) and (known.cost, known.source) <= (cost, start.source) { return }
  best = Arrival { cost, source: start.source }
}

// Judges each half unit by the cost of its middle, in quarters.
fn pieces_of(edge: Edge, starts: [Start], budget: Int, limits: [Int]) -> List<Piece> {
  var pieces = List<Piece>()
  for half in 0..2 * edge.length {
    var best: Arrival? = none
    for start in starts {
      quarters = 2 * half + 1 - 4 * start.offset
      if edge.is_one_way and quarters < 0 { continue }
      improve(edit best, Arrival { ..start.arrival, cost: 4 * start.arrival.cost }, quarters.abs())
    }

    service = if best is some(winner) and winner.cost <= 4 * budget {
      Service { source: winner.source, band: limits.count(limit => winner.cost > 4 * limit) }
    } else {
      none
    }

    end = Length(half + 1, 2)
    if edit pieces.last() is some(last) and last.service == service {
      last.end = end
    } else {
      pieces.push(Piece { start: Length(half, 2), end, service })
    }
  }

  pieces
}

fn check_totals(coverage: Coverage, source_count: Size, band_count: Size) {
  var by_band = List.filled(source_count, List.filled(band_count, Length(0)))
  var unserved = List<Stretch>()
  for edge, pieces in coverage.pieces {
    for piece in pieces {
      match piece.service {
        some(service) => {
          edit total = by_band[service.source][service.band]
          total = total.add(piece.length())
        }
        none => unserved.push(Stretch { edge, start: piece.start, end: piece.end })
      }
    }
  }

  territories = by_band.map(lengths => Territory { length: Length.sum(lengths), by_band: lengths })
  if coverage.territories != territories { panic("the territories are wrong") }
  if coverage.unserved != unserved { panic("the unserved stretches are wrong") }
}

fn borders_of(network: Network, by_edge: [List<Piece>]) -> List<Border> {
  var at_nodes =
    List.filled_by(network.node_count, node => Border { point: :node(node), sources: [] })
  var at_cuts = List<Border>()
  for number, edge in network.edges {
    pieces = by_edge[number]
    at_nodes[edge.from].sources += owners_at(pieces, Length(0))
    at_nodes[edge.to].sources += owners_at(pieces, Length(edge.length))
    for piece in pieces[1..] {
      at_cuts.push(Border {
        point: :along(number, piece.start),
        sources: owners_at(pieces, piece.start),
      })
    }
  }

  (at_nodes + at_cuts)
    .map(border => Border { point: border.point, sources: Set.of(border.sources).keys().sorted() })
    .filter(border => border.sources.size >= 2)
}

fn owners_at(pieces: [Piece], offset: Length) -> List<Int> {
  pieces
    .filter(piece => piece.start.compare(offset) <= 0 and offset.compare(piece.end) <= 0)
    .filter_map(piece => piece.service?.source)
}
