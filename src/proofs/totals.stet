// Why each piece has a total to go in, and why no total overflows.

part of totals

spec fn grew_by(before: [Territory], after: [Territory], edge_pieces: [Piece]) -> Bool {
  after.size == before.size and every source, territory in after {
    territory.by_band.size == before[source].by_band.size
      and territory.length.units - territory.by_band.sum(length => length.units)
        == before[source].length.units - before[source].by_band.sum(length => length.units)
      and every band, length in territory.by_band {
        length.units
          == before[source].by_band[band].units
            + edge_tenths_with(edge_pieces, Service { source, band })
      }
  }
}

spec fn tenths_in(pieces: [Piece]) -> Int {
  pieces.sum(piece => piece.end.units - piece.start.units)
}

pub spec fn tenths_in_all(by_edge: [List<Piece>]) -> Int {
  by_edge.sum(pieces => tenths_in(pieces))
}

pub spec fn tenths_served(totals: [Territory]) -> Int { totals.sum(total => total.length.units) }

spec fn are_at_most(totals: [Territory], tenths: Int) -> Bool {
  every total in totals {
    0 <= total.length.units <= tenths
      and every length in total.by_band { 0 <= length.units <= tenths }
  }
}

spec fn grew_at_most(before: [Territory], after: [Territory], tenths: Int) -> Bool {
  after.size == before.size and every source, total in after {
    total.by_band.size == before[source].by_band.size
      and 0 <= total.length.units - before[source].length.units <= tenths
      and every band, length in total.by_band {
        0 <= length.units - before[source].by_band[band].units <= tenths
      }
  }
}

spec fn has_total_for(totals: [Territory], piece: Piece) -> Bool {
  service = piece.service else return true
  totals.get(service.source) is some(total) and 0 <= service.band < total.by_band.size
}

spec fn is_known(answer: Service?, source_count: Int, band_count: Int) -> Bool {
  service = answer else return true
  0 <= service.source < source_count and 0 <= service.band < band_count
}

// Each piece has some length, and any source and band that it names exist.
pub spec fn are_countable(pieces: [Piece], source_count: Int, band_count: Int) -> Bool {
  every piece in pieces {
    piece.start < piece.end and is_known(piece.service, source_count, band_count)
  }
}

proof fn unserved_is_part_of_all(by_edge: [List<Piece>]) {
  require every pieces in by_edge {
    every piece in pieces { piece.start < piece.end }
  }

  claim tenths_with(by_edge, none) <= tenths_in_all(by_edge)
}

proof fn trip_has_source(
  network: Network,
  sources: [Source],
  node: Int,
  source: Int,
  cost: Int,
  hops: Int,
) {
  require not 0 <= source < sources.size
  claim not gets_to_node(network, sources, node, source, cost, hops)
  decreases hops

  if hops > 0 {
    prove every edge in network.edges {
      not gets_to_node(network, sources, edge.from, source, cost - edge.length, hops - 1)
        and not gets_to_node(network, sources, edge.to, source, cost - edge.length, hops - 1)
    } by {
      trip_has_source(network, sources, edge.from, source, cost - edge.length, hops - 1)
      trip_has_source(network, sources, edge.to, source, cost - edge.length, hops - 1)
    }
  }
}

proof fn right_answer_is_known(
  network: Network,
  sources: [Source],
  budget: Int,
  limits: [Int],
  number: Int,
  tenth: Int,
  answer: Service?,
) {
  require 0 <= number < network.edges.size
  require is_right(network, sources, budget, limits, number, tenth, answer)
  claim is_known(answer, sources.size, limits.size + 1)

  edge = network.edges[number]
  prove every entry: Entry {
    if covers(network, sources, number, tenth, entry) { 0 <= entry.source < sources.size }
  } by {
    if not 0 <= entry.source < sources.size {
      trip_has_source(network, sources, edge.from, entry.source, entry.cost, entry.hops)
      trip_has_source(network, sources, edge.to, entry.source, entry.cost, entry.hops)
    }
  }
}

pub proof fn pieces_fit(
  network: Network,
  sources: [Source],
  budget: Int,
  limits: [Int],
  by_edge: [List<Piece>],
) {
  require is_in_range(network, sources), all_tile(network.edges, by_edge)
  require every number, pieces in by_edge {
    are_right(network, sources, budget, limits, number, pieces)
  }

  claim every pieces in by_edge { are_countable(pieces, sources.size, limits.size + 1) }
  claim tenths_with(by_edge, none) <= tenths_in_all(by_edge) <= 10 * max_distance
  claim tenths_in_all(by_edge) == 10 * network.edges.sum(edge => edge.length)

  prove every number, pieces in by_edge {
    every piece in pieces { is_known(piece.service, sources.size, limits.size + 1) }
  } by {
    right_answer_is_known(
      network, sources, budget, limits, number, piece.start.units, piece.service,
    )
  }

  unserved_is_part_of_all(by_edge)
  prove every count in 0..=by_edge.size {
    tenths_in_all(by_edge[..count]) == 10 * network.edges[..count].sum(edge => edge.length)
  }
}
