// Why each piece has a total to go in.

part of totals

spec fn ticks_in(pieces: [Piece]) -> Int {
  pieces.sum(piece => piece.end.ticks() - piece.start.ticks())
}

pub spec fn ticks_in_all(by_edge: [List<Piece>]) -> Int { by_edge.sum(pieces => ticks_in(pieces)) }

pub spec fn ticks_served(totals: [Territory]) -> Int { totals.sum(total => total.length.ticks()) }

spec fn Share.ticks(self) -> Int { @piece.end.ticks() - @piece.start.ticks() }

spec fn ticks_shared(shares: [Share]) -> Int { shares.sum(share => share.ticks()) }

spec fn ticks_in_band(shares: [Share], band: Int) -> Int {
  shares.sum(share => if share.band == band { share.ticks() } else { 0 })
}

spec fn are_valid_shares(shares: [Share], band_count: Int) -> Bool {
  every share in shares { share.ticks() > 0 and 0 <= share.band < band_count }
}

// In each band, each source's shares are as long as its pieces of these edges and of one more.
spec fn shares_out(by_source: [List<Share>], by_edge: [List<Piece>], more: [Piece]) -> Bool {
  every service: Service {
    if by_source.get(service.source) is some(shares) {
      ticks_in_band(shares, service.band)
        == ticks_with(by_edge, service) + edge_ticks_with(more, service)
    }
  }
}

spec fn is_known(answer: Service?, source_count: Int, band_count: Int) -> Bool {
  service = answer else return true
  0 <= service.source < source_count and 0 <= service.band < band_count
}

// Each piece has some length, and any source and band that it names exist.
pub spec fn are_countable(pieces: [Piece], source_count: Int, band_count: Int) -> Bool {
  every piece in pieces {
    piece.start.ticks() < piece.end.ticks() and is_known(piece.service, source_count, band_count)
  }
}

// A trip keeps its source from hop to hop, and only a real source sets out.
proof fn trip_has_source(
  network: Network,
  sources: [Source],
  direction: Direction,
  node: Int,
  trip: Trip,
) {
  claim if ends_at(network, sources, direction, node, trip) { 0 <= trip.source < sources.size }
  decreases trip.hops

  if trip.hops > 0 {
    hop = trips.last_hop(network, sources, direction, node, trip)
    trip_has_source(network, sources, direction, hop.from, trips.before(trip, hop))
  }
}

proof fn right_answer_is_known(
  network: Network,
  sources: [Source],
  direction: Direction,
  budget: Int,
  limits: [Int],
  number: Int,
  tick: Int,
  answer: Service?,
) {
  require 0 <= number < network.edges.size
  require is_right(network, sources, direction, budget, limits, number, tick, answer)
  claim is_known(answer, sources.size, limits.size + 1)

  edge = network.edges[number]
  prove every entry: Entry {
    if covers(network, sources, direction, number, tick, entry) { 0 <= entry.source < sources.size }
  } by {
    trip = Trip { source: entry.source, cost: entry.cost, hops: entry.hops }
    trip_has_source(network, sources, direction, edge.from, trip)
    trip_has_source(network, sources, direction, edge.to, trip)
  }
}

pub proof fn pieces_fit(
  network: Network,
  sources: [Source],
  direction: Direction,
  budget: Int,
  limits: [Int],
  by_edge: [List<Piece>],
) {
  require all_tile(network.edges, by_edge)
  require every number, pieces in by_edge {
    are_right(network, sources, direction, budget, limits, number, pieces)
  }

  claim every pieces in by_edge { are_countable(pieces, sources.size, limits.size + 1) }
  claim ticks_in_all(by_edge) == in_ticks(network.edges.sum(edge => edge.length))

  prove every number, pieces in by_edge {
    every piece in pieces { is_known(piece.service, sources.size, limits.size + 1) }
  } by {
    right_answer_is_known(
      network,
      sources,
      direction,
      budget,
      limits,
      number,
      piece.start.ticks(),
      piece.service,
    )
  }

  prove every count in 0..=by_edge.size {
    ticks_in_all(by_edge[..count]) == in_ticks(network.edges[..count].sum(edge => edge.length))
  }
}
