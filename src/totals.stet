// Adds up the pieces: how much each source serves, and what nobody does.

part proofs/totals

import ./input { Network, Source, max_distance }
import ./pieces { Length, Piece, Service }
import ./rules {
  Entry, add_up, all_tile, are_right, covers, edge_tenths_with, gets_to_node, is_in_range, is_right,
  tenths_with, unserved_on, unserved_stretches,
}

// How much one source serves, in all and in each band.
pub data Territory { length: Length, by_band: List<Length> }

pub data Stretch { edge: Int, start: Length, end: Length }

// Returns a territory for each source, even if it serves nothing.
pub fn territories(
  by_edge: [List<Piece>],
  source_count: Size,
  band_count: Size,
) -> List<Territory> {
  proved require every pieces in by_edge { are_countable(pieces, source_count, band_count) }
  proved require tenths_in_all(by_edge) <= 10 * max_distance
  claim result.size == source_count
    and result.all(territory => territory.by_band.size == band_count)
  claim add_up(result, by_edge)
  claim tenths_served(result) + tenths_with(by_edge, none) == tenths_in_all(by_edge)

  empty = Territory { length: 0, by_band: List<Length>.filled(band_count, 0) }
  var totals = List.filled(source_count, empty)
  for edge, edge_pieces in by_edge {
    invariant every total in totals { total.by_band.size == band_count }

    // No total is more than the length so far, which is why none overflows.
    invariant are_at_most(totals, tenths_in_all(by_edge[..edge]))

    // The totals are those of the edges so far. The prover is slow to find this by itself.
    invariant add_up(totals, by_edge[..edge])

    add_edge(edit totals, edge_pieces)
  }

  totals
}

fn add_edge(edit totals: [Territory], edge_pieces: [Piece]) {
  proved require every piece in edge_pieces {
    piece.start < piece.end and has_total_for(totals, piece)
  }

  proved require are_at_most(totals, 10 * max_distance - tenths_in(edge_pieces))
  claim grew_by(old totals, totals, edge_pieces)
  claim tenths_served(totals) - tenths_served(old totals)
    == tenths_in(edge_pieces) - edge_tenths_with(edge_pieces, none)
  claim grew_at_most(old totals, totals, tenths_in(edge_pieces))

  for index, piece in edge_pieces {
    invariant grew_at_most(old totals, totals, tenths_in(edge_pieces[..index]))

    service = piece.service else continue
    edit total = totals[service.source]
    total.length += piece.length()
    total.by_band[service.band] += piece.length()
  }
}

pub fn unserved(by_edge: [List<Piece>]) -> List<Stretch> {
  proved require every pieces in by_edge {
    every piece in pieces { piece.start < piece.end }
  }

  claim result == unserved_stretches(by_edge)
  claim every stretch in result { stretch.start < stretch.end }
  claim result.sum(stretch => stretch.end.units - stretch.start.units) == tenths_with(by_edge, none)

  var stretches = List<Stretch>()
  for edge, edge_pieces in by_edge {
    // The stretches are those of the edges so far. The prover is slow to find this by itself.
    invariant stretches == unserved_stretches(by_edge[..edge])

    spec earlier = stretches
    for index, piece in edge_pieces {
      // Those of this edge's pieces so far come after them.
      invariant stretches == earlier + unserved_on(edge, edge_pieces[..index])

      if piece.service is none {
        stretches.push(Stretch { edge, start: piece.start, end: piece.end })
      }
    }
  }

  stretches
}
