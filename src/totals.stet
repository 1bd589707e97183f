// Adds up the pieces: how much each source serves, and what nobody does.

import ./pieces { Length, Piece, Service }
import ./rules { add_up, edge_tenths_with, tenths_with, unserved_stretches }

// How much one source serves, in all and in each band.
pub data Territory { length: Length, by_band: List<Length> }

pub data Stretch { edge: Int, start: Length, end: Length }

// Returns a territory for each source, even if it serves nothing.
pub fn territories(
  by_edge: [List<Piece>],
  source_count: Size,
  band_count: Size,
) -> List<Territory> {
  claim result.size == source_count
    and result.all(territory => territory.by_band.size == band_count)
  claim add_up(result, by_edge)

  empty = Territory { length: 0, by_band: List<Length>.filled(band_count, 0) }
  var totals = List.filled(source_count, empty)
  for edge_pieces in by_edge { add_edge(edit totals, edge_pieces) }

  totals
}

fn add_edge(edit totals: [Territory], edge_pieces: [Piece]) {
  claim grew_by(old totals, totals, edge_pieces)

  for piece in edge_pieces {
    service = piece.service else continue
    edit total = totals[service.source]
    total.length += piece.length()
    total.by_band[service.band] += piece.length()
  }
}

pub fn unserved(by_edge: [List<Piece>]) -> List<Stretch> {
  claim result == unserved_stretches(by_edge)
  claim result.sum(stretch => stretch.end.units - stretch.start.units) == tenths_with(by_edge, none)

  var stretches = List<Stretch>()
  for edge, edge_pieces in by_edge {
    for piece in edge_pieces {
      if piece.service is none {
        stretches.push(Stretch { edge, start: piece.start, end: piece.end })
      }
    }
  }

  stretches
}

spec fn grew_by(before: [Territory], after: [Territory], edge_pieces: [Piece]) -> Bool {
  after.size == before.size and every source, territory in after {
    territory.by_band.size == before[source].by_band.size
      and territory.length.units - territory.by_band.sum(length => length.units)
        == before[source].length.units - before[source].by_band.sum(length => length.units)
      and every band, length in territory.by_band {
        length.units
          == before[source].by_band[band].units
            + edge_tenths_with(edge_pieces, Service { source, band })
      }
  }
}
