// Adds up the pieces: how much each source serves, and what nobody does.

import ./pieces { Length, Piece }

// How much one source serves, in all and in each band.
pub data Territory { length: Length, by_band: List<Length> }

pub data Stretch { edge: Int, start: Length, end: Length }

// Returns a territory for each source, even if it serves nothing.
pub fn territories(
  by_edge: [List<Piece>],
  source_count: Size,
  band_count: Size,
) -> List<Territory> {
  empty = Territory { length: 0, by_band: List<Length>.filled(band_count, 0) }
  var totals = List.filled(source_count, empty)
  for edge_pieces in by_edge {
    for piece in edge_pieces {
      service = piece.service else continue
      edit total = totals[service.source]
      total.length += piece.length()
      total.by_band[service.band] += piece.length()
    }
  }

  totals
}

pub fn unserved(by_edge: [List<Piece>]) -> List<Stretch> {
  var stretches = List<Stretch>()
  for edge, edge_pieces in by_edge {
    for piece in edge_pieces {
      if piece.service is none {
        stretches.push(Stretch { edge, start: piece.start, end: piece.end })
      }
    }
  }

  stretches
}
