// Adds up the pieces: how much each source serves, and what nobody does.

part proofs/totals

import ./input { Direction, Network, Source }
import ./length { Length, in_ticks }
import ./pieces { Piece, Service }
import ./rules {
  Entry, Trip, add_up, all_tile, are_right, covers, edge_ticks_with, is_right, ticks_with,
  unserved_on, unserved_stretches,
}
import ./tally { Tally }
import ./trips { ends_at }

// How much one source serves, in all and in each band.
pub data Territory { length: Length, by_band: List<Length> }

pub data Stretch { edge: Int, start: Length, end: Length }

// Like a Piece, it needs this to be printed by other packages.
Stretch is Shown {
  fn text(self) -> Text { "Stretch \{ edge: {@edge}, start: {@start}, end: {@end} }" }
}

// Returns a territory for each source, even if it serves nothing.
pub fn territories(
  by_edge: [List<Piece>],
  source_count: Size,
  band_count: Size,
) -> List<Territory> {
  proved require every pieces in by_edge { are_countable(pieces, source_count, band_count) }
  claim result.size == source_count
    and result.all(territory => territory.by_band.size == band_count)
  claim add_up(result, by_edge)
  claim ticks_served(result) + ticks_with(by_edge, none) == ticks_in_all(by_edge)

  shares_by_source(by_edge, source_count, band_count)
    .map(shares => territory_of(shares, band_count))
}

// A piece that's part of a territory.
data Share { band: Int, piece: read Piece }

// The pieces come edge by edge, with the sources mixed up. Regrouping them lets each territory be
// finished before the next is begun, so only one source's tallies are in memory at a time. With
// many paces, each tally has a map of denominators, and there's a tally for every band.
fn shares_by_source(
  by_edge: [List<Piece>],
  source_count: Size,
  band_count: Size,
) -> List<List<Share>> {
  proved require every pieces in by_edge { are_countable(pieces, source_count, band_count) }
  claim result.size == source_count
    and every shares in result { are_valid_shares(shares, band_count) }
  claim result.sum(shares => ticks_shared(shares)) + ticks_with(by_edge, none)
    == ticks_in_all(by_edge)
  claim shares_out(result, by_edge, [])

  var by_source = List.filled(source_count, List<Share>())
  for edge, edge_pieces in by_edge {
    invariant by_source.size == source_count
      and every shares in by_source { are_valid_shares(shares, band_count) }
    invariant shares_out(by_source, by_edge[..edge], [])

    spec before = by_source.sum(shares => ticks_shared(shares))
    for index, piece in edge_pieces {
      invariant by_source.size == source_count
        and every shares in by_source { are_valid_shares(shares, band_count) }
      invariant shares_out(by_source, by_edge[..edge], edge_pieces[..index])
      invariant by_source.sum(shares => ticks_shared(shares))
          + edge_ticks_with(edge_pieces[..index], none)
        == before + ticks_in(edge_pieces[..index])

      service = piece.service else continue
      by_source[service.source].push(Share { band: service.band, piece })
    }
  }

  by_source
}

fn territory_of(shares: [Share], band_count: Size) -> Territory {
  proved require are_valid_shares(shares, band_count)
  claim result.by_band.size == band_count and result.length.ticks() == ticks_shared(shares)
  claim result.by_band.sum(total => total.ticks()) == ticks_shared(shares)
  claim every band, total in result.by_band { total.ticks() == ticks_in_band(shares, band) }

  // Pieces that follow on from each other, as they do at a band's limit, go into `in_all` as one
  // span, which saves adding and taking away the fraction between them. They needn't be on the same
  // edge, since a to b and b to c are as long as a to c wherever they are.
  var in_all = Tally(), span_start = Length(0), span_end = Length(0)
  var by_band = List.filled_by(band_count, _ => Tally())
  for index, share in shares {
    // The span never runs backward, and it's all that `in_all` still lacks.
    invariant span_start.ticks() <= span_end.ticks()
    invariant in_all.ticks() + span_end.ticks() - span_start.ticks()
      == ticks_shared(shares[..index])

    invariant by_band.sum(tally => tally.ticks()) == ticks_shared(shares[..index])
    invariant every band, tally in by_band { tally.ticks() == ticks_in_band(shares[..index], band) }

    if share.piece.start != span_end {
      in_all.add_between(span_start, span_end)
      span_start = share.piece.start
    }

    span_end = share.piece.end
    by_band[share.band].add_between(share.piece.start, share.piece.end)
  }

  in_all.add_between(span_start, span_end)
  Territory { length: in_all.total(), by_band: by_band.map(tally => tally.total()) }
}

pub fn unserved(by_edge: [List<Piece>]) -> List<Stretch> {
  proved require every pieces in by_edge {
    every piece in pieces { piece.start.ticks() < piece.end.ticks() }
  }

  claim result == unserved_stretches(by_edge)
  claim every stretch in result { stretch.start.ticks() < stretch.end.ticks() }
  claim result.sum(stretch => stretch.end.ticks() - stretch.start.ticks())
    == ticks_with(by_edge, none)

  var stretches = List<Stretch>()
  for edge, edge_pieces in by_edge {
    // The stretches are those of the edges so far. The prover is slow to find this by itself.
    invariant stretches == unserved_stretches(by_edge[..edge])

    spec earlier = stretches
    for index, piece in edge_pieces {
      // Those of this edge's pieces so far come after them.
      invariant stretches == earlier + unserved_on(edge, edge_pieces[..index])

      if piece.service is none {
        stretches.push(Stretch { edge, start: piece.start, end: piece.end })
      }
    }
  }

  stretches
}

pub fn length_of(stretches: [Stretch]) -> Length {
  proved require every stretch in stretches { stretch.start.ticks() < stretch.end.ticks() }
  claim result.ticks() == stretches.sum(stretch => stretch.end.ticks() - stretch.start.ticks())

  var tally = Tally()
  for stretch in stretches { tally.add_between(stretch.start, stretch.end) }
  tally.total()
}
