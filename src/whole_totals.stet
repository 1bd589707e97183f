// A map's totals in whole units, for a report whose table has to add up.

part proofs/whole_totals

import ./input { Problem }
import ./length { Length, in_ticks }
import ./rounding_rules {
  are_close, are_in_range, figures_add_up, is_in_range, lengths_add_up, make_total, are_figures_for,
}
import ./rounding
import ./totals { Territory }

// The territories' lengths and the unserved length add up to the network's length.
pub data WholeTotals { territories: List<WholeTerritory>, unserved_length: Int }

// The bands add up to `length`.
pub data WholeTerritory { length: Int, by_band: List<Int> }

// Shares the network's length among the territories and the unserved length, and then each
// territory's figure among its bands.
pub fn round(territories: [Territory], unserved_length: Length) -> WholeTotals fails Problem {
  claim succeeds == are_in_range(territories, unserved_length)
  claim if fails problem { problem is :network_too_long }
  claim if succeeds { are_figures_for(result, territories, unserved_length) }
  claim if succeeds {
    every total: Int {
      if lengths_add_up(territories, unserved_length, total) { figures_add_up(result, total) }
    }
  }

  splits = rounding.split_all(territories.map(territory => territory.length) + [unserved_length])
  network_length = rounding.whole_sum(splits)
  figures = rounding.to_total(splits, network_length)
  var whole = WholeTotals { territories: [], unserved_length: figures[territories.size] }
  for source, territory in territories {
    invariant every done in territories[..source] {
      every band in done.by_band { is_in_range(band) }
    }

    whole.territories.push(with_bands(territory, figures[source]))
  }

  proof parts_make_report(
    whole,
    territories,
    unserved_length,
    figures,
    rounding.ticks_of(splits),
    network_length,
  )
  whole
}

fn with_bands(territory: Territory, figure: Int) -> WholeTerritory fails Problem {
  claim succeeds == every band in territory.by_band { is_in_range(band) }
  claim if fails problem { problem is :network_too_long }
  claim if succeeds { result.length == figure and has_bands_of(result, territory) }

  by_band = rounding.to_total(rounding.split_all(territory.by_band), figure)
  WholeTerritory { length: figure, by_band }
}
