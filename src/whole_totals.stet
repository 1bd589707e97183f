// A map's totals in whole units, for a report whose table has to add up.

import ./input { Problem }
import ./length { Length }
import ./rounding
import ./totals { Territory }

// The territories' lengths and the unserved length add up to the network's length.
pub data WholeTotals { territories: List<WholeTerritory>, unserved_length: Int }

// The bands add up to `length`.
pub data WholeTerritory { length: Int, by_band: List<Int> }

// Shares the network's length among the territories and the unserved length, and then each
// territory's figure among its bands.
pub fn round(territories: [Territory], unserved_length: Length) -> WholeTotals fails Problem {
  splits = rounding.split_all(territories.map(territory => territory.length) + [unserved_length])
  figures = rounding.to_total(splits, rounding.whole_sum(splits))
  WholeTotals {
    territories: List.filled_by(
      territories.size,
      source => with_bands(territories[source], figures[source]),
    ),
    unserved_length: figures[territories.size],
  }
}

fn with_bands(territory: Territory, figure: Int) -> WholeTerritory fails Problem {
  by_band = rounding.to_total(rounding.split_all(territory.by_band), figure)
  WholeTerritory { length: figure, by_band }
}
