// The rules for totals in whole units, for claims to use. They share no logic with the rounding.

import ./length { Length, in_ticks }
import ./totals { Territory }
import ./whole_totals { WholeTotals }

// The limit that README.md gives.
pub spec fn is_in_range(length: Length) -> Bool {
  in_ticks(-100_000_000_000_000_000) <= length.ticks() <= in_ticks(100_000_000_000_000_000)
}

pub spec fn are_in_range(territories: [Territory], unserved: Length) -> Bool {
  is_in_range(unserved) and every territory in territories {
    is_in_range(territory.length) and every band in territory.by_band { is_in_range(band) }
  }
}

// How far a figure is below its length. From here on, figures are in units and lengths in ticks.
pub spec fn shortfall(figure: Int, length: Int) -> Int { length - in_ticks(figure) }

// Each length has a figure, which is less than one unit from it.
pub spec fn are_close(figures: [Int], lengths: [Int]) -> Bool {
  figures.size == lengths.size and every index, length in lengths {
    in_ticks(-1) < shortfall(figures[index], length) < in_ticks(1)
  }
}

// If the lengths add up to less than one unit from the total, the figures add up to it exactly.
pub spec fn make_total(figures: [Int], lengths: [Int], total: Int) -> Bool {
  if in_ticks(total - 1) < lengths.sum() < in_ticks(total + 1) { figures.sum() == total }
}

// Each territory, each band and the unserved length has a figure that's close to it.
pub spec fn are_figures_for(
  whole: WholeTotals,
  territories: [Territory],
  unserved: Length,
) -> Bool {
  figures = whole.territories.map(territory => territory.length) + [whole.unserved_length]
  lengths = territories.map(territory => territory.length.ticks()) + [unserved.ticks()]
  are_close(figures, lengths) and every source, territory in territories {
    bands = territory.by_band.map(length => length.ticks())
    are_close(whole.territories[source].by_band, bands)
  }
}

pub spec fn lengths_add_up(territories: [Territory], unserved: Length, total: Int) -> Bool {
  territories.sum(territory => territory.length.ticks()) + unserved.ticks() == in_ticks(total)
    and every territory in territories {
      territory.by_band.sum(length => length.ticks()) == territory.length.ticks()
    }
}

pub spec fn figures_add_up(whole: WholeTotals, total: Int) -> Bool {
  whole.territories.sum(territory => territory.length) + whole.unserved_length == total
    and every territory in whole.territories { territory.by_band.sum() == territory.length }
}
