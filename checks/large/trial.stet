// Maps a large network once, and keeps all that the checks go on to ask about.

import reach { Coverage, Direction, Length, Network, Reach, Source, WholeTotals }
import ./audit

pub data Trial {
  grown: Reach,
  budget: Int,
  limits: List<Int>,
  coverage: Coverage,
  totals: WholeTotals,
  times: Times,
}

pub data Times { grow: Duration, within: Duration, whole_totals: Duration }

pub fn Trial.new(
  take network: Network,
  take sources: List<Source>,
  budget: Int,
  take limits: List<Int> = [],
  direction: Direction = :outward,
) -> Trial {
  start = Clock.monotonic()
  grown = reach.grow(network, sources, direction)
  grown_at = Clock.monotonic()
  coverage = grown.within(budget, limits)
  mapped_at = Clock.monotonic()
  totals = coverage.whole_totals()
  times = Times {
    grow: grown_at - start,
    within: mapped_at - grown_at,
    whole_totals: Clock.monotonic() - mapped_at,
  }

  Trial { grown, budget, limits, coverage, totals, times }
}

pub fn Trial.print_times(self, name: Str) {
  map_times = "grow {@times.grow.ms()} ms, within {@times.within.ms()} ms"
  Console.print("{name}: {map_times}, whole_totals {@times.whole_totals.ms()} ms")
}

// Panics unless the whole map is the one that audit.stet works out.
pub fn Trial.audit(self) { audit.check(@grown, @budget, @limits, @coverage) }

// Panics unless every bit of the network's length is accounted for, exactly and in whole units.
pub fn Trial.check_totals(self) {
  lengths = @coverage.territories.map(territory => territory.length) + [@coverage.unserved_length]
  figures = @totals.territories.map(territory => territory.length) + [@totals.unserved_length]
  whole = @grown.network.edges.sum(edge => edge.length)
  if Length.sum(lengths) != Length(whole) { panic("the totals don't add up") }
  check_figures(figures, lengths, whole)
  for source, territory in @totals.territories {
    check_figures(territory.by_band, @coverage.territories[source].by_band, territory.length)
  }
}

fn check_figures(figures: [Int], lengths: [Length], total: Int) {
  if figures.size != lengths.size or figures.sum() != total { panic("the figures don't add up") }
  var shortfalls = List.filled_by(lengths.size, index => lengths[index].sub(Length(figures[index])))
  shortfalls.sort_with((a, b) => a.compare(b) < 0)
  (least, most) = (shortfalls[0], shortfalls[shortfalls.size - 1])
  if least.compare(Length(-1)) <= 0 or most.compare(Length(1)) >= 0 {
    panic("a figure is a unit out")
  }

  if most.compare(least.add(Length(1))) > 0 { panic("the wrong figure was rounded up") }
}
