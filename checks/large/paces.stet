// Runs large networks with many paces, checks their maps, and prints their times.

import random
import reach { Direction, Edge, Network, Source }
import ./audit
import ./maps { grid, timed, with_paces }

// Gives the grid a hundred paces, on hills, so that its totals have thousands of denominators.
fn city_by_time(take plain: Network, sources: [Source]) {
  network = with_paces(plain, 10_000)
  (budget, limits) = (30_000_000, [5_000_000, 10_000_000, 20_000_000])
  for direction in Direction.all {
    name = "the grid with a hundred paces, {direction}"
    coverage = timed(name, network, sources, budget, limits, direction)

    start = Clock.monotonic()
    grown = reach.grow(copy network, copy sources, direction)
    again = grown.within(budget, limits)
    made = Clock.monotonic()
    totals = again.whole_totals()
    if Clock.monotonic() - made > made - start { panic("the figures took longer than the map") }
    if totals != coverage.whole_totals() { panic("the same map gave other figures") }

    audit.check(grown, budget, limits, coverage)
  }
}

// Each band's total has its own mix of denominators.
fn town_by_the_minute() {
  (plain, sources) = grid(side: 100)
  for slowest in [100, 1440, 10_000] {
    network = with_paces(plain, slowest)
    (budget, limits) = (3000 * slowest, List.filled_by(59, band => (band + 1) * 50 * slowest))
    name = "a small grid in 60 bands, at paces up to {slowest}"
    coverage = timed(name, network, sources, budget, limits)
    audit.check(reach.grow(network, copy sources), budget, limits, coverage)
  }
}

// Every edge is cut at fractions, and every denominator there can be goes into the same few totals.
fn every_pace() {
  count = 1_000_000
  var rng = random.new(3)
  edges = List.filled_by(count, _ => {
    (pace, backward_pace) = (rng.between(1, reach.max_pace), rng.between(1, reach.max_pace))
    Edge { from: 0, to: 1, length: 10_000_000, pace, backward_pace }
  })

  network = Network { node_count: 2, edges }
  sources = [Source { place: :node(0) }, Source { place: :node(1) }]
  coverage =
    timed("a million edges cut at every pace", network, sources, 45_000_000_001, [1_000_003])
  if "{coverage.territories[0].length}".size < 10_000 {
    panic("the total is too plain to be a test")
  }
}

fn main() {
  (network, sources) = grid()
  city_by_time(network, sources)
  town_by_the_minute()
  every_pace()
}
