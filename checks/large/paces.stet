// Runs large networks with many paces, checks their maps, and prints their times.

import random
import reach { Direction, Edge, Network, Source }
import ./grids { grid, with_paces }
import ./trial { Trial }

// Gives the grid a hundred paces, on hills, so that its totals have thousands of denominators.
fn city_by_time() {
  (plain, sources) = grid()
  network = with_paces(plain, 10_000)
  for direction in Direction.all {
    trial =
      Trial(copy network, copy sources, 30_000_000, [5_000_000, 10_000_000, 20_000_000], direction)
    trial.print_times("the grid with a hundred paces, {direction}")
    trial.check_totals()
    trial.audit()
    if trial.times.whole_totals > trial.times.grow + trial.times.within {
      panic("the figures took longer than the map")
    }

    // The map is made again on purpose, to see that its figures depend on nothing else.
    if trial.grown.within(trial.budget, trial.limits).whole_totals() != trial.totals {
      panic("the same map gave other figures")
    }
  }
}

// Each band's total has its own mix of denominators.
fn town_by_the_minute() {
  (plain, sources) = grid(side: 100)
  for slowest in [100, 1440, 10_000] {
    limits = List.filled_by(59, band => (band + 1) * 50 * slowest)
    trial = Trial(with_paces(copy plain, slowest), copy sources, 3000 * slowest, limits)
    trial.print_times("a small grid in 60 bands, at paces up to {slowest}")
    trial.check_totals()
    trial.audit()
  }
}

// Every edge is cut at fractions, and every denominator there can be goes into the same few totals.
fn every_pace() {
  count = 1_000_000
  var rng = random.new(3)
  edges = List.filled_by(count, _ => {
    (pace, backward_pace) = (rng.between(1, reach.max_pace), rng.between(1, reach.max_pace))
    Edge { from: 0, to: 1, length: 10_000_000, pace, backward_pace }
  })

  network = Network { node_count: 2, edges }
  sources = [Source { place: :node(0) }, Source { place: :node(1) }]
  trial = Trial(network, sources, 45_000_000_001, [1_000_003])
  trial.print_times("a million edges cut at every pace")
  trial.check_totals()
  if "{trial.coverage.territories[0].length}".size < 10_000 {
    panic("the total is too plain to be a test")
  }
}

fn main() {
  city_by_time()
  town_by_the_minute()
  every_pace()
}
