// Times maps in many bands, with a hundred paces and without.

import random
import reach { Direction, Network, Reach, Source }
import ./grids { grid, with_paces }

// Panics if paces make each piece of a grid's map take over three times as long, or four with more
// than 60 bands. The map without paces measures the machine, and a busy one gets three tries.
fn check_cost_of_paces(
  network: Network,
  sources: [Source],
  slowest: Int,
  band_count: Int,
  direction: Direction = :outward,
) {
  plain = reach.grow(network, sources, direction)
  paced = reach.grow(with_paces(network, slowest), sources, direction)
  most_times = if band_count <= 60 { 3 } else { 4 }
  for _ in 0..3 {
    without = nanos_per_piece(plain, 3000, band_count)
    nanos = nanos_per_piece(paced, 3000 * slowest, band_count)
    name = "{band_count} bands, {direction}, at paces up to {slowest}"
    Console.print("{name}: {nanos} ns a piece, and {without} ns without paces")
    if nanos <= most_times * without { return }
  }

  panic("paces made the map too slow")
}

fn nanos_per_piece(grown: Reach, budget: Int, band_count: Int) -> Int {
  limits = List.filled_by(band_count - 1, band => (band + 1) * budget / band_count)
  start = Clock.monotonic()
  coverage = grown.within(budget, limits)
  1000 * (Clock.monotonic() - start).micros() / coverage.pieces.sum(pieces => pieces.size)
}

fn full_size() {
  (network, sources) = grid()
  for band_count in [60, 300] { check_cost_of_paces(network, sources, 10_000, band_count) }
}

// Other paces have other common factors, and other bands leave each total more or fewer fractions.
fn drawn_maps() {
  (network, sources) = grid(side: 250)
  var rng = random.new(4)
  for _ in 0..10 {
    (slowest, band_count) = (rng.between(100, 10_000), rng.between(20, 600))
    direction: Direction = if rng.chance(0.5) { :outward } else { :inward }
    check_cost_of_paces(network, sources, slowest, band_count, direction)
  }
}

fn main() {
  drawn_maps()
  full_size()
}
