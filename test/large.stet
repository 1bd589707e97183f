// Runs large networks of several shapes, checks their maps, and prints their times.

import random
import reach { Arrival, Coverage, Direction, Edge, Length, Network, Source }
import ./audit

// Maps a network, and panics unless every bit of its length is accounted for.
fn timed(
  name: Str,
  network: Network,
  sources: [Source],
  budget: Int,
  limits: [Int],
  direction: Direction = :outward,
) -> Coverage {
  start = Clock.monotonic()
  grown = reach.grow(network, sources, direction)
  middle = Clock.monotonic()
  coverage = grown.within(budget, limits)
  Console.print(
    "{name}: grow {(middle - start).ms()} ms, within {(Clock.monotonic() - middle).ms()} ms"
  )

  served = Length.sum(coverage.territories.map(territory => territory.length))
  whole = Length(network.edges.sum(edge => edge.length))
  if served.add(coverage.unserved_length) != whole { panic("the totals don't add up") }
  coverage
}

fn city() {
  side = 1000
  var rng = random.new(1), edges = List<Edge>()
  for from in 0..side * side {
    for to in [if (from + 1) % side == 0 { -1 } else { from + 1 }, from - side] {
      if to < 0 { continue }
      edges.push(Edge { from, to, length: rng.between(50, 250), is_one_way: rng.chance(0.2) })
    }
  }

  sources = List.filled_by(1000, _ => Source {
    place: :along(rng.below(edges.size), rng.below(50)),
    head_start: rng.below(500),
  })

  network = Network { node_count: side * side, edges }
  (budget, limits) = (3000, [500, 1000, 2000])
  coverage = timed("a grid of 2 million edges", network, sources, budget, limits)
  if coverage.borders.is_empty() or coverage.unserved.is_empty() {
    panic("the grid is too plain to be a test")
  }

  audit.check(reach.grow(network, sources), budget, limits, coverage)
  city_by_time(network, sources)
}

// Gives the grid a hundred paces, on hills, so that its totals have thousands of denominators.
fn city_by_time(take network: Network, sources: [Source]) {
  var rng = random.new(2)
  for edit edge in network.edges {
    edge.pace = rng.between(9901, 10_000)
    edge.backward_pace = rng.between(9901, 10_000)
  }

  (budget, limits) = (30_000_000, [5_000_000, 10_000_000, 20_000_000])
  for direction in Direction.all {
    name = "the grid with a hundred paces, {direction}"
    coverage = timed(name, network, sources, budget, limits, direction)
    audit.check(reach.grow(copy network, copy sources, direction), budget, limits, coverage)
  }
}

// Every edge is cut at fractions, and every denominator there can be goes into the same few totals.
fn every_pace() {
  count = 1_000_000
  var rng = random.new(3)
  edges = List.filled_by(count, _ => {
    (pace, backward_pace) = (rng.between(1, reach.max_pace), rng.between(1, reach.max_pace))
    Edge { from: 0, to: 1, length: 10_000_000, pace, backward_pace }
  })

  network = Network { node_count: 2, edges }
  sources = [Source { place: :node(0) }, Source { place: :node(1) }]
  coverage =
    timed("a million edges cut at every pace", network, sources, 45_000_000_001, [1_000_003])
  if "{coverage.territories[0].length}".size < 10_000 {
    panic("the total is too plain to be a test")
  }
}

fn crowded_edge() {
  count = 1_000_000
  network = Network { node_count: 2, edges: [Edge { from: 0, to: 1, length: 3 * count }] }
  sources = List.filled_by(count, index => Source { place: :along(0, 3 * (count - index)) })
  coverage = timed("a million sources on one edge", network, sources, 3, [])
  if coverage.borders.size != count - 1 { panic("a border is missing") }

  grown = reach.grow(network, sources)
  for source in 0..count {
    found = grown.nearest(:along(0, 3 * (count - source) - 1))
    if found != Arrival { cost: 1, source } { panic("a place's nearest source is wrong") }
  }
}

fn star() {
  count = 1_000_000
  edges = List.filled_by(count, index => Edge { from: index + 1, to: 0, length: 5 })
  sources = List.filled_by(count, index => Source { place: :node(count - index) })
  network = Network { node_count: count + 1, edges }
  coverage = timed("a million territories at one node", network, sources, 5, [])
  if coverage.borders[0].sources.size != count { panic("a territory is missing") }
}

fn banded_chain() {
  count = 1_000_000
  edges = List.filled_by(count, from => Edge { from, to: from + 1, length: from % 2 * 2 })
  network = Network { node_count: count + 1, edges }
  limits = List.filled_by(count - 1, index => index + 1)
  coverage =
    timed("a million bands along a chain", network, [Source { place: :node(0) }], count, limits)
  if coverage.territories[0].by_band.any(length => length != Length(1)) { panic("a band is wrong") }
}

fn main() {
  city()
  every_pace()
  crowded_edge()
  star()
  banded_chain()
}
