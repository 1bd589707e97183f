// What the scripts that run large networks share.

import random
import reach { Coverage, Direction, Edge, Length, Network, Source }

// Maps a network, and panics unless every bit of its length is accounted for.
pub fn timed(
  name: Str,
  network: Network,
  sources: [Source],
  budget: Int,
  limits: [Int],
  direction: Direction = :outward,
) -> Coverage {
  start = Clock.monotonic()
  grown = reach.grow(network, sources, direction)
  middle = Clock.monotonic()
  coverage = grown.within(budget, limits)
  end = Clock.monotonic()
  totals = coverage.whole_totals()
  rounding_time = Clock.monotonic() - end
  map_times = "grow {(middle - start).ms()} ms, within {(end - middle).ms()} ms"
  Console.print("{name}: {map_times}, whole_totals {rounding_time.ms()} ms")

  served = Length.sum(coverage.territories.map(territory => territory.length))
  whole = network.edges.sum(edge => edge.length)
  if served.add(coverage.unserved_length) != Length(whole) { panic("the totals don't add up") }
  check_figures(
    totals.territories.map(territory => territory.length) + [totals.unserved_length],
    coverage.territories.map(territory => territory.length) + [coverage.unserved_length],
    whole,
  )
  for source, territory in totals.territories {
    check_figures(territory.by_band, coverage.territories[source].by_band, territory.length)
  }

  coverage
}

fn check_figures(figures: [Int], lengths: [Length], total: Int) {
  if figures.size != lengths.size or figures.sum() != total { panic("the figures don't add up") }
  var shortfalls = List.filled_by(lengths.size, index => lengths[index].sub(Length(figures[index])))
  shortfalls.sort_with((a, b) => a.compare(b) < 0)
  (least, most) = (shortfalls[0], shortfalls[shortfalls.size - 1])
  if least.compare(Length(-1)) <= 0 or most.compare(Length(1)) >= 0 {
    panic("a figure is a unit out")
  }

  if most.compare(least.add(Length(1))) > 0 { panic("the wrong figure was rounded up") }
}

// A grid with a source for every 1,000 nodes. At full size, it has 2 million edges.
pub fn grid(side: Int = 1000) -> (Network, List<Source>) {
  var rng = random.new(1), edges = List<Edge>()
  for from in 0..side * side {
    for to in [if (from + 1) % side == 0 { -1 } else { from + 1 }, from - side] {
      if to < 0 { continue }
      edges.push(Edge { from, to, length: rng.between(50, 250), is_one_way: rng.chance(0.2) })
    }
  }

  sources = List.filled_by(side * side / 1000, _ => Source {
    place: :along(rng.below(edges.size), rng.below(50)),
    head_start: rng.below(500),
  })

  network = Network { node_count: side * side, edges }
  (network, sources)
}

// Gives each edge two of the hundred paces that end at `slowest`, one for each way.
pub fn with_paces(take network: Network, slowest: Int) -> Network {
  var rng = random.new(2)
  for edit edge in network.edges {
    edge.pace = rng.between(slowest - 99, slowest)
    edge.backward_pace = rng.between(slowest - 99, slowest)
  }

  network
}
