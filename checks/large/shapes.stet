// Runs large networks of several shapes, checks their maps, and prints their times.

import reach { Arrival, Edge, Length, Network, Point, Source }
import ./grids { grid }
import ./trial { Trial }

fn city() {
  (network, sources) = grid()
  trial = Trial(network, sources, 3000, [500, 1000, 2000])
  trial.print_times("a grid of 2 million edges")
  trial.check_totals()
  if trial.coverage.borders.is_empty() or trial.coverage.unserved.is_empty() {
    panic("the grid is too plain to be a test")
  }

  trial.audit()
}

fn crowded_edge() {
  count = 1_000_000
  network = Network { node_count: 2, edges: [Edge { from: 0, to: 1, length: 3 * count }] }
  sources = List.filled_by(count, index => Source { place: :along(0, 3 * (count - index)) })
  trial = Trial(network, sources, 3)
  trial.print_times("a million sources on one edge")
  trial.check_totals()
  if trial.coverage.borders.size != count - 1 { panic("a border is missing") }

  for source in 0..count {
    found = trial.grown.nearest(:along(0, 3 * (count - source) - 1))
    if found != Arrival { cost: 1, source } { panic("a place's nearest source is wrong") }
  }
}

fn star() {
  count = 1_000_000
  edges = List.filled_by(count, index => Edge { from: index + 1, to: 0, length: 5 })
  sources = List.filled_by(count, index => Source { place: :node(count - index) })
  network = Network { node_count: count + 1, edges }
  trial = Trial(network, sources, 5)
  trial.print_times("a million territories at one node")
  trial.check_totals()
  if trial.coverage.borders[0].sources.size != count { panic("a territory is missing") }
}

// Between each two sources is a junction, with a valve into it from a lower node.
fn valves() {
  count = 1_000_000
  var edges = List<Edge>()
  for at in 0..3 * count by 3 {
    edges.push(Edge { from: at + 1, to: at + 2, length: 0, is_one_way: true })
    for from in [at, at + 3] { edges.push(Edge { from, to: at + 2, length: 5 }) }
  }

  sources = List.filled_by(count + 1, index => Source { place: :node(3 * index) })
  network = Network { node_count: 3 * count + 1, edges }
  trial = Trial(network, sources, 5)
  trial.print_times("a million borders at valves")
  trial.check_totals()
  if trial.coverage.borders.map(border => border.point)
      != List.filled_by(count, index => Point.node(3 * index + 2)) {
    panic("a border is on the wrong side of its valve")
  }
}

fn banded_chain() {
  count = 1_000_000
  edges = List.filled_by(count, from => Edge { from, to: from + 1, length: from % 2 * 2 })
  network = Network { node_count: count + 1, edges }
  limits = List.filled_by(count - 1, index => index + 1)
  trial = Trial(network, [Source { place: :node(0) }], count, limits)
  trial.print_times("a million bands along a chain")
  trial.check_totals()
  if trial.coverage.territories[0].by_band.any(length => length != Length(1)) {
    panic("a band is wrong")
  }
}

fn main() {
  city()
  crowded_edge()
  star()
  valves()
  banded_chain()
}
