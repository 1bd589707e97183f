// Bad input, and the Problem that each call refuses it with.

import random
import reach { Coverage, Edge, Length, Network, Place, Problem, Source, max_distance }
import ./networks { dearest_edge, network_of, sources_at }
import ./worlds { World }

test "an edge, a source or a place that's off the network is refused" {
  lone = Network { node_count: 1, edges: [] }
  dangling = Network { node_count: 1, edges: [Edge { from: 0, to: 1, length: 1 }] }
  expect reach.grow(dangling, []) fails :no_such_node(0)
  expect reach.grow(lone, [Source { place: :node(1) }]) fails :source_off_network(0)
  expect reach.grow(lone, []).nearest(:along(0, 0)) fails :place_off_network
}

test "64-bit ids that are used as node numbers are refused, and don't crash the caller" {
  id = each(1 << 32, 1 << 55)
  network = Network { node_count: id + 1, edges: [Edge { from: 0, to: id, length: 0 }] }
  expect reach.grow(network, []) fails :too_many_nodes
}

test "a pace that's out of range names its edge, even if that's one-way" {
  good = Edge { from: 0, to: 1, length: 10, is_one_way: each(false, true) }
  pace = each(0, -1, 10_001)
  bad = each(
    Edge { ..good, pace },
    Edge { ..good, backward_pace: pace },
    Edge { ..good, pace, backward_pace: 1 },
  )
  expect reach.grow(network_of([good, bad]), []) fails :pace_out_of_range(1)
}

test "one unit more than the dearest network is refused, even at a pace that's never used" {
  longer = Edge { ..dearest_edge, length: dearest_edge.length + 1 }
  expect reach.grow(network_of([longer]), sources_at([0, 1])) fails :network_too_costly

  unused_way = Edge { ..longer, is_one_way: true, pace: 1, backward_pace: 10_000 }
  expect reach.grow(network_of([unused_way]), []) fails :network_too_costly
}

test "an edge that takes a total over its limit is refused before a later edge is looked at" {
  costly = Edge { from: 0, to: 1, length: 60_000_000_000_000_000, pace: 2 }
  dangling = Edge { from: 0, to: 5, length: 1 }
  expect reach.grow(
    Network { node_count: 2, edges: [costly, dangling] },
    [],
  ) fails :network_too_costly

  long = Edge { ..costly, length: max_distance + 1 }
  expect reach.grow(Network { node_count: 2, edges: [long, dangling] }, []) fails :network_too_long
}

test "band limits have to rise" {
  grown = reach.grow(network_of([Edge { from: 0, to: 1, length: 9 }]), [])
  expect grown.within(5, [1, 3, each(2, 3)]) fails :limit_out_of_order(2)
}

test "a map that's edited to be longer than any network has no figures" {
  network = network_of([Edge { from: 0, to: 1, length: max_distance }])
  coverage = reach.grow(network, sources_at([0])).within(max_distance)
  edited = Coverage { ..coverage, unserved_length: Length(max_distance + 1) }
  expect edited.whole_totals() fails :network_too_long
}

test "each problem's message names its item" {
  expect "{Problem.no_such_node(3)}" == "edge 3 ends at a node that isn't in the network"
  expect "{Problem.negative_length(3)}" == "edge 3 has a negative length"
  expect "{Problem.network_too_long}" == "the edges' lengths add up to more than 100000000000000000"
  expect "{Problem.source_off_network(3)}" == "source 3 isn't on the network"
  expect "{Problem.head_start_too_large(3)}"
    == "source 3's head start is beyond ±100000000000000000"
  expect "{Problem.too_many_nodes}" == "the network has more than 4294967296 nodes"
  expect "{Problem.pace_out_of_range(3)}" == "edge 3 has a pace that isn't from 1 to 10000"
  expect "{Problem.network_too_costly}"
    == "the edges' lengths times their greater paces add up to more than 100000000000000000"
  expect "{Problem.place_off_network}" == "that place isn't on the network"
  expect "{Problem.limit_out_of_order(3)}"
    == "the band limit at index 3 isn't greater than the one before it"
}

// Numbers on both sides of each limit.
const odd_numbers: List<Int> = [
  Int.min_value(),
  -max_distance - 1,
  -max_distance,
  -1,
  0,
  1,
  2,
  3,
  4,
  5,
  6,
  7,
  8,
  9973,
  10_000,
  10_001,
  max_distance / 4,
  max_distance / 2,
  max_distance,
  max_distance + 1,
  Int.max_value(),
]

fn odd_number(edit rng: random.Rng) -> Int { odd_numbers[rng.below(odd_numbers.size)] }

// Overwrites a few of a tiny world's numbers, which may or may not leave it valid.
fn damaged_world(edit rng: random.Rng) -> World {
  var world = worlds.world_of(:tiny, u32(rng.below(1 << 32)))
  for edit edge in world.network.edges {
    if rng.chance(0.05) { edge.from = odd_number(edit rng) }
    if rng.chance(0.05) { edge.to = odd_number(edit rng) }
    if rng.chance(0.15) { edge.length = odd_number(edit rng) }
    if rng.chance(0.05) { edge.pace = odd_number(edit rng) }
    if rng.chance(0.05) { edge.backward_pace = odd_number(edit rng) }
  }

  for edit source in world.sources {
    if rng.chance(0.1) { source.place = :node(odd_number(edit rng)) }
    if rng.chance(0.1) {
      source.place = :along(odd_number(edit rng), odd_number(edit rng))
    }

    if rng.chance(0.3) { source.head_start = odd_number(edit rng) }
  }

  world
}

fn is_on(network: Network, place: Place) -> Bool {
  match place {
    :node(node) => 0 <= node < network.node_count
    :along(number, offset) => network.edges.get(number) is some(edge) and 0 <= offset <= edge.length
  }
}

// Everything that's wrong, in the order of the input.
fn problems_of(network: Network, sources: [Source]) -> List<Problem> {
  var problems = List<Problem>(), total: i128 = 0, cost: i128 = 0
  for number, edge in network.edges {
    if [edge.from, edge.to].any(node => not is_on(network, :node(node))) {
      problems.push(:no_such_node(number))
    }

    if edge.length < 0 { problems.push(:negative_length(number)) }
    paces = [edge.pace, edge.backward_pace else edge.pace].sorted()
    has_paces = paces.all(pace => 1 <= pace <= 10_000)
    if not has_paces { problems.push(:pace_out_of_range(number)) }
    total += edge.length
    if total > max_distance { problems.push(:network_too_long) }
    if has_paces { cost += i128(edge.length) * paces[1] }
    if cost > max_distance { problems.push(:network_too_costly) }
  }

  for number, source in sources {
    if not is_on(network, source.place) { problems.push(:source_off_network(number)) }
    if source.head_start < -max_distance or source.head_start > max_distance {
      problems.push(:head_start_too_large(number))
    }
  }

  problems
}

test "a damaged world is refused for its first problem, or else mapped in full" (seed: u32) {
  var rng = random.new(seed)
  for _ in 0..20 {
    World { network, sources, direction, limits, .. } = damaged_world(edit rng)
    if problems_of(network, sources).first() is some(first) {
      expect reach.grow(network, sources, direction) fails problem and problem == first
    } else {
      coverage = reach.grow(network, sources, direction).within(odd_number(edit rng), limits)
      expect Length.sum(coverage.territories.map(territory => territory.length))
          .add(coverage.unserved_length)
        == Length(network.edges.sum(edge => edge.length))
    }
  }
}

test "nearest refuses just the places that are off the network" (seed: u32) {
  World { network, sources, .. } = worlds.world_of(:tiny, seed)
  grown = reach.grow(network, sources)
  for number in odd_numbers {
    for place in odd_numbers.map(offset => Place.along(number, offset)) + [Place.node(number)] {
      if is_on(network, place) {
        expect grown.nearest(place) succeeds
      } else {
        expect grown.nearest(place) fails :place_off_network
      }
    }
  }
}

test "within names the first band limit that doesn't rise" (seed: u32) {
  World { network, sources, budget, .. } = worlds.world_of(:tiny, seed)
  grown = reach.grow(network, sources)
  var rng = random.new(seed)
  var limits = odd_numbers.filter(_ => rng.chance(0.4))
  for _ in 0..each(0..3) {
    limits.insert(rng.between(0, limits.size), odd_number(edit rng))
  }

  var rising = min(limits.size, 1)
  while rising < limits.size and limits[rising - 1] < limits[rising] { rising += 1 }
  if rising == limits.size {
    expect grown.within(budget, limits) succeeds
  } else {
    expect grown.within(budget, limits) fails :limit_out_of_order(index) and index == rising
  }
}
