import reach { Arrival, Border, Direction, Edge, Length, Network, Reach, Source }
import ./model
import ./networks { network_of, sources_at }
import ./worlds { Shape }

// Puts a source at each of these nodes.
fn borders_of(edges: [Edge], nodes: [Int], budget: Int) -> List<Border> {
  reach.grow(Network { node_count: 4, edges }, sources_at(nodes)).within(budget, [2]).borders
}

// A one-way edge of length 0.
fn valve(from: Int, to: Int) -> Edge { Edge { from, to, length: 0, is_one_way: true } }

fn road(from: Int, to: Int) -> Edge { Edge { from, to, length: 10 } }

fn border_at(node: Int, sources: [Int]) -> Border { Border { point: :node(node), sources } }

// Sources at nodes 2 and 3 meet at node 1, which `link` joins to node 0.
fn fork(link: Edge, direction: Direction = :outward) -> Reach {
  reach.grow(network_of([link, road(1, 2), road(1, 3)]), sources_at([2, 3]), direction)
}

test "there's a border inside an edge only once both territories get there" {
  edges = [Edge { from: 0, to: 1, length: 9 }]
  expect borders_of(edges, [1, 0], 5)
    == [Border { point: :along(0, Length(9, 2)), sources: [0, 1] }]
  expect borders_of(edges, [1, 0], 4).is_empty()
}

test "three territories can meet at one node" {
  edges = [1, 2, 3].map(from => Edge { from, to: 0, length: 5 })
  expect borders_of(edges, [3, 1, 2], 5) == [border_at(0, [0, 1, 2])]
}

test "an edge of length 0 doesn't hide a border" {
  edges = [
    Edge { from: 0, to: 1, length: 5 },
    Edge { from: 2, to: 1, length: 0, is_one_way: each(false, true) },
    Edge { from: 2, to: 3, length: 5 },
  ]

  expect borders_of(edges, [0, 3], 5) == [border_at(1, [0, 1])]
}

test "a source at the end of a one-way edge wins only that node, and is on no border" {
  network = network_of([Edge { from: 0, to: 1, length: 10, is_one_way: true }])
  grown = reach.grow(network, sources_at([0, 1]))
  coverage = grown.within(100)
  expect coverage.territories.map(territory => territory.length) == [Length(10), Length(0)]
  expect coverage.borders.is_empty()
  expect grown.nearest(:node(1)) == Arrival { cost: 0, source: 1 }
  expect grown.nearest(:along(0, 9)) == Arrival { cost: 9, source: 0 }
}

test "two sources on a loop meet twice, and not at the node that one of them spans" {
  network = network_of([Edge { from: 0, to: 0, length: 10 }])
  sources = [Source { place: :along(0, 2) }, Source { place: :along(0, 7) }]
  coverage = reach.grow(network, sources).within(100)
  expect coverage.pieces[0].map(piece => (piece.service?.source, piece.end))
    == [(0, Length(9, 2)), (1, Length(19, 2)), (0, Length(10))]
  expect coverage.territories.map(territory => territory.length) == [Length(5), Length(5)]
  expect coverage.borders == [
    Border { point: :along(0, Length(9, 2)), sources: [0, 1] },
    Border { point: :along(0, Length(19, 2)), sources: [0, 1] },
  ]
}

test "the borders are the model's" (seed: u32) {
  world = worlds.world_of(each(Shape.all), seed)
  expect world.coverage().borders == model.borders(world)
}

test "a border is on the side of a valve that the sources reach" {
  grown = fork(valve(0, 1))
  expect grown.within(100).borders == [border_at(1, [0, 1])]
  expect grown.nearest(:node(1)) == Arrival { cost: 10, source: 0 }
  expect grown.nearest(:node(0)) == none
}

test "which side of a valve is reached depends on the map's direction" {
  inward = fork(valve(0, 1), :inward)
  expect inward.within(100).borders == [border_at(0, [0, 1])]
  expect inward.nearest(:node(0)) == Arrival { cost: 10, source: 0 }

  expect fork(valve(1, 0), :inward).within(100).borders == [border_at(1, [0, 1])]
  expect fork(valve(1, 0), :outward).within(100).borders == [border_at(0, [0, 1])]

  two_way = Edge { from: 0, to: 1, length: 0 }
  expect fork(two_way, each(Direction.all)).within(100).borders == [border_at(0, [0, 1])]
}

test "a border moves to a lower node once the budget gets there" {
  bypass = Edge { from: 2, to: 0, length: 50, is_one_way: true }
  grown = reach.grow(network_of([valve(0, 1), road(1, 2), road(1, 3), bypass]), sources_at([2, 3]))

  short = grown.within(49)
  expect short.borders == [border_at(1, [0, 1])]
  expect short.territories.map(territory => territory.length) == [Length(59), Length(10)]
  expect short.unserved_length == Length(1)

  enough = grown.within(50)
  expect enough.borders == [border_at(0, [0, 1])]
  expect enough.territories.map(territory => territory.length) == [Length(60), Length(10)]
}

test "a border moves down through all three nodes of its point as the budget rises" {
  network = network_of([
    valve(0, 2),
    valve(1, 2),
    road(2, 3),
    road(2, 4),
    Edge { from: 3, to: 1, length: 30, is_one_way: true },
    Edge { from: 3, to: 0, length: 50, is_one_way: true },
  ])

  grown = reach.grow(network, sources_at([3, 4]))
  expect grown.within(9).borders.is_empty()
  for (budget, node) in [(10, 2), (29, 2), (30, 1), (49, 1), (50, 0)] {
    expect grown.within(budget).borders == [border_at(node, [0, 1])]
  }
}

test "borders are in order of the nodes that they're reported at" {
  network = network_of([valve(0, 2), road(2, 3), road(2, 4), road(1, 4), road(1, 5)])
  expect reach.grow(network, sources_at([3, 4, 5])).within(100).borders
    == [border_at(1, [1, 2]), border_at(2, [0, 1])]
}

test "a border is at the lowest node that's reached, even if no piece touches that node" {
  network = network_of([valve(0, 1), valve(2, 1), road(2, 3), road(2, 4)])
  expect reach.grow(network, sources_at([3, 4])).within(100).borders == [border_at(1, [0, 1])]
}
