import reach { Border, Edge, Length, Network, Source }
import ./model
import ./worlds { Shape, World }

// Puts a source at each of these nodes.
fn borders_of(edges: [Edge], nodes: [Int], budget: Int) -> List<Border> {
  sources = nodes.map(node => Source { place: :node(node) })
  reach.grow(Network { node_count: 4, edges }, sources).within(budget, [2]).borders
}

test "there's a border inside an edge only once both territories get there" {
  edges = [Edge { from: 0, to: 1, length: 9 }]
  expect borders_of(edges, [1, 0], 5)
    == [Border { point: :along(0, Length(9, 2)), sources: [0, 1] }]
  expect borders_of(edges, [1, 0], 4).is_empty()
}

test "three territories can meet at one node" {
  edges = [1, 2, 3].map(from => Edge { from, to: 0, length: 5 })
  expect borders_of(edges, [3, 1, 2], 5) == [Border { point: :node(0), sources: [0, 1, 2] }]
}

test "an edge of length 0 doesn't hide a border" {
  edges = [
    Edge { from: 0, to: 1, length: 5 },
    Edge { from: 2, to: 1, length: 0, is_one_way: each(false, true) },
    Edge { from: 2, to: 3, length: 5 },
  ]

  expect borders_of(edges, [0, 3], 5) == [Border { point: :node(1), sources: [0, 1] }]
}

test "the borders are the model's" (seed: u32) {
  world = worlds.world_of(each(Shape.all), seed)
  coverage =
    reach.grow(world.network, world.sources, world.direction).within(world.budget, world.limits)
  expect coverage.borders == model.borders(world)
}
