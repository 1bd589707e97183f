import random
import reach { Arrival, Edge, Network, Reach, Source }
import ./model
import ./worlds { Shape }

test "the nearest source to every place is the model's" (seed: u32) {
  world = worlds.world_of(each(Shape.all), seed)
  grown = world.grown()
  winners = model.winners(world)
  for place in worlds.whole_places(world.network) {
    winner = winners.get(model.mark_at(world.network, place))
    expect grown.nearest(place)
      == winner.map(it => Arrival { cost: it.scaled_cost / model.scale, source: it.source })
  }
}

test "the part of a one-way ring that's behind a source is reached by going around" {
  ring = Network { node_count: 1, edges: [Edge { from: 0, to: 0, length: 10, is_one_way: true }] }
  grown = reach.grow(ring, [Source { place: :along(0, 4) }])
  expect grown.nearest(:along(0, 5))?.cost == 1
  expect grown.nearest(:along(0, 3))?.cost == 9
}

test "a source with a long head start wins past several closer ones" {
  is_one_way = each(false, true)
  street = Network { node_count: 2, edges: [Edge { from: 0, to: 1, length: 20, is_one_way }] }
  sources = [4, 6, 14, 16].map(offset => Source { place: :along(0, offset) })
  grown = reach.grow(street, sources + [Source { place: :along(0, 10), head_start: 7 }])
  expect grown.nearest(:along(0, 17)) == Arrival { cost: 0, source: 4 }
  expect grown.nearest(:along(0, 5))
    == if is_one_way { Arrival { cost: 1, source: 0 } } else { Arrival { cost: -2, source: 4 } }
}

// This runs out of time if each call looks at all the sources on the edge.
test "each customer of a long pipeline with many stations is matched in good time" {
  count = 100_000
  pipeline = Network { node_count: 2, edges: [Edge { from: 0, to: 1, length: 10 * count }] }
  stations = List.filled_by(count, index => Source { place: :along(0, 10 * index) })
  grown = reach.grow(pipeline, stations)
  for source in 0..count {
    expect grown.nearest(:along(0, 10 * source + 3)) == Arrival { cost: 3, source }
  }
}

// Grows along a line that's cut into edges of this length. Each station is a position on the line
// and a head start.
fn line_of(length: Int, edge_length: Int, is_one_way: Bool, stations: [(Int, Int)]) -> Reach {
  count = length / edge_length
  edges =
    List.filled_by(count, from => Edge { from, to: from + 1, length: edge_length, is_one_way })
  sources = stations.map(((at, head_start)) => {
    Source { place: :along(at / edge_length, at % edge_length), head_start }
  })

  reach.grow(Network { node_count: count + 1, edges }, sources)
}

// This runs out of time if a call's work grows with the nodes, the edges or the sources.
test "nearest is quick and gives the same answers, however a long line is cut into edges" {
  length = 200_000
  is_one_way = each(false, true)
  most_head_start = each(0, 20)
  var rng = random.new(1)
  stations = List.filled_by(length / 2, _ => (rng.below(length), rng.between(0, most_head_start)))

  at_nodes = line_of(length, 1, is_one_way, stations)
  for edge_length in [2, length] {
    grown = line_of(length, edge_length, is_one_way, stations)
    for at in 0..length {
      expect grown.nearest(:along(at / edge_length, at % edge_length))
        == at_nodes.nearest(:node(at))
    }
  }
}
