// The model can't walk long edges, so these tests blow its worlds up to the largest size allowed.

import reach {
  Arrival, Border, Coverage, Edge, Length, Network, Piece, Place, Source, Stretch, Territory,
  max_distance,
}
import ./worlds { Shape, World }

test "a world that's scaled up to the limits has the same answers, scaled up" (seed: u32) {
  shape = each(Shape.all)
  World { network, sources, direction, budget, limits } = worlds.world_of(shape, seed)
  cost = network.edges.sum(edge => edge.length * max(edge.pace, edge.backward_pace else edge.pace))
  scale = max_distance / max(cost, shape.head_start)

  // Delaying every source alike takes the head starts to either of their limits too.
  delay = each(-1, 0, 1) * (max_distance - shape.head_start * scale)
  edges = network.edges.map(edge => Edge { ..edge, length: edge.length * scale })
  scaled_sources = sources.map(source => Source {
    place: scaled_place(source.place, scale),
    head_start: source.head_start * scale - delay,
  })

  small = reach.grow(network, sources, direction)
  large = reach.grow(Network { ..network, edges }, scaled_sources, direction)
  expect large.within(budget * scale + delay, limits.map(limit => limit * scale + delay))
    == scaled_coverage(small.within(budget, limits), scale)
  for place in worlds.whole_places(network) {
    expect large.nearest(scaled_place(place, scale))
      == small.nearest(place)
        .map(arrival => Arrival { ..arrival, cost: arrival.cost * scale + delay })
  }
}

test "slowing a world down to the largest paces leaves its map the same" (seed: u32) {
  World { network, sources, direction, budget, limits } = worlds.world_of(each(Shape.all), seed)
  scale = reach.max_pace / 4
  edges = network.edges.map(edge => Edge {
    ..edge,
    pace: edge.pace * scale,
    backward_pace: edge.backward_pace.map(pace => pace * scale),
  })

  slow_sources = sources.map(source => Source { ..source, head_start: source.head_start * scale })
  slow = reach.grow(Network { ..network, edges }, slow_sources, direction)
  expect slow.within(budget * scale, limits.map(limit => limit * scale))
    == reach.grow(network, sources, direction).within(budget, limits)
}

test "the dearest trip there can be has an exact cost" {
  ring = Network {
    node_count: 1,
    edges: [Edge { from: 0, to: 0, length: max_distance, is_one_way: true }],
  }

  grown = reach.grow(ring, [Source { place: :along(0, 2), head_start: -max_distance }])
  expect grown.nearest(:along(0, 1))?.cost == 2 * max_distance - 1
  expect grown.within(2 * max_distance - 1).unserved
    == [Stretch { edge: 0, start: Length(1), end: Length(2) }]
}

fn scaled_place(place: Place, scale: Int) -> Place {
  match place {
    :node(node) => :node(node)
    :along(edge, offset) => :along(edge, offset * scale)
  }
}

fn scaled_coverage(coverage: Coverage, scale: Int) -> Coverage {
  Coverage {
    pieces: coverage.pieces.map(pieces => pieces.map(piece => {
      Piece { ..piece, start: times(piece.start, scale), end: times(piece.end, scale) }
    })),
    territories: coverage.territories.map(territory => Territory {
      length: times(territory.length, scale),
      by_band: territory.by_band.map(length => times(length, scale)),
    }),
    unserved: coverage.unserved.map(stretch => {
      Stretch { ..stretch, start: times(stretch.start, scale), end: times(stretch.end, scale) }
    }),
    unserved_length: times(coverage.unserved_length, scale),
    borders: coverage.borders.map(border => Border {
      point: match border.point {
        :node(node) => :node(node)
        :along(edge, offset) => :along(edge, times(offset, scale))
      },
      sources: border.sources,
    }),
  }
}

fn times(length: Length, scale: Int) -> Length {
  if scale == 0 { return Length(0) }
  even_part = times(length.add(length), scale / 2)
  if scale % 2 == 0 { even_part } else { even_part.add(length) }
}
