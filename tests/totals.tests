import reach { Edge, Length, Network, Service, Source, Stretch, Territory }
import ./model
import ./worlds { Shape, World }

test "each source has a total, and what's left over is unserved" {
  edges = [Edge { from: 0, to: 1, length: 9 }, Edge { from: 1, to: 2, length: 8 }]
  sources = [Source { place: :node(0) }, Source { place: :node(1) }, Source { place: :node(1) }]
  coverage = reach.grow(Network { node_count: 3, edges }, sources).within(5, [2])
  expect coverage.territories == [
    Territory { length: Length(9, 2), by_band: [Length(2), Length(5, 2)] },
    Territory { length: Length(19, 2), by_band: [Length(4), Length(11, 2)] },
    Territory { length: Length(0), by_band: [Length(0), Length(0)] },
  ]

  expect coverage.unserved == [Stretch { edge: 1, start: Length(5), end: Length(8) }]
  expect coverage.unserved_length == Length(3)
}

test "the totals and the unserved stretches are the model's" (seed: u32) {
  World { network, sources, budget, limits } = worlds.world_of(each(Shape.all), seed)
  coverage = reach.grow(network, sources).within(budget, limits)
  by_edge = model.halves(network, sources, budget, limits)
  halves = by_edge.flat_map(services => services)

  expect coverage.territories == List.filled_by(sources.size, source => Territory {
    length: length_of(halves.count(half => half?.source == source)),
    by_band: List.filled_by(limits.size + 1, band => {
      length_of(halves.count(half => half == Service { source, band }))
    }),
  })

  var unserved = List<Stretch>()
  for edge, services in by_edge {
    for piece in model.pieces(services).filter(piece => piece.service is none) {
      unserved.push(Stretch { edge, start: piece.start, end: piece.end })
    }
  }

  expect coverage.unserved == unserved
  expect coverage.unserved_length == length_of(halves.count(half => half is none))
}

fn length_of(halves: Int) -> Length { Length(halves, 2) }
