import reach { Edge, Length, Service, Stretch, Territory }
import ./model
import ./networks { network_of, sources_at }
import ./worlds { Shape }

test "each source has a total, and what's left over is unserved" {
  edges = [Edge { from: 0, to: 1, length: 9 }, Edge { from: 1, to: 2, length: 8 }]
  coverage = reach.grow(network_of(edges), sources_at([0, 1, 1])).within(5, [2])
  expect coverage.territories == [
    Territory { length: Length(9, 2), by_band: [Length(2), Length(5, 2)] },
    Territory { length: Length(19, 2), by_band: [Length(4), Length(11, 2)] },
    Territory { length: Length(0), by_band: [Length(0), Length(0)] },
  ]

  expect coverage.unserved == [Stretch { edge: 1, start: Length(5), end: Length(8) }]
  expect coverage.unserved_length == Length(3)
}

test "a total is right when a piece starts at the offset where one on another edge ended" {
  network = network_of([
    Edge { from: 0, to: 1, length: 10, pace: 3 },
    Edge { from: 2, to: 0, length: 5, pace: 6 },
  ])

  coverage = reach.grow(network, sources_at([0])).within(10, [5])
  expect coverage.unserved == [
    Stretch { edge: 0, start: Length(10, 3), end: Length(10) },
    Stretch { edge: 1, start: Length(0), end: Length(10, 3) },
  ]
  expect coverage.territories
    == [Territory { length: Length(5), by_band: [Length(5, 2), Length(5, 2)] }]
  expect coverage.unserved_length == Length(10)

  figures = coverage.whole_totals().territories[0]
  expect figures.length == 5 and figures.by_band == [3, 2]
}

test "the totals and the unserved stretches are the model's" (seed: u32) {
  world = worlds.world_of(each(Shape.all), seed)
  coverage = world.coverage()
  lengths = model.scaled_lengths(world)

  expect coverage.territories == List.filled_by(world.sources.size, source => Territory {
    length: length_of(lengths, answer => answer?.source == source),
    by_band: List.filled_by(world.limits.size + 1, band => {
      length_of(lengths, answer => answer == Service { source, band })
    }),
  })

  var unserved = List<Stretch>()
  for edge, pieces in model.pieces(world) {
    for piece in pieces.filter(piece => piece.service is none) {
      unserved.push(Stretch { edge, start: piece.start, end: piece.end })
    }
  }

  expect coverage.unserved == unserved
  expect coverage.unserved_length == length_of(lengths, answer => answer is none)
}

fn length_of(lengths: Map<Service?, Int>, counts: fn(Service?) -> Bool) -> Length {
  var total = 0
  for answer, length in lengths {
    if counts(answer) { total += length }
  }

  Length(total, model.scale)
}
