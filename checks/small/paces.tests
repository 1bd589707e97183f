// Maps by travel time, worked out by hand.

import reach { Arrival, Border, Coverage, Direction, Edge, Length, Source, max_distance }
import ./networks {
  dearest_edge, fast_and_slow_roads, grow_on_hill, grow_on_prime_star, halfway_up, hill, network_of,
  prime_paces, sources_at,
}

// Each piece's band and end.
fn bands_on(coverage: Coverage, edge: Int) -> Text {
  coverage.pieces[edge]
    .map(piece => match piece.service {
      some(service) => "band {service.band} to {piece.end}"
      none => "unserved to {piece.end}"
    })
    .join(", ")
}

fn totals_of(coverage: Coverage) -> Text {
  "{coverage.territories.map(territory => territory.length)}, unserved {coverage.unserved_length}"
}

test "a fast road wins ground from a slow one" {
  grown = reach.grow(fast_and_slow_roads(), sources_at([0, 2]))
  coverage = grown.within(120_000)
  expect coverage.pieces.map(pieces => pieces.map(piece => piece.service?.source)) == [[0], [0, 1]]
  expect coverage.borders == [Border { point: :along(1, Length(275, 3)), sources: [0, 1] }]
  expect totals_of(coverage) == "[3275/3, 1525/3], unserved 0.0"
  expect grown.nearest(:node(1)) == Arrival { cost: 60_000, source: 0 }
}

test "a hill has a different pace each way" {
  outward = grow_on_hill()
  expect bands_on(outward.within(100, [30]), 0)
    == "unserved to 250/7, band 1 to 320/7, band 0 to 60.0, band 1 to 250/3, unserved to 100.0"
  expect outward.nearest(:along(0, 40))?.cost == 70

  inward = grow_on_hill(:inward)
  expect bands_on(inward.within(100, [30]), 0)
    == "unserved to 50/3, band 1 to 40.0, band 0 to 380/7, band 1 to 450/7, unserved to 100.0"
  expect inward.nearest(:along(0, 40))?.cost == 30
  expect inward.network == hill and inward.sources == halfway_up

  coverage = each(outward, inward).within(100, [30])
  expect totals_of(coverage) == "[1000/21], unserved 1100/21"
  expect "{coverage.territories[0].by_band}" == "[100/7, 100/3]"
}

test "a hundred bands on a hill each have their exact share" {
  limits = List.filled_by(99, index => index + 1)
  coverage = grow_on_hill().within(100, limits)
  expect coverage.pieces[0].size == 201
  expect totals_of(coverage) == "[1000/21], unserved 1100/21"
  expect coverage.territories[0].by_band == List.filled(100, Length(10, 21))

  figures = coverage.whole_totals().territories[0]
  expect figures.length == 48 and figures.by_band == List.filled(48, 1) + List.filled(52, 0)
}

test "a head start is in units of cost" {
  network = network_of([Edge { from: 0, to: 1, length: 10, pace: 2, backward_pace: 5 }])
  sources = [Source { place: :node(0) }, Source { place: :node(1), head_start: 4 }]
  outward = reach.grow(network, sources)
  expect outward.within(100).borders
    == [Border { point: :along(0, Length(46, 7)), sources: [0, 1] }]
  expect outward.nearest(:along(0, 6)) == Arrival { cost: 12, source: 0 }

  inward = reach.grow(network, sources, :inward)
  expect inward.within(100).borders == [Border { point: :along(0, Length(16, 7)), sources: [0, 1] }]
  expect inward.nearest(:along(0, 6)) == Arrival { cost: 4, source: 1 }
}

test "a backward pace doesn't open a one-way ring the wrong way" {
  ring = network_of([
    Edge { from: 0, to: 1, length: 10, is_one_way: true, pace: 2, backward_pace: 1 },
    Edge { from: 1, to: 0, length: 5, is_one_way: true, pace: 3 },
  ])

  sources = [Source { place: :along(0, 4) }]
  outward = reach.grow(ring, sources)
  served = outward.within(25)
  expect bands_on(served, 0) == "unserved to 4.0, band 0 to 10.0"
  expect bands_on(served, 1) == "band 0 to 13/3, unserved to 5.0"
  expect served.territories[0].length == Length(31, 3)
  expect outward.nearest(:along(0, 3))?.cost == 33

  inward = reach.grow(ring, sources, :inward)
  catchment = inward.within(25)
  expect bands_on(catchment, 0) == "band 0 to 4.0, unserved to 9.0, band 0 to 10.0"
  expect bands_on(catchment, 1) == "band 0 to 5.0"
  expect catchment.territories[0].length == Length(10)
  expect inward.nearest(:along(0, 3))?.cost == 2
  expect inward.nearest(:along(0, 5))?.cost == 33
}

test "a source on a one-way edge of length 0 is at its first node, in either direction" {
  network = network_of([
    Edge { from: 0, to: 1, length: 0, is_one_way: true, pace: 5 },
    Edge { from: 1, to: 2, length: 4 },
  ])

  sources = [Source { place: :along(0, 0) }]
  expect bands_on(reach.grow(network, sources).within(10), 1) == "band 0 to 4.0"

  inward = reach.grow(network, sources, :inward)
  expect bands_on(inward.within(10), 1) == "unserved to 4.0"
  expect inward.nearest(:node(1)) == none
}

test "a tie in cost goes to the earlier source, though it's further away" {
  network = network_of([
    Edge { from: 0, to: 2, length: 6, pace: 2 },
    Edge { from: 1, to: 2, length: 4, pace: 3 },
    Edge { from: 2, to: 3, length: 10, pace: 7 },
  ])

  grown = reach.grow(network, sources_at([0, 1]), each(Direction.all))
  coverage = grown.within(32)
  expect grown.nearest(:node(2)) == Arrival { cost: 12, source: 0 }
  expect bands_on(coverage, 2) == "band 0 to 20/7, unserved to 10.0"
  expect totals_of(coverage) == "[62/7, 4.0], unserved 50/7"
  expect coverage.borders == [Border { point: :node(2), sources: [0, 1] }]
}

test "a total stays exact when its fraction outgrows 64 bits" {
  coverage = grow_on_prime_star().within(5000)
  for edge, pace in prime_paces {
    expect bands_on(coverage, edge) == "band 0 to 5000/{pace}, unserved to 1.0"
  }

  territory = coverage.territories[0].length
  expect "{territory}" == "2923280117233052104450000/969389417914365443212081"
  expect territory.to_float().to_fixed(6) == "3.015589"
  expect "{territory.add(coverage.unserved_length)}" == "6.0"
}

test "the dearest network has exact cuts" {
  coverage = reach.grow(network_of([dearest_edge]), sources_at([0, 1])).within(max_distance)
  expect coverage.borders is [border]
    and border.point is :along(0, offset)
    and "{offset}" == "99990000000000000/19999"
}
