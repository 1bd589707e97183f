import reach {
  Coverage, Direction, Edge, Length, Territory, WholeTerritory, WholeTotals, max_distance,
}
import ./networks { fast_and_slow_roads, grow_on_hill, grow_on_prime_star, network_of, sources_at }
import ./worlds { Shape }

fn table_of(coverage: Coverage) -> Text {
  totals = coverage.whole_totals()
  rows = totals.territories.map(territory => "{territory.length} {territory.by_band}")
  (rows + ["unserved {totals.unserved_length}"]).join(", ")
}

test "thirds of a meter are reported in whole meters, and the map keeps them" {
  coverage = reach.grow(fast_and_slow_roads(), sources_at([0, 2])).within(120_000)
  expect table_of(coverage) == "1092 [1092], 508 [508], unserved 0"
  expect "{coverage.territories.map(territory => territory.length)}" == "[3275/3, 1525/3]"
}

test "the two hospitals have figures for trips in to them" {
  network = fast_and_slow_roads(slow_backward_pace: 90)
  coverage = reach.grow(network, sources_at([0, 2]), :inward).within(120_000)
  expect table_of(coverage) == "1113 [1113], 487 [487], unserved 0"
}

test "each band has a figure, in either direction" {
  grown = grow_on_hill(each(Direction.all))
  expect grown.within(100, [40]).whole_totals() == WholeTotals {
    territories: [WholeTerritory { length: 48, by_band: [19, 29] }],
    unserved_length: 52,
  }
}

test "empty territories and bands have figures too" {
  network = network_of([Edge { from: 0, to: 1, length: 10 }])
  expect table_of(reach.grow(network, sources_at([0, 0])).within(6, [2, 8]))
    == "6 [2, 4, 0], 0 [0, 0, 0], unserved 4"
  expect table_of(reach.grow(network, []).within(6, [2, 8])) == "unserved 10"
  expect table_of(reach.grow(network_of([]), []).within(6)) == "unserved 0"
}

test "a total whose fraction outgrows 64 bits has a figure" {
  expect table_of(grow_on_prime_star().within(5000)) == "3 [3], unserved 3"
}

test "a figure is right where a float would be wrong" {
  network = network_of([Edge { from: 0, to: 1, length: 30_000_000_000_000_000, pace: 3 }])
  expect table_of(reach.grow(network, sources_at([0])).within(80_000_000_000_000_000))
    == "26666666666666667 [26666666666666667], unserved 3333333333333333"
}

test "the longest network has figures" {
  network = network_of([Edge { from: 0, to: 1, length: max_distance }])
  coverage = reach.grow(network, sources_at([0])).within(max_distance)
  expect table_of(coverage) == "{max_distance} [{max_distance}], unserved 0"
}

test "a tie goes to the earlier source, and to any source before the unserved length" {
  network = network_of([Edge { from: 0, to: 1, length: 10, pace: 3 }])
  expect table_of(reach.grow(network, sources_at([0, 1])).within(10)) == "4 [4], 3 [3], unserved 3"

  odd = network_of([Edge { from: 0, to: 1, length: 9, pace: 2 }])
  expect table_of(reach.grow(odd, sources_at([1, 0])).within(9)) == "5 [5], 4 [4], unserved 0"
  expect table_of(reach.grow(odd, sources_at([0])).within(9)) == "5 [5], unserved 4"
}

test "bands give way to their territory's figure" {
  // The territory is 1.2, and each band is 0.4.
  network = network_of([Edge { from: 0, to: 1, length: 2, pace: 5 }])
  expect table_of(reach.grow(network, sources_at([0])).within(6, [2, 4]))
    == "1 [1, 0, 0], unserved 1"
}

test "bands that are edited so that they don't add up stay within a unit of their lengths" {
  (band, figure) = each((Length(1, 2), 1), (Length(15, 2), 7))
  network = network_of([Edge { from: 0, to: 1, length: 10 }])
  coverage = reach.grow(network, sources_at([0])).within(100)
  territory = Territory { length: Length(10), by_band: [band, band] }
  expect table_of(Coverage { ..coverage, territories: [territory] })
    == "10 [{figure}, {figure}], unserved 0"
}

test "a world's figures add up, and are those of a slow model" (seed: u32) {
  world = worlds.world_of(each(Shape.all), seed)
  coverage = world.coverage()
  totals = coverage.whole_totals()

  lengths = coverage.territories.map(territory => territory.length) + [coverage.unserved_length]
  expect totals.territories.map(territory => territory.length) + [totals.unserved_length]
    == dealt(world.network.edges.sum(edge => edge.length), lengths)
  for source, territory in totals.territories {
    expect territory.by_band == dealt(territory.length, coverage.territories[source].by_band)
  }
}

// Deals out the units one at a time, each to the first of the lengths that are owed the most.
fn dealt(units: Int, lengths: [Length]) -> List<Int> {
  var owed = copy lengths, figures = List.filled(lengths.size, 0)
  for _ in 0..units {
    var next = 0
    for index, length in owed {
      if length.compare(owed[next]) > 0 { next = index }
    }

    owed[next] = owed[next].sub(Length(1))
    figures[next] += 1
  }

  figures
}
