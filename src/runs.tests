const two_way = Paces { forward: 1, backward: 1 }
const one_way = Paces { forward: 1, backward: none }

fn origin(offset: Int, cost: Int, source: Int) -> Origin {
  Origin { offset, arrival: Arrival { cost, source } }
}

// Each run's end and its source.
fn owners(runs: [Run]) -> List<(Text, Int?)> {
  runs.map(run => ("{run.end.to_length()}", run.front?.base.source))
}

test "two fronts meet where their costs are equal, which may be at a half" {
  expect owners(split([origin(0, 0, 0), origin(7, 0, 1)], 7, two_way)) == [("3.5", 0), ("7.0", 1)]
  expect owners(split([origin(0, 3, 0), origin(7, 0, 1)], 7, two_way)) == [("2.0", 0), ("7.0", 1)]
}

test "a front sweeps past a source that starts too late" {
  expect owners(split([origin(0, 0, 1), origin(2, 3, 0)], 7, two_way)) == [("2.0", 1), ("7.0", 1)]
}

test "a source that ties with a passing front wins the rest only if it's earlier" {
  expect owners(split([origin(0, 0, 1), origin(2, 2, 0)], 7, two_way)) == [("2.0", 1), ("7.0", 0)]
  expect owners(split([origin(0, 0, 0), origin(2, 2, 1)], 7, two_way)) == [("2.0", 0), ("7.0", 0)]
}

test "nothing spreads backward along a one-way edge" {
  expect owners(split([origin(2, 0, 0), origin(7, -9, 1)], 7, one_way))
    == [("2.0", none), ("7.0", 0)]
}

test "an edge with no origins is one run, unless it has no length" {
  expect owners(split([], 7, two_way)) == [("7.0", none)]
  expect split([origin(0, 0, 0)], 0, two_way).is_empty()
}
