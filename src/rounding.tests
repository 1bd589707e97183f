fn figures_of(lengths: [Length]) -> List<Int> {
  splits = split_all(lengths)
  to_total(splits, whole_sum(splits))
}

fn tenths(counts: [Int]) -> List<Length> { counts.map(count => Length(count, 10)) }

test "each figure is the nearer whole number, if those add up" {
  expect figures_of(tenths([12, 30, 47, 0, 11])) == [1, 3, 5, 0, 1]
  expect figures_of([]) == []
}

test "otherwise the length that's closest to a half gives way" {
  expect figures_of(tenths([13, 20, 14, 13])) == [1, 2, 2, 1]
  expect figures_of(tenths([17, 20, 16, 17])) == [2, 2, 1, 2]
}

test "among equal fractions, the earlier ones are rounded up" {
  expect figures_of(tenths([10, 15, 95])) == [1, 2, 9]
  expect figures_of(List.filled(90, Length(1, 3))) == List.filled(30, 1) + List.filled(60, 0)
}

test "fractions that differ by less than a step aren't a tie" {
  // These add up to a whole number and one part in about 10^24.
  near_whole = Length.sum([
    Length(1623, 9973),
    Length(6634, 9967),
    Length(6955, 9949),
    Length(5141, 9941),
    Length(1786, 9931),
    Length(7701, 9929),
  ])
  tiny = split(near_whole).rest
  expect "{tiny}" == "1/969389417914365443212081"

  third = Length(1, 3)
  expect figures_of([third.sub(tiny), third, third.add(tiny)]) == [0, 0, 1]
}

test "a total that's out of reach moves no figure by a whole unit" {
  splits = split_all(tenths([15, 20, -15]))
  expect to_total(splits, 100) == [2, 2, -1] and to_total(splits, -100) == [1, 2, -2]
}

test "a length that no network could have is refused" {
  sign = each(-1, 1)
  limit = Length(sign * max_distance)
  expect figures_of([limit]) == [sign * max_distance]
  expect split(limit.add(Length(sign, 3))) fails :network_too_long
  expect split(limit.add(Length(sign * Int.max_value()))) fails :network_too_long
}
