const primes: List<Denominator> = [9973, 9967, 9949, 9941, 9931, 9929]

fn sum_of(terms: [(Int, Denominator)]) -> Length {
  var sum = Length(0)
  for (numerator, denominator) in terms { sum = sum.add(Length(numerator, denominator)) }
  sum
}

test "a whole number of tenths prints with one place, and anything else in lowest terms" {
  expect "{Length(0)} {Length(2)} {Length(7, 2)} {Length(3, 15)} {Length(21, 30)}"
    == "0.0 2.0 3.5 0.2 0.7"
  expect "{Length(550, 6)} {Length(1, 4)} {Length(1, 20)}" == "275/3 1/4 1/20"
  expect "{Length(-2)} {Length(-1, 2)} {Length(-275, 3)}" == "-2.0 -0.5 -275/3"
}

test "a sum can outgrow 64 bits, and shrink back" {
  sum = sum_of(primes.map(prime => (5000, prime)))
  expect "{sum}" == "2923280117233052104450000/969389417914365443212081"
  expect sum.to_float().to_fixed(6) == "3.015589"
  expect sum.add(sum_of(primes.map(prime => (prime - 5000, prime)))) == Length(6)
}

test "nothing overflows at the ends of an Int" {
  (least, most) = (Length(Int.min_value()), Length(Int.max_value()))
  beyond = Length(0).sub(least)
  expect "{beyond}" == "9223372036854775808.0"
  expect "{least.sub(Length(1, 2))}" == "-9223372036854775808.5"
  expect beyond.sub(Length(1)) == most and Length(0).sub(beyond) == least
  expect beyond.compare(most) == 1 and least.compare(most) == -1
}

test "a length that no float can hold draws as an infinity" {
  sign = each(-1, 1)
  var huge = Length(sign)
  for _ in 0..1024 { huge = huge.add(huge) }
  expect huge.to_float() == F64(sign) * F64.infinity()
}

test "a sum is the same in any order, and taking a part away leaves the rest" (
  first: List<(Int, Denominator)>,
  second: List<(Int, Denominator)>,
) {
  (a, b) = (sum_of(first), sum_of(second))
  expect a.add(b) == sum_of(second + first)
  expect a.add(b).sub(a) == b
  expect a.add(b).compare(a) == b.compare(Length(0))
}

test "short lengths compare as their floats do" (a: i16, b: Denominator, c: i16, d: Denominator) {
  (one, other) = (F64(a) / F64(b), F64(c) / F64(d))
  expect Length(a, b).to_float() == one
  expect (Length(a, b).compare(Length(c, d)) < 0) == (one < other)
}

test "summing many lengths at once gives what adding them one by one does" (
  groups: List<List<(Int, Denominator)>>,
) {
  expect Length.sum(groups.map(terms => sum_of(terms))) == sum_of(groups.flat_map(terms => terms))
}

test "a sum of many lengths can outgrow an Int, and a sum of none is zero" {
  most = Length(Int.max_value())
  expect "{Length.sum([most, most, Length(1, 2), Length(1, 3), Length(1, 6)])}"
    == "18446744073709551615.0"
  expect "{Length.sum([])}" == "0.0"
}

test "a sum of many batches cancels what they share, however large their numerators are" {
  offset = each(0, Int.max_value() - 1, Int.min_value())

  // Each of these is 1/n - 1/(n + 1).
  gaps = List.filled_by(140, index => Length(1, (index + 1) * (index + 2)))
  expect Length.sum(gaps) == Length(140, 141)

  terms: List<(Int, Denominator)> = List.filled_by(300, index => (offset + 1, 20_000 - index % 100))
  expect Length.sum(terms.map(((top, bottom)) => Length(top, bottom))) == sum_of(terms)
}

test "a multiple of a length is rounded down, however long its fraction is" {
  expect Length(7).floor_times(1) == 7 and Length(7).floor_times(10) == 70
  expect Length(275, 3).floor_times(1) == 91 and Length(275, 3).floor_times(10) == 916
  expect Length(-1, 3).floor_times(1) == -1

  long = sum_of(primes.map(prime => (5000, prime)))
  expect long.floor_times(1) == 3 and long.floor_times(10_000) == 30_155
  expect Length(0).sub(long).floor_times(1) == -4
}

test "a multiple that no Int can hold is none" {
  most = Length(Int.max_value())
  expect most.add(Length(1, 2)).floor_times(1) == Int.max_value()
  expect most.add(Length(1)).floor_times(1) == none
  expect each(most, Length(Int.max_value(), 2)).floor_times(3) == none
}
