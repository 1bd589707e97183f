// Why sums are exact and in lowest terms, and why a number has only one such form.

part of fraction

pub spec data Ratio { top: Int, bottom: Int }

pub spec fn Fraction.ratio(self) -> Ratio {
  Ratio { top: @numerator.value(), bottom: @denominator.value() }
}

pub spec fn is_sum(sum: Ratio, a: Ratio, b: Ratio) -> Bool {
  sum.top * (a.bottom * b.bottom) == (a.top * b.bottom + b.top * a.bottom) * sum.bottom
}

pub spec fn is_lowest(top: Int, bottom: Int) -> Bool {
  bottom > 0 and euclid(top, bottom).divisor == 1
}

pub spec fn floor_quotient(a: Int, b: Int) -> Int {
  require b > 0

  if a % b < 0 { a / b - 1 } else { a / b }
}

spec fn floor_remainder(a: Int, b: Int) -> Int {
  require b > 0
  claim 0 <= result < b and a == floor_quotient(a, b) * b + result

  if a % b < 0 { a % b + b } else { a % b }
}

// Two numbers are `a` and `b` times their greatest common divisor. `x` and `y` show that those have
// nothing more in common, since a * x + b * y is 1 (Bezout's identity).
pub spec data Factors { divisor: Int, a: Int, b: Int, x: Int, y: Int }

pub spec fn euclid(a: Int, b: Int) -> Factors {
  decreases b

  if b <= 0 { return Factors { divisor: a, a: 1, b: 0, x: 1, y: 0 } }
  times = floor_quotient(a, b)
  next = euclid(b, floor_remainder(a, b))
  Factors {
    divisor: next.divisor,
    a: times * next.a + next.b,
    b: next.a,
    x: next.y,
    y: next.x - times * next.y,
  }
}

pub proof fn exact_quotient(quotient: Int, divisor: Int) {
  require divisor > 0
  claim floor_quotient(quotient * divisor, divisor) == quotient
  claim quotient * divisor / divisor == quotient and quotient * divisor % divisor == 0
}

proof fn euclid_factors(a: Int, b: Int) {
  spec found = euclid(a, b)

  require b > 0 or (b == 0 and a > 0)

  claim found.divisor > 0 and a == found.a * found.divisor and b == found.b * found.divisor
  claim found.a * found.x + found.b * found.y == 1

  decreases b

  if b > 0 { euclid_factors(b, floor_remainder(a, b)) }
}

// A common divisor that has Bezout's identity is the greatest.
proof fn divisor_by(a: Int, b: Int, parts: Factors) {
  require b > 0, parts.divisor > 0, a == parts.a * parts.divisor, b == parts.b * parts.divisor
  require parts.a * parts.x + parts.b * parts.y == 1
  claim euclid(a, b).divisor == parts.divisor

  found = euclid(a, b)
  euclid_factors(a, b)
  prove parts.divisor == a * parts.x + b * parts.y and found.divisor == a * found.x + b * found.y
  prove parts.divisor == found.divisor * (found.a * parts.x + found.b * parts.y)
  prove found.divisor == parts.divisor * (parts.a * found.x + parts.b * found.y)
}

spec fn is_odd(number: Int) -> Bool { number > 0 and number % 2 == 1 }

proof fn swap_keeps_divisor(a: Int, b: Int) {
  require a > 0, b > 0
  claim euclid(a, b).divisor == euclid(b, a).divisor
}

proof fn gap_keeps_divisor(a: Int, b: Int) {
  spec low = min(a, b)
  spec high = max(a, b)

  require 0 < low < high

  claim euclid(low, high - low).divisor == euclid(a, b).divisor

  found = euclid(low, high)
  euclid_factors(low, high)
  divisor_by(low, high - low, Factors { ..found, b: found.b - found.a, x: found.x + found.y })
}

proof fn doubling_one_keeps_divisor(a: Int, odd: Int) {
  require is_odd(odd)
  claim euclid(2 * a, odd).divisor == euclid(a, odd).divisor

  found = euclid(a, odd)
  euclid_factors(a, odd)
  half = (odd + 1) / 2
  prove 2 * half - found.b * found.divisor == 1
  x = found.x * half
  y = found.y - found.a * found.x * found.divisor
  divisor_by(2 * a, odd, Factors { ..found, a: 2 * found.a, x, y })
}

proof fn doubling_both_doubles_divisor(a: Int, b: Int) {
  require b > 0
  claim euclid(2 * a, 2 * b).divisor == 2 * euclid(a, b).divisor

  found = euclid(a, b)
  euclid_factors(a, b)
  divisor_by(2 * a, 2 * b, Factors { ..found, divisor: 2 * found.divisor })
}

// Two numbers' greatest common divisor is that of their odd parts, times the twos that they share.
proof fn twos_come_out(a: Int, a_twos: Int, b: Int, b_twos: Int) {
  require is_odd(a), is_odd(b), 0 <= a_twos < 63, 0 <= b_twos < 63
  claim euclid(a * (1 << a_twos), b * (1 << b_twos)).divisor
    == euclid(a, b).divisor * (1 << min(a_twos, b_twos))
  decreases a_twos + b_twos

  if a_twos > 0 and b_twos > 0 {
    twos_come_out(a, a_twos - 1, b, b_twos - 1)
    doubling_both_doubles_divisor(a * (1 << (a_twos - 1)), b * (1 << (b_twos - 1)))
  } else if a_twos > 0 {
    twos_come_out(a, a_twos - 1, b, 0)
    doubling_one_keeps_divisor(a * (1 << (a_twos - 1)), b)
  } else if b_twos > 0 {
    // This is the case above, with the numbers swapped.
    twos_come_out(a, 0, b, b_twos - 1)
    doubling_one_keeps_divisor(b * (1 << (b_twos - 1)), a)
    swap_keeps_divisor(a, b * (1 << (b_twos - 1)))
    swap_keeps_divisor(a, b * (1 << b_twos))
  }
}

proof fn lowest_by(top: Int, bottom: Int, x: Int, y: Int) {
  require bottom > 0, top * x + bottom * y == 1
  claim is_lowest(top, bottom)

  divisor_by(top, bottom, Factors { divisor: 1, a: top, b: bottom, x, y })
}

proof fn canceled_is_lowest(top: Int, bottom: Int) {
  spec found = euclid(top, bottom)

  require bottom > 0

  claim found.divisor > 0 and top / found.divisor == found.a and bottom / found.divisor == found.b
  claim is_lowest(found.a, found.b) and found.a * bottom == top * found.b

  euclid_factors(top, bottom)
}

pub proof fn negative_is_lowest(top: Int, bottom: Int) {
  require is_lowest(top, bottom)
  claim is_lowest(-top, bottom)

  euclid_factors(top, bottom)
  lowest_by(-top, bottom, -euclid(top, bottom).x, euclid(top, bottom).y)
}

proof fn lowest_over_product(top: Int, a: Int, b: Int) {
  require is_lowest(top, a), is_lowest(top, b)
  claim is_lowest(top, a * b)

  (one, other) = (euclid(top, a), euclid(top, b))
  euclid_factors(top, a)
  euclid_factors(top, b)
  lowest_by(top, a * b, one.x + a * one.y * other.x, one.y * other.y)
}

// A sum's numerator has no factor in common with the part of one denominator that the other lacks.
proof fn own_part_stays(a: Ratio, other_top: Int, parts: Factors, top: Int, canceled: Int) {
  require is_lowest(a.top, a.bottom), parts.b * parts.y + parts.a * parts.x == 1
  require parts.a > 0, a.bottom == parts.a * parts.divisor
  require top * canceled == a.top * parts.b + other_top * parts.a
  claim is_lowest(top, parts.a)

  own = euclid(a.top, a.bottom)
  euclid_factors(a.top, a.bottom)
  scale = own.x * parts.y
  lowest_by(
    top,
    parts.a,
    canceled * scale,
    parts.divisor * own.y + a.top * own.x * parts.x - other_top * scale,
  )
}

proof fn sum_is_lowest(a: Ratio, b: Ratio) {
  spec parts = euclid(a.bottom, b.bottom)
  spec sum = euclid(a.top * parts.b + b.top * parts.a, parts.divisor)
  spec bottom = parts.a * (parts.b * sum.b)

  require is_lowest(a.top, a.bottom), is_lowest(b.top, b.bottom)

  claim is_lowest(sum.a, bottom) and is_sum(Ratio { top: sum.a, bottom }, a, b)

  euclid_factors(a.bottom, b.bottom)
  euclid_factors(a.top * parts.b + b.top * parts.a, parts.divisor)
  swapped = Factors { ..parts, a: parts.b, b: parts.a, x: parts.y, y: parts.x }
  own_part_stays(a, b.top, parts, sum.a, sum.divisor)
  own_part_stays(b, a.top, swapped, sum.a, sum.divisor)
  lowest_by(sum.a, sum.b, sum.x, sum.y)
  lowest_over_product(sum.a, parts.b, sum.b)

  // The numerator shares no factor with any of the denominator's three parts.
  lowest_over_product(sum.a, parts.a, parts.b * sum.b)
}

pub proof fn lowest_is_unique(a: Ratio, b: Ratio) {
  require is_lowest(a.top, a.bottom), is_lowest(b.top, b.bottom)
  require a.top * b.bottom == b.top * a.bottom
  claim a == b

  lowest_bottom_is_least(a, b)
  lowest_bottom_is_least(b, a)
}

proof fn lowest_bottom_is_least(a: Ratio, b: Ratio) {
  require is_lowest(a.top, a.bottom), b.bottom > 0, a.top * b.bottom == b.top * a.bottom
  claim a.bottom <= b.bottom

  found = euclid(a.top, a.bottom)
  euclid_factors(a.top, a.bottom)
  prove b.bottom == a.bottom * (b.top * found.x + b.bottom * found.y)
}
