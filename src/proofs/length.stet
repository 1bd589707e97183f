// What a Length means to the claims. They count in ticks, which are so short that every Length is a
// whole number of them. So their sums and comparisons are those of whole numbers.

part of length

// A number that every Denominator divides. No code ever works it out.
pub spec fn ticks_per_unit() -> Int {
  opaque

  claim result >= 1

  factorial(max_denominator)
}

pub spec fn Length.ticks(self) -> Int {
  opaque

  @ratio().top * ticks_per_unit() / max(@ratio().bottom, 1)
}

pub spec fn in_ticks(units: Int) -> Int { units * ticks_per_unit() }

spec fn factorial(n: Int) -> Int {
  opaque

  claim result >= 1

  if n <= 1 { 1 } else { n * factorial(n - 1) }
}

spec fn Length.ratio(self) -> Ratio { @form.ratio() }

spec fn Form.ratio(self) -> Ratio {
  match self {
    :small(top, bottom) => Ratio { top, bottom }
    :large(exact) => exact.ratio()
  }
}

pub spec fn has_ticks(ratio: Ratio, ticks: Int) -> Bool {
  ratio.bottom > 0 and ticks * ratio.bottom == ratio.top * ticks_per_unit()
}

pub spec fn is_whole_ticks(ratio: Ratio) -> Bool {
  ratio.bottom > 0 and ratio.top * ticks_per_unit() % ratio.bottom == 0
}

spec fn Form.is_valid(self) -> Bool {
  opaque

  Ratio { top, bottom } = @ratio()
  is_lowest(top, bottom)
    and is_whole_ticks(@ratio())
    and (self is :small(_, _)) == (-(1 << 63) <= top < 1 << 63 and bottom < 1 << 31)
}

proof fn factorial_divides(n: Int, divisor: Int) {
  require 1 <= divisor <= n
  claim factorial(n) % divisor == 0
  decreases n

  if divisor < n { factorial_divides(n - 1, divisor) }
}

// Any fraction with this denominator is a whole number of ticks.
pub proof fn fraction_has_ticks(ratio: Ratio) {
  require 1 <= ratio.bottom <= max_denominator
  claim is_whole_ticks(ratio)

  prove ticks_per_unit() % ratio.bottom == 0 by { factorial_divides(max_denominator, ratio.bottom) }
}

// Counting a Length in ticks doesn't round it.
proof fn ticks_are_exact(length: Length) { claim has_ticks(length.ratio(), length.ticks()) }

pub proof fn sum_has_ticks(sum: Ratio, a: Ratio, a_ticks: Int, b: Ratio, b_ticks: Int) {
  require sum.bottom > 0, is_sum(sum, a, b), has_ticks(a, a_ticks), has_ticks(b, b_ticks)
  claim has_ticks(sum, a_ticks + b_ticks) and is_whole_ticks(sum)
}

proof fn equal_has_ticks(ratio: Ratio, other: Ratio, ticks: Int) {
  require has_ticks(other, ticks), ratio.bottom > 0
  require ratio.top * other.bottom == other.top * ratio.bottom
  claim has_ticks(ratio, ticks) and is_whole_ticks(ratio)
}

pub proof fn cross_multiply(a: Ratio, a_ticks: Int, b: Ratio, b_ticks: Int) {
  require has_ticks(a, a_ticks), has_ticks(b, b_ticks)
  claim (a_ticks < b_ticks) == (a.top * b.bottom < b.top * a.bottom)
  claim (a_ticks > b_ticks) == (a.top * b.bottom > b.top * a.bottom)
}

proof fn floor_in_ticks(ratio: Ratio, ticks: Int, scale: Int) {
  spec floor = fraction.floor_quotient(ratio.top * scale, max(ratio.bottom, 1))

  require has_ticks(ratio, ticks)

  claim in_ticks(floor) <= ticks * scale < in_ticks(floor + 1)

  scaled = Ratio { ..ratio, top: ratio.top * scale }
  cross_multiply(scaled, ticks * scale, Ratio { top: floor, bottom: 1 }, in_ticks(floor))
  cross_multiply(scaled, ticks * scale, Ratio { top: floor + 1, bottom: 1 }, in_ticks(floor + 1))
}

// `==` compares values.
pub proof fn equal_by_ticks(a: Length, b: Length) {
  claim (a == b) == (a.ticks() == b.ticks())

  ticks_are_exact(a)
  ticks_are_exact(b)
  if a.ticks() == b.ticks() { fraction.lowest_is_unique(a.ratio(), b.ratio()) }
  if a.form is :large(ours) and b.form is :large(theirs) {
    ours.numerator.equals_by_value(theirs.numerator)
    ours.denominator.equals_by_value(theirs.denominator)
  }
}

pub proof fn ticks_keep_order(a: Int, b: Int) {
  claim (in_ticks(a) < in_ticks(b)) == (a < b) and (in_ticks(a) > in_ticks(b)) == (a > b)
}

proof fn whole_is_small(length: Length) {
  claim every units in -(1 << 63)..1 << 63 {
    if length.ticks() == in_ticks(units) { length.form is :small(_, 1) }
  } by {
    equal_by_ticks(length, whole(units))
  }
}
