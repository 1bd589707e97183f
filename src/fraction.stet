// Fractions of any size, in lowest terms. A Length falls back on these when it outgrows 64 bits.

part proofs/fraction

import big { Integer }

pub type Fraction { pub readonly numerator: Integer, pub readonly denominator: Integer }
  claim is_lowest(@numerator.value(), @denominator.value())

pub fn Fraction.new(numerator: i128, denominator: Int) -> Fraction {
  proved require is_lowest(numerator, denominator)
  claim result.numerator.value() == numerator and result.denominator.value() == denominator

  Fraction { numerator: Integer.from_i128(numerator), denominator: Integer.from_int(denominator) }
}

// Only a factor that the denominators share can cancel (Knuth, TAOCP 4.5.1). Looking for no others
// makes it quick to add a short fraction to a long one.
pub fn Fraction.add(self, other: Fraction) -> Fraction {
  claim is_sum(result.ratio(), @ratio(), other.ratio())

  (ours, theirs, shared) = cancel(@denominator, other.denominator)
  (numerator, kept, _) = cancel(@numerator.mul(theirs).add(other.numerator.mul(ours)), shared)
  proof sum_is_lowest(@ratio(), other.ratio())
  Fraction { numerator, denominator: ours.mul(theirs.mul(kept)) }
}

pub fn Fraction.neg(self) -> Fraction {
  claim result.numerator.value() == -@numerator.value()
  claim result.denominator.value() == @denominator.value()

  proof negative_is_lowest(@numerator.value(), @denominator.value())
  Fraction { numerator: @numerator.neg(), denominator: @denominator }
}

// Multiplies by `scale`, and rounds down. Returns none if that doesn't fit in an Int.
pub fn Fraction.floor_times(self, scale: Int) -> Int? {
  spec floor = floor_quotient(@ratio().top * scale, @ratio().bottom)

  claim if result is some(found) { found == floor } else { not -(1 << 63) <= floor < 1 << 63 }

  divide(@numerator.mul_int(scale), @denominator).quotient.to_int()
}

// Reduces a fraction that's short enough to need no allocation.
pub inline fn lowest_terms(numerator: i128, denominator: Int) -> (i128, Int) {
  proved require denominator > 0
  claim is_lowest(result.0, result.1) and result.0 * denominator == numerator * result.1

  // Division is slow, and without paces there are no other denominators.
  if denominator == 1 { return (numerator, 1) }
  if denominator == 2 {
    return if numerator % 2 == 0 { (numerator / 2, 1) } else { (numerator, 2) }
  }

  proof canceled_is_lowest(numerator, denominator)
  divisor = gcd(denominator, Int(numerator.floor_mod(denominator)))
  if divisor == 1 { (numerator, denominator) } else { (numerator / divisor, denominator / divisor) }
}

// Returns the greatest common divisor by Stein's method, which is quicker than an Int's own `gcd`
// because it never divides.
fn gcd(a: Int, b: Int) -> Int {
  proved require a > 0, b >= 0
  claim result == euclid(a, b).divisor and result > 0

  if b == 0 { return a }
  (a_twos, b_twos) = (a.trailing_zeros(), b.trailing_zeros())
  var one = a >> a_twos, other = b >> b_twos
  spec odd_divisor = euclid(one, other).divisor
  proof twos_come_out(one, a_twos, other, b_twos)
  while one != other {
    invariant is_odd(one) and is_odd(other) and euclid(one, other).divisor == odd_divisor
    decreases one + other

    gap = (one - other).abs()
    twos = gap.trailing_zeros()
    proof gap_keeps_divisor(one, other)
    proof twos_come_out(min(one, other), 0, gap >> twos, twos)
    (one, other) = (min(one, other), gap >> twos)
  }

  one << min(a_twos, b_twos)
}

// Returns each number divided by their greatest common divisor, and then that divisor. This doesn't
// use big's `gcd`, since nothing is proved about its result.
fn cancel(a: Integer, b: Integer) -> (Integer, Integer, Integer) {
  spec found = euclid(a.value(), b.value())

  proved require b.value() > 0
  claim result.0.value() == found.a and result.1.value() == found.b
  claim result.2.value() == found.divisor and found.divisor > 0

  var divisor = b, rest = divide(a, b).remainder
  while not rest.is_zero() {
    invariant euclid(divisor.value(), rest.value()).divisor == found.divisor
    decreases rest.value()

    // Each step on big integers allocates, so the rest are done on Ints as soon as they fit.
    if divisor.to_int() is some(short) and rest.to_int() is some(shorter) {
      divisor = Integer.from_int(gcd(short, shorter))
      break
    }

    next = divide(divisor, rest).remainder
    divisor = replace(edit rest, next)
  }

  proof euclid_factors(a.value(), b.value())
  proof exact_quotient(found.b, found.divisor)
  if divisor.to_int() == 1 { return (a, b, divisor) }
  (divide(a, divisor).quotient, divide(b, divisor).quotient, divisor)
}

fn divide(a: Integer, b: Integer) -> big.Division {
  proved require b.value() > 0
  claim result.quotient.value() == floor_quotient(a.value(), b.value())
  claim result.remainder.value() == floor_remainder(a.value(), b.value())

  division = a.div_rem_floor(b) else never
  division
}
