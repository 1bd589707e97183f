// Exact lengths. An offset always fits in 64 bits, but a total can need thousands of digits.

part proofs/length

import ./fraction { Fraction, Ratio, is_lowest, is_sum }
import ./tally { Tally }
import ./unreduced { Unreduced }

// Two fronts meet at a fraction whose denominator is the sum of their paces.
pub const max_denominator = 20_000

pub type Denominator = Int where 1 <= it <= max_denominator

// An exact length or offset. Each has only one form, so `==` compares their values.
pub type Length { form: Form }
  claim @form.is_valid()

Length is Equal

// Both are in lowest terms, and `large` is only for what doesn't fit in `small`.
type Form = small(numerator: Int, denominator: i32) | large(Box<Fraction>)

// Returns numerator / denominator, as in `Length(5)` or `Length(275, 3)`.
pub fn Length.new(numerator: Int, denominator: Denominator = 1) -> Length {
  claim result.ticks() * denominator == in_ticks(numerator)

  of_ratio(numerator, denominator)
}

pub inline fn Length.add(self, other: Length) -> Length {
  claim result.ticks() == @ticks() + other.ticks()

  // Most lengths are whole.
  if @to_int() is some(a) and other.to_int() is some(b) and a.checked_add(b) is some(sum) {
    return whole(sum)
  }

  @add_fractions(other)
}

pub fn Length.sub(self, other: Length) -> Length {
  claim result.ticks() == @ticks() - other.ticks()

  @add(other.neg())
}

// Adds up many lengths, which is quicker than calling `add` for each.
pub fn Length.sum(lengths: [Length]) -> Length {
  claim result.ticks() == lengths.sum(length => length.ticks())

  var tally = Tally()
  for length in lengths { tally.add(length) }
  tally.total()
}

// Returns -1, 0 or 1, as this length is less than, equal to or greater than the other.
pub fn Length.compare(self, other: Length) -> Int {
  claim result
    == if @ticks() < other.ticks() { -1 } else if @ticks() == other.ticks() { 0 } else { 1 }

  proof cross_multiply(@ratio(), @ticks(), other.ratio(), other.ticks())
  if @form is :small(a, b) and other.form is :small(c, d) {
    return Int((i128(a) * d - i128(c) * b).sign())
  }

  (ours, theirs) = (@to_fraction(), other.to_fraction())
  ours.numerator.mul(theirs.denominator).compare(theirs.numerator.mul(ours.denominator))
}

// Returns the closest float, for drawing.
pub fn Length.to_float(self) -> F64 {
  // A longer numerator would be rounded twice.
  if @form is :small(numerator, denominator) and -(1 << 53) <= numerator <= 1 << 53 {
    return F64(numerator) / F64(denominator)
  }

  exact = @to_fraction()
  exact.numerator.divide_to_float(exact.denominator)
    else F64(exact.numerator.sign()) * F64.infinity()
}

// A whole number of tenths prints like 2.0 or 3.5, and any other length like 275/3.
pub Length is Shown {
  fn text(self) -> Text {
    exact = @to_fraction()
    if exact.denominator.to_int() is some(denominator) and denominator is 1 | 2 | 5 | 10 {
      digits = exact.numerator.abs().mul_int(10 / denominator).decimal().pad_start(2, '0')
      sign = if exact.numerator.negative { "-" } else { "" }
      return "{sign}{digits.first_bytes(digits.size - 1)}.{digits.last_bytes(1)}"
    }

    "{exact.numerator}/{exact.denominator}"
  }
}

// The rest is for the package's own use.

pub inline fn whole(units: Int) -> Length {
  claim result.ticks() == in_ticks(units)

  Length { form: :small(units, 1) }
}

pub inline fn of_ratio(numerator: i128, denominator: Denominator) -> Length {
  claim result.ticks() * denominator == in_ticks(numerator)

  if denominator == 1 and Int.of(numerator) is some(units) { return whole(units) }

  proof fraction_has_ticks(Ratio { top: numerator, bottom: denominator })
  reduced(numerator, denominator)
}

pub inline fn reduced(numerator: i128, denominator: Int) -> Length {
  proved require denominator > 0, is_whole_ticks(Ratio { top: numerator, bottom: denominator })
  claim result.ticks() * denominator == numerator * ticks_per_unit()

  (top, bottom) = fraction.lowest_terms(numerator, denominator)
  proof equal_has_ticks(
    Ratio { top, bottom },
    Ratio { top: numerator, bottom: denominator },
    numerator * ticks_per_unit() / denominator,
  )
  of_lowest(top, bottom)
}

internal inline fn Length.to_int(self) -> Int? {
  claim if result is some(units) { @ticks() == in_ticks(units) }
  claim if result is none {
    every units in -(1 << 63)..1 << 63 { @ticks() != in_ticks(units) }
  } by {
    whole_is_small(self)
  }

  if @form is :small(units, 1) { units } else { none }
}

// Returns none if the length is in the large form.
internal inline fn Length.to_unreduced(self) -> Unreduced? {
  claim if result is some(short) { short.ticks() == @ticks() }

  if @form is :small(numerator, denominator) { Unreduced(numerator, denominator) } else { none }
}

internal fn Length.neg(self) -> Length {
  claim result.ticks() == -@ticks()

  proof ticks_are_exact(self)
  match @form {
    :small(numerator, denominator) => {
      proof fraction.negative_is_lowest(numerator, denominator)
      of_lowest(-i128(numerator), denominator)
    }
    :large(exact) => of_fraction(exact.neg())
  }
}

// Multiplies by `scale`, and rounds down. Returns none if that doesn't fit in an Int.
internal fn Length.floor_times(self, scale: Int) -> Int? {
  claim match result {
    some(floor) => in_ticks(floor) <= @ticks() * scale < in_ticks(floor + 1)
    none => not in_ticks(-(1 << 63)) <= @ticks() * scale < in_ticks(1 << 63)
  }

  proof floor_in_ticks(@ratio(), @ticks(), scale)
  match @form {
    :small(units, 1) => units.checked_mul(scale)
    :small(numerator, denominator) => Int.of((i128(numerator) * scale).floor_div(denominator))
    :large(exact) => exact.floor_times(scale)
  }
}

fn Length.add_fractions(self, other: Length) -> Length {
  claim result.ticks() == @ticks() + other.ticks()

  if @to_unreduced() is some(a)
      and other.to_unreduced() is some(b)
      and a.checked_add(b) is some(sum) {
    return sum.to_length()
  }

  // Neither length is rounded when it's counted in ticks.
  proof ticks_are_exact(self)
  proof ticks_are_exact(other)
  sum = @to_fraction().add(other.to_fraction())
  proof sum_has_ticks(sum.ratio(), @ratio(), @ticks(), other.ratio(), other.ticks())
  of_fraction(sum)
}

fn Length.to_fraction(self) -> Fraction {
  claim result.ratio() == @ratio()

  match @form {
    :small(numerator, denominator) => Fraction(numerator, denominator)
    :large(exact) => exact.value
  }
}

inline fn of_lowest(top: i128, bottom: Int) -> Length {
  proved require is_lowest(top, bottom), is_whole_ticks(Ratio { top, bottom })
  claim has_ticks(Ratio { top, bottom }, result.ticks())

  Length { form: small_form(top, bottom) else :large(Box.of(Fraction(top, bottom))) }
}

fn of_fraction(take exact: Fraction) -> Length {
  proved require is_whole_ticks(exact.ratio())
  claim has_ticks((old exact).ratio(), result.ticks())

  if exact.numerator.to_int() is some(top)
      and exact.denominator.to_int() is some(bottom)
      and small_form(top, bottom) is some(form) {
    return Length { form }
  }

  Length { form: :large(Box.of(exact)) }
}

// Decides which form a fraction takes. It returns none if that's the large one.
inline fn small_form(top: i128, bottom: Int) -> Form? {
  :small(try Int.of(top), try i32.of(bottom))
}
