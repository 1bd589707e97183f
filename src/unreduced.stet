// A short fraction that isn't kept in lowest terms, so adding to it takes no division.

import ./fraction { Ratio }
import ./length { Length, has_ticks, is_whole_ticks, ticks_per_unit }

pub type Unreduced { pub readonly numerator: i128, pub readonly denominator: Int }
  claim is_whole_ticks(@ratio())

pub inline fn Unreduced.new(numerator: i128, denominator: Int) -> Unreduced {
  proved require is_whole_ticks(Ratio { top: numerator, bottom: denominator })
  claim result.numerator == numerator and result.denominator == denominator

  Unreduced { numerator, denominator }
}

// Returns none if the sum doesn't fit.
pub inline fn Unreduced.checked_add(self, other: Unreduced) -> Unreduced? {
  claim if result is some(sum) {
    sum.ticks() == @ticks() + other.ticks()
      and if @denominator == other.denominator { sum.denominator == @denominator }
  }

  (numerator, denominator) = if @denominator == other.denominator {
    (try @numerator.checked_add(other.numerator), @denominator)
  } else {
    ours = try @numerator.checked_mul(other.denominator)
    theirs = try other.numerator.checked_mul(@denominator)
    (try ours.checked_add(theirs), try @denominator.checked_mul(other.denominator))
  }

  proof length.sum_has_ticks(
    Ratio { top: numerator, bottom: denominator },
    @ratio(),
    @ticks(),
    other.ratio(),
    other.ticks(),
  )
  Unreduced { numerator, denominator }
}

pub inline fn Unreduced.to_length(self) -> Length {
  claim result.ticks() == @ticks()

  length.reduced(@numerator, @denominator)
}

pub spec fn Unreduced.ticks(self) -> Int {
  opaque

  claim has_ticks(@ratio(), result)

  @numerator * ticks_per_unit() / @denominator
}

spec fn Unreduced.ratio(self) -> Ratio { Ratio { top: @numerator, bottom: @denominator } }
