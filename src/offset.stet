// Points along an edge, as the cutting works with them. Unlike a Length, they're never reduced,
// which makes them quick to work out and compare.

import ./fraction { Ratio }
import ./length { Denominator, Length, in_ticks }

// It may be far off the edge, since a budget can be any Int.
pub data Offset { numerator: i128, denominator: Denominator = 1 }
  where -(1 << 64) <= numerator <= 1 << 64

pub fn Offset.whole(units: Int) -> Offset {
  claim result.ticks() == in_ticks(units)

  Offset { numerator: units }
}

pub fn Offset.is_before(self, other: Offset) -> Bool {
  claim result == (@ticks() < other.ticks())

  proof length.cross_multiply(@ratio(), @ticks(), other.ratio(), other.ticks())
  @numerator * other.denominator < other.numerator * @denominator
}

pub fn Offset.clamp(self, low: Offset, high: Offset) -> Offset {
  if @is_before(low) { low } else if high.is_before(self) { high } else { self }
}

pub inline fn Offset.to_length(self) -> Length {
  claim result.ticks() == @ticks()

  length.of_ratio(@numerator, @denominator)
}

pub spec fn Offset.ticks(self) -> Int {
  opaque

  claim result * @denominator == in_ticks(@numerator) by { length.fraction_has_ticks(@ratio()) }

  in_ticks(@numerator) / @denominator
}

spec fn Offset.ratio(self) -> Ratio { Ratio { top: @numerator, bottom: @denominator } }
