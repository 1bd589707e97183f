// Rounds lengths to whole units so that they keep their sum, by the largest remainder method.

import ./input { Problem, max_distance }
import ./length { Length }

// A length's whole units, and what's left, which is less than one.
pub data Split { units: Int, rest: Length }

pub fn split_all(lengths: [Length]) -> List<Split> fails Problem {
  lengths.map(length => split(length))
}

inline fn split(length: Length) -> Split fails Problem {
  // There can be millions of bands, and most are empty.
  if length.to_int() is some(units) and -max_distance <= units <= max_distance {
    return Split { units, rest: Length(0) }
  }

  units = length.floor_times(1) else fail :network_too_long
  if not -max_distance <= units < max_distance { fail :network_too_long }
  Split { units, rest: length.sub(Length(units)) }
}

// Rounds each length down, and then rounds up those with the largest rests until they reach the
// total. A tie goes to the earlier one, and a whole length never changes.
pub fn to_total(splits: [Split], total: i128) -> List<Int> {
  var figures = splits.map(part => part.units)
  var missing = total - figures.sum(figure => i128(figure))
  for index in largest_rests_first(splits) {
    if missing <= 0 { break }
    figures[index] += 1
    missing -= 1
  }

  figures
}

// Returns the indexes of the lengths that aren't whole.
fn largest_rests_first(splits: [Split]) -> List<Int> {
  var order = List<Int>()
  for index, part in splits {
    if part.rest != Length(0) { order.push(index) }
  }

  order.sort_with((a, b) => splits[a].rest.compare(splits[b].rest) > 0)
  order
}

const steps_per_unit = 1 << 60

// Returns the sum of lengths that add up to a whole number. Adding their fractions exactly would be
// slow, so it counts them in steps, which are so short that no list can lose half a unit.
pub fn whole_sum(splits: [Split]) -> i128 {
  steps = splits.sum(part => i128(part.rest.floor_times(steps_per_unit) else never))
  splits.sum(part => i128(part.units)) + (steps + steps_per_unit / 2) / steps_per_unit
}
