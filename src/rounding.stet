// Rounds lengths to whole units so that they keep their sum, by the largest remainder method.

part proofs/rounding

import ./input { Problem, max_distance }
import ./length { Length, in_ticks }
import ./rounding_rules { are_close, is_in_range, make_total }
import ./rules { is_rising }

// A length's whole units, and what's left, which is less than one.
pub data Split { units: Int, rest: Length }

pub fn split_all(lengths: [Length]) -> List<Split> fails Problem {
  claim succeeds == every length in lengths { is_in_range(length) }
  claim if fails problem { problem is :network_too_long }
  claim if succeeds {
    are_valid(result) and ticks_of(result) == lengths.map(length => length.ticks())
  }

  lengths.map(length => split(length))
}

inline fn split(length: Length) -> Split fails Problem {
  claim succeeds == is_in_range(length)
  claim if fails problem { problem is :network_too_long }
  claim if succeeds { result.is_valid() and result.ticks() == length.ticks() }

  // There can be millions of bands, and most are empty.
  if length.to_int() is some(units) and -max_distance <= units <= max_distance {
    return Split { units, rest: Length(0) }
  }

  units = length.floor_times(1) else fail :network_too_long
  if not -max_distance <= units < max_distance { fail :network_too_long }
  Split { units, rest: length.sub(Length(units)) }
}

// Rounds each length down, and then rounds up those with the largest rests until they reach the
// total. A tie goes to the earlier one, and a whole length never changes.
pub fn to_total(splits: [Split], total: i128) -> List<Int> {
  proved require are_valid(splits)
  claim are_close(result, ticks_of(splits))
  claim make_total(result, ticks_of(splits), total)

  var figures = splits.map(part => part.units)
  order = largest_rests_first(splits)
  least = units_in(splits)
  var raised = 0
  while raised < order.size and least + raised < total {
    invariant 0 <= raised <= order.size and (raised == 0 or least + raised <= total)
    invariant are_raised(figures, splits, order[..raised]) and figures.sum() == least + raised

    figures[order[raised]] += 1
    raised += 1
  }

  proof raised_are_close(figures, splits, order, raised)
  proof sum_by_parts(splits)
  figures
}

// Returns the indexes of the lengths that aren't whole.
fn largest_rests_first(splits: [Split]) -> List<Int> {
  proved require are_valid(splits)
  claim is_order(result, splits) and result.size == splits.count(part => part.rest.ticks() > 0)

  var order = List<Int>()
  for index, part in splits {
    invariant lists_fractions(order, splits, index) and is_rising(order)

    prove (part.rest.to_int() is none) == (part.rest.ticks() != in_ticks(0))
    if part.rest.to_int() is none { order.push(index) }
  }

  order.sort_with((a, b) => splits[a].rest.compare(splits[b].rest) > 0)
  order
}

const steps_per_unit = 1 << 60

// Returns the sum of lengths that add up to a whole number. Adding their fractions exactly would be
// slow, so it counts them in steps, which are so short that no list can lose half a unit.
pub fn whole_sum(splits: [Split]) -> i128 {
  proved require are_valid(splits)
  claim in_ticks(result - 1) < ticks_of(splits).sum() < in_ticks(result + 1)

  var steps: i128 = 0
  for index, part in splits {
    invariant in_ticks(steps)
      <= splits[..index].sum(done => done.rest.ticks()) * steps_per_unit
      <= in_ticks(steps + index)

    steps += part.rest.floor_times(steps_per_unit) else never
  }

  proof sum_by_parts(splits)
  proof steps_are_close(units_in(splits), splits.sum(part => part.rest.ticks()), steps, splits.size)
  units_in(splits) + (steps + steps_per_unit / 2) / steps_per_unit
}

fn units_in(splits: [Split]) -> i128 {
  claim result == splits.sum(part => part.units) and -(1 << 120) <= result <= 1 << 120

  var units: i128 = 0
  for index, part in splits {
    invariant -index * (1 << 63) <= units <= index * (1 << 63)

    units += part.units
  }

  units
}
