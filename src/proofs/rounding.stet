// Why the largest remainders give figures that are close, and add up.

part of rounding

pub spec fn Split.ticks(self) -> Int { in_ticks(@units) + @rest.ticks() }

spec fn Split.is_valid(self) -> Bool {
  -max_distance <= @units <= max_distance and 0 <= @rest.ticks() < in_ticks(1)
}

pub spec fn are_valid(splits: [Split]) -> Bool {
  every part in splits { part.is_valid() }
}

pub spec fn ticks_of(splits: [Split]) -> [Int] { splits.map(part => part.ticks()) }

// It has the index of each of the first `count` lengths that isn't whole, and no others.
spec fn lists_fractions(order: [Int], splits: [Split], count: Int) -> Bool {
  count <= splits.size
    and (every index in order { 0 <= index < count and splits[index].rest.ticks() > 0 })
    and every index in 0..count {
      if splits[index].rest.ticks() > 0 { order.has(index) }
    }
}

// Each length that isn't whole comes once. Which comes first is only tested: the sort's claim about
// that needs a comparison that's known to return, and one of long fractions allocates.
spec fn is_order(order: [Int], splits: [Split]) -> Bool {
  lists_fractions(order, splits, splits.size) and every later in 0..order.size {
    every earlier in 0..later { order[earlier] != order[later] }
  }
}

spec fn are_raised(figures: [Int], splits: [Split], raised: [Int]) -> Bool {
  figures.size == splits.size and every index, part in splits {
    figures[index] == part.units + if raised.has(index) { 1 } else { 0 }
  }
}

proof fn raised_are_close(figures: [Int], splits: [Split], order: [Int], count: Int) {
  require are_valid(splits), is_order(order, splits)
  require 0 <= count <= order.size, are_raised(figures, splits, order[..count])
  claim are_close(figures, ticks_of(splits))
}

proof fn sum_by_parts(splits: [Split]) {
  spec rests = splits.sum(part => part.rest.ticks())

  require are_valid(splits)

  claim ticks_of(splits).sum() == in_ticks(splits.sum(part => part.units)) + rests
  claim 0 <= rests <= in_ticks(splits.count(part => part.rest.ticks() > 0))

  decreases splits.size

  if splits.size > 0 { sum_by_parts(splits[..splits.size - 1]) }
}

// Each of the `count` rests loses less than a step, which is less than half a unit in all.
proof fn steps_are_close(units: Int, rests: Int, steps: Int, count: Int) {
  spec sum = units + (steps + steps_per_unit / 2) / steps_per_unit

  require steps >= 0, 0 <= count <= 1 << 56
  require in_ticks(steps) <= rests * steps_per_unit <= in_ticks(steps + count)

  claim in_ticks(sum - 1) < in_ticks(units) + rests < in_ticks(sum + 1)

  length.ticks_keep_order(steps + count, (sum - units + 1) * steps_per_unit)
}
