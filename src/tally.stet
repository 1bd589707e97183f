// A running total of lengths. Those with different denominators are kept apart until the end, so
// that adding one takes no division, and doesn't get slower as the total's fraction gets longer.

import ./length { Length, whole }
import ./unreduced { Unreduced }

pub type Tally {
  // Most lengths go here, and without paces they all do.
  wholes_and_halves: Length,
  // There can be millions of tallies, and most never need this.
  subtotals: Box<Subtotals>?,
}

// The sums of all the other lengths. `too_long` has those that didn't fit in an Unreduced.
type Subtotals { by_denominator: Map<Int, Unreduced>, too_long: Length }
  claim every denominator, subtotal in @by_denominator { subtotal.denominator == denominator }

pub inline fn Tally.new() -> Tally {
  claim result.ticks() == 0

  Tally { wholes_and_halves: whole(0), subtotals: none }
}

pub fn Tally.add(edit self, length: Length) {
  claim @ticks() == (old self).ticks() + length.ticks()

  if length.to_unreduced() is some(short) and short.denominator <= 2 {
    @wholes_and_halves = @wholes_and_halves.add(length)
  } else if edit @subtotals is some(subtotals) {
    subtotals.add(length)
  } else {
    var subtotals = Subtotals { by_denominator: Map(), too_long: whole(0) }
    subtotals.add(length)
    @subtotals = Box.of(subtotals)
  }
}

// Adds the length between two offsets. They go in separately, since offsets have few denominators
// and their differences have many.
pub fn Tally.add_between(edit self, start: Length, end: Length) {
  proved require start.ticks() <= end.ticks()
  claim @ticks() == (old self).ticks() + end.ticks() - start.ticks()

  if start.to_int() is some(a) and end.to_int() is some(b) and b.checked_sub(a) is some(units) {
    @wholes_and_halves = @wholes_and_halves.add(whole(units))
    return
  }

  @add(end)
  @add(start.neg())
}

pub inline fn Tally.total(self) -> Length {
  claim result.ticks() == @ticks()

  subtotals = @subtotals else return @wholes_and_halves
  subtotals.added_to(@wholes_and_halves)
}

fn Subtotals.add(edit self, length: Length) {
  claim @ticks() == (old self).ticks() + length.ticks()

  if length.to_unreduced() is some(more) {
    edit subtotal = @by_denominator.get_or_insert(more.denominator, Unreduced(0, more.denominator))
    if subtotal.checked_add(more) is some(sum) {
      subtotal = sum
      return
    }
  }

  @too_long = @too_long.add(length)
}

// Adding anything to a long fraction is slow, so the subtotals go in batches that fill a machine
// word.
fn Subtotals.added_to(self, start: Length) -> Length {
  claim result.ticks() == start.ticks() + @ticks()

  subtotals = @by_denominator.values()
  var total = start, batch = Unreduced(0, 1)
  for index, subtotal in subtotals {
    invariant total.ticks() + batch.ticks()
      == start.ticks() + subtotals[..index].sum(done => done.ticks())

    if batch.checked_add(subtotal) is some(sum) {
      batch = sum
    } else {
      total = total.add(batch.to_length())
      batch = subtotal
    }
  }

  total = total.add(batch.to_length())

  // `too_long` is nearly always zero, and even adding zero to a long total works through all its
  // digits.
  if @too_long.to_int() == 0 { total } else { total.add(@too_long) }
}

pub spec fn Tally.ticks(self) -> Int {
  @wholes_and_halves.ticks() + if @subtotals is some(subtotals) { subtotals.ticks() } else { 0 }
}

spec fn Subtotals.ticks(self) -> Int {
  @by_denominator.values().sum(subtotal => subtotal.ticks()) + @too_long.ticks()
}
