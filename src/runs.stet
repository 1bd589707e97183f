// Splits an edge by who reaches it first, whatever the budget.
//
// Positions here are in tenths of a unit, as in a Length. "Tenth t" is the stretch from t to t + 1.

part proofs/runs

import ./input { max_distance }
import ./origins { Origin, are_bounded, is_in_order }
import ./rules { cost_to_cover, holds_off, is_no_worse, may_cover }
import ./search { Arrival, better, max_cost }

// A source spreading along an edge in one direction. `base` is the arrival that it would have at
// offset 0, which makes fronts that move the same way comparable wherever they began.
pub type Front = forward(base: Arrival) | backward(base: Arrival)

pub fn Front.source(self) -> Int {
  match self {
    :forward(base) | :backward(base) => base.source
  }
}

// The cost, in tenths, of traveling to the far end of a tenth.
pub fn Front.cost_of_tenth(self, tenth: Int) -> Int {
  proved require @is_bounded(), 0 <= tenth < 10 * max_distance

  match self {
    :forward(base) => 10 * base.cost + tenth + 1
    :backward(base) => 10 * base.cost - tenth
  }
}

// A stretch that one front wins, or that nothing reaches.
pub data Run { start: Int, end: Int, front: Front? }

// Returns runs that cover the edge from end to end. The origins have to be in order along it.
pub fn split(origins: [Origin], length: Int, is_one_way: Bool) -> List<Run> {
  proved require is_in_order(origins), are_bounded(origins, length)
  claim every run in result { run.is_bounded() }
  claim chain(result, 10 * length) and all_win(origins, is_one_way, result)

  ahead = best_backward(origins, is_one_way)
  var runs = List<Run>(), behind: Arrival? = none, start = 0
  for index, origin in origins {
    // Every origin that's been passed sends a front forward, and only the best of them matters.
    invariant is_best_behind(origins, index, behind)

    // The runs so far cover the edge up to `start`, each with its winner.
    invariant chain(runs, start) and all_win(origins, is_one_way, runs)
    invariant every run in runs { run.is_bounded() }

    proof cheaper_side_wins(
      origins,
      is_one_way,
      index,
      start,
      10 * origin.offset,
      behind,
      ahead[index],
    )
    split_gap(edit runs, start, 10 * origin.offset, behind, ahead[index])
    behind = better(behind, origin.arrival.plus(-origin.offset))
    start = 10 * origin.offset
  }

  proof cheaper_side_wins(origins, is_one_way, origins.size, start, 10 * length, behind, none)
  split_gap(edit runs, start, 10 * length, behind, none)
  runs
}

// For each origin, the base of the best front that comes backward from it or from a later one.
fn best_backward(origins: [Origin], is_one_way: Bool) -> List<Arrival?> {
  proved require are_bounded(origins, max_distance)
  claim result.size == origins.size
  claim every index, base in result { is_best_ahead(origins, is_one_way, index, base) }

  var bases = List<Arrival?>.filled(origins.size, none)
  if is_one_way { return bases }

  var best: Arrival? = none
  for index, origin in reverse origins {
    invariant bases.size == origins.size and is_best_ahead(origins, is_one_way, index, best)

    best = better(best, origin.arrival.plus(origin.offset))
    bases[index] = best
  }

  bases
}

// Shares the gap between two neighboring origins between the best front from each side.
fn split_gap(edit runs: List<Run>, start: Int, end: Int, behind: Arrival?, ahead: Arrival?) {
  proved require chain(runs, start), start <= end, is_base(behind), is_base(ahead)
  claim chain(runs, end)
  claim every index, run in runs {
    if index < (old runs).size {
      run == (old runs)[index]
    } else {
      shares_gap(run, start, end, behind, ahead)
    }
  }

  middle = match (behind, ahead) {
    (_, none) => end
    (none, _) => start
    // The costs are equal where forward + x = backward - x. If that's outside the gap, one front
    // wins all of it.
    (some(forward), some(backward)) => (5 * (backward.cost - forward.cost)).clamp(start, end)
  }

  if start < middle {
    runs.push(Run { start, end: middle, front: behind.map(base => Front.forward(base)) })
  }

  if middle < end {
    runs.push(Run { start: middle, end, front: ahead.map(base => Front.backward(base)) })
  }
}
