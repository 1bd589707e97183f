// Splits an edge by who reaches it first, whatever the budget.

part proofs/runs

import ./input { Paces, max_pace }
import ./length { in_ticks }
import ./offset { Offset }
import ./origins { Origin, are_bounded, is_in_order, lie_within }
import ./rules { cost_to_cover, holds_off, is_no_worse, may_cover }
import ./search { Arrival, better }

// A source spreading along an edge in one direction. `base` is the arrival that it would have at
// offset 0, which makes fronts that move the same way comparable wherever they began.
pub data Front { base: Arrival, pace: Int, is_forward: Bool } where 1 <= pace <= max_pace

// Returns the point where the front has this cost.
pub fn Front.crossing(self, cost: Int) -> Offset {
  claim cost_at(self, result.ticks()) == in_ticks(cost)

  rise = i128(cost) - @base.cost
  Offset { numerator: if @is_forward { rise } else { -rise }, denominator: @pace }
}

// Whether the stretch that begins at `start` costs more than a limit.
pub fn Front.is_over(self, limit: Int, start: Offset) -> Bool {
  claim result == (in_ticks(limit) < front_cost(self, start.ticks()))

  start.is_before(@crossing(limit)) != @is_forward
}

// A stretch that one front wins, or that nothing reaches.
pub data Run { start: Offset, end: Offset, front: Front? }

// Returns runs that cover the edge from end to end. The origins have to be in order along it.
pub fn split(origins: [Origin], length: Int, paces: Paces) -> List<Run> {
  proved require is_in_order(origins), lie_within(origins, length)
  proved require are_bounded(origins, paces), paces.fit(length)
  claim chain(result, in_ticks(length)) and all_win(origins, paces, result)

  ahead = best_backward(origins, paces)
  var runs = List<Run>(), behind: Front? = none, start = Offset.whole(0)
  for index, origin in origins {
    // Every origin that's been passed sends a front forward, and only the best of them matters.
    invariant is_best_behind(origins, paces, index, behind)

    // The runs so far cover the edge up to `start`, each with its winner.
    invariant chain(runs, start.ticks()) and all_win(origins, paces, runs)

    end = Offset.whole(origin.offset)
    proof cheaper_side_wins(origins, paces, index, start.ticks(), end.ticks(), behind, ahead[index])
    split_gap(edit runs, start, end, behind, ahead[index])
    behind = best_forward(origins, paces, index, behind)
    start = end
  }

  end = Offset.whole(length)
  proof cheaper_side_wins(origins, paces, origins.size, start.ticks(), end.ticks(), behind, none)
  split_gap(edit runs, start, end, behind, none)
  runs
}

// Returns the best front that goes forward from this origin or from an earlier one.
fn best_forward(origins: [Origin], paces: Paces, index: Int, behind: Front?) -> Front? {
  proved require 0 <= index < origins.size, are_bounded(origins, paces)
  proved require is_best_behind(origins, paces, index, behind)
  claim is_best_behind(origins, paces, index + 1, result)

  pace = try paces.forward
  origin = origins[index]
  base = better(behind?.base, origin.arrival.plus(-(pace * origin.offset)))
  Front { base, pace, is_forward: true }
}

// For each origin, the best front that comes backward from it or from a later one.
fn best_backward(origins: [Origin], paces: Paces) -> List<Front?> {
  proved require are_bounded(origins, paces)
  claim result.size == origins.size
  claim every index, front in result { is_best_ahead(origins, paces, index, front) }

  var fronts = List<Front?>.filled(origins.size, none)
  pace = paces.backward else return fronts

  var best: Front? = none
  for index, origin in reverse origins {
    invariant fronts.size == origins.size and is_best_ahead(origins, paces, index, best)

    base = better(best?.base, origin.arrival.plus(pace * origin.offset))
    best = Front { base, pace, is_forward: false }
    fronts[index] = best
  }

  fronts
}

// Shares the gap between two neighboring origins between the best front from each side.
fn split_gap(edit runs: List<Run>, start: Offset, end: Offset, behind: Front?, ahead: Front?) {
  proved require chain(runs, start.ticks()), start.ticks() <= end.ticks(), are_facing(behind, ahead)
  claim chain(runs, end.ticks())
  claim every index, run in runs {
    if index < (old runs).size {
      run == (old runs)[index]
    } else {
      shares_gap(run, start.ticks(), end.ticks(), behind, ahead)
    }
  }

  middle = match (behind, ahead) {
    (_, none) => end
    (none, _) => start
    // If they'd meet outside the gap, one front wins all of it.
    (some(forward), some(backward)) => meeting(forward, backward).clamp(start, end)
  }

  if start.is_before(middle) { runs.push(Run { start, end: middle, front: behind }) }
  if middle.is_before(end) { runs.push(Run { start: middle, end, front: ahead }) }
}

// Returns the point where two fronts cost the same.
fn meeting(forward: Front, backward: Front) -> Offset {
  proved require are_facing(forward, backward)
  claim cost_at(forward, result.ticks()) == cost_at(backward, result.ticks())

  Offset {
    numerator: i128(backward.base.cost) - forward.base.cost,
    denominator: forward.pace + backward.pace,
  }
}
