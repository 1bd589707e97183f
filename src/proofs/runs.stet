// Why each run's front is the winner on every tick of the run.

part of runs

// The runs go from 0 to `ticks`, one after another.
pub spec fn chain(runs: [Run], ticks: Int) -> Bool {
  (if runs.size == 0 {
    ticks == 0
  } else {
    runs[0].start.ticks() == 0 and runs[runs.size - 1].end.ticks() == ticks
  })
    and (every run in runs { run.start.ticks() < run.end.ticks() })
    and every index in 1..runs.size { runs[index - 1].end.ticks() == runs[index].start.ticks() }
}

// A front's cost at a point. Both are in ticks.
pub spec fn cost_at(front: Front, point: Int) -> Int {
  if front.is_forward {
    in_ticks(front.base.cost) + front.pace * point
  } else {
    in_ticks(front.base.cost) - front.pace * point
  }
}

// Its cost at the far end of a tick.
pub spec fn front_cost(front: Front, tick: Int) -> Int {
  cost_at(front, if front.is_forward { tick + 1 } else { tick })
}

spec fn are_facing(behind: Front?, ahead: Front?) -> Bool {
  behind?.is_forward != false and ahead?.is_forward != true
}

// The front has the cost and source of the origin that wins this tick.
pub spec fn wins_tick(origins: [Origin], paces: Paces, tick: Int, best: Front?) -> Bool {
  (if best is some(front) {
    any origin in origins {
      may_cover(paces, origin.offset, tick)
        and origin.arrival.source == front.base.source
        and cost_to_cover(paces, origin.arrival.cost, origin.offset, tick)
          == front_cost(front, tick)
    }
  } else {
    true
  })
    and every origin in origins {
      if may_cover(paces, origin.offset, tick) {
        best is some(front)
          and is_no_worse(
            front_cost(front, tick),
            front.base.source,
            cost_to_cover(paces, origin.arrival.cost, origin.offset, tick),
            origin.arrival.source,
          )
      }
    }
}

pub spec fn all_win(origins: [Origin], paces: Paces, runs: [Run]) -> Bool {
  every run in runs {
    every tick in run.start.ticks()..run.end.ticks() { wins_tick(origins, paces, tick, run.front) }
  }
}

// The best forward front from the origins before `index`.
spec fn is_best_behind(origins: [Origin], paces: Paces, index: Int, best: Front?) -> Bool {
  pace = paces.forward else return best is none
  (if best is some(front) {
    front.is_forward and front.pace == pace and any at, origin in origins {
      at < index
        and front.base.source == origin.arrival.source
        and front.base.cost == origin.arrival.cost - pace * origin.offset
    }
  } else {
    true
  })
    and every at, origin in origins {
      at >= index
        or holds_off(best?.base, origin.arrival.cost - pace * origin.offset, origin.arrival.source)
    }
}

// The best backward front from the origins from `index` on.
spec fn is_best_ahead(origins: [Origin], paces: Paces, index: Int, best: Front?) -> Bool {
  pace = paces.backward else return best is none
  (if best is some(front) {
    not front.is_forward and front.pace == pace and any at, origin in origins {
      at >= index
        and front.base.source == origin.arrival.source
        and front.base.cost == origin.arrival.cost + pace * origin.offset
    }
  } else {
    true
  })
    and every at, origin in origins {
      at < index
        or holds_off(best?.base, origin.arrival.cost + pace * origin.offset, origin.arrival.source)
    }
}

// The front is the cheaper of the two on this tick. They can't tie, since they meet between ticks.
spec fn is_cheaper_side(behind: Front?, ahead: Front?, tick: Int, best: Front?) -> Bool {
  forward = behind else return best == ahead
  backward = ahead else return best == behind
  (best == behind and front_cost(forward, tick) < front_cost(backward, tick))
    or (best == ahead and front_cost(backward, tick) < front_cost(forward, tick))
}

spec fn shares_gap(run: Run, start: Int, end: Int, behind: Front?, ahead: Front?) -> Bool {
  start <= run.start.ticks()
    and run.end.ticks() <= end
    and every tick in run.start.ticks()..run.end.ticks() {
      is_cheaper_side(behind, ahead, tick, run.front)
    }
}

// The gap lies after the origins before `index`, and before the rest.
spec fn is_gap(origins: [Origin], index: Int, start: Int, end: Int) -> Bool {
  every at, origin in origins {
    if at < index { in_ticks(origin.offset) <= start } else { end <= in_ticks(origin.offset) }
  }
}

// An origin's front is no better than the best one that moves the same way, and if they have the
// same base, they cost the same.
spec fn stands_for(best: Front?, paces: Paces, origin: Origin, tick: Int) -> Bool {
  front = best else return not may_cover(paces, origin.offset, tick)
  cost = cost_to_cover(paces, origin.arrival.cost, origin.offset, tick)
  may_cover(paces, origin.offset, tick)
    and is_no_worse(front_cost(front, tick), front.base.source, cost, origin.arrival.source)
    and (front.base.cost != base_of(origin, front) or front_cost(front, tick) == cost)
}

spec fn base_of(origin: Origin, like: Front) -> Int {
  if like.is_forward {
    origin.arrival.cost - like.pace * origin.offset
  } else {
    origin.arrival.cost + like.pace * origin.offset
  }
}

proof fn cheaper_side_wins_tick(
  origins: [Origin],
  paces: Paces,
  index: Int,
  tick: Int,
  behind: Front?,
  ahead: Front?,
  best: Front?,
) {
  require is_gap(origins, index, tick, tick + 1), is_cheaper_side(behind, ahead, tick, best)
  require is_best_behind(origins, paces, index, behind), is_best_ahead(origins, paces, index, ahead)
  claim wins_tick(origins, paces, tick, best)

  prove every at, origin in origins {
    if at < index { stands_for(behind, paces, origin, tick) }
  }

  prove every at, origin in origins {
    if at >= index { stands_for(ahead, paces, origin, tick) }
  }
}

proof fn cheaper_side_wins(
  origins: [Origin],
  paces: Paces,
  index: Int,
  start: Int,
  end: Int,
  behind: Front?,
  ahead: Front?,
) {
  require is_gap(origins, index, start, end)
  require is_best_behind(origins, paces, index, behind), is_best_ahead(origins, paces, index, ahead)
  claim every run: Run {
    if shares_gap(run, start, end, behind, ahead) {
      every tick in run.start.ticks()..run.end.ticks() {
        wins_tick(origins, paces, tick, run.front)
      }
    }
  } by {
    prove every tick in run.start.ticks()..run.end.ticks() {
      wins_tick(origins, paces, tick, run.front)
    } by {
      cheaper_side_wins_tick(origins, paces, index, tick, behind, ahead, run.front)
    }
  }
}
