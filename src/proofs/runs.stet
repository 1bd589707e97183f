// Why each run's front is the winner on every tenth of the run.

part of runs

// The runs go from 0 to `tenths`, one after another.
pub spec fn chain(runs: [Run], tenths: Int) -> Bool {
  (if runs.size == 0 {
    tenths == 0
  } else {
    runs[0].start == 0 and runs[runs.size - 1].end == tenths
  })
    and (every run in runs { run.start < run.end })
    and every index in 1..runs.size { runs[index - 1].end == runs[index].start }
}

// A base is within an edge's length of some origin's cost.
spec fn is_base(best: Arrival?) -> Bool {
  if best is some(base) { -2 * max_distance <= base.cost <= max_cost + max_distance } else { true }
}

pub spec fn Front.is_bounded(self) -> Bool {
  match self {
    :forward(base) | :backward(base) => is_base(base)
  }
}

pub spec fn Run.is_bounded(self) -> Bool {
  0 <= @start
    and @end <= 10 * max_distance
    and if @front is some(front) { front.is_bounded() } else { true }
}

pub spec fn front_cost(front: Front, tenth: Int) -> Int {
  match front {
    :forward(base) => 10 * base.cost + tenth + 1
    :backward(base) => 10 * base.cost - tenth
  }
}

// The front has the cost and source of the origin that wins this tenth.
pub spec fn wins_tenth(origins: [Origin], is_one_way: Bool, tenth: Int, best: Front?) -> Bool {
  (if best is some(front) {
    any origin in origins {
      may_cover(is_one_way, origin.offset, tenth)
        and origin.arrival.source == front.source()
        and cost_to_cover(origin.arrival.cost, origin.offset, tenth) == front_cost(front, tenth)
    }
  } else {
    true
  })
    and every origin in origins {
      if may_cover(is_one_way, origin.offset, tenth) {
        best is some(front)
          and is_no_worse(
            front_cost(front, tenth),
            front.source(),
            cost_to_cover(origin.arrival.cost, origin.offset, tenth),
            origin.arrival.source,
          )
      }
    }
}

pub spec fn all_win(origins: [Origin], is_one_way: Bool, runs: [Run]) -> Bool {
  every run in runs {
    every tenth in run.start..run.end { wins_tenth(origins, is_one_way, tenth, run.front) }
  }
}

// The base of the best forward front from the origins before `index`.
spec fn is_best_behind(origins: [Origin], index: Int, best: Arrival?) -> Bool {
  (if best is some(base) {
    any at, origin in origins {
      at < index
        and base.source == origin.arrival.source
        and base.cost == origin.arrival.cost - origin.offset
    }
  } else {
    true
  })
    and every at, origin in origins {
      at >= index or holds_off(best, origin.arrival.cost - origin.offset, origin.arrival.source)
    }
}

// The base of the best backward front from the origins from `index` on.
spec fn is_best_ahead(origins: [Origin], is_one_way: Bool, index: Int, best: Arrival?) -> Bool {
  if is_one_way { return best is none }
  (if best is some(base) {
    any at, origin in origins {
      at >= index
        and base.source == origin.arrival.source
        and base.cost == origin.arrival.cost + origin.offset
    }
  } else {
    true
  })
    and every at, origin in origins {
      at < index or holds_off(best, origin.arrival.cost + origin.offset, origin.arrival.source)
    }
}

// The front is the cheaper of the two on this tenth. They can't tie, since they meet at a half.
spec fn is_cheaper_side(behind: Arrival?, ahead: Arrival?, tenth: Int, best: Front?) -> Bool {
  match best {
    none => behind is none and ahead is none
    some(:forward(base)) => behind == base
      and (if ahead is some(other) {
        10 * base.cost + tenth + 1 < 10 * other.cost - tenth
      } else {
        true
      })
    some(:backward(base)) => ahead == base
      and (if behind is some(other) {
        10 * base.cost - tenth < 10 * other.cost + tenth + 1
      } else {
        true
      })
  }
}

spec fn shares_gap(run: Run, start: Int, end: Int, behind: Arrival?, ahead: Arrival?) -> Bool {
  start <= run.start
    and run.end <= end
    and every tenth in run.start..run.end { is_cheaper_side(behind, ahead, tenth, run.front) }
}

// The gap lies after the origins before `index`, and before the rest.
spec fn is_gap(origins: [Origin], index: Int, start: Int, end: Int) -> Bool {
  every at, origin in origins {
    if at < index { 10 * origin.offset <= start } else { end <= 10 * origin.offset }
  }
}

proof fn cheaper_side_wins(
  origins: [Origin],
  is_one_way: Bool,
  index: Int,
  start: Int,
  end: Int,
  behind: Arrival?,
  ahead: Arrival?,
) {
  require is_gap(origins, index, start, end)
  require is_best_behind(origins, index, behind), is_best_ahead(origins, is_one_way, index, ahead)
  claim every run: Run {
    if shares_gap(run, start, end, behind, ahead) {
      every tenth in run.start..run.end { wins_tenth(origins, is_one_way, tenth, run.front) }
    }
  }
}
