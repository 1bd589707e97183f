// Why each piece has the right answer on every tick of it.

part of pieces

// The answer is what the budget and the bands make of this front's cost.
spec fn follows_from(
  best: Front?,
  budget: Int,
  limits: [Int],
  tick: Int,
  answer: Service?,
) -> Bool {
  front = best else return answer is none
  if answer is some(service) {
    front_cost(front, tick) <= in_ticks(budget)
      and service.source == front.base.source
      and is_band(limits, front_cost(front, tick), service.band)
  } else {
    front_cost(front, tick) > in_ticks(budget)
  }
}

spec fn follows_a_run(
  edge_runs: [Run],
  budget: Int,
  limits: [Int],
  tick: Int,
  answer: Service?,
) -> Bool {
  any run in edge_runs {
    run.start.ticks() <= tick < run.end.ticks()
      and follows_from(run.front, budget, limits, tick, answer)
  }
}

pub spec fn follow_runs(edge_runs: [Run], budget: Int, limits: [Int], pieces: [Piece]) -> Bool {
  every piece in pieces {
    every tick in piece.start.ticks()..piece.end.ticks() {
      follows_a_run(edge_runs, budget, limits, tick, piece.service)
    }
  }
}

pub spec fn end_of(edge_runs: [Run]) -> Int { edge_runs.last()?.end.ticks() else 0 }

// The piece has been added at the end, or joined to a last one that has the same answer.
spec fn is_extended(before: [Piece], piece: Piece, after: [Piece]) -> Bool {
  after == before + [piece]
    or (before.last() is some(last)
      and last.service == piece.service
      and last.end == piece.start
      and after == before[..before.size - 1] + [Piece { ..last, end: piece.end }])
}

// Going by way of a third point is never cheaper, and never opens a way that's closed.
proof fn no_shortcut(paces: Paces, from: Int, via: Int, tick: Int) {
  require paces.fit(0), rules.may_go(paces, from, via), may_cover(paces, via, tick)
  claim may_cover(paces, from, tick)
  claim cost_to_cover(paces, 0, from, tick)
    <= cost_to_cover(paces, rules.cost_to_go(paces, from, via), via, tick)

  length.ticks_keep_order(from, via)
  prove in_ticks(rules.cost_to_go(paces, from, via))
    == rules.cost_to_go(paces, in_ticks(from), in_ticks(via))
}

proof fn match_holds_beyond(paces: Paces, origin: Origin, entry: Entry, tick: Int) {
  require paces.fit(0), may_cover(paces, entry.offset, tick)
  require does_as_well(origin, paces, entry.offset, entry.cost, entry.source)
  claim may_cover(paces, origin.offset, tick)
  claim is_no_worse(
    cost_to_cover(paces, origin.arrival.cost, origin.offset, tick),
    origin.arrival.source,
    cost_to_cover(paces, entry.cost, entry.offset, tick),
    entry.source,
  )

  no_shortcut(paces, origin.offset, entry.offset, tick)
}

spec fn front_holds_off(best: Front?, paces: Paces, tick: Int, entry: Entry) -> Bool {
  best is some(front)
    and is_no_worse(
      front_cost(front, tick),
      front.base.source,
      cost_to_cover(paces, entry.cost, entry.offset, tick),
      entry.source,
    )
}

proof fn winner_holds_off(origins: [Origin], paces: Paces, tick: Int, best: Front?, entry: Entry) {
  require paces.fit(0), wins_tick(origins, paces, tick, best), may_cover(paces, entry.offset, tick)
  require is_matched(origins, paces, entry.offset, entry.cost, entry.source)
  claim front_holds_off(best, paces, tick, entry)

  if origins.first_where(
    origin => does_as_well(origin, paces, entry.offset, entry.cost, entry.source)
  ) is some(origin) {
    match_holds_beyond(paces, origin, entry, tick)
  }
}

proof fn tick_is_right(
  network: Network,
  sources: [Source],
  direction: Direction,
  budget: Int,
  limits: [Int],
  number: Int,
  origins: [Origin],
  tick: Int,
  best: Front?,
  answer: Service?,
) {
  require 0 <= number < network.edges.size, rules.has_paces(network.edges[number])
  require stand_for_entries(network, sources, direction, number, origins)
  require wins_tick(origins, paces_on(network.edges[number], direction), tick, best)
  require follows_from(best, budget, limits, tick, answer)
  claim is_right(network, sources, direction, budget, limits, number, tick, answer)

  paces = paces_on(network.edges[number], direction)
  prove every entry: Entry {
    if covers(network, sources, direction, number, tick, entry) {
      front_holds_off(best, paces, tick, entry)
    }
  } by {
    winner_holds_off(origins, paces, tick, best, entry)
  }
}

// Joins up the three steps: trips to origins, origins to runs, and runs to pieces.
pub proof fn pieces_are_right(
  network: Network,
  sources: [Source],
  direction: Direction,
  budget: Int,
  limits: [Int],
  number: Int,
  origins: [Origin],
  edge_runs: [Run],
  pieces: [Piece],
) {
  require 0 <= number < network.edges.size,
    stand_for_entries(network, sources, direction, number, origins)
  require all_win(origins, paces_on(network.edges[number], direction), edge_runs)
  require follow_runs(edge_runs, budget, limits, pieces), rules.has_paces(network.edges[number])
  claim are_right(network, sources, direction, budget, limits, number, pieces)

  prove every piece in pieces {
    every tick in piece.start.ticks()..piece.end.ticks() {
      is_right(network, sources, direction, budget, limits, number, tick, piece.service)
    }
  } by {
    if edge_runs.first_where(
      run => run.start.ticks() <= tick < run.end.ticks()
        and follows_from(run.front, budget, limits, tick, piece.service)
    ) is some(run) {
      tick_is_right(
        network, sources, direction, budget, limits, number, origins, tick, run.front,
        piece.service,
      )
    }
  }
}
