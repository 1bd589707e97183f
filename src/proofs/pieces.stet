// Why each piece has the right answer on every tick of it.

part of pieces

// The answer is what the budget and the bands make of this front's cost.
spec fn follows_from(
  best: Front?,
  budget: Int,
  limits: [Int],
  tick: Int,
  answer: Service?,
) -> Bool {
  front = best else return answer is none
  if answer is some(service) {
    front_cost(front, tick) <= in_ticks(budget)
      and service.source == front.base.source
      and is_band(limits, front_cost(front, tick), service.band)
  } else {
    front_cost(front, tick) > in_ticks(budget)
  }
}

spec fn follows_a_run(
  edge_runs: [Run],
  budget: Int,
  limits: [Int],
  tick: Int,
  answer: Service?,
) -> Bool {
  any run in edge_runs {
    run.start.ticks() <= tick < run.end.ticks()
      and follows_from(run.front, budget, limits, tick, answer)
  }
}

pub spec fn follow_runs(edge_runs: [Run], budget: Int, limits: [Int], pieces: [Piece]) -> Bool {
  every piece in pieces {
    every tick in piece.start.ticks()..piece.end.ticks() {
      follows_a_run(edge_runs, budget, limits, tick, piece.service)
    }
  }
}

pub spec fn end_of(edge_runs: [Run]) -> Int { edge_runs.last()?.end.ticks() else 0 }

// Joins up the three steps: trips to origins, origins to runs, and runs to pieces.
pub proof fn pieces_are_right(
  network: Network,
  sources: [Source],
  direction: Direction,
  budget: Int,
  limits: [Int],
  number: Int,
  origins: [Origin],
  edge_runs: [Run],
  pieces: [Piece],
) {
  require 0 <= number < network.edges.size,
    stand_for_entries(network, sources, direction, number, origins)
  require all_win(origins, paces_on(network.edges[number], direction), edge_runs)
  require follow_runs(edge_runs, budget, limits, pieces)
  claim are_right(network, sources, direction, budget, limits, number, pieces)

  prove every piece in pieces {
    every tick in piece.start.ticks()..piece.end.ticks() {
      is_right(network, sources, direction, budget, limits, number, tick, piece.service)
    }
  }
}
