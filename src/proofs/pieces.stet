// Why each piece has the right answer on every tenth of it.

part of pieces

// The answer is what the budget and the bands make of this front's cost.
spec fn follows_from(
  best: Front?,
  budget: Int,
  limits: [Int],
  tenth: Int,
  answer: Service?,
) -> Bool {
  front = best else return answer is none
  if answer is some(service) {
    front_cost(front, tenth) <= 10 * budget
      and service.source == front.source()
      and is_band(limits, front_cost(front, tenth), service.band)
  } else {
    front_cost(front, tenth) > 10 * budget
  }
}

spec fn follows_a_run(
  edge_runs: [Run],
  budget: Int,
  limits: [Int],
  tenth: Int,
  answer: Service?,
) -> Bool {
  any run in edge_runs {
    run.start <= tenth < run.end and follows_from(run.front, budget, limits, tenth, answer)
  }
}

pub spec fn follow_runs(edge_runs: [Run], budget: Int, limits: [Int], pieces: [Piece]) -> Bool {
  every piece in pieces {
    every tenth in piece.start.ticks()..piece.end.ticks() {
      follows_a_run(edge_runs, budget, limits, tenth, piece.service)
    }
  }
}

pub spec fn end_of(edge_runs: [Run]) -> Int { edge_runs.last()?.end else 0 }

// Joins up the three steps: trips to origins, origins to runs, and runs to pieces.
pub proof fn pieces_are_right(
  network: Network,
  sources: [Source],
  budget: Int,
  limits: [Int],
  number: Int,
  origins: [Origin],
  edge_runs: [Run],
  pieces: [Piece],
) {
  require 0 <= number < network.edges.size, stand_for_entries(network, sources, number, origins)
  require all_win(origins, network.edges[number].is_one_way, edge_runs)
  require follow_runs(edge_runs, budget, limits, pieces)
  claim are_right(network, sources, budget, limits, number, pieces)

  prove every piece in pieces {
    every tenth in piece.start.ticks()..piece.end.ticks() {
      is_right(network, sources, budget, limits, number, tenth, piece.service)
    }
  }
}
