// Cuts an edge's runs where they cross a band's limit or the budget.

part proofs/pieces

import ./input { Network, Source }
import ./length { Length }
import ./origins { Origin, stand_for_entries }
import ./rules { are_right, is_band, is_right, is_rising, tile }
import ./runs { Front, Run, all_win, chain, front_cost }

// Band 0 has the costs up to the first limit, band 1 those up to the second, and so on.
pub data Service { source: Int, band: Int }

// A stretch of an edge with one answer, which is none if it's unserved. Its ends are offsets from
// the edge's `from` node.
pub data Piece { start: Length, end: Length, service: Service? }

pub fn Piece.length(self) -> Length {
  claim result.ticks() == @end.ticks() - @start.ticks()

  @end.sub(@start)
}

// Returns the longest pieces that each have one answer. `limits` has to be in rising order.
pub fn cut(edge_runs: [Run], budget: Int, limits: [Int]) -> List<Piece> {
  proved require is_rising(limits), chain(edge_runs, end_of(edge_runs))
  proved require every run in edge_runs { run.is_bounded() }
  claim tile(result, end_of(edge_runs)) and follow_runs(edge_runs, budget, limits, result)

  var pieces = List<Piece>()
  for index, run in edge_runs {
    invariant tile(pieces, end_of(edge_runs[..index]))
      and follow_runs(edge_runs, budget, limits, pieces)

    var start = run.start
    while start < run.end {
      invariant tile(pieces, start) and follow_runs(edge_runs, budget, limits, pieces)
      decreases run.end - start

      (service, end) = service_from(run, start, budget, limits)
      extend(edit pieces, Piece { start: Length(start, 10), end: Length(end, 10), service })
      start = end
    }
  }

  pieces
}

// Returns the answer for tenth `start` of a run, and where in the run that answer stops holding.
fn service_from(run: Run, start: Int, budget: Int, limits: [Int]) -> (Service?, Int) {
  proved require is_rising(limits), run.is_bounded(), run.start <= start < run.end
  claim start < result.1 <= run.end
  claim every tenth in start..result.1 { follows_from(run.front, budget, limits, tenth, result.0) }

  front = run.front else return (none, run.end)
  cost = front.cost_of_tenth(start)
  band = limits.partition_point(limit => in_tenths(limit) < cost)
  is_served = cost <= in_tenths(budget)

  // The cost moves by one with each tenth, so the answer lasts until it has crossed the next limit.
  room = match front {
    :forward(_) if not is_served => none
    :forward(_) if band < limits.size => in_tenths(min(limits[band], budget)) - cost + 1
    :forward(_) => in_tenths(budget) - cost + 1
    :backward(_) if not is_served => cost - in_tenths(budget)
    :backward(_) if band > 0 => cost - in_tenths(limits[band - 1])
    :backward(_) => none
  }

  end = if room is some(tenths) and tenths < run.end - start {
    start + Int(tenths)
  } else {
    run.end
  }

  (if is_served { Service { source: front.source(), band } } else { none }, end)
}

// A budget or a limit can be any Int, so its tenths need more than 64 bits.
fn in_tenths(cost: Int) -> i128 { 10 * i128(cost) }

fn extend(edit pieces: List<Piece>, piece: Piece) {
  proved require tile(pieces, piece.start.ticks()), piece.start.ticks() < piece.end.ticks()
  claim tile(pieces, piece.end.ticks())

  if edit pieces.last() is some(last) and last.service == piece.service {
    last.end = piece.end
  } else {
    pieces.push(piece)
  }
}
