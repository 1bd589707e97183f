// Cuts an edge's runs where they cross a band's limit or the budget.

part proofs/pieces

import ./input { Direction, Network, Paces, Source }
import ./length { Length, in_ticks }
import ./offset { Offset }
import ./origins { Origin, does_as_well, is_matched, stand_for_entries }
import ./rules {
  Entry, are_right, cost_to_cover, covers, is_no_worse, may_cover, is_band, is_right, is_rising,
  paces_on, tile,
}
import ./runs { Front, Run, all_win, chain, front_cost, wins_tick }

// Band 0 has the costs up to the first limit, band 1 those up to the second, and so on.
pub data Service { source: Int, band: Int }

// A stretch of an edge with one answer, which is none if it's unserved. Its ends are offsets from
// the edge's `from` node.
pub data Piece { start: Length, end: Length, service: Service? }

// This is how it would print by its parts, but other packages can't do that to what holds a Length.
Piece is Shown {
  fn text(self) -> Text {
    answer = if @service is some(service) { "some({service})" } else { "none" }
    "Piece \{ start: {@start}, end: {@end}, service: {answer} }"
  }
}

pub fn Piece.length(self) -> Length {
  claim result.ticks() == @end.ticks() - @start.ticks()

  @end.sub(@start)
}

// Returns the longest pieces that each have one answer. `limits` has to be in rising order.
pub fn cut(edge_runs: [Run], budget: Int, limits: [Int]) -> List<Piece> {
  proved require is_rising(limits), chain(edge_runs, end_of(edge_runs))
  claim tile(result, end_of(edge_runs)) and follow_runs(edge_runs, budget, limits, result)

  // Most edges have one piece, and a list that grew by itself would keep room for several.
  var pieces = List<Piece>()
  pieces.reserve_exact(edge_runs.size)
  for index, run in edge_runs {
    invariant tile(pieces, end_of(edge_runs[..index]))
      and follow_runs(edge_runs, budget, limits, pieces)

    var start = run.start
    while start.is_before(run.end) {
      invariant tile(pieces, start.ticks()) and follow_runs(edge_runs, budget, limits, pieces)
      decreases run.end.ticks() - start.ticks()

      (service, end) = service_from(run, start, budget, limits)

      // Reducing a fraction is slow, and the piece before has already done it for `start`.
      piece = Piece { start: pieces.last()?.end else Length(0), end: end.to_length(), service }
      extend(edit pieces, piece)
      start = end
    }
  }

  pieces
}

// Returns the answer just after `start`, and where in the run that answer stops holding.
fn service_from(run: Run, start: Offset, budget: Int, limits: [Int]) -> (Service?, Offset) {
  proved require is_rising(limits), run.start.ticks() <= start.ticks() < run.end.ticks()
  claim start.ticks() < result.1.ticks() <= run.end.ticks()
  claim every tick in start.ticks()..result.1.ticks() {
    follows_from(run.front, budget, limits, tick, result.0)
  }

  front = run.front else return (none, run.end)
  band = limits.partition_point(limit => front.is_over(limit, start))
  is_served = not front.is_over(budget, start)

  // The answer lasts until the cost rises or falls to the next limit.
  next_limit: Int? = match (front.is_forward, is_served) {
    (true, false) => none
    (true, true) => if band < limits.size { min(limits[band], budget) } else { budget }
    (false, false) => budget
    (false, true) => if band > 0 { limits[band - 1] } else { none }
  }

  end = if next_limit is some(limit) and front.crossing(limit).is_before(run.end) {
    front.crossing(limit)
  } else {
    run.end
  }

  (if is_served { Service { source: front.base.source, band } } else { none }, end)
}

fn extend(edit pieces: List<Piece>, piece: Piece) {
  proved require tile(pieces, piece.start.ticks()), piece.start.ticks() < piece.end.ticks()
  claim tile(pieces, piece.end.ticks()) and is_extended(old pieces, piece, pieces)

  proof if pieces.last() is some(before) { length.equal_by_ticks(before.end, piece.start) }
  if edit pieces.last() is some(last) and last.service == piece.service {
    last.end = piece.end
  } else {
    pieces.push(piece)
  }
}
