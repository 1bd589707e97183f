// Every trip to a point on an edge enters at one of the edge's ends, or starts from a source that's
// on it. Those are the edge's origins, and they're all that's needed to answer for any of its
// points. The sources on an edge that no other one there outdoes are its contenders, and the rest
// can be left out.

part proofs/origins

import ./input { Edge, Network, Source, max_distance }
import ./rules {
  Entry, Trip, distance, enters, gets_to_node, holds_off, is_in_range, is_no_worse, is_sound,
  may_go, starts_on, wins_node, wins_offset,
}
import ./search { Arrival }

pub data Origin { offset: Int, arrival: Arrival }

// Whether a trip from this origin can get to the other one, and isn't beaten there. If so, the
// other can't beat it anywhere on the edge.
fn Origin.outdoes(self, other: Origin, is_one_way: Bool) -> Bool {
  proved require are_bounded([self, other], max_distance)
  claim result
    == does_as_well(self, is_one_way, other.offset, other.arrival.cost, other.arrival.source)

  @arrival_at(other.offset, is_one_way) is some(arrival) and not other.arrival.beats(arrival)
}

fn Origin.arrival_at(self, offset: Int, is_one_way: Bool) -> Arrival? {
  proved require @arrival.is_bounded(), 0 <= @offset <= max_distance, 0 <= offset <= max_distance

  if is_one_way and offset < @offset { return none }
  @arrival.plus((offset - @offset).abs())
}

// Returns the contenders among the sources that sit along each edge, by the edge's number.
pub fn contenders_by_edge(network: Network, sources: [Source]) -> Map<Int, List<Origin>> {
  proved require is_sound(network, sources), is_in_range(network, sources)
  claim lists_contenders(network, sources, result)

  var by_edge = sources_by_edge(sources)
  for number, edit origins in by_edge {
    origins = contenders(origins, network.edges[number].is_one_way)
  }

  by_edge
}

// Returns all the sources that sit along edges, by the edge's number.
fn sources_by_edge(sources: [Source]) -> Map<Int, List<Origin>> {
  proved require every source in sources { -max_distance <= source.head_start <= max_distance }
  claim lists_sources(sources, sources.size, result)
  claim every _, origins in result { origins.size > 0 }

  var by_edge = Map<Int, List<Origin>>()
  for index, source in sources {
    invariant lists_sources(sources, index, by_edge)

    :along(edge, offset) = source.place else continue
    arrival = Arrival { cost: -source.head_start, source: index }
    by_edge.get_or_insert(edge, []).push(Origin { offset, arrival })
  }

  by_edge
}

// Returns the origins that no other outdoes, in order along the edge.
fn contenders(take origins: List<Origin>, is_one_way: Bool) -> List<Origin> {
  proved require are_bounded(origins, max_distance)
  claim are_contenders(result, is_one_way) and stand_for(result, is_one_way, old origins)

  origins.sort_with((a, b) => a.offset < b.offset)
  var kept = List<Origin>()
  for index, origin in origins {
    invariant are_contenders(kept, is_one_way) and stand_for(kept, is_one_way, origins[..index])

    if kept.last() is some(last) and last.outdoes(origin, is_one_way) { continue }
    while kept.last() is some(last) and origin.outdoes(last, is_one_way) {
      invariant are_contenders(kept, is_one_way)
      invariant stand_for(kept + [origin], is_one_way, origins[..index + 1])
      invariant every other in kept {
        other.offset <= origin.offset
          and not does_as_well(
            other, is_one_way, origin.offset, origin.arrival.cost, origin.arrival.source,
          )
      }

      _ = kept.pop()
    }

    kept.push(origin)
  }

  kept
}

// Returns the closest of an edge's contenders on each side of a point. Any other would have to pass
// one of those to get there, and would lose to it.
pub fn around(origins: [Origin], offset: Int) -> [Origin] {
  proved require is_in_order(origins)
  claim result.size <= 2 and is_in_order(result) and every origin in result { origins.has(origin) }
  claim every is_one_way: Bool {
    if are_contenders(origins, is_one_way) { hold_off_at(result, is_one_way, offset, origins) }
  }

  after = origins.partition_point(origin => origin.offset <= offset)
  origins[max(after - 1, 0)..min(after + 1, origins.size)]
}

// Puts an edge's ends on either side of some sources that are in order along it.
pub fn with_ends(between: [Origin], edge: Edge, at_nodes: [Arrival?]) -> List<Origin> {
  proved require 0 <= edge.from < at_nodes.size, 0 <= edge.to < at_nodes.size
  proved require is_in_order(between), are_bounded(between, edge.length)
  claim is_in_order(result) and has_ends(result, between, edge, at_nodes)

  var origins = List<Origin>()
  if at_nodes[edge.from] is some(arrival) { origins.push(Origin { offset: 0, arrival }) }
  origins.extend(between)
  if at_nodes[edge.to] is some(arrival) { origins.push(Origin { offset: edge.length, arrival }) }
  origins
}

// Returns the winning arrival at one point of an edge.
pub fn nearest_at(origins: [Origin], is_one_way: Bool, offset: Int) -> Arrival? {
  proved require are_bounded(origins, max_distance), 0 <= offset <= max_distance
  claim is_best_at(origins, is_one_way, offset, result)

  var best: Arrival? = none
  for origin in origins {
    if origin.arrival_at(offset, is_one_way) is some(arrival) {
      best = search.better(best, arrival)
    }
  }

  best
}
