// Every trip to a point on an edge enters at one of the edge's ends, or starts from a source that's
// on it. Those are the edge's origins, and they're all that's needed to answer for any of its
// points. The sources on an edge that no other one there outdoes are its contenders, and the rest
// can be left out.

part proofs/origins

import ./input { Direction, Edge, Network, Paces, Source, max_distance, paces_of }
import ./rules {
  Entry, Trip, cost_to_go, enters, holds_off, is_within_limits, is_no_worse, is_sound, may_go,
  paces_on, starts_on, wins_node, wins_offset,
}
import ./search { Arrival }

pub data Origin { offset: Int, arrival: Arrival }

// Whether a trip from this origin can get to the other one, and isn't beaten there. If so, the
// other can't beat it anywhere on the edge.
fn Origin.outdoes(self, other: Origin, paces: Paces) -> Bool {
  proved require are_bounded([self, other], paces)
  claim result == does_as_well(self, paces, other.offset, other.arrival.cost, other.arrival.source)

  @arrival_at(other.offset, paces) is some(arrival) and not other.arrival.beats(arrival)
}

fn Origin.arrival_at(self, offset: Int, paces: Paces) -> Arrival? {
  proved require @arrival.is_bounded(), paces.fit(@offset), paces.fit(offset)

  @arrival.plus(try paces.cost(@offset, offset))
}

// Returns the contenders among the sources that sit along each edge, by the edge's number.
pub fn contenders_by_edge(
  network: Network,
  sources: [Source],
  direction: Direction,
) -> Map<Int, List<Origin>> {
  proved require is_sound(network, sources), is_within_limits(network, sources)
  claim lists_contenders(network, sources, direction, result)

  var by_edge = sources_by_edge(sources)
  spec listed = by_edge
  for number, edit origins in by_edge {
    invariant every other, edge in network.edges {
      if _rest.has(other) {
        listed_on(by_edge, other) == listed_on(listed, other)
      } else {
        are_contenders(listed_on(by_edge, other), paces_on(edge, direction))
          and stand_for(
            listed_on(by_edge, other),
            paces_on(edge, direction),
            listed_on(listed, other),
          )
      }
    }

    origins = contenders(origins, paces_of(network.edges[number], direction))
  }

  prove every number, edge in network.edges {
    contend_on(sources, number, paces_on(edge, direction), listed_on(by_edge, number))
  } by {
    kept_contend(sources, listed, number, paces_on(edge, direction), listed_on(by_edge, number))
  }

  by_edge
}

// Returns all the sources that sit along edges, by the edge's number.
fn sources_by_edge(sources: [Source]) -> Map<Int, List<Origin>> {
  proved require every source in sources { -max_distance <= source.head_start <= max_distance }
  claim lists_sources(sources, sources.size, result)
  claim every _, origins in result { origins.size > 0 }

  var by_edge = Map<Int, List<Origin>>()
  for index, source in sources {
    invariant lists_sources(sources, index, by_edge)

    :along(edge, offset) = source.place else continue
    arrival = Arrival { cost: -source.head_start, source: index }
    by_edge.get_or_insert(edge, []).push(Origin { offset, arrival })
  }

  by_edge
}

// Returns the origins that no other outdoes, in order along the edge.
fn contenders(take origins: List<Origin>, paces: Paces) -> List<Origin> {
  proved require are_bounded(origins, paces)
  claim are_contenders(result, paces) and stand_for(result, paces, old origins)

  origins.sort_with((a, b) => a.offset < b.offset)
  var kept = List<Origin>()
  for index, origin in origins {
    invariant are_contenders(kept, paces) and stand_for(kept, paces, origins[..index])

    if kept.last() is some(last) and last.outdoes(origin, paces) { continue }
    while kept.last() is some(last) and origin.outdoes(last, paces) {
      invariant are_contenders(kept, paces)
      invariant stand_for(kept + [origin], paces, origins[..index + 1])
      invariant every other in kept {
        other.offset <= origin.offset
          and not does_as_well(
            other, paces, origin.offset, origin.arrival.cost, origin.arrival.source,
          )
      }

      _ = kept.pop()
    }

    kept.push(origin)
  }

  kept
}

// Returns the closest of an edge's contenders on each side of a point. Any other would have to pass
// one of those to get there, and would lose to it.
pub fn around(origins: [Origin], offset: Int) -> [Origin] {
  proved require is_in_order(origins)
  claim result.size <= 2 and is_in_order(result) and every origin in result { origins.has(origin) }
  claim every paces: Paces {
    if are_contenders(origins, paces) { hold_off_at(result, paces, offset, origins) }
  }

  after = origins.partition_point(origin => origin.offset <= offset)
  origins[max(after - 1, 0)..min(after + 1, origins.size)]
}

// Puts an edge's ends on either side of some sources that are in order along it.
pub fn with_ends(between: [Origin], edge: Edge, at_nodes: [Arrival?]) -> List<Origin> {
  proved require 0 <= edge.from < at_nodes.size, 0 <= edge.to < at_nodes.size
  proved require is_in_order(between), lie_within(between, edge.length)
  claim is_in_order(result) and has_ends(result, between, edge, at_nodes)

  var origins = List<Origin>()
  if at_nodes[edge.from] is some(arrival) { origins.push(Origin { offset: 0, arrival }) }
  origins.extend(between)
  if at_nodes[edge.to] is some(arrival) { origins.push(Origin { offset: edge.length, arrival }) }
  origins
}

// Returns the winning arrival at one point of an edge.
pub fn nearest_at(origins: [Origin], paces: Paces, offset: Int) -> Arrival? {
  proved require are_bounded(origins, paces), paces.fit(offset)
  claim is_best_at(origins, paces, offset, result)

  var best: Arrival? = none
  for origin in origins {
    if origin.arrival_at(offset, paces) is some(arrival) { best = search.better(best, arrival) }
  }

  best
}
