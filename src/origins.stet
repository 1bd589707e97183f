// Every trip to a point on an edge enters at one of the edge's ends, or starts from a source that's
// on it. Those are the edge's origins, and they're all that's needed to answer for any of its
// points.

part proofs/origins

import ./input { Edge, Network, Source, max_distance }
import ./rules {
  Entry, Trip, distance, enters, gets_to_node, holds_off, is_sound, may_go, starts_on, wins_node,
  wins_offset,
}
import ./search { Arrival }

pub data Origin { offset: Int, arrival: Arrival }

// Returns the sources that sit along edges, by the edge's number.
pub fn sources_by_edge(sources: [Source]) -> Map<Int, List<Origin>> {
  proved require every source in sources { -max_distance <= source.head_start <= max_distance }
  claim lists_sources(sources, sources.size, result)

  var by_edge = Map<Int, List<Origin>>()
  for index, source in sources {
    invariant lists_sources(sources, index, by_edge)

    :along(edge, offset) = source.place else continue
    arrival = Arrival { cost: -source.head_start, source: index }
    by_edge.get_or_insert(edge, []).push(Origin { offset, arrival })
  }

  by_edge
}

// Adds an edge's ends to the sources that are on it, and puts them all in order along the edge.
pub fn with_ends(take origins: List<Origin>, edge: Edge, at_nodes: [Arrival?]) -> List<Origin> {
  proved require 0 <= edge.from < at_nodes.size, 0 <= edge.to < at_nodes.size
  claim is_in_order(result) and has_ends(result, old origins, edge, at_nodes)

  if at_nodes[edge.from] is some(arrival) { origins.push(Origin { offset: 0, arrival }) }
  if at_nodes[edge.to] is some(arrival) { origins.push(Origin { offset: edge.length, arrival }) }
  origins.sort_with((a, b) => a.offset < b.offset)
  origins
}

// Returns the winning arrival at one point of an edge.
pub fn nearest_at(origins: [Origin], is_one_way: Bool, offset: Int) -> Arrival? {
  proved require are_bounded(origins, max_distance), 0 <= offset <= max_distance
  claim is_best_at(origins, is_one_way, offset, result)

  var best: Arrival? = none
  for origin in origins {
    if is_one_way and origin.offset > offset { continue }
    best = search.better(best, origin.arrival.plus((offset - origin.offset).abs()))
  }

  best
}
