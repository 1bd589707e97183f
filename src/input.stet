// What a caller passes in, and the checks on it.

import ./rules

// The limit on a network's total length, on its total cost, and on a head start in either
// direction. It leaves room for every cost in 64 bits.
pub const max_distance = 100_000_000_000_000_000

pub const max_pace = 10_000

// The limit on a network's nodes. It's the most that the UnionFind in junctions.stet can number.
pub const max_nodes = 1 << 32

// Nodes are numbered from 0. An edge's number is its index in `edges`.
pub data Network { node_count: Size, edges: List<Edge> }

pub data Edge {
  from: Int,
  to: Int,
  length: Int,
  // A one-way edge can only be traveled from `from` toward `to`.
  is_one_way: Bool = false,
  // The cost of each unit of length, from 1 to `max_pace`.
  pace: Int = 1,
  // The pace toward `from`, if that's different.
  backward_pace: Int? = none,
}

// The paces at which a source spreads along an edge, toward its `to` node and toward its `from`
// node. Each is none if the source can't spread that way.
pub data Paces { forward: Int?, backward: Int? }

// An offset is measured from the edge's `from` node. Offset 0 is that node itself, and the edge's
// length is its `to` node.
pub type Place = node(Int) | along(edge: Int, offset: Int)

// A trip from a source costs each distance times its pace, less the head start, so a negative one
// is a delay.
pub data Source { place: Place, head_start: Int = 0 }

// Whether trips go out from the sources, or in to them.
pub type Direction = outward | inward

pub type Problem =
  | no_such_node(edge: Int)
  | negative_length(edge: Int)
  | network_too_long
  | source_off_network(source: Int)
  | head_start_too_large(source: Int)
  | place_off_network
  | limit_out_of_order(index: Int)
  | too_many_nodes
  | pace_out_of_range(edge: Int)
  | network_too_costly

Problem is Shown {
  fn text(self) -> Text {
    match self {
      :no_such_node(edge) => "edge {edge} ends at a node that isn't in the network"
      :negative_length(edge) => "edge {edge} has a negative length"
      :network_too_long => "the edges' lengths add up to more than {max_distance}"
      :source_off_network(source) => "source {source} isn't on the network"
      :head_start_too_large(source) => "source {source}'s head start is beyond ±{max_distance}"
      :place_off_network => "that place isn't on the network"
      :limit_out_of_order(index) =>
        "the band limit at index {index} isn't greater than the one before it"
      :too_many_nodes => "the network has more than {max_nodes} nodes"
      :pace_out_of_range(edge) => "edge {edge} has a pace that isn't from 1 to {max_pace}"
      :network_too_costly =>
        "the edges' lengths times their greater paces add up to more than {max_distance}"
    }
  }
}

pub fn Network.has_node(self, node: Int) -> Bool { 0 <= node < @node_count }

pub fn Network.has_place(self, place: Place) -> Bool {
  match place {
    :node(node) => @has_node(node)
    :along(edge, offset) => 0 <= edge < @edges.size and 0 <= offset <= @edges[edge].length
  }
}

pub fn paces_of(edge: Edge, direction: Direction) -> Paces {
  claim result == rules.paces_on(edge, direction)
  claim if rules.has_paces(edge) and rules.greatest_cost(edge) <= max_distance {
    every offset in 0..=edge.length { result.fit(offset) }
  }

  backward = if edge.is_one_way { none } else { edge.backward_pace else edge.pace }
  match direction {
    :outward => Paces { forward: edge.pace, backward }
    // A source spreads against the flow of the trips that come in to it.
    :inward => Paces { forward: backward, backward: edge.pace }
  }
}

// The cost of spreading from one offset to another, or none if that's the wrong way.
pub fn Paces.cost(self, from: Int, to: Int) -> Int? {
  proved require @fit(from), @fit(to)
  claim (result is not none) == rules.may_go(self, from, to)
  claim if result is some(cost) {
    cost == rules.cost_to_go(self, from, to) and 0 <= cost <= max_distance
  }

  if from == to { return 0 }
  if from < to { (try @forward) * (to - from) } else { (try @backward) * (from - to) }
}

// The paces are in range, and so is the cost of going this far at either of them.
pub spec fn Paces.fit(self, distance: Int) -> Bool {
  0 <= distance <= max_distance and pace_fits(@forward, distance) and pace_fits(@backward, distance)
}

spec fn pace_fits(given: Int?, distance: Int) -> Bool {
  pace = given else return true
  1 <= pace <= max_pace and pace * distance <= max_distance
}

pub fn check_network(network: Network) fails Problem {
  claim succeeds
    == (network.node_count <= max_nodes
      and network.edges.all(edge => rules.is_sound_edge(network, edge))
      and network.edges.sum(edge => rules.greatest_cost(edge)) <= max_distance)

  if network.node_count > max_nodes { fail :too_many_nodes }

  var total = 0, total_cost = 0
  for index, edge in network.edges {
    invariant total == network.edges[..index].sum(other => other.length) and total <= total_cost
    invariant total_cost == network.edges[..index].sum(other => rules.greatest_cost(other))
    invariant total_cost <= max_distance

    if not (network.has_node(edge.from) and network.has_node(edge.to)) { fail :no_such_node(index) }
    if edge.length < 0 { fail :negative_length(index) }

    backward_pace = edge.backward_pace else edge.pace
    if not (1 <= edge.pace <= max_pace and 1 <= backward_pace <= max_pace) {
      fail :pace_out_of_range(index)
    }

    if edge.length > max_distance - total { fail :network_too_long }
    total += edge.length

    cost = i128(max(edge.pace, backward_pace)) * edge.length
    if cost > max_distance - total_cost { fail :network_too_costly }
    total_cost += Int(cost)
  }
}

pub fn check_sources(network: Network, sources: [Source]) fails Problem {
  for index, source in sources {
    if not network.has_place(source.place) { fail :source_off_network(index) }
    if not -max_distance <= source.head_start <= max_distance { fail :head_start_too_large(index) }
  }
}

pub fn check_band_limits(limits: [Int]) fails Problem {
  claim succeeds == rules.is_rising(limits)

  for index in 1..limits.size {
    if limits[index] <= limits[index - 1] { fail :limit_out_of_order(index) }
  }
}
