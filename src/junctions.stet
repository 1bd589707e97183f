// Finds the node that a border is reported at. Nodes that are joined by edges of length 0 are all
// at one point, and count as one group, or a border could hide between them. A group's junction is
// its lowest node that's reached, since a one-way edge of length 0 can keep the sources from the
// others. If none is reached, it's the lowest of all.

part proofs/junctions

import graph { UnionFind }
import ./border_rules { is_junction_of, is_marked, is_same_point }
import ./input { Edge, Network, max_nodes }
import ./rules { is_sound_edge }
import ./search { Arrival }

// The nodes that a source gets to within the budget.
pub data Reached { arrivals: [Arrival?], budget: Int }

fn Reached.has(self, node: Int) -> Bool {
  proved require 0 <= node < @arrivals.size
  claim result == is_marked(@marks(), node)

  @arrivals[node] is some(arrival) and arrival.cost <= @budget
}

pub type Junctions {
  // Its `find` gives the lowest node of a node's group.
  groups: UnionFind,
  // Each group's junction, at the index of its lowest node.
  by_lowest: List<u32>,
}

pub fn Junctions.new(network: Network, reached: Reached) -> Junctions {
  proved require is_sound_network(network), reached.arrivals.size == network.node_count
  claim result.by_node().size == network.node_count
  claim every node, junction in result.by_node() {
    0 <= junction < network.node_count
      and is_junction_of(network.edges, reached.marks(), node, junction)
  }

  // Each group's junction starts as its lowest node.
  var groups = group_nodes(network)
  var by_lowest = List.filled_by(network.node_count, node => u32(node))
  spec lowest_of = lowest_nodes(groups, network.node_count)

  // Only these nodes can share a group, and there may be far more nodes than edges.
  ends = zero_length_ends(network)
  for index, node in ends {
    invariant lowest_nodes(groups, network.node_count) == lowest_of
    invariant are_best_so_far(by_lowest, lowest_of, reached.marks(), ends[..index])

    if not reached.has(node) { continue }
    edit junction = by_lowest[groups.find(node)]
    if node < junction or not reached.has(junction) { junction = u32(node) }
  }

  proof points_are_joined(network.edges)
  Junctions { groups, by_lowest }
}

// Returns the junction of a node's group. It only edits `groups` to make later calls quicker.
pub inline fn Junctions.of_node(edit self, node: Int) -> Int {
  proved require 0 <= node < @by_node().size
  claim @by_node() == (old self).by_node() and result == @by_node()[node]

  @by_lowest[@groups.find(node)]
}

fn group_nodes(network: Network) -> UnionFind {
  proved require is_sound_network(network)
  claim label_points(lowest_nodes(result, network.node_count), network.edges)

  var groups = UnionFind.new()
  for number, edge in network.edges {
    invariant every a: Int {
      every b: Int {
        is_same_point(network.edges[..number], a, b)
          == (groups.smallest_in_set(a) == groups.smallest_in_set(b))
      }
    }

    if edge.length == 0 { _ = groups.union(edge.from, edge.to) }
  }

  proof points_are_joined(network.edges)
  groups
}

// Returns both ends of each edge of length 0.
fn zero_length_ends(network: Network) -> List<Size> {
  proved require is_sound_network(network)
  claim every node in result { node < network.node_count }
  claim every edge in network.edges {
    if edge.length == 0 { result.has(edge.from) and result.has(edge.to) }
  }

  var nodes = List<Size>()
  for edge in network.edges {
    if edge.length == 0 { nodes.extend([edge.from, edge.to]) }
  }

  nodes
}
