// Why each node's junction is the lowest node at its point that's reached.

part of junctions

// Its edges are sound, and a UnionFind can number its nodes.
pub spec fn is_sound_network(network: Network) -> Bool {
  network.node_count <= max_nodes and every edge in network.edges { is_sound_edge(network, edge) }
}

// Two nodes have the same label exactly when they're at one point, and it's the lowest node there.
spec fn label_points(labels: [Int], edges: [Edge]) -> Bool {
  every node, label in labels {
    0 <= label <= node and labels[label] == label and every other: Int {
      is_same_point(edges, node, other) == (0 <= other < labels.size and labels[other] == label)
    }
  }
}

// A node only shares its point if it's at an end of an edge of length 0.
proof fn points_are_joined(edges: [Edge]) {
  claim every a: Int {
    every b: Int {
      if a != b and is_same_point(edges, a, b) { is_joined(edges, a) and is_joined(edges, b) }
    }
  }

  decreases edges.size

  if edges.size > 0 { points_are_joined(edges[..edges.size - 1]) }
}

spec fn is_joined(edges: [Edge], node: Int) -> Bool {
  any edge in edges { edge.length == 0 and (edge.from == node or edge.to == node) }
}

pub spec fn Reached.marks(self) -> [Bool] {
  @arrivals.map(best => best is some(arrival) and arrival.cost <= @budget)
}

// For each node, the lowest one in its group.
spec fn lowest_nodes(groups: UnionFind, count: Int) -> [Int] {
  range_list(0, count).map(node => groups.smallest_in_set(node))
}

// For each node, its junction.
pub spec fn Junctions.by_node(self) -> [Int] {
  lowest_nodes(@groups, @by_lowest.size).map(lowest => Int(@by_lowest.get(lowest) else 0))
}

// A group's junction is its lowest node, or if that isn't reached, it may be another of its nodes
// that is. No node of `seen` would be a better one.
spec fn are_best_so_far(by_lowest: [u32], lowest_of: [Int], marks: [Bool], seen: [Size]) -> Bool {
  by_lowest.size == lowest_of.size
    and (every lowest, junction in by_lowest {
      junction == lowest
        or (lowest_of.get(junction) == lowest
          and is_marked(marks, junction)
          and not is_marked(marks, lowest))
    })
    and every node in seen {
      if lowest_of.get(node) is some(lowest) and is_marked(marks, node) {
        by_lowest.get(lowest) is some(junction) and is_marked(marks, junction) and junction <= node
      }
    }
}
