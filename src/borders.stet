// Finds the points where the served pieces of different sources touch.

import graph
import ./border_rules { is_junction_of, is_same_point }
import ./input { Network }
import ./pieces { Length, Piece }

// Like a Place, but it can be at a half, and one along an edge is never at either end.
pub type Point = node(Int) | along(edge: Int, offset: Length)

// `sources` has two or more, in rising order.
pub data Border { point: Point, sources: List<Int> }

// Returns the borders at nodes in order of their nodes, and then the rest in order of their edges.
pub fn find(network: Network, by_edge: [List<Piece>]) -> List<Border> {
  at_nodes(network, by_edge) + inside_edges(by_edge)
}

fn at_nodes(network: Network, by_edge: [List<Piece>]) -> List<Border> {
  junction_of = junctions(network)

  // Most junctions touch only one territory, so only the others get a set.
  var first_owners = List<Int?>.filled(network.node_count, none), shared = Map<Int, Set<Int>>()
  for number, edge in network.edges {
    ends = [
      (edge.from, by_edge[number].first()?.service),
      (edge.to, by_edge[number].last()?.service),
    ]
    for (node, service) in ends {
      owner = service?.source else continue
      junction = junction_of[node]
      match first_owners[junction] {
        none => first_owners[junction] = owner
        some(first) => if first != owner {
          shared.get_or_insert(junction, Set()).extend([first, owner])
        }
      }
    }
  }

  shared.keys()
    .sorted()
    .map(node => Border { point: :node(node), sources: shared[node].keys().sorted() })
}

// Nodes that are joined by edges of length 0 are one point, or a border could hide between them.
// This returns, for each node, the lowest node at its point.
fn junctions(network: Network) -> List<Size> {
  claim result.size == network.node_count
  claim every node, junction in result { is_junction_of(network.edges, node, junction) }

  var joined = graph.UnionFind.new()
  for number, edge in network.edges {
    invariant every a: Int {
      every b: Int {
        is_same_point(network.edges[..number], a, b)
          == (joined.smallest_in_set(a) == joined.smallest_in_set(b))
      }
    }

    invariant every a: Int {
      joined.smallest_in_set(a) <= a
        and joined.smallest_in_set(joined.smallest_in_set(a)) == joined.smallest_in_set(a)
    }

    if edge.length == 0 { _ = joined.union(edge.from, edge.to) }
  }

  joined.labels(network.node_count)
}

fn inside_edges(by_edge: [List<Piece>]) -> List<Border> {
  var borders = List<Border>()
  for edge, edge_pieces in by_edge {
    for index in 1..edge_pieces.size {
      before = edge_pieces[index - 1].service?.source else continue
      after = edge_pieces[index].service?.source else continue
      if before == after { continue }
      point = Point.along(edge, edge_pieces[index].start)
      borders.push(Border { point, sources: [min(before, after), max(before, after)] })
    }
  }

  borders
}
