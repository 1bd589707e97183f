// Finds the points where the served pieces of different sources touch.

part proofs/borders

import graph
import ./border_rules {
  are_in_order, is_border, is_junction_of, is_listed, is_same_point, is_shared, owns, touches,
}
import ./input { Edge, Network }
import ./pieces { Length, Piece }
import ./rules { all_tile, tile }

// Like a Place, but it can be at a half, and one along an edge is never at either end.
pub type Point = node(Int) | along(edge: Int, offset: Length)

// `sources` has two or more, in rising order.
pub data Border { point: Point, sources: List<Int> }

// Returns the borders at nodes in order of their nodes, and then the rest in order of their edges.
pub fn find(network: Network, by_edge: [List<Piece>]) -> List<Border> {
  proved require all_tile(network.edges, by_edge)

  at_nodes(network, by_edge) + inside_edges(proof_only(network.edges), by_edge)
}

fn at_nodes(network: Network, by_edge: [List<Piece>]) -> List<Border> {
  junction_of = junctions(network)

  // Most junctions touch only one territory, so only the others get a set.
  var first_owners = List<Int?>.filled(network.node_count, none), shared = Map<Int, Set<Int>>()
  for number, edge in network.edges {
    ends = [
      (edge.from, by_edge[number].first()?.service),
      (edge.to, by_edge[number].last()?.service),
    ]
    for (node, service) in ends {
      owner = service?.source else continue
      junction = junction_of[node]
      match first_owners[junction] {
        none => first_owners[junction] = owner
        some(first) => if first != owner {
          shared.get_or_insert(junction, Set()).extend([first, owner])
        }
      }
    }
  }

  shared.keys()
    .sorted()
    .map(node => Border { point: :node(node), sources: shared[node].keys().sorted() })
}

// Nodes that are joined by edges of length 0 are one point, or a border could hide between them.
// This returns, for each node, the lowest node at its point.
fn junctions(network: Network) -> List<Size> {
  claim result.size == network.node_count
  claim every node, junction in result { is_junction_of(network.edges, node, junction) }

  var joined = graph.UnionFind.new()
  for number, edge in network.edges {
    invariant every a: Int {
      every b: Int {
        is_same_point(network.edges[..number], a, b)
          == (joined.smallest_in_set(a) == joined.smallest_in_set(b))
      }
    }

    invariant every a: Int {
      joined.smallest_in_set(a) <= a
        and joined.smallest_in_set(joined.smallest_in_set(a)) == joined.smallest_in_set(a)
    }

    if edge.length == 0 { _ = joined.union(edge.from, edge.to) }
  }

  joined.labels(network.node_count)
}

fn inside_edges(edges: ProofOnly<List<Edge>>, by_edge: [List<Piece>]) -> List<Border> {
  proved require all_tile(edges, by_edge)
  claim are_in_order(result)
  claim every border in result {
    border.point is :along(_, _) and is_border(edges, by_edge, border)
  }

  claim every point: Point {
    if point is :along(_, _) and is_shared(edges, by_edge, point) { is_listed(result, point) }
  }

  var borders = List<Border>()
  for edge, edge_pieces in by_edge {
    invariant are_in_order(borders) and are_before(borders, edge, 0)
    invariant every border in borders { is_border(edges, by_edge, border) }
    invariant every done in 0..edge {
      lists_changes(borders, done, by_edge[done], by_edge[done].size)
    }

    proof pieces_are_in_order(edge_pieces, 10 * edges[edge].length)
    for index in 1..edge_pieces.size {
      invariant are_in_order(borders)
        and are_before(borders, edge, edge_pieces.get(index - 1)?.end.units else 0)
      invariant every border in borders { is_border(edges, by_edge, border) }
      invariant every done in 0..edge {
        lists_changes(borders, done, by_edge[done], by_edge[done].size)
      }

      invariant lists_changes(borders, edge, edge_pieces, index)

      before = edge_pieces[index - 1].service?.source else continue
      after = edge_pieces[index].service?.source else continue
      if before == after { continue }
      point = Point.along(edge, edge_pieces[index].start)
      borders.push(Border { point, sources: [min(before, after), max(before, after)] })
      proof change_is_border(edges, by_edge, edge, index, before, after, borders[borders.size - 1])
    }
  }

  prove every point: Point {
    if point is :along(_, _) and is_shared(edges, by_edge, point) { is_listed(borders, point) }
  } by {
    shared_point_is_change(edges, by_edge, borders, point)
  }

  borders
}
