// Finds the points where the served pieces of different sources touch.

part proofs/borders

import graph
import ./border_rules {
  are_in_order, are_the_borders, is_border, is_junction_of, is_listed, is_marked, is_same_point,
  is_shared, owns, touches,
}
import ./input { Direction, Edge, Network, Source, max_nodes }
import ./length { Length, in_ticks }
import ./pieces { Piece }
import ./rules {
  Entry, Trip, all_tile, are_right, cost_to_cover, cost_to_go, covers, gets_to_node, is_reached,
  is_right, is_rising, is_sound, joins_nodes, may_go, paces_on, starts_on, tile,
}
import ./search { Arrival }

// Like a Place, but it can be at a fraction, and one along an edge is never at either end.
pub type Point = node(Int) | along(edge: Int, offset: Length)

// Like a Piece, it needs this to be printed by other packages.
Point is Shown {
  fn text(self) -> Text {
    match self {
      :node(node) => "node({node})"
      :along(edge, offset) => "along({edge}, {offset})"
    }
  }
}

// `sources` has two or more, in rising order.
pub data Border { point: Point, sources: List<Int> }

// The nodes that a source gets to within the budget.
pub data Reached { arrivals: [Arrival?], budget: Int }

fn Reached.has(self, node: Int) -> Bool {
  proved require 0 <= node < @arrivals.size
  claim result == is_marked(@marks(), node)

  @arrivals[node] is some(arrival) and arrival.cost <= @budget
}

// Returns the borders at nodes in order of their nodes, and then the rest in order of their edges.
pub fn find(network: Network, reached: Reached, by_edge: [List<Piece>]) -> List<Border> {
  proved require is_numbered(network),
    reached.arrivals.size == network.node_count,
    all_tile(network.edges, by_edge)
  claim are_the_borders(network.edges, reached.marks(), by_edge, result)

  at_nodes(network, reached, by_edge)
    + inside_edges(proof_only(network.edges), proof_only(reached.marks()), by_edge)
}

fn at_nodes(network: Network, reached: Reached, by_edge: [List<Piece>]) -> List<Border> {
  proved require is_numbered(network),
    reached.arrivals.size == network.node_count,
    by_edge.size == network.edges.size
  claim are_in_order(result)
  claim every border in result {
    border.point is :node(_) and is_border(network.edges, reached.marks(), by_edge, border)
  }

  claim every point: Point {
    if point is :node(_) and is_shared(network.edges, reached.marks(), by_edge, point) {
      is_listed(result, point)
    }
  }

  junction_of = junctions(network, reached)
  var owners = Owners { first: List.filled(network.node_count, none), shared: Map() }
  for number, edge in network.edges {
    invariant owners.lists_ends(network.edges, by_edge, junction_of, number)

    owners.add(junction_of[edge.from], by_edge[number].first()?.service?.source)
    owners.add(junction_of[edge.to], by_edge[number].last()?.service?.source)
  }

  proof owners_touch(network, reached.marks(), by_edge, junction_of, owners)
  owners.borders()
}

// The sources that touch each junction. Most junctions have only one, so only the others get a set.
type Owners { first: List<Int?>, shared: Map<Int, Set<Int>> }
  claim every junction, sources in @shared {
    sources.size >= 2
      and 0 <= junction < @first.size
      and @first[junction] is some(first)
      and sources.has(first)
  }

fn Owners.add(edit self, junction: Int, owner: Int?) {
  proved require 0 <= junction < @first.size
  claim every at: Int {
    every other: Int {
      @has(at, other) == ((old self).has(at, other) or (at == junction and owner == other))
    }
  }

  source = owner else return
  match @first[junction] {
    none => @first[junction] = source
    some(first) => if first != source {
      @shared.get_or_insert(junction, Set()).extend([first, source])
    }
  }
}

fn Owners.borders(self) -> List<Border> {
  claim are_in_order(result) and every border in result { @agrees_with(border) }
  claim every junction, _ in @shared { is_listed(result, :node(junction)) }

  @shared.keys().sorted().map(junction => @border_at(junction))
}

fn Owners.border_at(self, junction: Int) -> Border {
  require @shared.has(junction)
  claim result.point == :node(junction) and @agrees_with(result)

  Border { point: :node(junction), sources: @shared[junction].keys().sorted() }
}

// Returns, for each node, the one that a border at its point is reported at. That's the lowest one
// that's reached, since a one-way edge of length 0 can keep the sources from part of a point.
fn junctions(network: Network, reached: Reached) -> List<Size> {
  proved require is_numbered(network), reached.arrivals.size == network.node_count
  claim result.size == network.node_count
  claim every node, junction in result {
    junction < result.size and is_junction_of(network.edges, reached.marks(), node, junction)
  }

  var junction_of = lowest_at_points(network)
  spec lowest = junction_of

  // Any other node is alone at its point, and there may be far more nodes than edges.
  joined = joined_nodes(network)

  // If a point's lowest node isn't reached, its entry moves to the lowest one that is.
  for index, node in joined {
    invariant have_moved(junction_of, lowest, reached.marks(), joined[..index])

    point = junction_of[node]
    if not reached.has(node) or reached.has(point) { continue }
    if junction_of[point] == point or node < junction_of[point] { junction_of[point] = node }
  }

  // The point's other nodes follow.
  spec moved = junction_of
  for index, node in joined {
    invariant junction_of.size == lowest.size and every other, point in lowest {
      junction_of[other] == if joined[..index].has(other) { moved[point] } else { moved[other] }
    }

    point = junction_of[node]
    if not reached.has(point) { junction_of[node] = junction_of[point] }
  }

  proof points_are_joined(network.edges)
  junction_of
}

// Returns both ends of each edge of length 0.
fn joined_nodes(network: Network) -> List<Size> {
  proved require is_numbered(network)
  claim every node in result { node < network.node_count }
  claim every edge in network.edges {
    if edge.length == 0 { result.has(edge.from) and result.has(edge.to) }
  }

  var nodes = List<Size>()
  for edge in network.edges {
    if edge.length == 0 { nodes.extend([edge.from, edge.to]) }
  }

  nodes
}

// Nodes that are joined by edges of length 0 are one point, or a border could hide between them.
// This returns, for each node, the lowest node at its point.
fn lowest_at_points(network: Network) -> List<Size> {
  proved require is_numbered(network)
  claim result.size == network.node_count and label_points(result, network.edges)

  var joined = graph.UnionFind.new()
  for number, edge in network.edges {
    invariant every a: Int {
      every b: Int {
        is_same_point(network.edges[..number], a, b)
          == (joined.smallest_in_set(a) == joined.smallest_in_set(b))
      }
    }

    if edge.length == 0 { _ = joined.union(edge.from, edge.to) }
  }

  proof points_are_joined(network.edges)
  joined.labels(network.node_count)
}

fn inside_edges(
  edges: ProofOnly<List<Edge>>,
  reached: ProofOnly<List<Bool>>,
  by_edge: [List<Piece>],
) -> List<Border> {
  proved require all_tile(edges, by_edge)
  claim are_in_order(result)
  claim every border in result {
    border.point is :along(_, _) and is_border(edges, reached, by_edge, border)
  }

  claim every point: Point {
    if point is :along(_, _) and is_shared(edges, reached, by_edge, point) {
      is_listed(result, point)
    }
  }

  var borders = List<Border>()
  for edge, edge_pieces in by_edge {
    // The borders so far are all on earlier edges, so adding to the end keeps them in order.
    invariant are_in_order(borders) and are_before(borders, edge, 0)
    invariant every done in 0..edge {
      lists_changes(borders, done, by_edge[done], by_edge[done].size)
    }

    proof pieces_are_in_order(edge_pieces, in_ticks(edges[edge].length))
    for index in 1..edge_pieces.size {
      invariant are_in_order(borders)
        and are_before(borders, edge, edge_pieces.get(index - 1)?.end.ticks() else 0)
      invariant every border in borders { is_border(edges, reached, by_edge, border) }
      invariant every done in 0..edge {
        lists_changes(borders, done, by_edge[done], by_edge[done].size)
      }

      // Each change of owner so far along this edge has its border.
      invariant lists_changes(borders, edge, edge_pieces, index)

      before = edge_pieces[index - 1].service?.source else continue
      after = edge_pieces[index].service?.source else continue
      if before == after { continue }
      point = Point.along(edge, edge_pieces[index].start)
      borders.push(Border { point, sources: [min(before, after), max(before, after)] })
    }
  }

  prove every point: Point {
    if point is :along(_, _) and is_shared(edges, reached, by_edge, point) {
      is_listed(borders, point)
    }
  } by {
    shared_point_is_change(edges, reached, by_edge, borders, point)
  }

  borders
}
