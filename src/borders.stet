// Finds the points where the served pieces of different sources touch.

part proofs/borders

import ./border_rules {
  are_in_order, are_the_borders, is_border, is_junction_of, is_listed, is_shared, owns, touches,
}
import ./input { Direction, Edge, Network, Source }
import ./junctions { Junctions, Reached, is_sound_network }
import ./length { Length, in_ticks }
import ./pieces { Piece }
import ./rules {
  Entry, Trip, all_tile, are_right, cost_to_cover, cost_to_go, covers, gets_to_node, is_reached,
  is_right, is_rising, is_sound, is_sound_edge, may_go, paces_on, starts_on, tile,
}

// Like a Place, but it can be at a fraction, and one along an edge is never at either end.
pub type Point = node(Int) | along(edge: Int, offset: Length)

// Like a Piece, it needs this to be printed by other packages.
Point is Shown {
  fn text(self) -> Text {
    match self {
      :node(node) => "node({node})"
      :along(edge, offset) => "along({edge}, {offset})"
    }
  }
}

// `sources` has two or more, in rising order.
pub data Border { point: Point, sources: List<Int> }

// Returns the borders at nodes in order of their nodes, and then the rest in order of their edges.
pub fn find(network: Network, reached: Reached, by_edge: [List<Piece>]) -> List<Border> {
  proved require is_sound_network(network),
    reached.arrivals.size == network.node_count,
    all_tile(network.edges, by_edge)
  claim are_the_borders(network.edges, reached.marks(), by_edge, result)

  at_junctions = at_nodes(network, reached, by_edge)
  inside = inside_edges(proof_only(network.edges), by_edge)
  proof changes_are_borders(network.edges, reached.marks(), by_edge, inside)
  at_junctions + inside
}

fn at_nodes(network: Network, reached: Reached, by_edge: [List<Piece>]) -> List<Border> {
  proved require is_sound_network(network),
    reached.arrivals.size == network.node_count,
    by_edge.size == network.edges.size
  claim are_in_order(result)
  claim every border in result {
    border.point is :node(_) and is_border(network.edges, reached.marks(), by_edge, border)
  }

  claim every point: Point {
    if point is :node(_) and is_shared(network.edges, reached.marks(), by_edge, point) {
      is_listed(result, point)
    }
  }

  var junctions = Junctions(network, reached)
  spec junction_of = junctions.by_node()
  var owners = Owners { first: List.filled(network.node_count, none), shared: Map() }
  for number, edge in network.edges {
    invariant junctions.by_node() == junction_of
    invariant owners.lists_ends(network.edges, by_edge, junction_of, number)

    if by_edge[number].first()?.service is some(service) {
      owners.add(junctions.of_node(edge.from), service.source)
    }

    if by_edge[number].last()?.service is some(service) {
      owners.add(junctions.of_node(edge.to), service.source)
    }
  }

  proof owners_touch(network, reached.marks(), by_edge, junction_of, owners)
  owners.borders()
}

// The sources that touch each junction. Most junctions have only one, so only the others get a set.
type Owners { first: List<Int?>, shared: Map<Int, Set<Int>> }
  claim every junction, sources in @shared {
    sources.size >= 2
      and 0 <= junction < @first.size
      and @first[junction] is some(first)
      and sources.has(first)
  }

fn Owners.add(edit self, junction: Int, source: Int) {
  proved require 0 <= junction < @first.size
  claim every at: Int {
    every other: Int {
      @has(at, other) == ((old self).has(at, other) or (at == junction and other == source))
    }
  }

  match @first[junction] {
    none => @first[junction] = source
    some(first) => if first != source {
      @shared.get_or_insert(junction, Set()).extend([first, source])
    }
  }
}

fn Owners.borders(self) -> List<Border> {
  claim are_in_order(result) and every border in result { @agrees_with(border) }
  claim every junction, _ in @shared { is_listed(result, :node(junction)) }

  @shared.keys().sorted().map(junction => @border_at(junction))
}

fn Owners.border_at(self, junction: Int) -> Border {
  require @shared.has(junction)
  claim result.point == :node(junction) and @agrees_with(result)

  Border { point: :node(junction), sources: @shared[junction].keys().sorted() }
}

// Returns a border wherever one piece of an edge has a different owner from the next.
fn inside_edges(edges: ProofOnly<List<Edge>>, by_edge: [List<Piece>]) -> List<Border> {
  proved require all_tile(edges, by_edge)
  claim are_in_order(result) and every border in result { is_at_change(by_edge, border) }
  claim every edge, pieces in by_edge { lists_changes(result, edge, pieces, pieces.size) }

  var borders = List<Border>()
  for edge, edge_pieces in by_edge {
    // The borders so far are all on earlier edges, so adding to the end keeps them in order.
    invariant are_in_order(borders) and are_before(borders, edge, 0)

    // Each change of owner on those edges has its border.
    invariant every done in 0..edge {
      lists_changes(borders, done, by_edge[done], by_edge[done].size)
    }

    // The pieces start at rising offsets, and so the borders between them do too.
    proof pieces_are_in_order(edge_pieces, in_ticks(edges[edge].length))
    for index in 1..edge_pieces.size {
      invariant are_in_order(borders)
        and are_before(borders, edge, edge_pieces.get(index - 1)?.end.ticks() else 0)
      invariant every border in borders { is_at_change(by_edge, border) }
      invariant every done in 0..edge {
        lists_changes(borders, done, by_edge[done], by_edge[done].size)
      }

      // Each change of owner so far along this edge has its border.
      invariant lists_changes(borders, edge, edge_pieces, index)

      before = edge_pieces[index - 1].service?.source else continue
      after = edge_pieces[index].service?.source else continue
      if before == after { continue }
      point = Point.along(edge, edge_pieces[index].start)
      borders.push(Border { point, sources: [min(before, after), max(before, after)] })
    }
  }

  borders
}
