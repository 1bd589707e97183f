// Works out which stretches of a network lie within a travel budget, and which source is nearest.

pub module

must not panic
must terminate

import ./src/border_rules
import ./src/borders
import ./src/input
import ./src/junctions { Reached }
import ./src/length { in_ticks }
import ./src/origins { Origin }
import ./src/pieces
import ./src/rounding_rules
import ./src/rules
import ./src/runs
import ./src/search
import ./src/totals
import ./src/whole_totals

pub type Denominator = length.Denominator

pub const max_distance = input.max_distance
pub const max_nodes = input.max_nodes
pub const max_pace = input.max_pace

pub type Network = input.Network
pub type Edge = input.Edge
pub type Place = input.Place
pub type Source = input.Source
pub type Direction = input.Direction
pub type Problem = input.Problem
pub type Arrival = search.Arrival
pub type Length = length.Length
pub type Service = pieces.Service
pub type Piece = pieces.Piece
pub type Territory = totals.Territory
pub type Stretch = totals.Stretch
pub type WholeTotals = whole_totals.WholeTotals
pub type WholeTerritory = whole_totals.WholeTerritory
pub type Point = borders.Point
pub type Border = borders.Border

// How some sources spread over a network. It doesn't depend on a budget.
pub type Reach {
  pub readonly network: Network,
  pub readonly sources: List<Source>,
  pub readonly direction: Direction,
  at_nodes: List<Arrival?>,
  // The contenders on each edge that has sources, in order along it.
  on_edges: Map<Int, List<Origin>>,
}
  claim origins.describes(@network, @sources, @direction, @at_nodes, @on_edges)
  claim rules.is_within_limits(@network, @sources)
    and search.cost_at_most(@at_nodes, search.max_cost)

// What the sources serve within one budget.
pub data Coverage {
  // For each edge, its pieces in order from its `from` node.
  pieces: List<List<Piece>>,
  // One for each source.
  territories: List<Territory>,
  // The pieces that no source serves, in order of their edges.
  unserved: List<Stretch>,
  unserved_length: Length,
  // The points where territories touch: first those at nodes, and then those inside edges.
  borders: List<Border>,
}

// Grows from all the sources together, by trips out from them or in to them. A source's number is
// its index in `sources`.
pub fn grow(
  take network: Network,
  take sources: List<Source>,
  direction: Direction = :outward,
) -> Reach fails Problem {
  claim succeeds
    == (rules.is_sound(old network, old sources)
      and rules.is_within_limits(old network, old sources))
  claim if succeeds {
    result.network == old network
      and result.sources == old sources
      and result.direction == direction
  }

  claim if fails problem { rules.has_problem(old network, old sources, problem) }

  input.check_network(network)
  input.check_sources(network, sources)
  at_nodes = search.nearest_to_nodes(network, sources, direction)
  on_edges = origins.contenders_by_edge(network, sources, direction)
  Reach { network, sources, direction, at_nodes, on_edges }
}

// Returns the source that reaches a place cheapest, and at what cost, or none if no source can get
// there at any cost.
pub fn Reach.nearest(self, place: Place) -> Arrival? fails Problem {
  claim succeeds == rules.is_place(@network, place)
  claim if succeeds {
    rules.wins_place(@network, @sources, @direction, place, result)
  }

  claim if fails problem { problem is :place_off_network }

  if not @network.has_place(place) { fail :place_off_network }

  match place {
    :node(node) => @at_nodes[node]
    // An edge of length 0 has both its ends at this offset, and the place is the first of them.
    :along(edge, 0) => @at_nodes[@network.edges[edge].from]
    :along(edge, offset) => @nearest_along(edge, offset)
  }
}

// Maps out what can be reached at a cost of at most `budget`. The band limits have to rise, and
// there's one more band than there are limits.
pub fn Reach.within(self, budget: Int, band_limits: [Int] = []) -> Coverage fails Problem {
  claim succeeds == rules.is_rising(band_limits)
  claim if fails problem {
    problem is :limit_out_of_order(index)
      and 0 < index < band_limits.size
      and band_limits[index] <= band_limits[index - 1]
  }

  claim if succeeds { result.pieces.size == @network.edges.size }
  claim if succeeds {
    every number, edge in @network.edges {
      rules.tile(result.pieces[number], in_ticks(edge.length))
        and rules.are_right(
          @network,
          @sources,
          @direction,
          budget,
          band_limits,
          number,
          result.pieces[number],
        )
    }
  }

  claim if succeeds {
    result.territories.size == @sources.size
      and result.territories.all(territory => territory.by_band.size == band_limits.size + 1)
      and rules.add_up(result.territories, result.pieces)
      and result.unserved_length.ticks() == rules.ticks_with(result.pieces, none)
  }

  // No part of the network is lost or counted twice.
  claim if succeeds {
    result.territories.sum(territory => territory.length.ticks()) + result.unserved_length.ticks()
      == in_ticks(@network.edges.sum(edge => edge.length))
  }

  claim if succeeds { result.unserved == rules.unserved_stretches(result.pieces) }
  claim if succeeds {
    border_rules.are_the_borders(
      @network.edges,
      rules.reached_nodes(@network, @sources, @direction, budget),
      result.pieces,
      result.borders,
    )
  }

  // A planner who looks up a border's node finds a source there, within the budget.
  claim if succeeds {
    every border in result.borders {
      if border.point is :node(node) {
        rules.is_reached(@network, @sources, @direction, budget, node)
      }
    }
  }

  input.check_band_limits(band_limits)
  by_edge = List.filled_by(@network.edges.size, edge => @pieces_of(edge, budget, band_limits))
  proof totals.pieces_fit(@network, @sources, @direction, budget, band_limits, by_edge)
  territories = totals.territories(by_edge, @sources.size, band_limits.size + 1)
  unserved = totals.unserved(by_edge)
  unserved_length = totals.length_of(unserved)
  reached = Reached { arrivals: @at_nodes, budget }
  prove reached.marks() == rules.reached_nodes(@network, @sources, @direction, budget)
  found_borders = borders.find(@network, reached, by_edge)
  proof borders.borders_are_reached(
    @network,
    @sources,
    @direction,
    budget,
    band_limits,
    reached.marks(),
    by_edge,
    found_borders,
  )
  Coverage { pieces: by_edge, territories, unserved, unserved_length, borders: found_borders }
}

// Returns the totals in whole units, which add up as the exact ones do. Each is less than one unit
// from its exact length. It never fails on a map that `within` made.
pub fn Coverage.whole_totals(self) -> WholeTotals fails Problem {
  claim succeeds == rounding_rules.are_in_range(@territories, @unserved_length)
  claim if fails problem { problem is :network_too_long }
  claim if succeeds {
    rounding_rules.are_figures_for(result, @territories, @unserved_length)
  }

  claim if succeeds {
    every total: Int {
      if rounding_rules.lengths_add_up(@territories, @unserved_length, total) {
        rounding_rules.figures_add_up(result, total)
      }
    }
  }

  whole_totals.round(@territories, @unserved_length)
}

fn Reach.nearest_along(self, number: Int, offset: Int) -> Arrival? {
  proved require 0 <= number < @network.edges.size, 0 <= offset <= @network.edges[number].length
  claim rules.wins_offset(@network, @sources, @direction, number, offset, result)

  edge = @network.edges[number]
  neighbors = origins.around(@on_edges.get(number) else [], offset)
  rivals = origins.with_ends(neighbors, edge, @at_nodes)
  best = origins.nearest_at(rivals, input.paces_of(edge, @direction), offset)
  proof origins.ends_and_neighbors_suffice(
    @network, @sources, @direction, @at_nodes, @on_edges, number, offset, neighbors, rivals, best,
  )
  best
}

fn Reach.pieces_of(self, number: Int, budget: Int, band_limits: [Int]) -> List<Piece> {
  proved require 0 <= number < @network.edges.size, rules.is_rising(band_limits)
  claim rules.tile(result, in_ticks(@network.edges[number].length))
  claim rules.are_right(@network, @sources, @direction, budget, band_limits, number, result)

  edge = @network.edges[number]
  edge_origins = @origins_of(number)
  edge_runs = runs.split(edge_origins, edge.length, input.paces_of(edge, @direction))
  cut = pieces.cut(edge_runs, budget, band_limits)
  proof pieces.pieces_are_right(
    @network, @sources, @direction, budget, band_limits, number, edge_origins, edge_runs, cut,
  )
  cut
}

fn Reach.origins_of(self, edge: Int) -> List<Origin> {
  proved require 0 <= edge < @network.edges.size
  claim origins.stand_for_entries(@network, @sources, @direction, edge, result)
  claim origins.is_in_order(result) and origins.lie_within(result, @network.edges[edge].length)
  claim origins.are_bounded(result, rules.paces_on(@network.edges[edge], @direction))

  found = origins.with_ends(@on_edges.get(edge) else [], @network.edges[edge], @at_nodes)
  proof origins.ends_and_sources_suffice(
    @network, @sources, @direction, @at_nodes, @on_edges, edge, found,
  )
  found
}
