// A slow, plain model of the spec, which calls none of the package's functions but Length's. It
// puts marks all along each edge, and walks from mark to mark, for one source at a time.
//
// It cuts each edge into equal slices, so short that an answer can only change where two meet.
// There's a mark at each end of a slice, and one in the middle that stands for all of it.

import reach { Border, Direction, Edge, Length, Network, Piece, Place, Service }
import ./worlds { World }

// Costs are multiplied by this, which makes every step's cost whole for paces up to 4.
pub const scale = 1680

// A node, or a point that's strictly inside an edge.
pub type Mark = node(Int) | inside(edge: Int, steps: Int)

pub data Winner { scaled_cost: Int, source: Int }

// A move that a trip can make.
data Step { from: Mark, to: Mark, scaled_cost: Int }

// Without paces, the slices are halves.
fn slices_per_unit(edge: Edge) -> Int {
  backward = edge.backward_pace else edge.pace
  common = edge.pace.gcd(backward)
  edge.pace * backward * (edge.pace + backward) / (common * common)
}

pub fn mark_on(network: Network, number: Int, steps: Int) -> Mark {
  edge = network.edges[number]
  if steps == 0 { return :node(edge.from) }
  if steps == 2 * slices_per_unit(edge) * edge.length { return :node(edge.to) }
  :inside(number, steps)
}

pub fn mark_at(network: Network, place: Place) -> Mark {
  match place {
    :node(node) => :node(node)
    :along(edge, offset) =>
      mark_on(network, edge, 2 * slices_per_unit(network.edges[edge]) * offset)
  }
}

// Returns the winner at each mark that has any trip.
pub fn winners(world: World) -> Map<Mark, Winner> {
  steps = steps_of(world.network)
    .group_by(step => if world.direction is :outward { step.from } else { step.to })
  var best = Map<Mark, Winner>()
  for index, source in world.sources {
    for mark, traveled in trip_costs(steps, mark_at(world.network, source.place), world.direction) {
      scaled_cost = traveled - scale * source.head_start
      if best.get(mark) is some(earlier) and earlier.scaled_cost <= scaled_cost { continue }
      best[mark] = Winner { scaled_cost, source: index }
    }
  }

  best
}

// Returns the answer for each slice of each edge.
pub fn slices(world: World) -> List<List<Service?>> {
  best = winners(world)
  edges = world.network.edges
  List.filled_by(
    edges.size,
    edge => List.filled_by(slices_per_unit(edges[edge]) * edges[edge].length, slice => {
      winner = try best.get(:inside(edge, 2 * slice + 1))
      if winner.scaled_cost > scale * world.budget { return none }
      band = world.limits.count(limit => winner.scaled_cost > scale * limit)
      Service { source: winner.source, band }
    }),
  )
}

// Joins the neighboring slices of each edge that have the same answer.
pub fn pieces(world: World) -> List<List<Piece>> {
  var by_edge = List.filled(world.network.edges.size, List<Piece>())
  for edge, services in slices(world) {
    per_unit = slices_per_unit(world.network.edges[edge])
    var done = 0
    for same in services.chunks_by(service => service) {
      start = Length(done, per_unit)
      done += same.size
      by_edge[edge].push(Piece { start, end: Length(done, per_unit), service: same[0] })
    }
  }

  by_edge
}

// Returns the total length that has each answer, multiplied by `scale`.
pub fn scaled_lengths(world: World) -> Map<Service?, Int> {
  var lengths = Map<Service?, Int>()
  for edge, services in slices(world) {
    slice_length = scale / slices_per_unit(world.network.edges[edge])
    for service in services { lengths.get_or_insert(service, 0) += slice_length }
  }

  lengths
}

// Lists the owners of the slices that touch each point, and keeps the points that have several.
pub fn borders(world: World) -> List<Border> {
  network = world.network
  reached = winners(world).filter((_, winner) => winner.scaled_cost <= scale * world.budget)
  var owners = Map<Mark, Set<Int>>()
  for node in 0..network.node_count { owners[:node(node)] = Set() }
  for edge, services in slices(world) {
    for slice, service in services {
      source = service?.source else continue
      for steps in [2 * slice, 2 * slice + 2] {
        mark = lowest_reached_at(network, reached, mark_on(network, edge, steps))
        owners.get_or_insert(mark, Set()).add(source)
      }
    }
  }

  owners.filter_map((mark, sources) => {
    if sources.size < 2 { return none }
    Border {
      point: match mark {
        :node(node) => :node(node)
        :inside(edge, steps) =>
          :along(edge, Length(steps, 2 * slices_per_unit(network.edges[edge])))
      },
      sources: sources.keys().sorted(),
    }
  })
}

fn lowest_reached_at(network: Network, reached: Map<Mark, Winner>, mark: Mark) -> Mark {
  :node(node) = mark else return mark
  var same = Set.of([node])
  for _ in 0..network.node_count {
    for edge in network.edges {
      if edge.length == 0 and (same.has(edge.from) or same.has(edge.to)) {
        same.extend([edge.from, edge.to])
      }
    }
  }

  lowest = same.filter(other => reached.has(:node(other))).keys().min()
  :node(lowest else panic("a served slice touches a point that isn't reached"))
}

fn steps_of(network: Network) -> List<Step> {
  var steps = List<Step>()
  for index, edge in network.edges {
    per_unit = 2 * slices_per_unit(edge)
    var pairs = List.filled_by(
      per_unit * edge.length,
      at => (mark_on(network, index, at), mark_on(network, index, at + 1)),
    )
    if edge.length == 0 { pairs.push((:node(edge.from), :node(edge.to))) }
    length = min(edge.length, 1) * scale / per_unit
    for (from, to) in pairs {
      steps.push(Step { from, to, scaled_cost: length * edge.pace })
      if edge.is_one_way { continue }
      steps.push(Step {
        from: to,
        to: from,
        scaled_cost: length * (edge.backward_pace else edge.pace),
      })
    }
  }

  steps
}

// Makes trips longer a step at a time: an outward one at its end, and an inward one at its start.
fn trip_costs(steps: Map<Mark, List<Step>>, source: Mark, direction: Direction) -> Map<Mark, Int> {
  var found = Map<Mark, Int>(), pending = Deque<(Mark, Int)>()
  pending.push_back((source, 0))
  while pending.pop_front() is some((mark, cost)) {
    if found.get(mark) is some(known) and known <= cost { continue }
    found[mark] = cost
    joining = steps.get(mark) else continue
    for step in joining {
      next = if direction is :outward { step.to } else { step.from }
      pending.push_back((next, cost + step.scaled_cost))
    }
  }

  found
}
