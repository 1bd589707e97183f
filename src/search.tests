// 0 --4-- 1 --6-- 2, and node 3 by itself.
fn street(is_one_way: Bool = false) -> Network {
  Network {
    node_count: 4,
    edges: [
      Edge { from: 0, to: 1, length: 4, is_one_way },
      Edge { from: 1, to: 2, length: 6, is_one_way },
    ],
  }
}

fn costs(network: Network, sources: [Source]) -> List<Int?> {
  nearest_to_nodes(network, sources, :outward).map(arrival => arrival?.cost)
}

test "a source reaches the nodes that are joined to it" {
  expect costs(street(), [Source { place: :node(2) }]) == [10, 6, 0, none]
  expect costs(street(), [Source { place: :along(1, 1) }]) == [5, 1, 5, none]
}

test "a head start comes off the cost, and a negative one is a delay" {
  expect costs(street(), [Source { place: :node(0), head_start: 5 }]) == [-5, -1, 5, none]
  expect costs(street(), [Source { place: :node(0), head_start: -5 }]) == [5, 9, 15, none]
}

test "a one-way edge is only followed forward" {
  one_way = street(is_one_way: true)
  expect costs(one_way, [Source { place: :node(1) }]) == [none, 0, 6, none]
  expect costs(one_way, [Source { place: :along(1, 1) }]) == [none, none, 5, none]
}

test "a source at the very start of a one-way edge is at that node" {
  expect costs(street(is_one_way: true), [Source { place: :along(1, 0) }]) == [none, 0, 6, none]
}

test "a tie goes to the earlier source, whichever gets there first in the search" {
  tied = [Source { place: :node(0) }, Source { place: :node(2), head_start: 2 }]
  sources = each(copy tied[..], tied.reversed())
  expect nearest_to_nodes(street(), sources, :outward)[1] == Arrival { cost: 4, source: 0 }
}

test "a detour is taken if it's shorter" {
  var network = street()
  network.edges.push(Edge { from: 0, to: 2, length: 11 })
  expect costs(network, [Source { place: :node(0) }]) == [0, 4, 10, none]
}

// Any other order would give the same answers, and pass the proofs, but could take far longer.
test "the queue gives the winning arrival first" (offers: List<(i8, u8)>) {
  var search = Search { best: List.filled(offers.size, none), queue: Heap() }
  for node, (cost, source) in offers { search.offer(node, Arrival { cost, source }) }
  for (cost, source) in offers.sorted() {
    expect search.queue.pop(is_sooner)?.arrival == Arrival { cost, source }
  }
}
