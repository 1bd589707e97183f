fn two_nodes(take edges: List<Edge>) -> Network { Network { node_count: 2, edges } }

fn edge_of(length: Int) -> Edge { Edge { from: 0, to: 1, length } }

test "an edge has to join nodes that exist" {
  (from, to) = each((-1, 0), (0, -1), (2, 0), (0, 2))
  network = two_nodes([edge_of(1), Edge { from, to, length: 1 }])
  expect check_network(network) fails :no_such_node(1)
}

test "a length can be zero, but not negative" {
  check_network(two_nodes([edge_of(0)]))
  expect check_network(two_nodes([edge_of(0), edge_of(-1)])) fails :negative_length(1)
}

test "the total length has a limit" {
  check_network(two_nodes([edge_of(1), edge_of(max_distance - 1)]))
  too_long = edge_of(each(max_distance, Int.max_value()))
  expect check_network(two_nodes([edge_of(1), too_long])) fails :network_too_long
}

test "the number of nodes has a limit" {
  check_network(Network { node_count: max_nodes, edges: [] })
  expect check_network(Network { node_count: max_nodes + 1, edges: [] }) fails :too_many_nodes
}

test "a source has to be on the network" {
  network = two_nodes([edge_of(5)])
  check_sources(network, [Source { place: :along(0, 0) }, Source { place: :along(0, 5) }])
  place: Place = each(:node(-1), :node(2), :along(-1, 0), :along(1, 0), :along(0, -1), :along(0, 6))
  sources = [Source { place: :node(1) }, Source { place }]
  expect check_sources(network, sources) fails :source_off_network(1)
}

test "a head start has a limit in both directions" {
  network = two_nodes([])
  limit = each(max_distance, -max_distance)
  check_sources(network, [Source { place: :node(0), head_start: limit }])
  beyond = Source { place: :node(0), head_start: limit + limit.sign() }
  expect check_sources(network, [beyond]) fails :head_start_too_large(0)
}
