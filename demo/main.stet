// Maps what two depots can serve in a small town. Lengths are in meters.
//
//     0 ----- High Street ----- 1 ----- Station Road ----- 2
//     |                         |                          ^
//   Mill Lane               Market Row                 Gas Alley
//     |                         |                          |
//     3 ------- The Quay ------ 4 ------ Ferry Road ------ 5

import reach { Edge, Network, Piece, Source }

const streets: List<(Text, Edge)> = [
  ("High Street", Edge { from: 0, to: 1, length: 600 }),
  ("Station Road", Edge { from: 1, to: 2, length: 625 }),
  ("Mill Lane", Edge { from: 0, to: 3, length: 300 }),
  ("Market Row", Edge { from: 1, to: 4, length: 300 }),
  ("Gas Alley", Edge { from: 5, to: 2, length: 300, is_one_way: true }),
  ("The Quay", Edge { from: 3, to: 4, length: 600 }),
  ("Ferry Road", Edge { from: 4, to: 5, length: 625 }),
]

const depots: List<(Text, Source)> = [
  ("West", Source { place: :along(edge: 0, offset: 200) }),
  ("Station", Source { place: :node(2), head_start: 100 }),
]

const bands: List<Text> = ["near", "far"]

fn describe(piece: Piece) -> Text {
  service = piece.service else return "unserved"
  "{depots[service.source].0}, {bands[service.band]}"
}

fn main() {
  network = Network { node_count: 6, edges: streets.map(((_, edge)) => edge) }
  grown = reach.grow(network, depots.map(((_, source)) => source))
  coverage = grown.within(budget: 800, band_limits: [400])

  for edge, pieces in coverage.pieces {
    Console.print(streets[edge].0)
    for piece in pieces {
      Console.print("  {piece.start} to {piece.end}: {describe(piece)}")
    }
  }

  Console.print("")
  for source, territory in coverage.territories {
    Console.print(
      "{depots[source].0} serves {territory.length} m, of which {territory.by_band[0]} m is near"
    )
  }

  Console.print("{coverage.unserved_length} m is unserved")
  for border in coverage.borders {
    names = border.sources.map(source => depots[source].0).join(" and ")
    Console.print(match border.point {
      :node(node) => "{names} meet at junction {node}"
      :along(edge, offset) => "{names} meet {offset} m along {streets[edge].0}"
    })
  }
}
