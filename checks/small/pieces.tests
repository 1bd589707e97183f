import reach { Edge, Length, Network, Piece, Service, Source }
import ./model
import ./worlds { Shape }

fn street(length: Int, is_one_way: Bool = false) -> Network {
  Network { node_count: 2, edges: [Edge { from: 0, to: 1, length, is_one_way }] }
}

fn served(start: Length, end: Length, source: Int, band: Int) -> Piece {
  Piece { start, end, service: Service { source, band } }
}

fn unserved(start: Length, end: Length) -> Piece { Piece { start, end, service: none } }

test "an edge is cut at each band, and where two territories meet" {
  grown = reach.grow(street(9), [Source { place: :node(0) }, Source { place: :node(1) }])
  expect grown.within(5, [2]).pieces[0] == [
    served(Length(0), Length(2), 0, 0),
    served(Length(2), Length(9, 2), 0, 1),
    served(Length(9, 2), Length(7), 1, 1),
    served(Length(7), Length(9), 1, 0),
  ]
  expect grown.within(4).pieces[0] == [
    served(Length(0), Length(4), 0, 0),
    unserved(Length(4), Length(5)),
    served(Length(5), Length(9), 1, 0),
  ]
}

test "a source partway along spreads both ways, unless the edge is one-way" {
  sources = [Source { place: :along(0, 4), head_start: 1 }]
  expect reach.grow(street(9), sources).within(2).pieces[0] == [
    unserved(Length(0), Length(1)),
    served(Length(1), Length(7), 0, 0),
    unserved(Length(7), Length(9)),
  ]
  expect reach.grow(street(9, is_one_way: true), sources).within(2).pieces[0] == [
    unserved(Length(0), Length(4)),
    served(Length(4), Length(7), 0, 0),
    unserved(Length(7), Length(9)),
  ]
}

test "a head start leaves room for a negative budget and negative band limits" {
  grown = reach.grow(street(10), [Source { place: :node(0), head_start: 10 }])
  coverage = grown.within(-3, [-8, -5, 0])
  expect coverage.pieces[0] == [
    served(Length(0), Length(2), 0, 0),
    served(Length(2), Length(5), 0, 1),
    served(Length(5), Length(7), 0, 2),
    unserved(Length(7), Length(10)),
  ]
  expect coverage.territories[0].length == Length(7)
  expect coverage.territories[0].by_band == [Length(2), Length(3), Length(2), Length(0)]
}

test "pieces, stretches and points print by their parts" {
  (start, end) = (Length(0), Length(9, 2))
  expect "{served(start, end, 1, 2)}"
    == `Piece { start: 0.0, end: 4.5, service: some(Service { source: 1, band: 2 }) }`
  expect "{unserved(start, end)}" == `Piece { start: 0.0, end: 4.5, service: none }`
  stretch = reach.Stretch { edge: 1, start, end }
  expect "{stretch}" == `Stretch { edge: 1, start: 0.0, end: 4.5 }`
  expect "{reach.Point.node(3)} {reach.Point.along(0, end)}" == "node(3) along(0, 4.5)"
}

test "the largest numbers still give exact answers" {
  length = reach.max_distance - 1
  head_start = each(-reach.max_distance, reach.max_distance)
  sources = [Source { place: :node(0), head_start }, Source { place: :node(1), head_start }]
  grown = reach.grow(street(length), sources)
  (middle, end) = (Length(length, 2), Length(length))
  expect grown.within(Int.max_value(), [Int.min_value(), Int.max_value()]).pieces[0]
    == [served(Length(0), middle, 0, 1), served(middle, end, 1, 1)]
  expect grown.within(Int.min_value()).pieces[0] == [unserved(Length(0), end)]
}

test "the largest difference in head starts leaves the late source nothing" {
  most = reach.max_distance
  late = Source { place: :along(0, each(0, 1, most)), head_start: -most }
  early = Source { place: :node(each(0, 1)), head_start: most }
  expect reach.grow(street(most), [late, early]).within(0).pieces[0]
    == [served(Length(0), Length(most), 1, 0)]
}

test "every edge's pieces are the model's" (seed: u32) {
  world = worlds.world_of(each(Shape.all), seed)
  expect world.coverage().pieces == model.pieces(world)
}

test "raising the budget keeps every served piece's owner and band" (seed: u32, raise: u8) {
  world = worlds.world_of(each(Shape.all), seed)
  grown = world.grown()
  raised = grown.within(world.budget + Int(raise), world.limits)
  for edge, pieces in grown.within(world.budget, world.limits).pieces {
    for piece in pieces.filter(piece => piece.service is not none) {
      expect raised.pieces[edge].any(wider => {
        wider.start.compare(piece.start) <= 0
          and piece.end.compare(wider.end) <= 0
          and wider.service == piece.service
      })
    }
  }
}
