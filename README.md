# reach

Works out how much of a street, pipe or cable network each depot can serve, by distance or by travel time, with trips out from the depots or in to them. It grows from all the sources together, and splits each edge at the exact points where the nearest source, the band or the budget changes the answer.

Add it to a Stet project with `stet add PATH_TO_THIS_FOLDER local/reach`, and then:

```stet
import local/reach { Edge, Network, Source }

fn main() {
  network = Network {
    node_count: 3,
    edges: [
      Edge { from: 0, to: 1, length: 9 },
      Edge { from: 1, to: 2, length: 12, is_one_way: true },
    ],
  }

  sources = [
    Source { place: :node(0) },
    Source { place: :along(edge: 0, offset: 8), head_start: 1 },
  ]
  coverage = reach.grow(network, sources).within(budget: 6, band_limits: [2])
  for edge, pieces in coverage.pieces {
    for piece in pieces {
      answer = if piece.service is some(by) {
        "source {by.source}, band {by.band}"
      } else {
        "unserved"
      }

      Console.print("edge {edge}, {piece.start} to {piece.end}: {answer}")
    }
  }
}
```
```text
edge 0, 0.0 to 2.0: source 0, band 0
edge 0, 2.0 to 3.5: source 0, band 1
edge 0, 3.5 to 5.0: source 1, band 1
edge 0, 5.0 to 9.0: source 1, band 0
edge 1, 0.0 to 2.0: source 1, band 0
edge 1, 2.0 to 6.0: source 1, band 1
edge 1, 6.0 to 12.0: unserved
```
demo/main.stet is a longer example, with totals and borders.

## By travel time
Give each edge a pace, which is the cost of each unit of its length. In milliseconds per meter, 60 km/h is 60, and 25 km/h is 144. Budgets are then times, and the map is still in meters. This finds who can get to each of two hospitals in two minutes:

```stet
import local/reach { Edge, Network, Source }

fn main() {
  network = Network {
    node_count: 3,
    edges: [
      Edge { from: 0, to: 1, length: 1000, pace: 60 },
      // A hill, which is quicker on the way down to node 1.
      Edge { from: 1, to: 2, length: 600, pace: 144, backward_pace: 90 },
    ],
  }

  hospitals = [Source { place: :node(0) }, Source { place: :node(2) }]
  coverage = reach.grow(network, hospitals, direction: :inward).within(budget: 120_000)
  for hospital, territory in coverage.territories {
    meters = territory.length
    Console.print("hospital {hospital}: {meters} m, or about {meters.to_float().to_fixed(1)}")
  }
}
```
```text
hospital 0: 43400/39 m, or about 1112.8
hospital 1: 19000/39 m, or about 487.2
```

## In whole units, for a report
`whole_totals` gives a map's totals as ordinary integers, which still add up. The map keeps its exact lengths.

```stet
import local/reach { Edge, Network, Source }

fn main() {
  road = Edge { from: 0, to: 1, length: 2000, pace: 70, backward_pace: 90 }
  depots = [Source { place: :node(0) }, Source { place: :node(1) }]
  grown = reach.grow(Network { node_count: 2, edges: [road] }, depots)
  totals = grown.within(budget: 60_000, band_limits: [20_000]).whole_totals()
  for depot, territory in totals.territories {
    Console.print("depot {depot}   {territory.length} m, by band {territory.by_band}")
  }

  Console.print("unserved  {totals.unserved_length} m")
}
```
```text
depot 0   857 m, by band [286, 571]
depot 1   667 m, by band [222, 445]
unserved  476 m
```
- **Each figure is less than one unit from its exact length,** so a whole length is unchanged.
- **The table adds up.** The territories and the unserved figure make the network's length, and each territory's bands make its figure.
- **A figure is the nearer whole number, unless a sum needs the other.** Above, 444.4 is given as 445, so that the bands make 667. The territories and the unserved length are rounded down, and then those with the largest fractions are rounded up until they add up. Each territory's figure is then shared among its bands in the same way.
- **Ties.** Of two equal fractions, the earlier source or band is rounded up first, and the unserved length comes last. So thirds of 10 are 4, 3 and 3.

It works on every map that `within` makes. If you build or edit a `Coverage` so that a total is beyond ±10^17, it fails with `:network_too_long`.

## Calls
| Call | What it returns |
|-|-|
| `reach.grow(network, sources, direction)` | A `Reach`, which you can ask about any number of budgets. The direction is `:outward` if you leave it out, or `:inward`. |
| `grown.within(budget, band_limits)` | A `Coverage`. Leave out the limits for a single band. |
| `grown.nearest(place)` | The cheapest source for one place and its cost, whatever the budget, or none if nothing can get there. It's quick, so you can call it for every customer. |
| `coverage.whole_totals()` | A `WholeTotals`, whose `territories` and `unserved_length` are the map's in whole units. Each `WholeTerritory` has a `length` and `by_band`. |

| In a `Coverage` | What it holds |
|-|-|
| `pieces` | For each edge, its pieces in order, each with a source and a band, or none if it's unserved. |
| `territories` | For each source, the length that it serves, in all and by band. |
| `unserved`, `unserved_length` | The stretches that nobody serves, and their total. |
| `borders` | Each point where the pieces of two or more sources touch, at a node or inside an edge. |

Every offset and total in a `Coverage` is a `Length`, which is an exact fraction, however long that has to be.

| With a `Length` | Write |
|-|-|
| Make one | `Length(5)` or `Length(275, 3)`. The denominator has to be from 1 to 20,000, which covers every offset. |
| Compare | `a == b`, or `a.compare(b)`, which is -1, 0 or 1 |
| Add and subtract | `a.add(b)`, `a.sub(b)` and `Length.sum(lengths)` |
| Draw | `a.to_float()` |
| Print | `"{a}"`. A whole number of tenths prints like 2.0 or 3.5, and any other length in lowest terms, like 275/3. With many paces, a total can have thousands of digits. |

## How to read it
- **Numbers.** Nodes, edges, sources and bands are numbered from 0. Number your nodes yourself, and **don't pass a map's own ids**, since every number below `node_count` takes memory even if no edge uses it.
- **Units.** You choose a unit of length and a unit of cost, and pass whole numbers. Places, pieces, borders and totals are lengths. Head starts, budgets, band limits and the nearest source's cost are costs.
- **Paces** are from 1 to 10,000. An edge's `pace` is 1 if you leave it out. Its `backward_pace` is for travel toward its `from` node, and equals its pace if you leave it out. That never opens a one-way edge the wrong way.
- **Offsets** are measured from an edge's `from` node. A source at either end of an edge is at that node.
- **Cost** is each distance that a trip travels times the pace in that direction, less its source's head start. So a head start is an advantage. For a delay, make it negative.
- **Inward,** a point's cost is that of the cheapest trip from it to the source, in both `within` and `nearest`. The trip obeys one-way edges, and pays the pace of the way that it really moves. Offsets mean the same as they do outward.
- **Bands.** With limits `[400, 800]`, band 0 has the costs up to 400, band 1 those up to 800, and band 2 the rest of the budget.
- **Bad input** fails with a `Problem` that says which item is wrong: a missing node, a negative length, a pace that's out of range, a place that's off the network, or band limits that don't rise. The network's total length can be at most 10^17, and so can a head start or a delay. So can the sum of each edge's length times the greater of its two paces. A one-way edge's backward pace is checked and counted like any other. There can be at most 2^32 nodes. Loops, parallel edges and edges of length 0 are fine.

## How long it takes
On a grid of 2 million edges with 1,000 sources, `grow` takes about 0.8 s. The time of `within` mostly depends on how many pieces the bands cut:

| Bands | Pieces | Without paces | With a hundred paces |
|-|-|-|-|
| 4 | 2 million | 0.7 s | 1 s |
| 60 | 6 million | 1.5 s | 3.5 s |
| 300 | 23 million | 5.5 s | 12 to 15 s |

With those paces and 4 bands, `whole_totals` takes about 0.01 s.

**A map whose totals run to thousands of digits takes longer than its pieces suggest.** Take a thousand pairs of sources, and join each pair by a thousand long edges at paces from 1 to 10,000. That map has 4 million pieces, and takes about 5 s.

## If you used it before it had paces
With no paces, outward, every answer has the same value and prints the same. But `Length` is no longer a `Decimal(1)`, so it has no literals, and no operators but `==` and `!=`.

| In place of | Write |
|-|-|
| `5`, `4.5` or `Length.units(45)` | `Length(5)`, `Length(9, 2)` or `Length(45, 10)` |
| `a + b`, `a - b` or `lengths.sum()` | `a.add(b)`, `a.sub(b)` or `Length.sum(lengths)` |
| `a < b` or `lengths.sort()` | `a.compare(b) < 0` or `lengths.sort_with((a, b) => a.compare(b) < 0)` |
| `F64(a)`, `a.units`, `a * n` or a Decimal's rounding | `a.to_float()`, and work from that |
| A `Length` in JSON or another format | Its text or its float |

- A `match` on a `Problem` needs two more cases, `:pace_out_of_range(edge)` and `:network_too_costly`.
- An `Edge` has two more fields, which show if you print it. A pattern that lists all the old ones needs `..`.
- `Arrival.plus` was an inner helper, and is now hidden.

## What's proved
All of this holds at any paces, in both directions. A trip never goes the wrong way along a one-way edge.
- `grow`, `within`, `nearest` and `whole_totals` finish on every input, and never panic or overflow.
- All along a served piece, its source has the cheapest trip, with ties going to the earlier source. The cost is within the budget, and in the piece's band.
- No trip within the budget travels any part of an unserved piece. `unserved` lists exactly those pieces, in order.
- An edge's pieces have no gaps or overlaps, and add up to its length exactly. None is empty, and neighbors always have different answers.
- Raising the budget never uncovers a stretch, or changes its owner or band. That's true of the exact map, but a territory's figure in whole units can fall by one.
- Say that all the sources are in a zone whose only links are one-way edges. If those all lead in, outward trips serve nothing outside the zone. If they all lead out, inward trips serve nothing outside it.
- Each territory's lengths, and the unserved length, are the sums of their pieces. Together they add up to the network's length.
- `whole_totals` works on every map that `within` makes. It gives a figure for each territory, each band and the unserved length, in the map's order, and each is less than one unit from its exact length.
- The bands' figures add up to their territory's, and the territories' and the unserved figure add up to the network's length.
- There's one border for each point that the pieces of two or more sources touch, and no others. Each names exactly those sources, in rising order. Those at nodes come first, by node, and then the rest, by edge and offset. Nodes that are joined by edges of length 0 count as one point, which is reported at the lowest of them that a trip reaches within the budget. A cost that equals the budget is within it.
- A border at a node is always at one that some source reaches within the budget.
- `nearest` returns the winning source and its cost, and returns none only if there's no trip.
- Making, adding, subtracting, summing and comparing `Length`s is exact, and `==` compares their values.
- A call fails exactly when its input is bad, as described above. The `Problem` is a real one, and any edge, source or band limit that it names is wrong in the way that it says.

The rules are defined in src/rules.stet, src/border_rules.stet and src/rounding_rules.stet. `stet add` still mentions 2 guards that could panic and 4 loops that may not terminate, since it doesn't use the claims that rule those out. A caller can say `must terminate` and `must not panic`.

Where the proofs stop:
- They don't cover how long a call takes, or running out of memory. Memory grows with the nodes, the edges and the pieces, and with the number of sources times the number of bands.
- A piece's answer needn't hold at the exact points where it starts and ends, since a neighbor may win there. To ask about one place, use `nearest`.
- They take the claims of Stet's own libraries as given, such as those of its heap, its sorts, its union-find and its big integers.
- `Length(numerator, denominator)` checks its denominator at run time. That's proved for the package's own calls, but one of yours that's out of range panics.

## What's only tested
- If several things are wrong, the `Problem` is the first, with edges before sources. That's tested on generated bad input.
- How a `Length` prints, and its floating-point value, are only tested.
- Which figures `whole_totals` rounds up, and how it settles ties, are tested by examples, and against a slow model that deals out one unit at a time.
- `whole_totals` takes less time than making the map, on the grid with a hundred paces.
- The wording of each `Problem` is tested by examples.
- `nearest` stays quick however many sources share an edge. That's tested with 100,000 sources on a line, both as one edge and cut into many.
- The search's queue gives the cheapest arrival first, which its speed depends on. checks/large/shapes.stet and checks/large/paces.stet run networks with millions of edges, and print their times. They set no limit on `grow` or `within`.
- On grids with a hundred paces, a piece takes at most three times as long as it does without paces in 60 bands, and four times in hundreds of bands. checks/large/bands.stet times that.

The proofs would share any mistake in their definitions, so tests check the answers in other ways too:
- Generated networks of up to 60 nodes and 200 edges, with paces up to 4, are compared in both directions with a slow model that walks each edge in small steps.
- The same networks are scaled up to the largest lengths and head starts, and have to give the same `Coverage` and `nearest`, scaled up. Slowed down to the largest paces, they have to give the same `Coverage`.
- The whole map of a grid of 2 million edges is compared with a plain version (checks/large/audit.stet), without paces, and with a hundred of them in each direction. So are smaller grids in 60 bands.
