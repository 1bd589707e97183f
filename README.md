# reach

This Stet package works out how much of a street, pipe or cable network each depot can serve. You give it the network, the depots and a travel budget, and it gives you a map that says which depot serves each stretch, which stretches nobody serves, and where the territories meet.

The package calls a depot a *source*. Each stretch goes to the source with the cheapest trip, by distance or by travel time, and trips can run out from the sources or in to them. Edges are split at the exact points where the answer changes, so nothing in a map is rounded.

## Making a map
Add the package to a Stet project with `stet add PATH_TO_THIS_FOLDER local/reach`. A map then takes three steps:
1. Describe the network as numbered nodes that are joined by edges, and put each source at a node or partway along an edge.
2. Call `reach.grow`, which finds the cheapest trips from all the sources together.
3. Call `within` on the result, with a budget. If you also give it band limits, it divides each territory into bands by cost, such as near and far.

This program maps two streets with two sources, and prints the *pieces* that each street is cut into:

```stet
import local/reach { Edge, Network, Source }

fn main() {
  network = Network {
    node_count: 3,
    edges: [
      Edge { from: 0, to: 1, length: 9 },
      Edge { from: 1, to: 2, length: 12, is_one_way: true },
    ],
  }

  sources = [
    Source { place: :node(0) },
    Source { place: :along(edge: 0, offset: 8), head_start: 1 },
  ]
  coverage = reach.grow(network, sources).within(budget: 6, band_limits: [2])
  for edge, pieces in coverage.pieces {
    for piece in pieces {
      answer = if piece.service is some(by) {
        "source {by.source}, band {by.band}"
      } else {
        "unserved"
      }

      Console.print("edge {edge}, {piece.start} to {piece.end}: {answer}")
    }
  }
}
```
```text
edge 0, 0.0 to 2.0: source 0, band 0
edge 0, 2.0 to 3.5: source 0, band 1
edge 0, 3.5 to 5.0: source 1, band 1
edge 0, 5.0 to 9.0: source 1, band 0
edge 1, 0.0 to 2.0: source 1, band 0
edge 1, 2.0 to 6.0: source 1, band 1
edge 1, 6.0 to 12.0: unserved
```

The demo is a longer example, which maps a small town and prints its totals and borders too. To run it, type `stet run demo/main.stet` in this folder.

## By travel time
Give each edge a pace, which is the cost of each unit of its length. In milliseconds per meter, 60 km/h is 60, and 25 km/h is 144. Budgets are then times, and the map is still in meters. This finds who can get to each of two hospitals in two minutes:

```stet
import local/reach { Edge, Network, Source }

fn main() {
  network = Network {
    node_count: 3,
    edges: [
      Edge { from: 0, to: 1, length: 1000, pace: 60 },
      // A hill, which is quicker on the way down to node 1.
      Edge { from: 1, to: 2, length: 600, pace: 144, backward_pace: 90 },
    ],
  }

  hospitals = [Source { place: :node(0) }, Source { place: :node(2) }]
  coverage = reach.grow(network, hospitals, direction: :inward).within(budget: 120_000)
  for hospital, territory in coverage.territories {
    meters = territory.length
    Console.print("hospital {hospital}: {meters} m, or about {meters.to_float().to_fixed(1)}")
  }
}
```
```text
hospital 0: 43400/39 m, or about 1112.8
hospital 1: 19000/39 m, or about 487.2
```

## In whole units, for a report
`whole_totals` gives a map's totals as ordinary integers, which still add up. The map keeps its exact lengths.

```stet
import local/reach { Edge, Network, Source }

fn main() {
  road = Edge { from: 0, to: 1, length: 2000, pace: 70, backward_pace: 90 }
  depots = [Source { place: :node(0) }, Source { place: :node(1) }]
  grown = reach.grow(Network { node_count: 2, edges: [road] }, depots)
  totals = grown.within(budget: 60_000, band_limits: [20_000]).whole_totals()
  for depot, territory in totals.territories {
    Console.print("depot {depot}   {territory.length} m, by band {territory.by_band}")
  }

  Console.print("unserved  {totals.unserved_length} m")
}
```
```text
depot 0   857 m, by band [286, 571]
depot 1   667 m, by band [222, 445]
unserved  476 m
```
- **Each figure is less than one unit from its exact length,** so a whole length is unchanged.
- **The table adds up.** The territories and the unserved figure make the network's length, and each territory's bands make its figure.
- **A figure is the nearer whole number, unless a sum needs the other.** Above, 444.4 is given as 445, so that the bands make 667. The territories and the unserved length are rounded down, and then those with the largest fractions are rounded up until they add up. Each territory's figure is then shared among its bands in the same way.
- **Ties.** Of two equal fractions, the earlier source or band is rounded up first, and the unserved length comes last. So thirds of 10 are 4, 3 and 3.

It works on every map that `within` makes. If you build or edit a `Coverage` so that a total is beyond ±10^17, it fails with `:network_too_long`.

## The calls and their results
There are four main calls.

| Call | What it returns |
|-|-|
| `reach.grow(network, sources, direction)` | A `Reach`, which you can ask about any number of budgets. The direction is `:outward` if you leave it out, or `:inward`. |
| `grown.within(budget, band_limits)` | A `Coverage`. Leave out the limits for a single band. |
| `grown.nearest(place)` | The cheapest source for one place and its cost, whatever the budget, or none if nothing can get there. It's quick, so you can call it for every customer. |
| `coverage.whole_totals()` | A `WholeTotals`, whose `territories` and `unserved_length` are the map's in whole units. Each `WholeTerritory` has a `length` and `by_band`. |

A map is a `Coverage`, which has these fields.

| In a `Coverage` | What it holds |
|-|-|
| `pieces` | For each edge, its pieces in order. Each has a `start`, an `end` and a `service`, which is a source and a band, or none if the piece is unserved. |
| `territories` | For each source, a `Territory`, which has the `length` that it serves and that length `by_band`. |
| `unserved`, `unserved_length` | The stretches that nobody serves, and their total. |
| `borders` | A `Border` for each `point` where the pieces of two or more `sources` touch, at a node or inside an edge. |

Every offset and total in a `Coverage` is a `Length`, which is an exact fraction, however long that has to be. To get the length of one piece, call `piece.length()`.

| With a `Length` | Write |
|-|-|
| Make one | `Length(5)` or `Length(275, 3)`. The denominator has to be from 1 to 20,000, which covers every offset. |
| Compare | `a == b`, or `a.compare(b)`, which is -1, 0 or 1 |
| Add and subtract | `a.add(b)`, `a.sub(b)` and `Length.sum(lengths)` |
| Draw | `a.to_float()` |
| Print | `"{a}"`. A whole number of tenths prints like 2.0 or 3.5, and any other length in lowest terms, like 275/3. With many paces, a total can have thousands of digits. |

You can put a `Length`, a piece, an unserved stretch or a border's point in a string. **A whole `Coverage`, `Territory`, `Border` or `WholeTotals` can't be put in a string,** and nor can a `WholeTerritory`. Print its parts, as in `"{territory.length} {territory.by_band}"`, or call `trace(coverage)` to see all of it while you debug.

## Units, costs and limits
- **Numbers.** Nodes, edges, sources and bands are numbered from 0. Number your nodes yourself, and **don't pass a map's own ids**, since every number below `node_count` takes memory even if no edge uses it.
- **Units.** You choose a unit of length and a unit of cost, and pass whole numbers. Places, pieces, borders and totals are lengths. Head starts, budgets, band limits and the nearest source's cost are costs.
- **Paces** are from 1 to 10,000. An edge's `pace` is 1 if you leave it out. Its `backward_pace` is for travel toward its `from` node, and equals its pace if you leave it out. That never opens a one-way edge the wrong way.
- **Offsets** are measured from an edge's `from` node. A source at either end of an edge is at that node.
- **Cost** is each distance that a trip travels times the pace in that direction, less its source's head start. So a head start is an advantage. For a delay, make it negative. A cost that equals the budget is within it.
- **Inward,** a point's cost is that of the cheapest trip from it to the source, in both `within` and `nearest`. The trip obeys one-way edges, and pays the pace of the way that it really moves. Offsets mean the same as they do outward.
- **Bands.** With limits `[400, 800]`, band 0 has the costs up to 400, band 1 those up to 800, and band 2 the rest of the budget.
- **Borders** at nodes come first, in order of their nodes, and then the rest, by edge and offset. Each lists its sources in rising order. Nodes that are joined by edges of length 0 count as one point, which is reported at the lowest of them that a trip reaches within the budget.
- **Bad input** fails with a `Problem` that says which item is wrong: a missing node, a negative length, a pace that's out of range, a place that's off the network, or band limits that don't rise.
- **Limits.** The network's total length can be at most 10^17, and so can a head start or a delay. So can the sum of each edge's length times the greater of its two paces. A one-way edge's backward pace is checked and counted like any other. There can be at most 2^32 nodes. Loops, parallel edges and edges of length 0 are fine.

## How long it takes
On a grid of 2 million edges with 1,000 sources, `grow` takes about 0.8 s. The time of `within` mostly depends on how many pieces the bands cut:

| Bands | Pieces | Without paces | With a hundred paces |
|-|-|-|-|
| 4 | 2 million | 0.7 s | 1 s |
| 60 | 6 million | 1.5 s | 3.5 s |
| 300 | 23 million | 5.5 s | 12 to 15 s |

With those paces and 4 bands, `whole_totals` takes about 0.01 s.

**A map whose totals run to thousands of digits takes longer than its pieces suggest.** Take a thousand pairs of sources, and join each pair by a thousand long edges at paces from 1 to 10,000. That map has 4 million pieces, and takes about 5 s.

## What's proved
Stet's prover has checked what follows for every input, at any paces and in both directions.

**The map is right.** All along a served piece, its source has the cheapest trip, and a tie goes to the earlier source. That trip's cost is within the budget and in the piece's band. No trip within the budget travels any part of an unserved piece. `nearest` returns the winning source and its cost, and returns none only if there's no trip.

**No length is lost.** An edge's pieces have no gaps or overlaps, and add up to its length exactly. None is empty, and neighbors always have different answers. `unserved` lists exactly the unserved pieces, in order. Each total is the sum of its pieces, and the territories and the unserved length add up to the network's length. Making, adding, subtracting, summing and comparing `Length`s is exact, and `==` compares their values.

**The borders are right.** There's one for each point that the pieces of two or more sources touch, and there are no others. Each names exactly those sources, and has the place and the order that are described above. A border at a node is always at one that some source reaches within the budget.

**A report adds up.** `whole_totals` works on every map that `within` makes. It gives a figure for each territory, each band and the unserved length, in the map's order, and each is less than one unit from its exact length. The bands' figures add up to their territory's, and the rest add up to the network's length.

**Raising the budget loses nothing.** It never uncovers a stretch, or changes its owner or band. That's true of the exact map, but a territory's figure in whole units can fall by one.

**One-way edges are respected.** No trip goes the wrong way along one. So if all the sources are in a zone whose only links are one-way edges that lead in, outward trips serve nothing outside it. If the links all lead out, the same is true of inward trips.

**Only bad input fails.** `grow`, `within`, `nearest` and `whole_totals` always finish, and never panic or overflow. A call fails exactly when its input is bad, as described above. Its `Problem` is a real one, and any edge, source or band limit that it names is wrong in the way that it says.

### Where the proofs stop
- They don't cover how long a call takes, or running out of memory. Memory grows with the nodes, the edges and the pieces, and with the number of sources times the number of bands.
- A piece's answer needn't hold at the exact points where it starts and ends, since a neighbor may win there. To ask about one place, use `nearest`.
- They take the claims of Stet's own libraries as given, such as those of its heap, its sorts, its union-find and its big integers.
- `Length(numerator, denominator)` checks its denominator at run time. That's proved for the package's own calls, but one of yours that's out of range panics.

`stet add` mentions 2 guards that could panic and 4 loops that may not terminate, since it doesn't use the claims that rule those out. A caller can still say `must terminate` and `must not panic`.

## What's only tested
**Some details of the answers are only tested.** If several things are wrong with the input, the `Problem` is the first, with edges before sources, and that's tested on generated bad input. Which figures `whole_totals` rounds up, and how it settles ties, are tested by examples and against a slow model that deals out one unit at a time. The wording of each `Problem`, how a `Length` prints and its floating-point value are only tested too.

**Speed is only tested.**
- `nearest` stays quick with 100,000 sources on a line, both as one edge and cut into many.
- On the grid with a hundred paces, `whole_totals` takes less time than making the map.
- On grids with a hundred paces, a piece takes at most three times as long as it does without paces in 60 bands, and four times in hundreds of bands.
- The search's queue gives the cheapest arrival first, which its speed depends on.
- Networks with millions of edges are mapped and their times are printed, but those checks set no limit on `grow` or `within`.

**The proofs would share any mistake in their definitions,** which are in src/rules.stet, src/border_rules.stet and src/rounding_rules.stet. So tests check the answers in other ways too.
- Generated networks of up to 60 nodes and 200 edges, with paces up to 4, are compared in both directions with a slow model that walks each edge in small steps.
- The same networks are scaled up to the largest lengths and head starts, and have to give the same `Coverage` and `nearest`, scaled up. Slowed down to the largest paces, they have to give the same `Coverage`.
- The whole map of a grid of 2 million edges is compared with a plain version (checks/large/audit.stet), without paces, and with a hundred of them in each direction. So are smaller grids in 60 bands.

## Working on the package
`stet test` runs the quick tests, `stet test --scripts` adds the large networks and the timings, and `stet prove` checks the proofs. AGENTS.md says where each kind of file goes, and NOTES.md has the rules that a change has to keep. If you have code that was written for an earlier version, see UPGRADING.md.
