# reach

Works out how much of a street, pipe or cable network each depot can serve. It grows outward from all the sources together, and splits each edge at the exact points where the nearest source, the distance band or the budget changes the answer.

Add it to a Stet project with `stet add PATH_TO_THIS_FOLDER local/reach`, and then:

```stet
import local/reach { Edge, Network, Source }

fn main() {
  network = Network {
    node_count: 3,
    edges: [
      Edge { from: 0, to: 1, length: 9 },
      Edge { from: 1, to: 2, length: 12, is_one_way: true },
    ],
  }

  sources = [
    Source { place: :node(0) },
    Source { place: :along(edge: 0, offset: 8), head_start: 1 },
  ]
  coverage = reach.grow(network, sources).within(budget: 6, band_limits: [2])
  for edge, pieces in coverage.pieces {
    for piece in pieces {
      answer = if piece.service is some(by) {
        "source {by.source}, band {by.band}"
      } else {
        "unserved"
      }

      Console.print("edge {edge}, {piece.start} to {piece.end}: {answer}")
    }
  }
}
```
```text
edge 0, 0.0 to 2.0: source 0, band 0
edge 0, 2.0 to 3.5: source 0, band 1
edge 0, 3.5 to 5.0: source 1, band 1
edge 0, 5.0 to 9.0: source 1, band 0
edge 1, 0.0 to 2.0: source 1, band 0
edge 1, 2.0 to 6.0: source 1, band 1
edge 1, 6.0 to 12.0: unserved
```
demo/main.stet is a longer example, with totals and borders.

## Calls
| Call | What it returns |
|-|-|
| `reach.grow(network, sources)` | A `Reach`, which you can ask about any number of budgets. |
| `grown.within(budget, band_limits)` | A `Coverage`. Leave out the limits for a single band. |
| `grown.nearest(place)` | The cheapest source for one place and its cost, whatever the budget, or none if nothing can get there. It's quick, so you can call it for every customer. |

| In a `Coverage` | What it holds |
|-|-|
| `pieces` | For each edge, its pieces in order, each with a source and a band, or none if it's unserved. |
| `territories` | For each source, the length that it serves, in all and by band. |
| `unserved`, `unserved_length` | The stretches that nobody serves, and their total. |
| `borders` | Each point where the pieces of two or more sources touch, at a node or inside an edge. |

## How to read it
- **Numbers.** Nodes, edges, sources and bands are numbered from 0. Lengths, offsets, head starts and budgets are whole numbers in a unit that you choose. Fronts can meet at a half, so results are a `Length`, which is an exact decimal with one place.
- **Offsets** are measured from an edge's `from` node. A source at either end of an edge is at that node.
- **Cost** is the distance traveled from a source, minus its head start. So a head start of 100 reaches 100 further. For a delay, make it negative.
- **Bands.** With limits `[400, 800]`, band 0 has the costs up to 400, band 1 those up to 800, and band 2 the rest of the budget.
- **Bad input** fails with a `Problem` that says which item is wrong: a missing node, a negative length, a place that's off the network, or band limits that don't rise. The network's total length can be at most 10^17, and so can a head start or a delay. It can have at most 2^32 nodes, and each takes memory even if no edge uses it. Loops, parallel edges and edges of length 0 are fine.

On a grid of 2 million edges with 1,000 sources, `grow` takes about 0.7 s and `within` about 0.4 s.

## What's proved
src/rules.stet defines the rules in terms of trips over the network, which never go the wrong way along a one-way edge. src/border_rules.stet defines the borders in terms of the pieces.
- `grow`, `within` and `nearest` finish on every input, and never panic or overflow. `stet add` still mentions 2 loops that may not terminate, since it doesn't use the claims that show they do. A caller can say `must terminate` and `must not panic`.
- Each served piece belongs to the source whose trip to it is cheapest, with ties going to the earlier source. It's within the budget, and in the band of its cost. No trip reaches an unserved piece within the budget. This is proved for every tenth of a unit along every edge.
- An edge's pieces have no gaps or overlaps, and add up to its length exactly. None is empty, and neighbors always have different answers.
- Raising the budget never uncovers anything, or changes its owner or band.
- If all the sources are in a zone whose only links are one-way edges leading in, no edge that starts outside it is served.
- Each territory's lengths, and the unserved length, are the sums of their pieces. Together they add up to the network's length.
- `unserved` lists exactly the unserved pieces, in order. No trip covers a tenth of one within the budget.
- There's one border for each point that the pieces of two or more sources touch, and no others. Each names exactly those sources, in rising order. Those at nodes come first, by node, and then the rest, by edge and offset. Nodes that are joined by edges of length 0 count as one point, which is reported at the lowest of them.
- `nearest` returns the winning source and its cost, and returns none only if there's no trip.
- A call fails exactly when its input is bad, as described above. The `Problem` is a real one, and any edge, source or band limit that it names is wrong in the way that it says.

Where the proofs stop:
- They don't cover how long a call takes, or running out of memory. Memory grows with the nodes, the edges and the pieces, and with the number of sources times the number of bands.
- They take the claims of Stet's own libraries as given, such as those of its heap, its sorts and its union-find.
- `piece.length()` checks at run time that its answer fits in a `Length`. That's proved for the package's own calls, but a piece that you make up can panic.

## What's only tested
- If several things are wrong, the `Problem` is the first, with edges before sources. That's tested on generated bad input.
- The wording of each `Problem` is tested by examples.
- `nearest` stays quick however many sources share an edge. That's tested with 100,000 sources on a line, both as one edge and cut into many.
- The search's queue gives the cheapest arrival first, which its speed depends on. test/large.stet runs networks with millions of edges, and prints their times. It sets no limit on them.

The proofs would share any mistake in their definitions, so tests check the answers in other ways too:
- Generated networks of up to 60 nodes and 200 edges are compared with a slow model that walks a quarter of a unit at a time.
- The same networks are scaled up to the largest lengths and head starts, and have to give the same `Coverage` and `nearest`, scaled up.
- The whole map of a grid of 2 million edges is compared with a plain version (test/audit.stet).
