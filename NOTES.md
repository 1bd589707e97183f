# Notes

## Open questions
None.

## Rules that must always hold
They hold at any paces, both outward and inward.
1. Each stretch belongs to the source with the cheapest trip, and a tie goes to the earlier source. A trip pays the pace of the direction in which it really moves.
2. The pieces of an edge add up to its length exactly, with no gap and no overlap.
3. A stretch is served exactly when it's within the budget, and it's shown in the band of its cost.
4. Raising the budget never uncovers anything, or changes its owner or band.
5. No trip goes the wrong way along a one-way edge, whatever its backward pace.
6. The totals, the unserved stretches and the borders agree with the pieces.
7. Every call finishes without a panic, given the memory. It fails only on bad input, with a `Problem` that names what's wrong.
8. `nearest` stays quick, however large the network is and however many sources share an edge.
9. Nothing in a map is rounded, and nothing is refused because a fraction grew large. The totals add up to the network's length exactly, and each territory's bands add up to its total. Their figures in whole units do too.
10. Each figure in whole units is less than one unit from its exact length, and the same map always gives the same figures.
11. A border at a node is always at one that some source reaches within the budget.

## Other rules
- Pieces always have some length. An edge of length 0 has none, and a source that only wins a single point has no territory and is on no border, though `nearest` names it.
- Nodes that are joined by edges of length 0 count as one point for borders, which is reported at the lowest of them that a source reaches within the budget. So the same border can move to a lower node as the budget rises.
- Where a territory ends at an unserved stretch, there's no border.
- On an edge of length 0, offset 0 is the `from` node, inward as well as outward.
- A budget or a band limit can be any Int, even a negative one, since a head start makes costs negative. A band that's beyond the budget is empty.
- Edges are checked in order, each for its nodes, its length, its paces, the total length so far and the total cost so far. So an edge that takes both totals over the limit gives `network_too_long`, as it does without paces.
- Figures in whole units depend only on a `Coverage`'s totals. If a caller has edited those so that they don't add up, each figure is still less than one unit from its length, and the sums come as near as that allows.
