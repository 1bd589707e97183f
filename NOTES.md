# Notes

## Rules that must always hold
They hold at any paces, both outward and inward.
1. Each stretch belongs to the source with the cheapest trip, and a tie goes to the earlier source. A trip pays the pace of the direction in which it really moves.
2. The pieces of an edge add up to its length exactly, with no gap and no overlap.
3. A stretch is served exactly when it's within the budget, and it's shown in the band of its cost.
4. Raising the budget never uncovers anything, or changes its owner or band.
5. No trip goes the wrong way along a one-way edge, whatever its backward pace.
6. The totals and the unserved stretches agree with the pieces. The totals add up to the network's length exactly, and each territory's bands add up to its total.
7. Nothing in a map is rounded, and nothing is refused because a fraction grew large.
8. The figures in whole units add up as the totals do. Each is less than one unit from its exact length, and the same map always gives the same figures.
9. The borders agree with the pieces, so there's none where a territory ends at an unserved stretch. Nodes that are joined by edges of length 0 count as one point. A border at a node is always at the lowest node of its point that some source reaches within the budget, so it can move to a lower node as the budget rises.
10. Every call finishes without a panic, given the memory. It fails only on bad input, with a `Problem` that names what's wrong.
11. `nearest` stays quick, however large the network is and however many sources share an edge.

## Other rules
- An edge of length 0 has no pieces. Its offset 0 is its `from` node, inward as well as outward.
- A source that only wins a single point has no territory and is on no border, though `nearest` names it.
- A budget or a band limit can be any Int, even a negative one, since a head start makes costs negative. A band that's beyond the budget is empty.
- Edges are checked in order, each for its nodes, its length, its paces, the total length so far and the total cost so far. So an edge that takes both totals over the limit gives `network_too_long`.
- Figures in whole units depend only on a `Coverage`'s totals. If a caller has edited those so that they don't add up, each figure is still less than one unit from its length, and the sums come as near as that allows.
