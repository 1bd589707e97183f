# Notes

## Open questions
- **Is a head start an advantage or a cost that's already spent?** It's taken at its word, as an advantage: a trip costs its distance minus the head start. A negative head start is a delay, so the other reading only needs a minus sign.
- **Can an edge cost something other than its length?** The spec speaks of distance and length, and never of speeds, so it can't. With whole numbers going in, the only fractions that are needed are halves.
- **Is a limit of 2^32 nodes acceptable?** The spec gives none, but the union-find behind the borders can't number more, and such a network would need hundreds of gigabytes. It's refused with `too_many_nodes`.
- **Do callers need sparse node numbers, such as a map's own ids?** They have to renumber from 0, since each number takes memory even if no edge uses it. One edge to node 100,000,000 takes 2.3 GB, so ids near the limit would run out of memory and not get a `Problem`. The alternative is to renumber inside, at the cost of a lookup for each node.
- **Will anyone have very many sources and very many bands at once?** Each territory has a total for every band, even an empty one, so 100,000 sources with 1,000 bands take 0.8 GB. The alternative is to list only the bands that a source serves, which changes `by_band` for every caller.

## Rules that must always hold
1. Each stretch belongs to the source that reaches it cheapest, and a tie goes to the earlier source.
2. The pieces of an edge add up to its length exactly, with no gap and no overlap.
3. A stretch is served exactly when it's within the budget, and it's shown in the band of its cost.
4. Raising the budget never uncovers anything, or changes its owner or band.
5. Nothing is reached by going the wrong way along a one-way edge.
6. The totals, the unserved stretches and the borders agree with the pieces.
7. Every call finishes without a panic, given the memory. It fails only on bad input, with a `Problem` that names what's wrong.
8. `nearest` stays quick, however large the network is and however many sources share an edge.

## Other rules
- Pieces always have some length. An edge of length 0 has none, and a source that only wins a single point has no territory and is on no border, though `nearest` names it.
- Nodes that are joined by edges of length 0 count as one point for borders, which is reported at the lowest of them.
- Where a territory ends at an unserved stretch, there's no border.
- On an edge of length 0, offset 0 is the `from` node.
- A budget or a band limit can be any Int, even a negative one, since a head start makes costs negative. A band that's beyond the budget is empty.
