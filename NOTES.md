# Notes

## Open questions
- **Is a head start an advantage or a cost that's already spent?** It's taken at its word, as an advantage: a trip costs its distance minus the head start. A negative head start is a delay, so the other reading only needs a minus sign.
- **Can an edge cost something other than its length?** The spec speaks of distance and length, and never of speeds, so it can't. With whole numbers going in, the only fractions that are needed are halves.
- **Is a limit of 2^32 nodes acceptable?** The spec gives none, but the union-find behind the borders can't number more, and such a network would need hundreds of gigabytes. It's refused with `too_many_nodes`.

## Rules that must always hold
1. Each stretch belongs to the source that reaches it cheapest, and a tie goes to the earlier source.
2. The pieces of an edge add up to its length exactly, with no gap and no overlap.
3. A stretch is served exactly when it's within the budget, and it's shown in the band of its cost.
4. Raising the budget never uncovers anything, or changes its owner or band.
5. Nothing is reached by going the wrong way along a one-way edge.
6. The totals, the unserved stretches and the borders agree with the pieces.
7. Every call finishes without a panic, given the memory. It fails only on bad input, with a `Problem` that names what's wrong.

## Other rules
- Pieces always have some length. An edge of length 0 has none, and a source that only wins a single point has no territory and is on no border, though `nearest` names it.
- Nodes that are joined by edges of length 0 count as one point for borders, which is reported at the lowest of them.
- Where a territory ends at an unserved stretch, there's no border.
- On an edge of length 0, offset 0 is the `from` node.
- A budget or a band limit can be any Int, even a negative one, since a head start makes costs negative. A band that's beyond the budget is empty.
