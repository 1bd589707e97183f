# Reviews

## 2027-01-07, at d4befd0
**No bug found.** Everything was tried from outside projects that add the package.

### What was tried
- **Answers.** 60,000 generated networks gave the same pieces, totals, borders, nearest sources, whole figures, text and floats as a separate model in Python's exact fractions. They had both directions, paces up to 10,000, ties, loops, one-way edges, edges of length 0, sources at edges' ends, and the largest lengths, head starts, budgets and band limits.
- **Lengths.** 3,000 sums, with their differences, comparisons, text and floats, agreed with Python's, including at the ends of an Int.
- **Bad input.** Every kind of `Problem`, and `Coverage`s built by hand with totals at and just beyond ±10^17.
- **Callers.** The README's three examples print what it shows. A caller that says `must terminate` and `must not panic` is proved. Callers can print, compare and make sets of a map's parts as they could before paces, apart from the changes that the README lists.
- **Speed.** A million sources at one place or along one edge, a million parallel edges, and chains of a million edges of length 0 each took under 2 s. On the grid of 2 million edges with a hundred paces, `whole_totals` was always quicker than `within`, with up to a million sources or 10,000 bands.

### For the owner to decide
These follow the README's rules, so they aren't counted as bugs, but each could surprise a planner.
1. **A depot's whole figure can fall when the budget rises.** Take two separate edges of length 20, with paces 3 and 5, and a source at the start of each. At budget 7, source 1 serves 1.4 and its figure is 2. At budget 8 it serves 1.6 and its figure is 1. That comes of making the table add up (the open question in NOTES.md). Plain rounding would give 1 and then 2.
2. **A tie between territories can push a band to the farther whole number when no sum needs it.** Take two separate edges of length 10, with paces 4 and 2, and a source at the start of each. Source 1 has a head start of 3, the budget is 18, and the one band limit is 1. Source 0 has 4.5, in bands of 1/4 and 17/4, and 5.5 is unserved. The figures are 5, with bands 1 and 4, and 5 unserved. Giving 4, with bands 0 and 4, and 6 unserved would also add up, and wouldn't report 1/4 as 1.
3. **`within` takes much longer than the README's "up to 2 s" when there are many bands.** On the grid with a hundred paces, it took 2 s with 4 bands, 8 to 10 s with 60, and 33 to 43 s with 300. The time grows about in step with the pieces, of which the last map has 23 million. With 10,000 paces and 60 bands, it took 21 s.

The two limits on memory that the owner has already settled still apply. One edge to node 99,999,999 takes up to 2.4 GB, and so do 100,000 sources with 1,000 bands and their whole figures.

## 2027-01-07, at fbae6e3
**No bug found.** This looked where the review above didn't, again from outside projects.

### What was tried
- **Other builds.** 1,200 generated towns of up to 1,600 junctions gave the same pieces, totals, floats, borders and whole figures as a new model, which splits edges at sources and searches from each source alone. The longest fraction had over 700 digits. Development, optimized and release builds agreed byte for byte, and so did JavaScript and Wasm builds of a caller.
- **Edited maps.** With half of each town's territories removed, the figures made the nearest whole sum. Where that was exactly a half, 7 went down and my model went up, and NOTES.md allows either.
- **Old callers.** One unedited caller printed the same answers and problems for 100,000 networks without paces at 9c85be4 (before paces), at faa3d66 (before whole totals) and today.
- **Other uses.** A `Reach` shared by 2,000 tasks, a `Reach` and a long `Length` as constants, a `Network` read from JSON that has no paces, `WholeTotals` written as JSON, and floats of lengths too small for an F64. The compiler refuses to let a caller edit a `Reach`, rebuild it or take its network.
- **Speed.** A border of a million sources, a million tied thirds, and networks in which each edge or source beats the one before each took under 2 s. On the paced grid, summing, sorting, printing and making sets of a map's lengths each took under 2 s.
- **Shipping.** `stet release --scripts` passes on a fresh clone.

### For the owner to decide
Neither breaks a rule, so they aren't counted as bugs. The three points above still stand.
1. **A border can be reported at a node that nothing reaches.** Edge 0 is one-way from node 0 to 1, with length 0. Edges of length 10 join node 1 to nodes 2 and 3, which each have a source, and the budget is 100. The territories meet at node 1, at cost 10. The border is given as node 0, the lowest at that point, but `nearest` of node 0 is none. A caller that looks up each border's cost has to allow for that.
2. **The README's times don't cover totals with thousands of digits, or a great many bands.**
   - Take 1,000 pairs of nodes, with a source at every node, and join each pair by 1,000 edges with random paces from 1 to 10,000. `within` took 15 s for 4 million pieces in 2 bands, and `Length.sum` of the pieces' lengths took 13 s.
   - On the paced grid with 100,000 empty bands, `whole_totals` took 1.3 to 1.4 s, and `within` usually 1.2 s. So it's only quicker than making the map if that includes `grow`'s 0.9 s.
