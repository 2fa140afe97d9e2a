# Notes

## Open questions about the spec
None.

## Rules that must always hold
1. Every point on a curve, and so every total, is what I'd get by counting directly after those failures.
2. No measure ever increases as more nodes fail, and protecting a node never lowers one.
3. Each pick is the best one, given the picks before it: for `protect`, by its gain in pairs over my orders, and for a plan, by the way that the plan names. The gain that I'm told is the gain that I get.
4. A plan never costs more than my budget, and picks only nodes that I offered, none twice or protected already.
5. A plan gains at least as much as any single offer that I could afford, whichever way I prefer. With no preference, it's the better of the two ways' plans.
6. A summary's numbers are those of my curves. No step loses more than the sharpest drop, a mean is never outside its lowest and highest, and the share kept is never above 1.
7. An order that the package makes has every node exactly once, ranked as I asked.
8. Input that makes no sense is refused, and never turned into a plausible curve. Input that makes sense and fits in memory gets an answer, and never a crash.
9. A network's demands don't slow the picks, totals or plans for pairs or the largest piece.
10. On a network of any shape, a plan for demand or the largest piece takes at most a few times as long as working it out by hand, with one total for each offer at each pick of each way.

## Other rules
- Within rules 9 and 10, picks and plans may be slow for some input, so long as README.md gives those cases with their times. It also has to say roughly what takes memory, since the limits on counts don't promise that the input fits.
- On the grid of 50 by 50 that README.md describes, a plan of about ten picks has to take under 30 seconds for each measure.
- A network has at most 2^32 nodes, and its demands are whole numbers from 0 that add up to at most 2^63 - 1, so that every count fits in an Int.
- A link may be repeated or join a node to itself, and neither changes a curve. Repeated demands add up. A demand from a node to itself is served while that node is up. A node may be listed as protected more than once.
- A cost is from 1 and a budget from 0, each up to 2^63 - 1, and the costs may add up to more. A lower one is refused, as is an offer for an unknown node or a node that's offered twice. That holds even if the budget is 0, or the offer's node is protected already.
- `random_orders` makes from 0 to 2^56 orders, which is the most that a list can have.
- `order_by` needs exactly one number for each node, and refuses NaN.
- `hubs_first` counts a node's distinct neighbors once, in the whole network, and doesn't count again as nodes fail.
- `summarize` refuses an empty list of curves, and curves of different lengths. `sharpest_drop` and `protect` accept different lengths.
- A tie between drops goes to the earlier curve, and then to the earlier step.
- The share kept is the mean over all the points, including the start, divided by the mean at the start.
- A measure that starts at 0 has no share kept and no half-life, and one that never falls has no sharpest drop.
