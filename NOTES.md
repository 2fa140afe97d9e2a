# Notes

## Open questions about the spec
None.

## Rules that must always hold
1. Every point on a curve is what I'd get by counting directly after those failures.
2. Connected pairs never increase as more nodes fail, and nor do the largest piece and the demand served.
3. Each node that `protect` picks gives the largest gain in pairs over my orders, given the ones already chosen.
4. The gain that I'm told is the gain that I get, and protecting a node never makes things worse, by any of the three measures.
5. No step loses more than the one that's reported as the sharpest drop.
6. Input that makes no sense is refused, and never turned into a plausible curve. Input that makes sense and fits in memory gets an answer, and never a crash.
7. An order that the package makes has every node exactly once, ranked as I asked.
8. A summary's numbers are those of my curves. A mean is never outside its lowest and highest, and the share kept is never above 1.
9. A plan never costs more than my budget, and picks only nodes that I offered, none twice or protected already.
10. A plan's picks are the ones that its named way makes: each is the best by that way, given the picks before it. Its gain is the gain that I get, and the totals equal direct counts.
11. A plan gains at least as much as any single offer that I could afford, with no exception, whichever way I prefer.
12. With no preference, a plan is the better of the two ways' plans.
13. A network's demands don't slow the picks, totals or plans for pairs or the largest piece.
14. On a network of any shape, a plan for demand or the largest piece takes at most a few times as long as working it out by hand, with one total for each offer at each pick of each way.

## Other rules
- A measure's total is its sum over every point of every order, so a longer order weighs more. A node's gain is what protecting it adds to that total.
- Links have no capacity.
- Over several curves, the sharpest drop is the largest in any of them, and not in their mean.
- Within rules 13 and 14, picking needn't be fast for every input, so long as README.md gives the slow cases with their times, a plan's included. On a grid of 50 by 50 with 2,500 demands, every node on offer and 100 random orders of 250 failures, a plan of about ten picks takes under 30 seconds for each measure.
- There are two ways to make a plan, each one pick at a time from the offers that gain more than 0 and fit the money left. *By value* takes the largest gain per unit of cost, compared exactly, then the larger gain, then the lower node. *By gain* takes the largest gain, then the lower cost, then the lower node. The better plan gains more, or else costs less, or else is the one by value.
- If I prefer a way, I get its plan, even if it's empty, or the other gains more, costs less or ties. The one exception is a plan by value that would break rule 11, which gives way to the plan by gain. Gaining exactly as much as the best single offer is enough.
- A preference never changes what's refused, or the message.
- A cost is from 1 and a budget from 0, each up to 2^63 - 1, and the costs may add up to more. A lower one is refused, as is an offer for an unknown node or a node that's offered twice. That holds even if the budget is 0, or the offer's node is protected already.
- The order of the offers never matters, even to which fault a refusal names.
- A link may be repeated or join a node to itself, and neither changes a curve. Repeated demands add up. A demand from a node to itself is served while that node is up.
- A network has at most 2^32 nodes, and its demands are whole numbers from 0 that add up to at most 2^63 - 1, so that every count fits in an Int.
- The limits on counts don't promise that the input fits in memory, since that depends on the machine. README.md says roughly what each thing takes, so that I can check a count first.
- A node may be listed as protected more than once.
- A tie between nodes goes to the lower one, in `protect`, `order_by` and `hubs_first`. A tie between drops goes to the earlier curve, and then to the earlier step.
- `protect` returns fewer picks than were asked for once no node would gain anything, so a count of `Int.max_value()` asks for all that help.
- `random_orders` makes from 0 to 2^56 orders, which is the most that a list can have.
- `order_by` needs exactly one number for each node, and refuses NaN.
- `hubs_first` counts a node's distinct neighbors once, in the whole network, and doesn't count again as nodes fail.
- `summarize` refuses an empty list of curves, and curves of different lengths. `sharpest_drop` and `protect` accept different lengths.
- The share kept is the mean over all the points, including the start, divided by the mean at the start. Exactly half left counts as half gone.
- A measure that starts at 0 has no share kept and no half-life, and one that never falls has no sharpest drop.
- `Curve.value` and `Network.neighbor_count` panic on a step or a node that doesn't exist, as an index does. A call that adds up 2^63 points or more panics too.
