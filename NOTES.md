# Notes

## Open questions about the spec
- **Does `protect` have to be fast for every order?** The spec gives no sizes or times. We give exact picks, which take quadratic time when many failed nodes lie between the same large pieces, as in an attack on a network with two hubs. README.md has the times. The alternative is for such nodes to share a running total for each pair of pieces. That means redesigning src/prospects.stet and its proofs, and its worst case would still grow faster than the network.
- **What is a protection's "gain over the supplied orders"?** We take the connected pairs that it adds, summed over every step of every order. So a longer order weighs more. To plan for a fixed number of failures, cut the orders to that length.
- **What becomes of a protected node's turn to fail?** We keep the step, and nothing fails in it. The later failures don't move up, so curves with and without protection line up step for step.
- **What is "demand"?** We take an amount between two nodes, which is served in full while they're connected. Links have no capacity and no direction.
- **What is "the sharpest drop"?** We take the largest loss in one step. Over several curves it's the largest in any of them, and not in their mean, which would smooth away collapses that come at different steps.

## Rules that must always hold
1. Every point on a curve is what I'd get by counting directly after those failures.
2. Connected pairs never increase as more nodes fail, and nor do the largest piece and the demand served.
3. Each node that's chosen for protection gives the largest gain over my orders, given the ones already chosen.
4. The gain that I'm told is the gain that I get, and protecting a node never makes things worse, by any of the three measures.
5. No step loses more than the one that's reported as the sharpest drop.
6. Input that makes no sense is refused, and never turned into a plausible curve. Input that makes sense gets an answer, and never a crash.
7. An order that the package makes has every node exactly once, ranked as I asked.
8. A summary's numbers are those of my curves. A mean is never outside its lowest and highest, and the share kept is never above 1.

## Other rules
- A link may be repeated or join a node to itself, and neither changes a curve. Repeated demands add up. A demand from a node to itself is served while that node is up.
- A network has at most 2^32 nodes, and its demands are whole numbers from 0 that add up to at most 2^63 - 1, so that every count fits in an Int.
- A node may be listed as protected more than once.
- A tie between nodes goes to the lower one, in `protect`, `order_by` and `hubs_first`. A tie between drops goes to the earlier curve, and then to the earlier step.
- `protect` returns fewer picks than were asked for once no node would gain anything, so a count of `Int.max_value()` asks for all that help.
- `random_orders` makes from 0 to 2^56 orders, which is the most that a list can have.
- `order_by` needs exactly one number for each node, and refuses NaN.
- `hubs_first` counts a node's distinct neighbors once, in the whole network, and doesn't count again as nodes fail.
- `summarize` refuses an empty list of curves, and curves of different lengths. `sharpest_drop` and `protect` accept different lengths.
- The share kept is the mean over all the points, including the start, divided by the mean at the start. Exactly half left counts as half gone.
- A measure that starts at 0 has no share kept and no half-life, and one that never falls has no sharpest drop.
- `Curve.value` and `Network.neighbor_count` panic on a step or a node that doesn't exist, as an index does.
