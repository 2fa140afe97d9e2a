# crumble
Shows whether a network degrades gently or collapses all at once. Give it a graph and some orders in which nodes fail, and it measures the largest piece, the connected pairs and the demand that's still served after every failure. It summarizes those curves, finds the sharpest drop, and picks a few nodes to reinforce so that the most pairs stay connected. It also plans reinforcements within a budget, for the measure that you choose.

## Using it
Add it to your project with `stet add PATH/TO/crumble local/crumble`.

```stet
import local/crumble { Demand, Link, Network, Offer }
import random

fn main() {
  // Two triangles, with node 3 between them.
  ends = [(0, 1), (1, 2), (2, 0), (2, 3), (3, 4), (4, 5), (5, 6), (6, 4)]
  links = ends.map(((from, to)) => Link { from, to })
  network = Network(7, links, [Demand { from: 0, to: 6, amount: 40 }])

  // Node 5 fails, and then node 3.
  for point in crumble.replay(network, [5, 3]).points {
    Console.print("largest {point.largest}, pairs {point.pairs}, served {point.served}")
  }

  var rng = random.new(1)
  orders = crumble.random_orders(network, 1000, edit rng)
  summary = crumble.summarize(orders.map(order => crumble.replay(network, order)), :pairs)
  if summary.sharpest_drop is some(drop) {
    Console.print("at worst, node {orders[drop.curve][drop.step - 1]} costs {drop.loss} pairs")
  }

  for pick in crumble.protect(network, orders, 2) {
    Console.print("protect node {pick.node}, to gain {pick.gain}")
  }

  // There's 10 to spend on keeping the demand served, and only these nodes can be reinforced.
  costs = [(0, 4), (2, 3), (3, 8), (4, 3), (6, 5)]
  offers = costs.map(((node, cost)) => Offer { node, cost })
  plan = crumble.plan(network, orders, :served, offers, 10)
  for pick in plan.picks {
    Console.print("pay {pick.cost} for node {pick.node}, to gain {pick.gain}")
  }

  Console.print("{plan.spent} spent takes the total from {plan.total_before} to {plan.total_after}")

  // This funder wants the biggest improvements first, even if that gains less in all.
  biggest = crumble.plan(network, orders, :served, offers, 10, prefer: :by_gain)
  nodes = biggest.picks.map(pick => pick.node)
  Console.print("{biggest.way.name} picks {nodes}, for a total of {biggest.total_after}")
}
```
```text
largest 7, pairs 21, served 40
largest 6, pairs 15, served 40
largest 3, pairs 4, served 0
at worst, node 3 costs 15 pairs
protect node 2, to gain 9280
protect node 3, to gain 13844
pay 3 for node 2, to gain 12000
pay 3 for node 4, to gain 16040
pay 4 for node 0, to gain 28040
10 spent takes the total from 53280 to 109360
by_gain picks [2, 6], for a total of 82840
```

demo/main.stet is a longer example, which charts how three towns in a valley fall apart, and plans how to spend a budget on them.

| Call | What it does |
|-|-|
| `Network(node_count, links, demands = [])` | Checks a graph whose nodes are numbered from 0. Links go both ways. A demand is served in full while its two ends are up and connected. |
| `network.neighbor_count(node)` | Counts the other nodes that a node is linked to. |
| `random_orders(network, count, edit rng)` | Shuffles the nodes, `count` times. |
| `order_by(network, numbers)` | Makes an order from your own number for each node, such as a random draw or an expected life. The lowest fails first. |
| `hubs_first(network)` | Makes the order of an attack on the nodes with the most neighbors. |
| `replay(network, order, protected = [])` | Returns a curve, whose `points[k]` is the state after the first `k` steps. An order may leave nodes out. A protected node's step passes with no change. |
| `curve.value(step, measure)` | Reads one measure of one point. |
| `summarize(curves, measure)` | For `:largest`, `:pairs` or `:served`, returns the lowest, mean and highest value at each point, the mean share that's kept, the step by which half is gone, and the sharpest drop. |
| `sharpest_drop(curves, measure)` | Returns the one step, in any of the curves, that loses the most. |
| `total(network, orders, measure, protected = [])` | Adds up a measure at every point of every order. |
| `total_pairs(network, orders, protected = [])` | Is `total` for `:pairs`. |
| `protect(network, orders, count, protected = [])` | Picks up to `count` more nodes, one at a time. Each is the one that raises `total_pairs` most, and that rise is its `gain`. |
| `plan(network, orders, measure, offers, budget, protected = [], prefer = none)` | Spends up to `budget` on offered nodes, to raise the measure's `total`. `prefer` may be `:by_value` or `:by_gain`. Returns the `way` that it chose them, the `picks` in order with each one's `node`, `cost` and `gain`, the amount `spent`, and `total_before` and `total_after`. |

Bad input, such as an unknown node, one that fails twice or is offered twice, a cost below 1 or a negative count or budget, fails with a `Problem` that says what's wrong.

`plan` has two ways to make a plan, one pick at a time, from the offers that gain more than 0 and fit the money left. `:by_value` takes the largest gain per unit of cost, and a tie goes to the larger gain. `:by_gain` takes the largest gain, and a tie goes to the lower cost. Any tie that's left goes to the lower node. With no preference, you get the plan that gains more, or else the cheaper, or else the one by value. It may be empty. Nodes that are protected already cost nothing, and are never picked.

With `prefer`, you get that way's plan, even if it's empty, or the other gains more, costs less or ties. **There's one exception, so read the plan's `way`.** No plan gains less than a single offer that you could afford, and where the one by value would, you get the one by gain. Say that one node gains 2 for a cost of 1, another gains 100 for 100, and the budget is 100. By value would buy the first and have too little left for the second, so you get the second, by gain. A preference for `:by_gain` is always followed.

`protect` and `plan` are greedy. Each pick is the best next one, but some other set of that size, or within the budget, may do better. For example, they miss two nodes that only help together. They also only know the orders that you give them, so to judge the picks, replay fresh ones.

## Speed
A curve comes from one backward replay, in which pieces merge as nodes return. Each pick takes one more replay of each order, which finds the gains of all the nodes together. These times are for one order on one core, for a grid or a random graph with two links and one demand for each node.

| Nodes | A curve | A pick |
|-:|-:|-:|
| 10,000 | 4 ms | 10 ms |
| 100,000 | 40 ms | 0.2 s |
| 1,000,000 | 1 s | 3 s |

Once a network is built, its demands only take time in a curve, and in a total or a plan for demand. So one network can serve for all three measures. With a demand between every pair on a grid of 50 by 50, and 1,000 random orders cut to 250 failures, ten picks take 2 s and a plan for pairs takes 3 s, just as they do with no demands.

A plan replays each order once for each pick of each of its two ways, which share the replay for their first. With a preference it makes just that way's plan, unless `:by_value` has to give way. On a grid of 50 by 50 with 2,500 demands, every node on offer and 100 random orders cut to 250 failures, a plan of ten picks takes 0.3 s for pairs, 4 s for the largest piece and 5 s for demand, or about half of that with a preference that's followed.

On a network of any shape, a plan for the largest piece or demand takes at most a few times as long as calling `total` for each offer at each pick of each way, and usually less. So with few offers, it's quick wherever a total is. These times are for one order.

| Network | Order | Offers | Picks | Largest piece | Demand |
|-|-|-:|-:|-:|-:|
| A hub with 100,000 customers | `hubs_first` | 1 | 1 | 20 ms | 20 ms |
| The same | `hubs_first` | 100 | 2 | 1 s | 1.5 s |
| A tree of 300,000 nodes, fed from its root | Random | 11 | 1 | | 0.5 s |
| A grid of 1,000 by 1,000 | Random | 11 | 1 | 1.5 s | 2.5 s |

### Slow cases
Five kinds of input can take minutes. A quicker machine may take half of these times.

**A plan for the largest piece or demand, with long orders and many offers.** Each offered node takes some time at each step that it's down. To avoid that, cut the orders to the failures that you expect, or offer fewer nodes. These times are for a plan of one pick, over one random order in which every node of a grid fails, with one demand for each node and every node on offer.

| Nodes | Largest piece | Demand |
|-:|-:|-:|
| 2,500 | 0.2 s | 0.3 s |
| 10,000 | 3 s | 6 s |
| 40,000 | 1 min | 3 min |

**A plan for demand, with a demand between every pair and every node on offer.** Each offer can cost a pass over all the demands, for each order and each pick. Offer fewer nodes. These times are for ten picks.

| Grid | Orders | Time |
|-|-|-:|
| 17 by 17 | 100 whole random ones | 2 min |
| 50 by 50 | 100 random ones, cut to 250 failures | 11 min |

**Asking for all the picks that help.** Each pick replays every order, and nearly every node that fails will help. On a grid of 100 by 100 with 10 whole random orders, `protect` with a count of `Int.max_value()` makes 10,000 picks in 3.5 min. Ask for just as many as you could reinforce.

**Many failed nodes that each touch the same two or more pieces.** Each of those nodes is visited again at every later failure in any of the pieces but the largest. That slows only `protect` and a plan for pairs, and a pick can bring it about, so one pick may take far longer than the last.

| Network | Order | Time |
|-|-|-:|
| Two hubs and 100,000 other nodes, a third linked to each hub and a third to both | `hubs_first` | 0.1 s for two picks, and 76 s for three |
| A grid of 1,000 by 1,000 | The middle row, and then from the edges inward | 29 s for a pick |
| A grid of 3 by 20,000 | The middle row, and then one side | 12 s for a pick |

**Many short orders.** Each order costs a pass over the whole network, however few nodes it has. Trying each of 10,000 nodes as an order of its own takes 6 s for the curves, and 5 s for a pick.

## Memory
The limits on counts allow far more than most machines can hold, and running out of memory ends your program. So check a count that comes from outside before you pass it in. These figures are rough peaks, and include your own lists of links and demands.

| Each | Takes about |
|-|-|
| Node | 50 bytes in a `Network`. That rises to 150 during a curve or a total, and to 400 during `protect` or `plan`. |
| Link | 60 bytes |
| Demand | 150 bytes |
| Step of an order | 8 bytes, and 24 more for each curve that you keep |

So allow 0.7 GB for a plan on a million nodes with two million links, a million demands and one whole order. A table of trips between 2,500 nodes has 3 million demands, so allow 0.5 GB. An order from `random_orders` has a step for every node, so 1,000 of them for a million nodes take 8 GB.

## What's proved
"Connected" means that there's a route along links through nodes that are up. src/direct_count.stet has the definitions.

Curves:
- Every point on a curve equals a direct count after those failures, of the largest piece, the connected pairs and the demand served.
- None of those three ever increases as more nodes fail, and protecting more nodes never lowers any of them at any point.

Protection:
- Each pick of `protect` has the largest gain in pairs over your orders, given the picks before it, and a tie goes to the lower node. The gain that's reported is the true one, and the picks together deliver the sum of their gains.
- It never picks a node twice, or one that's protected already. It only stops short when no node would gain any pairs.
- `total` and `total_pairs` are the sums of the direct counts.

Plans, for each of the three measures:
- A plan never costs more than your budget. It only picks nodes that you offered, at their costs, and none twice or protected already.
- Each pick is the best by the plan's way, with exact comparisons and the ties above, given the picks before it. A plan only ends when no offer that fits would gain anything.
- Each gain is the true one, `spent` is the sum of the costs, and both totals equal direct counts.
- With no preference, the other way's plan doesn't gain more, or as much for less. If it gains and costs the same, you get the one by value.
- If you prefer by gain, you get that plan. If you prefer by value, you get that plan unless a single offer within the budget gains more than it, and then you get the one by gain. An empty plan names the way that you preferred.
- With or without a preference, a plan gains at least as much as any single offer within the budget.
- The order of the offers never changes a plan. Neither that order nor a preference changes whether it's refused.

Orders:
- Each order from `random_orders`, `order_by` or `hubs_first` has every node exactly once, and `random_orders` makes as many as you ask for.
- `order_by` goes from the lowest number up, and `hubs_first` from the most distinct neighbors down. In both, a tie goes to the lower node.

Summaries:
- The sharpest drop is a step of one of the curves, no step loses more, and every earlier one loses less. There's none only if no step loses anything.
- At each point, the lowest and highest values are those of the curves there.
- The half-life is the first step at which the exact mean is at most half of what it started at. There's none only if it never falls that far, or started at 0.
- Each mean and the share kept come from exact totals, which are only rounded to divide them as F64s. The share is missing only if the measure starts at 0.
- Despite that rounding, a mean stays between the lowest and highest values, as F64s, and the share kept stays from 0 to 1. This is proved where the totals that are divided are below 2^63.

Input:
- `Network`, `random_orders`, `order_by`, `replay`, `summarize`, `total`, `total_pairs`, `protect` and `plan` accept all valid input, and refuse the rest.
- Every call ends, and no sum overflows. Nothing panics, apart from the two cases below.

### Where the proofs stop
- `Curve.value` and `Network.neighbor_count` panic if you ask for a step or a node that doesn't exist.
- `summarize`, `total`, `total_pairs`, `protect` and `plan` panic if their curves would have 2^63 points or more in all, which no machine has room for. That's the one call of `panic` that `stet add` reports, and it's proved that no smaller input reaches it.
- Valid input can still be too large for memory, as a network of 2^32 nodes usually is. That ends your program, and gives no `Problem`. See [Memory](#memory).
- Nothing is proved about how long a call takes.
- The proofs rely on what Stet's own libraries claim, as for sorting and shuffling.

### What's only tested
- That a mean and the share kept stay in range with totals of 2^63 or more, and that the share is exactly 1 if nothing is lost.
- That random orders are equally likely, and that a seed repeats them.
- Which `Problem` is given, that neither the order of the offers nor a preference changes it, and its message.
- That large networks are practical: test/large.stet runs two with a million nodes, but makes no plan for them, and test/plan_speed.stet gives each plan on the grid of 50 by 50 a limit of 30 s. No test runs the slow cases. The times and sizes above were measured by hand.
- That demands don't slow the other two measures. test/demand_speed.stet allows twice the time with them as without, on drawn networks of ten shapes, and 10 s for each call with a full table of trips.
- That a plan for the largest piece or demand keeps pace with totals. test/offer_speed.stet allows five times as long on drawn networks of those shapes, and 10 s for each plan on a large tree, hub, grid and pair of towns.

The tests also compare curves, totals, picks, plans, ranked orders and summaries with a slow, plain model, which checks the definitions that the proofs are written in.
