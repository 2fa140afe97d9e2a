# crumble
This package shows whether a network, such as a road system or a power grid, degrades gently or collapses all at once. You give it a graph and some orders in which its nodes fail. It tells you how much stays connected after each failure, and which nodes are best to reinforce.

## Getting started
In your own project, run `stet add PATH/TO/crumble local/crumble`. Then save this as src/main.stet, and run it with `stet run src/main.stet`.

```stet
import local/crumble { Link, Network }

fn main() {
  // Five nodes are linked in a row. Node 2 fails, and then node 0.
  network = Network(5, List.filled_by(4, from => Link { from, to: from + 1 }))
  for point in crumble.replay(network, [2, 0]).points {
    Console.print("connected pairs: {point.pairs}, largest piece: {point.largest}")
  }
}
```
```text
connected pairs: 10, largest piece: 5
connected pairs: 2, largest piece: 2
connected pairs: 1, largest piece: 2
```

To find the best node to reinforce, add these lines to `main`. They print `protect node 2, to gain 13`.

```stet
  for pick in crumble.protect(network, [[2, 0]], 1) {
    Console.print("protect node {pick.node}, to gain {pick.gain}")
  }
```

For a longer example, run `stet run demo/main.stet` in this folder. It charts how three towns fall apart under random failures, and plans how to spend a budget on them.

## The calls
There are three *measures*. `:largest` counts the nodes in the largest connected piece, `:pairs` counts the pairs of nodes that can reach each other, and `:served` adds up the demands whose two ends are up and connected. A measure's *total* is its sum over every point of every order, so a longer order weighs more. A node's *gain* is what protecting it adds to that total.

| Call | What it does |
|-|-|
| `Network(node_count, links, demands = [])` | Checks a graph whose nodes are numbered from 0. Links go both ways, and have no capacity. |
| `network.neighbor_count(node)` | Counts the other nodes that a node is linked to. |
| `random_orders(network, count, edit rng)` | Shuffles the nodes, `count` times. |
| `order_by(network, numbers)` | Makes an order from your own number for each node. The lowest fails first. |
| `hubs_first(network)` | Makes an order in which the nodes with the most neighbors fail first. |
| `replay(network, order, protected = [])` | Returns a curve, whose `points[k]` is the state after `k` steps. An order may leave nodes out. A protected node's step changes nothing. |
| `curve.value(step, measure)` | Reads one measure of one point. |
| `summarize(curves, measure)` | Returns the lowest, mean and highest value at each point, the share kept, the half-life and the sharpest drop. |
| `sharpest_drop(curves, measure)` | Returns the one step, in any of the curves, that loses the most. |
| `total(network, orders, measure, protected = [])` | Returns a measure's total. |
| `total_pairs(network, orders, protected = [])` | Returns the total for `:pairs`. |
| `protect(network, orders, count, protected = [])` | Picks up to `count` more nodes, each with the largest gain in pairs. |
| `plan(network, orders, measure, offers, budget, protected = [], prefer = none)` | Spends up to `budget` on offers, such as `Offer { node: 2, cost: 3 }`. Returns its `way`, `picks`, `spent`, `total_before` and `total_after`. |

Bad input, such as an unknown node or one that fails twice, fails with a `Problem` that says what's wrong.

`protect` and `plan` are greedy. Each pick is the best next one, but another set may do better, as when two nodes only help together. They only know the orders that you give them, so replay fresh ones to judge the picks.

### How a plan is chosen
There are two ways to make a plan, one pick at a time, from the offers that gain something and fit the money left.
- `:by_value` takes the largest gain per unit of cost, then the larger gain, and then the lower node.
- `:by_gain` takes the largest gain, then the lower cost, and then the lower node.

You get the plan that gains more, or else the cheaper, or else the one by value. If you pass a way as `prefer`, you get its plan even if that's empty or the other is better.

**There's one exception, so read the plan's `way`.** If the plan by value would gain less than a single offer that you could afford, you get the plan by gain. That happens with a budget of 100, if one node gains 2 for a cost of 1 and another gains 100 for 100.

## What's proved
These hold for every input. "Connected" means that there's a route along links through nodes that are up, as src/direct_count.stet defines it.

- **Curves.** Every point equals a direct count after those failures, and a total is the sum of those counts. No measure rises as more nodes fail, or falls when more are protected.
- **Picks.** Each pick of `protect` has the largest gain given the picks before it, and a tie goes to the lower node. It only stops short when no node would gain anything.
- **Plans.** A plan is made and chosen as described above, with exact comparisons, and only ends when no offer that fits would gain anything. It stays within the budget, buys only what you offered at the cost that you gave, and gains at least as much as any single offer that you could afford. The order of the offers never changes it, and neither that order nor a preference changes whether it's refused.
- **Gains.** The gains, totals and amount spent that you're told are the true ones. No node is picked twice, or if it's protected already.
- **Orders.** An order that the package makes has every node exactly once, and `random_orders` makes as many as you ask for. The other two are ranked as the table says, and a tie goes to the lower node.
- **Summaries.** The lowest and highest values are those of the curves. No step loses more than the sharpest drop, and every earlier one loses less. The half-life is the first step at which the exact mean is at most half of its start. Means and the share kept are divided from exact totals. Where those are below 2^63, rounding never puts a mean outside its lowest and highest, or the share outside 0 to 1.
- **Input.** Each call that can fail accepts all valid input, and refuses the rest. Every call ends, and no sum overflows.

The proofs rely on what Stet's own libraries claim, as for sorting and shuffling. They leave three ways for a call to stop your program.
- `Curve.value` and `Network.neighbor_count` panic if the step or the node doesn't exist.
- A call panics if it would add up 2^63 points or more, which no machine has room for. That's the one `panic` that `stet add` reports.
- Valid input can be too large for [memory](#memory).

## What's only tested
- A mean and the share kept stay in range with totals of 2^63 or more, and the share is exactly 1 if nothing is lost.
- Random orders are equally likely, and a seed repeats them.
- A refusal gives the right `Problem` and message, whatever the preference or the order of the offers.
- The answers agree with a slow, plain model, which checks the definitions that the proofs use.
- Curves and picks are practical on a million nodes, and a plan on the grid of 50 by 50 below takes under 30 s.
- Demands don't slow the other two measures. The test allows twice the time, on networks of ten shapes.
- A plan for the largest piece or demand keeps pace with calling `total` for each offer at each pick of each way. The test allows five times as long, on the same shapes.

## Large networks
You can skip the rest unless a call is slow or your input is very large. These figures were measured by hand, on one core, and no test runs the slow cases.

### Usual times
These are for one order, on a grid or a random graph with two links and one demand for each node.

| Nodes | A curve | A pick of `protect` |
|-:|-:|-:|
| 10,000 | 4 ms | 10 ms |
| 100,000 | 40 ms | 0.2 s |
| 1,000,000 | 1 s | 3 s |

Take a grid of 50 by 50 with 2,500 demands, every node on offer and 100 random orders cut to 250 failures. A plan of ten picks takes 0.3 s for pairs, 4 s for the largest piece and 5 s for demand, or about half of that with a preference that's followed. With 11 offers and one whole order, a plan of one pick on a grid of a million nodes takes up to 2.5 s.

Once a network is built, its demands only take time in a curve, and in a total or a plan for demand.

### Slow cases
Five kinds of input can take minutes. A quicker machine may take half of these times.

**A plan for the largest piece or demand, with long orders and many offers.** Each offered node takes some time at each step that it's down. To avoid that, cut the orders to the failures that you expect, or offer fewer nodes. These times are for a plan of one pick, over one random order in which every node of a grid fails, with one demand for each node and every node on offer.

| Nodes | Largest piece | Demand |
|-:|-:|-:|
| 2,500 | 0.2 s | 0.3 s |
| 10,000 | 3 s | 6 s |
| 40,000 | 1 min | 3 min |

**A plan for demand, with a demand between every pair and every node on offer.** Each offer can cost a pass over all the demands, for each order and each pick. Offer fewer nodes. These times are for ten picks.

| Grid | Orders | Time |
|-|-|-:|
| 17 by 17 | 100 whole random ones | 2 min |
| 50 by 50 | 100 random ones, cut to 250 failures | 11 min |

**Asking for all the picks that help.** Each pick replays every order, and nearly every node that fails will help. On a grid of 100 by 100 with 10 whole random orders, `protect` with a count of `Int.max_value()` makes 10,000 picks in 3.5 min. Ask for just as many as you could reinforce.

**Many failed nodes that each touch the same two or more pieces.** Each of those nodes is visited again at every later failure in any of the pieces but the largest. That slows only `protect` and a plan for pairs, and a pick can bring it about, so one pick may take far longer than the last.

| Network | Order | Time |
|-|-|-:|
| Two hubs and 100,000 other nodes, a third linked to each hub and a third to both | `hubs_first` | 0.1 s for two picks, and 76 s for three |
| A grid of 1,000 by 1,000 | The middle row, and then from the edges inward | 29 s for a pick |
| A grid of 3 by 20,000 | The middle row, and then one side | 12 s for a pick |

**Many short orders.** Each order costs a pass over the whole network, however few nodes it has. Trying each of 10,000 nodes as an order of its own takes 6 s for the curves, and 5 s for a pick.

### Memory
The limits on counts allow far more than most machines can hold, and running out of memory ends your program. So check a count that comes from outside before you pass it in. These figures are rough peaks, and include your own lists of links and demands.

| Each | Takes about |
|-|-|
| Node | 50 bytes in a `Network`. That rises to 150 during a curve or a total, and to 400 during `protect` or `plan`. |
| Link | 60 bytes |
| Demand | 150 bytes |
| Step of an order | 8 bytes, and 24 more for each curve that you keep |

So allow 0.7 GB for a plan on a million nodes with two million links, a million demands and one whole order. A table of trips between 2,500 nodes has 3 million demands, so allow 0.5 GB. An order from `random_orders` has a step for every node, so 1,000 of them for a million nodes take 8 GB.
