# crumble
Shows whether a network degrades gently or collapses all at once. Give it a graph and some orders in which nodes fail, and it measures the largest piece, the connected pairs and the demand that's still served after every failure. It summarizes those curves, finds the sharpest drop, and picks a few nodes to reinforce so that the most pairs stay connected.

## Using it
Add it to your project with `stet add PATH/TO/crumble local/crumble`.

```stet
import local/crumble { Demand, Link, Network }
import random

fn main() {
  // Two triangles, with node 3 between them.
  ends = [(0, 1), (1, 2), (2, 0), (2, 3), (3, 4), (4, 5), (5, 6), (6, 4)]
  links = ends.map(((from, to)) => Link { from, to })
  network = Network(7, links, [Demand { from: 0, to: 6, amount: 40 }])

  // Node 5 fails, and then node 3.
  for point in crumble.replay(network, [5, 3]).points {
    Console.print("largest {point.largest}, pairs {point.pairs}, served {point.served}")
  }

  var rng = random.new(1)
  orders = crumble.random_orders(network, 1000, edit rng)
  summary = crumble.summarize(orders.map(order => crumble.replay(network, order)), :pairs)
  if summary.sharpest_drop is some(drop) {
    Console.print("at worst, node {orders[drop.curve][drop.step - 1]} costs {drop.loss} pairs")
  }

  for pick in crumble.protect(network, orders, 2) {
    Console.print("protect node {pick.node}, to gain {pick.gain}")
  }
}
```
```text
largest 7, pairs 21, served 40
largest 6, pairs 15, served 40
largest 3, pairs 4, served 0
at worst, node 3 costs 15 pairs
protect node 2, to gain 9280
protect node 3, to gain 13844
```

demo/main.stet is a longer example, which charts how three towns in a valley fall apart.

| Call | What it does |
|-|-|
| `Network(node_count, links, demands = [])` | Checks a graph whose nodes are numbered from 0. Links go both ways. A demand is served in full while its two ends are up and connected. |
| `random_orders(network, count, edit rng)` | Shuffles the nodes, `count` times. |
| `order_by(network, numbers)` | Makes an order from your own number for each node, such as a random draw or an expected life. The lowest fails first. |
| `hubs_first(network)` | Makes the order of an attack on the nodes with the most neighbors. |
| `replay(network, order, protected = [])` | Returns a curve, whose `points[k]` is the state after the first `k` steps. An order may leave nodes out. A protected node's step passes with no change. |
| `summarize(curves, measure)` | For `:largest`, `:pairs` or `:served`, returns the lowest, mean and highest value at each point, the mean share that's kept, the step by which half is gone, and the sharpest drop. |
| `sharpest_drop(curves, measure)` | Returns the one step, in any of the curves, that loses the most. |
| `total_pairs(network, orders, protected = [])` | Adds up the connected pairs at every point of every order. |
| `protect(network, orders, count, protected = [])` | Picks up to `count` more nodes, one at a time. Each is the one that raises `total_pairs` most, and that rise is its `gain`. |

Bad input, such as an unknown node or one that fails twice, fails with a `Problem` that says what's wrong.

`protect` is greedy. Each pick is the best next one, but some other set of that size may do better. It also only knows the orders that you give it, so to judge a plan, replay fresh ones.

## Speed
A curve comes from one backward replay, in which pieces merge as nodes return. Each pick takes one more replay of each order, which finds the gains of all the nodes together. These times are for one order on one core, for a grid or a random graph with two links and one demand for each node.

| Nodes | A curve | A pick |
|-:|-:|-:|
| 10,000 | 4 ms | 10 ms |
| 100,000 | 40 ms | 0.2 s |
| 1,000,000 | 1 s | 3 s |

A pick takes quadratic time if a long row of failed nodes separates two large pieces that both go on to fail. With 10,000 nodes in such a row, it takes about 2 s.

## What's proved
"Connected" means that there's a route along links through nodes that are up. src/direct_count.stet has the definitions.
- Every point on a curve equals a direct count after those failures, of the largest piece, the connected pairs and the demand served.
- Connected pairs never increase as more nodes fail, and protecting more nodes never lowers them at any point.
- Each pick has the largest gain over your orders, given the picks before it. The gain that's reported is the true one, and the picks together deliver the sum of their gains.
- No node is picked twice, or if it's protected already. `protect` only stops short when no node would gain anything.
- `total_pairs` is the sum of the direct counts.
- The sharpest drop is a step of one of the curves, and no step loses more.
- `Network`, `replay`, `total_pairs` and `protect` accept all valid input, and refuse the rest.

The proofs are about calls that return. That indexes are in range and sums don't overflow is partly proved, and otherwise checked at run time.

Only tested are the three ways to make orders, the rest of a summary, which of two equal drops is reported, which `Problem` is given, and speed. The tests also compare curves and picks with a slow, plain model, and test/large.stet runs networks of a million nodes.
