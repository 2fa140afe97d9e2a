# Reviews

## 2027-01-09, at a6fc1d9
I found no wrong answer, and two bugs of speed.

### What I tried
All of it went through a separate program that added the package with `stet add`.
- The README's example, which prints what it shows.
- 6,000 random networks of 0 to 40 nodes against a model that I wrote in Python, which counts by search and ranks by exact fractions. They had loops, repeated links, many ties, protected nodes, empty and uneven orders, and demands, costs and budgets up to 2^63 - 1. Curves, totals, summaries (bit for bit), picks, `hubs_first` and `order_by` (with -0 and infinities) all agreed. So did 54,000 plans, over each measure and preference.
- Bad offers, budgets, orders and protected nodes. Each refusal was the same for every measure and preference.
- Times on grids, trees, stars and two towns with one junction, changing the measure, the size and the offers.

### Bugs
NOTES.md lets a plan be slow so long as README.md gives the case. README.md says what each step visits, but it gives the slow case as "long orders and many offers", says "offer fewer nodes" to avoid it, and shows 3 s for a million nodes with 11 offers. That time holds on a grid. These plans have 11 offers or just one, on smaller networks, and take minutes. Their answers are right. The times are from `stet build`, with three runs at once on four cores.

**1. A plan for demand on a radial network takes minutes with 11 offers.**
- Input: 300,000 nodes. Each node `i` from 1 has a link to `(i - 1) / 2`, and a demand of 1 from node 0. The one order is from `random_orders(network, 1, edit rng)`, with `rng = random.new(1)`. Nodes 0 to 10 are offered at 1 each, the budget is 1, and the measure is `:served`.
- Right: node 7, gaining 1,281,660,265, in seconds. Twelve calls of `total`, one with nothing protected and one for each offer, find that in 1.4 s.
- Seen: that plan after **171 s**. It takes 19 s with 100,000 nodes and 83 s with 200,000. With a million I stopped it after 4 minutes, where the plans for pairs and the largest piece take 5 s and 3 s.
- One offer is enough. Take two grids of 300 by 300, with a demand of 1 between each node and its twin. One more node links the last node of the first to the first node of the second, and is the only offer. It fails first, and the rest at random. The plan for demand takes 68 s, and `total` takes 0.1 s.

**2. A plan for the largest piece or demand takes minutes when the only offer is a hub.**
- Input: node 0 has a link and a demand of 1 to each of the nodes 1 to 100,000. The one order is `hubs_first(network)`, the one offer is node 0 at a cost of 1, and the budget is 1.
- Right: node 0, gaining 5,000,050,000 in demand or 5,000,050,001 in the largest piece, in well under a second. `total` takes 5 ms with or without the hub protected, and the plan for pairs takes 21 ms.
- Seen: those plans after **404 s** for `:served` and **165 s** for `:largest`. With 50,000 leaves they take 101 s and 37 s.

### For the owner to decide
- **A preference for by value isn't always followed.** This is the open question in NOTES.md, and it happens as described there: lone nodes with 2 and 100, offers 0:1 and 1:100 and a budget of 100 give the plan by gain. The latest ticket makes no such exception, but rule 11 needs one. A caller who doesn't read `way` would hand a funder the wrong kind of list. On random radial networks of 300 nodes, with costs from 10 to 100 and budgets from 25 to 400, it happened in 4 of 320 plans, all with budgets below 100.
- **A count that's allowed but too large for memory ends the caller's program.** README.md names this gap, but rule 6 says "never a crash". `Network(4294967296, [])` stops the program with "out of memory" and exit code 102, and gives no `Problem`. `random_orders` with a count of 2^56 on three nodes had taken 3 GB after 3 s, when I stopped it. That matters if a count comes from someone else's file. Should the limits be lower?

## 2027-01-09, at 893a2e1
I found no wrong answer, and one more bug of speed. The code hasn't changed since the review above, so its two bugs and two questions still stand. I looked where it didn't.

### What I tried
All of it went through separate programs that added the package with `stet add`.
- 600 networks of about 40 to 280 nodes with regular shapes, and so many ties: rows, rings, trees, grids, wheels, scale-free and data-center networks, and two copies side by side. The orders were sweeps, hubs first, every other node and random, both whole and cut short. Curves, summaries, picks and 5,400 plans agreed with a model that recounts by search after each failure.
- 60 of those again from callers built as JavaScript and as WebAssembly, and 40 from a development build, with the same answers. A `stet release` of the README's example passes, and prints what it shows.
- Plans and curves on several cores that share one network, which equal those made in turn. Picking one node at a time and passing it back as protected gives the same 400 picks as one call.
- Random orders made in two batches with a refusal between them, which equal one batch. Over 1.2 million consecutive seeds, the 120 orders of five nodes came up evenly.
- 20,000 summaries of demands near 2^63, whose means and shares stayed in range.
- Plans with no preference on the grid of 50 by 50, before and after the latest ticket. They're the same, and their times are within 6%.
- The time for `protect` on 16 networks of up to about 200,000 nodes, with five kinds of order each. No five picks took over 7 s. I then timed plans, changing the shape, the length of the orders and the number of demands.

### Bugs
**1. `protect` and a plan for pairs take minutes on a network with many demands, though demands play no part in their answers.**
- Input: a grid of 50 by 50, with a demand of 1 between each pair of nodes, as in a full table of trips (3,123,750 demands). The orders are from `random_orders(network, 1000, edit rng)`, with `rng = random.new(1)`, each cut to its first 250 nodes. Call `protect` for 10 picks. Or plan for `:pairs`, with every node offered at 1 and a budget of 10.
- Right: nodes 486, 104, 1723 and so on, in seconds. Built without its demands, the same network gives the same picks and gains in 1 s, and the same plan in 2 s.
- Seen: those picks after **125 s**, and that plan after **262 s**. The times are from `stet build`, with three runs at once on four cores.
- It's the short orders that are slow. With the demands kept and the same orders left whole, so ten times as long, `protect` takes 6 s. With each of the 2,500 nodes as an order of its own, five picks take 183 s, against 1 s without the demands.
- README.md says that each order costs "a pass over the whole network", but not that demands slow a call that only counts pairs. The one network that a planner builds for all three measures will have them.

### For the owner to decide
README.md says enough to work out that these two are slow, so I don't count them as bugs. Are they fast enough?
- **A plan for demand with a full table of trips.** On the grid above, with 100 of those short orders and the same offers and budget, it takes 396 s. README.md shows 4 s for that grid with 2,500 demands, and the orders are already cut as it advises. On just 300 nodes, as a tree or as a grid of 289, with every pair's demand, 100 whole orders and every node on offer, about ten picks take a minute. The plan for pairs takes 0.1 s there.
- **Asking for all the picks that help,** with the count of `Int.max_value()` that NOTES.md suggests. On a grid of 100 by 100 with 10 whole random orders, that's 10,000 picks and 168 s. It's quadratic, but isn't among the three kinds that README.md lists.
