# Reviews

## 2027-01-09, at a6fc1d9
I found no wrong answer, and two bugs of speed.

### What I tried
All of it went through a separate program that added the package with `stet add`.
- The README's example, which prints what it shows.
- 6,000 random networks of 0 to 40 nodes against a model that I wrote in Python, which counts by search and ranks by exact fractions. They had loops, repeated links, many ties, protected nodes, empty and uneven orders, and demands, costs and budgets up to 2^63 - 1. Curves, totals, summaries (bit for bit), picks, `hubs_first` and `order_by` (with -0 and infinities) all agreed. So did 54,000 plans, over each measure and preference.
- Bad offers, budgets, orders and protected nodes. Each refusal was the same for every measure and preference.
- Times on grids, trees, stars and two towns with one junction, changing the measure, the size and the offers.

### Bugs
NOTES.md lets a plan be slow so long as README.md gives the case. README.md says what each step visits, but it gives the slow case as "long orders and many offers", says "offer fewer nodes" to avoid it, and shows 3 s for a million nodes with 11 offers. That time holds on a grid. These plans have 11 offers or just one, on smaller networks, and take minutes. Their answers are right. The times are from `stet build`, with three runs at once on four cores.

**1. A plan for demand on a radial network takes minutes with 11 offers.**
- Input: 300,000 nodes. Each node `i` from 1 has a link to `(i - 1) / 2`, and a demand of 1 from node 0. The one order is from `random_orders(network, 1, edit rng)`, with `rng = random.new(1)`. Nodes 0 to 10 are offered at 1 each, the budget is 1, and the measure is `:served`.
- Right: node 7, gaining 1,281,660,265, in seconds. Twelve calls of `total`, one with nothing protected and one for each offer, find that in 1.4 s.
- Seen: that plan after **171 s**. It takes 19 s with 100,000 nodes and 83 s with 200,000. With a million I stopped it after 4 minutes, where the plans for pairs and the largest piece take 5 s and 3 s.
- One offer is enough. Take two grids of 300 by 300, with a demand of 1 between each node and its twin. One more node links the last node of the first to the first node of the second, and is the only offer. It fails first, and the rest at random. The plan for demand takes 68 s, and `total` takes 0.1 s.

**2. A plan for the largest piece or demand takes minutes when the only offer is a hub.**
- Input: node 0 has a link and a demand of 1 to each of the nodes 1 to 100,000. The one order is `hubs_first(network)`, the one offer is node 0 at a cost of 1, and the budget is 1.
- Right: node 0, gaining 5,000,050,000 in demand or 5,000,050,001 in the largest piece, in well under a second. `total` takes 5 ms with or without the hub protected, and the plan for pairs takes 21 ms.
- Seen: those plans after **404 s** for `:served` and **165 s** for `:largest`. With 50,000 leaves they take 101 s and 37 s.

### For the owner to decide
- **A preference for by value isn't always followed.** This is the open question in NOTES.md, and it happens as described there: lone nodes with 2 and 100, offers 0:1 and 1:100 and a budget of 100 give the plan by gain. The latest ticket makes no such exception, but rule 11 needs one. A caller who doesn't read `way` would hand a funder the wrong kind of list. On random radial networks of 300 nodes, with costs from 10 to 100 and budgets from 25 to 400, it happened in 4 of 320 plans, all with budgets below 100.
- **A count that's allowed but too large for memory ends the caller's program.** README.md names this gap, but rule 6 says "never a crash". `Network(4294967296, [])` stops the program with "out of memory" and exit code 102, and gives no `Problem`. `random_orders` with a count of 2^56 on three nodes had taken 3 GB after 3 s, when I stopped it. That matters if a count comes from someone else's file. Should the limits be lower?
