// A plan of about ten picks has to take under 30 seconds on this grid, for each measure, with or
// without a preference.

import crumble { Demand, Measure, Network, Offer, Way }
import random
import ./support/checks { confirm }
import ./support/shapes { grid }

const side = 50
const node_count = side * side

fn grid_with_demands(edit rng: random.Rng) -> Network {
  var demands = List<Demand>()
  for _ in 0..node_count {
    (from, to) = (rng.below(node_count), rng.below(node_count))
    demands.push(Demand { from, to, amount: rng.between(1, 100) })
  }

  Network(node_count, grid(side), demands)
}

fn main() {
  var rng = random.new(1), offers = List<Offer>()
  network = grid_with_demands(edit rng)
  orders = crumble.random_orders(network, 100, edit rng).map(order => copy order[..250])
  for node in 0..node_count { offers.push(Offer { node, cost: rng.between(9, 11) }) }

  for measure in Measure.all {
    for prefer in [none, some(Way.by_value), some(Way.by_gain)] {
      what = "{measure.name}, preferring {prefer?.name else "neither"}"
      start = Clock.monotonic()
      plan = crumble.plan(network, orders, measure, offers, 100, prefer: prefer)
      time = Clock.monotonic() - start
      Console.print("{what}: {plan.picks.size} picks in {time}")
      confirm(time < 30s and plan.picks.size >= 9, "the time for {what}")
      if prefer is some(way) { confirm(plan.way == way, "the way for {what}") }

      total = crumble.total(network, orders, measure, plan.picks.map(pick => pick.node))
      confirm(plan.total_after == total, "the total for {what}")
    }
  }
}
