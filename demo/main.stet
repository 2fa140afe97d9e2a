// Three towns lie along a valley. Each is a grid of streets, and one junction joins it to the next.
// This shows how the valley falls apart, what four reinforced nodes would save, and how to spend a
// budget on keeping the demand served.

import crumble { Demand, Link, Network, Offer }
import random

const side = 6
const town_size = side * side
const town_count = 3

// The towns' nodes come first, and then the junctions between them.
const first_junction = town_count * town_size

fn node_at(town: Int, row: Int, column: Int) -> Int { town * town_size + row * side + column }

fn valley() -> Network {
  var links = List<Link>(), demands = List<Demand>()
  for town in 0..town_count {
    for row in 0..side {
      for column in 0..side {
        from = node_at(town, row, column)
        if row > 0 {
          links.push(Link { from, to: node_at(town, row - 1, column) })
        }

        if column > 0 {
          links.push(Link { from, to: node_at(town, row, column - 1) })
        }
      }
    }
  }

  for town in 1..town_count {
    from = first_junction + town - 1
    links.push(Link { from, to: node_at(town - 1, 2, side - 1) })
    links.push(Link { from, to: node_at(town, 2, 0) })
    demands.push(Demand { from: node_at(town - 1, 3, 3), to: node_at(town, 3, 3), amount: 500 })
  }

  Network(first_junction + town_count - 1, links, demands)
}

fn percent(share: F64) -> Text { "{(100.0 * share).to_fixed(0)}%" }

fn report(title: Str, network: Network, orders: [List<Int>], protected: [Int] = []) {
  curves = orders.map(order => crumble.replay(network, order, protected))
  pairs = crumble.summarize(curves, :pairs)
  Console.print("{title}\n  failures  connected pairs")
  for step in 0..=48 by 8 {
    share = pairs.spreads[step].mean / pairs.spreads[0].mean
    bar = "#".repeat((40.0 * share).round().to_int_clamped(0, 40))
    Console.print("  {"{step}".pad_start(8)}  {percent(share).pad_start(4)} {bar}".trim_end())
  }

  if pairs.half_life is some(step) {
    Console.print("  Half of the pairs are gone by step {step}.")
  }

  if pairs.sharpest_drop is some(drop) {
    node = orders[drop.curve][drop.step - 1]
    Console.print("  At worst, node {node} takes {drop.loss} pairs with it, in step {drop.step}.")
  }

  if crumble.summarize(curves, :served).share_kept is some(share) {
    Console.print("  Over all the steps, {percent(share)} of the demand is served.\n")
  }
}

// A junction costs three times as much to reinforce as a street corner, and the last town's corners
// can't be reinforced at all.
fn offers(network: Network) -> List<Offer> {
  var all = List.filled_by(first_junction - town_size, node => Offer { node, cost: 10 })
  for node in first_junction..network.node_count { all.push(Offer { node, cost: 30 }) }
  all
}

fn report_plan(network: Network, orders: [List<Int>], budget: Int) {
  plan = crumble.plan(network, orders, :served, offers(network), budget)
  Console.print("A plan for the demand served, with a budget of {budget}")
  for pick in plan.picks {
    share = F64(pick.gain) / F64(plan.total_before)
    Console.print("  Node {pick.node} costs {pick.cost}, and adds {percent(share)}.")
  }

  Console.print(
    "  It spends {plan.spent}, and the total goes from {plan.total_before} to {plan.total_after}."
  )
  Console.print("  Some other set within the budget may do better.")
}

fn main() {
  network = valley()
  var rng = random.new(7)
  orders = crumble.random_orders(network, 200, edit rng)
  report("200 random orders", network, orders)
  report("An attack on the hubs", network, [crumble.hubs_first(network)])

  picks = crumble.protect(network, orders, 4)
  total = crumble.total_pairs(network, orders)
  for pick in picks {
    share = F64(pick.gain) / F64(total)
    Console.print("Protecting node {pick.node} adds {percent(share)} to the connected pairs.")
  }

  report(
    "\nThe same random orders, with those protected",
    network,
    orders,
    picks.map(it => it.node),
  )
  report_plan(network, orders, 80)
}
