// A network's demands mustn't slow the picks, totals or plans for pairs or the largest piece.

import crumble { Measure, Network, Pick }
import random
import ./support/checks { confirm, keeps_pace, promptly }
import ./support/shapes {
  Attack, Shape, Traffic, draw_demands, draw_links, draw_order, first_offers, grid, table_of_trips,
}

fn check_pairs(network: Network, orders: [List<Int>]) {
  total = promptly("the total for pairs", () => crumble.total_pairs(network, orders))
  confirm(total == 708_190_526_452, "the total for pairs")

  nodes = [486, 104, 1723, 205, 1912, 792, 2104, 590, 99, 2380]
  picks = promptly("ten picks", () => crumble.protect(network, orders, 10))
  confirm(picks.map(pick => pick.node) == nodes and picks[0].gain == 41_247_933, "the ten picks")

  offers = first_offers(2500)
  plan = promptly("the plan for pairs", () => crumble.plan(network, orders, :pairs, offers, 10))
  confirm(plan.way is :by_value and plan.picks.map(pick => pick.node) == nodes, "the plan's picks")
  confirm(plan.total_after == 708_589_259_418, "the plan's total for pairs")
}

fn check_largest(network: Network, orders: [List<Int>]) {
  what = "the plan for the largest piece"
  nodes = [44, 951, 2305, 997, 1994, 1409, 1242, 99, 2275, 2290]
  plan = promptly(what, () => crumble.plan(network, orders, :largest, first_offers(2500), 10))
  confirm(plan.way is :by_value and plan.picks.map(pick => pick.node) == nodes, what)
  confirm((plan.total_before, plan.total_after) == (59_609_564, 59_637_908), "the totals of {what}")
}

fn check_lone_failures(network: Network) {
  what = "five picks when each node fails alone"
  orders = List<List<Int>>.filled_by(network.node_count, node => [node])
  picks = promptly(what, () => crumble.protect(network, orders, 5))
  confirm(picks == List.filled_by(5, node => Pick { node, gain: 2499 }), what)
}

// With a thousand demands for each node, even one pass over them for each order would show.
fn check_drawn(shape: Shape, traffic: Traffic, edit rng: random.Rng) {
  links = draw_links(shape, 400, edit rng)
  (bare, busy) =
    (Network(400, links), Network(400, links, draw_demands(traffic, 400, 1000, edit rng)))
  var orders = List<List<Int>>()
  for attack in Attack.all {
    order = draw_order(attack, bare, edit rng)
    for length in [0, 1, rng.below(400), 400] { orders.push(copy order[..length]) }
  }

  what = "{shape.name}, demands {traffic.name}"
  (offers, protected) = (first_offers(10), [rng.below(400)])
  keeps_pace(
    "picks on {what}",
    2,
    () => crumble.protect(busy, orders, 2, protected),
    () => crumble.protect(bare, orders, 2, protected),
  )
  for measure in [Measure.pairs, :largest] {
    keeps_pace(
      "a total for {measure.name} on {what}",
      2,
      () => crumble.total(busy, orders, measure, protected),
      () => crumble.total(bare, orders, measure, protected),
    )
    keeps_pace(
      "a plan for {measure.name} on {what}",
      2,
      () => crumble.plan(busy, orders, measure, offers, 2, protected),
      () => crumble.plan(bare, orders, measure, offers, 2, protected),
    )
  }
}

fn check_table_of_trips() {
  network = Network(2500, grid(50), table_of_trips(2500))
  var rng = random.new(1)
  orders = crumble.random_orders(network, 1000, edit rng).map(order => copy order[..250])
  check_pairs(network, orders)
  check_largest(network, orders[..100])
  check_lone_failures(network)
}

fn main() {
  var rng = random.new(1)
  for shape in Shape.all {
    for traffic in Traffic.all { check_drawn(shape, traffic, edit rng) }
  }

  check_table_of_trips()
}
