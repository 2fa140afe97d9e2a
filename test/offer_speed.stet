// A plan for demand or the largest piece mustn't be much slower than trying each offer by totals.

import crumble { Demand, Link, Measure, Network, Offer, Plan, Way }
import random
import ./support/checks { confirm, keeps_pace, promptly }
import ./support/shapes {
  Attack, Shape, Traffic, draw_demands, draw_links, draw_order, first_offers, from_first, grid,
  star, tree,
}

// Makes a plan for one order, and confirms its time and its picks.
fn timed_plan(
  what: Str,
  network: Network,
  order: [Int],
  measure: Measure,
  offers: [Offer],
  nodes: [Int],
) -> Plan {
  plan = promptly(what, () => crumble.plan(network, [copy order], measure, offers, nodes.size))
  confirm(plan.way is :by_value and plan.picks.map(pick => pick.node) == nodes, what)
  plan
}

fn random_order(network: Network) -> List<Int> {
  var rng = random.new(1)
  crumble.random_orders(network, 1, edit rng)[0]
}

fn check_radial() {
  network = Network(300_000, tree(300_000), from_first(300_000))
  plan = timed_plan("a tree", network, random_order(network), :served, first_offers(11), [7])
  confirm(
    (plan.total_before, plan.total_after) == (4_638_278_135, 5_919_938_400),
    "the tree's totals",
  )
}

fn check_towns() {
  junction = 180_000
  roads = [Link { from: junction, to: 89_999 }, Link { from: junction, to: 90_000 }]
  demands = List.filled_by(90_000, from => Demand { from, to: from + 90_000, amount: 1 })
  network = Network(junction + 1, grid(300) + grid(300, 90_000) + roads, demands)
  order = [junction] + List.filled_by(junction, node => node)
  plan = timed_plan(
    "two towns",
    network,
    order,
    :served,
    [Offer { node: junction, cost: 1 }],
    [junction],
  )
  confirm((plan.total_before, plan.total_after) == (90_000, 4_050_135_000), "the towns' totals")
}

fn check_hub(measure: Measure, before: Int, after_one: Int, after_two: Int) {
  network = Network(100_001, star(100_001), from_first(100_001))
  (order, what) = (crumble.hubs_first(network), "a hub, for {measure.name}")
  alone = timed_plan(what, network, order, measure, first_offers(1), [0])
  confirm((alone.total_before, alone.total_after) == (before, after_one), "the totals of {what}")

  among = timed_plan("{what}, among 100 offers", network, order, measure, first_offers(100), [0, 1])
  confirm(
    among.picks[1].gain == 100_000 and among.total_after == after_two,
    "the pick after {what}",
  )
}

// Here a total for each offer would be several times slower than the plan.
fn check_grid() {
  demands =
    List.filled_by(1_000_000, from => Demand { from, to: 7919 * from % 1_000_000, amount: 1 })
  network = Network(1_000_000, grid(1000), demands)
  order = random_order(network)
  for (measure, gain) in [(Measure.served, 696_894), (:largest, 362_310)] {
    what = "a grid, for {measure.name}"
    plan = timed_plan(what, network, order, measure, first_offers(11), [3])
    confirm(plan.picks[0].gain == gain, "the gain on {what}")
  }
}

// Works out a plan with a total for each offer at each pick of each way, and returns its last
// total. Every offer costs 1, so the two ways make the same picks.
fn by_hand(
  network: Network,
  orders: [List<Int>],
  measure: Measure,
  offers: [Offer],
  budget: Int,
) -> i128 {
  before = crumble.total(network, orders, measure)
  var after = before
  for _ in Way.all {
    var picks = List<Int>()
    after = before
    for _ in 0..budget {
      open = offers.map(offer => offer.node).filter(node => not picks.has(node))
      totals =
        open.map(node => (crumble.total(network, orders, measure, copy picks + [node]), -node))
      best = totals.filter(it => it.0 > after).max() else break
      after = best.0
      picks.push(-best.1)
    }
  }

  after
}

// At this size, revisiting a large part of the network at each step takes hundreds of totals.
fn check_drawn(shape: Shape, traffic: Traffic, edit rng: random.Rng) {
  node_count = 4000
  links = draw_links(shape, node_count, edit rng)
  demands = draw_demands(traffic, node_count, if rng.chance(0.5) { 1 } else { 20 }, edit rng)
  network = Network(node_count, links, demands)
  for attack in Attack.all {
    length = if rng.chance(0.5) { node_count } else { rng.below(node_count) }
    orders = [copy draw_order(attack, network, edit rng)[..length]]
    (offers, budget) = (first_offers(rng.between(1, 5)), rng.between(1, 2))
    for measure in [Measure.largest, :served] {
      keeps_pace(
        "{measure.name} on {shape.name}, demands {traffic.name}, failing {attack.name}",
        5,
        () => crumble.plan(network, orders, measure, offers, budget).total_after,
        () => by_hand(network, orders, measure, offers, budget),
      )
    }
  }
}

fn main() {
  var rng = random.new(1)
  for shape in Shape.all {
    for traffic in Traffic.all { check_drawn(shape, traffic, edit rng) }
  }

  check_grid()
  check_towns()
  check_radial()
  check_hub(:served, 100_000, 5_000_150_000, 5_000_250_000)
  check_hub(:largest, 200_001, 5_000_250_002, 5_000_350_002)
}
