import crumble {
  Demand, Link, Measure, Network, Offer, Plan, PlanPick, Problem, Way, plan, protect, total,
}
import random
import ./builders { chain, random_nodes, random_scenario, ring }
import ./model { direct_plan, direct_total }

fn offers_of(costs: [(Int, Int)]) -> List<Offer> {
  costs.map(((node, cost)) => Offer { node, cost })
}

// Each pick is a node, its cost and its gain.
fn plan_of(way: Way, picks: [(Int, Int, i128)], spent: Int, totals: (i128, i128)) -> Plan {
  Plan {
    way,
    picks: picks.map(((node, cost, gain)) => PlanPick { node, cost, gain }),
    spent,
    total_before: totals.0,
    total_after: totals.1,
  }
}

// Each node has a demand to itself, and an order in which it alone fails, so it gains its amount.
fn lone_plan(amounts: [Int], costs: [(Int, Int)], budget: Int, prefer: Way? = none) -> Plan {
  demands = List.filled_by(amounts.size, at => Demand { from: at, to: at, amount: amounts[at] })
  orders = List<List<Int>>.filled_by(amounts.size, node => [node])
  plan(
    Network(amounts.size, [], demands),
    orders,
    :served,
    offers_of(costs),
    budget,
    prefer: prefer,
  )
}

fn row_of_seven() -> Network {
  Network(7, chain(7).links, [Demand { from: 5, to: 6, amount: 10 }])
}

const row_orders: List<List<Int>> = [[1, 3], [6, 2]]
const row_offers: List<Offer> = List.filled_by(7, node => Offer { node, cost: 1 })

test "the measure decides which node is picked" {
  (measure, node, gain, before, after) = each(
    (Measure.largest, 2, 3, 31, 34),
    (Measure.pairs, 1, 14, 74, 88),
    (Measure.served, 6, 20, 40, 60),
  )
  expect plan(row_of_seven(), row_orders, measure, row_offers, 1)
    == plan_of(:by_value, [(node, 1, gain)], 1, (before, after))
  expect total(row_of_seven(), row_orders, measure) == before
  expect total(row_of_seven(), row_orders, measure, [node]) == after
}

test "a bargain doesn't crowd out the node that matters" {
  costs = [(0, 1), (1, 100)]
  expect lone_plan([2, 100], costs, 100) == plan_of(:by_gain, [(1, 100, 100)], 100, (306, 406))
  expect lone_plan([2, 100], costs, 101)
    == plan_of(:by_value, [(0, 1, 2), (1, 100, 100)], 101, (306, 408))
}

test "an offer that doesn't fit is passed over" {
  (amounts, costs) = ([60, 50, 50, 3], [(3, 1), (2, 5), (1, 5), (0, 10)])
  expect lone_plan(amounts, costs, 10)
    == plan_of(:by_value, [(1, 5, 50), (2, 5, 50)], 10, (1141, 1241))
  expect lone_plan(amounts, costs, 9)
    == plan_of(:by_value, [(1, 5, 50), (3, 1, 3)], 6, (1141, 1194))
}

test "one pick opens the way for another" {
  network = Network(5, chain(5).links, [Demand { from: 0, to: 4, amount: 10 }])
  both = offers_of([(1, 2), (3, 1)])
  expect plan(network, [[1, 3]], :served, both, 3)
    == plan_of(:by_value, [(1, 2, 10), (3, 1, 10)], 3, (10, 30))
  expect plan(network, [[1, 3]], :served, offers_of([(3, 1)]), 3)
    == plan_of(:by_value, [], 0, (10, 10))
  expect plan(network, [[1, 3]], :served, both, 3, protected: [1])
    == plan_of(:by_value, [(3, 1, 10)], 1, (20, 30))
}

test "a tie in value goes to the larger gain, and then to the lower node" {
  expect lone_plan([4, 8, 8], [(0, 1), (1, 2), (2, 2)], 5)
    == plan_of(:by_value, [(1, 2, 8), (2, 2, 8), (0, 1, 4)], 5, (100, 120))
}

test "of two plans that gain the same, the cheaper is returned" {
  expect lone_plan([1, 3, 4], [(0, 2), (1, 2), (2, 3)], 4)
    == plan_of(:by_gain, [(2, 3, 4)], 3, (40, 44))
}

test "very large gains and costs are ranked exactly" {
  big = 1 << 62
  demands = [Demand { from: 0, to: 0, amount: big - 2 }, Demand { from: 1, to: 1, amount: big - 1 }]
  orders = List<List<Int>>.filled_by(64, at => [at % 2])
  offers = offers_of([(0, big - 3), (1, big - 2)])
  picks = [(0, big - 3, i128(32) * (big - 2)), (1, big - 2, i128(32) * (big - 1))]
  whole = i128(big - 2) + (big - 1)
  expect plan(Network(2, [], demands), orders, :served, offers, Int.max_value())
    == plan_of(:by_value, picks, Int.max_value() - 4, (96 * whole, 128 * whole))
}

test "the costs may add up to more than an Int holds" {
  most = Int.max_value()
  expect lone_plan([1, 3, 2], [(0, most), (1, most), (2, most)], most)
    == plan_of(:by_value, [(1, most, 3)], most, (30, 33))
}

test "with no money, offers or orders, the plan is empty" {
  network = row_of_seven()
  expect plan(network, row_orders, :pairs, row_offers, 0) == plan_of(:by_value, [], 0, (74, 74))
  expect plan(network, row_orders, :pairs, [], 1) == plan_of(:by_value, [], 0, (74, 74))
  expect plan(network, [], :pairs, row_offers, 1) == plan_of(:by_value, [], 0, (0, 0))
  expect plan(Network(0, []), [[]], each(Measure.all), [], 1) == plan_of(:by_value, [], 0, (0, 0))
}

test "with plenty of money and equal costs, a plan for pairs makes protect's picks" {
  made = plan(row_of_seven(), row_orders, :pairs, row_offers, Int.max_value())
  expect made == plan_of(:by_value, [(1, 1, 14), (3, 1, 15), (2, 1, 11), (6, 1, 12)], 4, (74, 126))
  expect made.picks.map(it => (it.node, it.gain))
    == protect(row_of_seven(), row_orders, 7).map(it => (it.node, it.gain))
}

test "bad input is refused, even with no money" {
  (network, measure) = (row_of_seven(), each(Measure.all))
  expect plan(network, row_orders, measure, offers_of([(2, 0)]), 0) fails :bad_cost(2, 0)
  expect plan(network, row_orders, measure, offers_of([(2, -1)]), 0) fails :bad_cost(2, -1)
  expect plan(network, row_orders, measure, offers_of([(2, 0)]), 0, [2]) fails :bad_cost(2, 0)
  expect plan(network, row_orders, measure, offers_of([(7, 1)]), 0) fails :unknown_node(7)
  expect plan(network, row_orders, measure, offers_of([(2, 1), (2, 1)]), 0) fails :repeated_offer(2)
  expect plan(network, [[1, 1]], measure, row_offers, 0) fails :repeated_node(1)
  expect plan(network, row_orders, measure, row_offers, 0, [7]) fails :unknown_node(7)
  expect plan(network, row_orders, measure, row_offers, -1) fails :bad_budget(-1)
}

fn refusal(budget: Int, cost: Int, order: List<Int>) -> Text {
  _ = plan(chain(3), [order], :pairs, offers_of([(2, cost)]), budget, [9]) catch problem {
    return "{problem}"
  }

  "accepted"
}

// Of several faults, the budget's is named first, then an offer's, and then an order's.
test refusal {
  -1, 0, [1, 1] => "a budget of -1 is negative"
  1, 0, [1, 1]  => "the cost of node 2 has to be 1 or more, and not 0"
  1, 1, [1, 1]  => "node 1 is in an order twice"
  1, 1, [1]     => "the network has no node 9"
}

test "a plan for demand is empty if there's none, though another measure would gain" {
  orders: List<List<Int>> = [[0, 3, 1], [4, 2]]
  prefer = each(none, some(Way.by_gain))
  way = prefer else :by_value
  expect plan(ring(6), orders, :largest, row_offers[..6], 1, prefer: prefer)
    == plan_of(way, [(0, 1, 5)], 1, (29, 34))
  expect plan(ring(6), orders, :served, row_offers[..6], 1, prefer: prefer)
    == plan_of(way, [], 0, (0, 0))
}

// Hubs 0 and 1 are linked, and have the even and the odd nodes. Each fails partway through.
fn plan_for_two_hubs(measure: Measure, protected: [Int]) -> Plan {
  links = [Link { from: 0, to: 1 }] + List.filled_by(40, at => Link { from: at + 2, to: at % 2 })
  demands = List.filled_by(39, at => Demand { from: at + 2, to: at + 3, amount: 1 })
  network = Network(42, links, demands + [Demand { from: 0, to: 0, amount: 3 }])
  nodes = List.filled_by(42, node => node)
  order = copy nodes[2..12] + [0] + nodes[12..22] + [1] + nodes[22..]
  plan(network, [order], measure, offers_of([(0, 2), (1, 1), (41, 1)]), 3, protected)
}

test "two linked hubs that fail partway are both picked" {
  expect plan_for_two_hubs(:largest, [])
    == plan_of(:by_value, [(0, 2, 247), (1, 1, 131)], 3, (578, 956))
  expect plan_for_two_hubs(:served, [])
    == plan_of(:by_value, [(0, 2, 360), (1, 1, 190)], 3, (407, 957))
}

test "with one of two hubs protected already, the other is picked" {
  expect plan_for_two_hubs(:largest, [0])
    == plan_of(:by_value, [(1, 1, 131), (41, 1, 1)], 2, (825, 957))
  expect plan_for_two_hubs(:served, [0]) == plan_of(:by_value, [(1, 1, 190)], 1, (767, 957))
}

test "by value is returned if it's preferred, though by gain gains more" {
  (amounts, costs) = ([3, 10, 10], [(0, 1), (1, 5), (2, 5)])
  expect lone_plan(amounts, costs, 10, :by_value)
    == plan_of(:by_value, [(0, 1, 3), (1, 5, 10)], 6, (115, 128))
  expect lone_plan(amounts, costs, 10, each(none, some(Way.by_gain)))
    == plan_of(:by_gain, [(1, 5, 10), (2, 5, 10)], 10, (115, 135))
}

test "by gain is returned if it's preferred, though by value gains more" {
  (amounts, costs) = ([60, 50, 50, 3], [(0, 10), (1, 5), (2, 5), (3, 1)])
  expect lone_plan(amounts, costs, 10, :by_gain)
    == plan_of(:by_gain, [(0, 10, 60)], 10, (1141, 1201))
  expect lone_plan(amounts, costs, 10, each(none, some(Way.by_value)))
    == plan_of(:by_value, [(1, 5, 50), (2, 5, 50)], 10, (1141, 1241))
}

test "the preferred way is returned, though the other is cheaper" {
  expect lone_plan([1, 3, 4], [(0, 2), (1, 2), (2, 3)], 4, :by_value)
    == plan_of(:by_value, [(1, 2, 3), (0, 2, 1)], 4, (40, 44))
}

test "the preferred way is returned when the ways tie" {
  (amounts, costs) = ([6, 10], [(0, 1), (1, 5)])
  expect lone_plan(amounts, costs, 6, :by_gain)
    == plan_of(:by_gain, [(1, 5, 10), (0, 1, 6)], 6, (48, 64))
  expect lone_plan(amounts, costs, 6) == plan_of(:by_value, [(0, 1, 6), (1, 5, 10)], 6, (48, 64))
}

const priced_offers: List<Offer> = offers_of([(1, 4), (2, 1), (3, 2), (6, 1)])

test "a preference works for pairs and the largest piece" {
  (network, way) = (row_of_seven(), each(Way.all))
  expect plan(network, row_orders, :pairs, priced_offers, 4, prefer: :by_gain)
    == plan_of(:by_gain, [(1, 4, 14)], 4, (74, 88))
  expect plan(network, row_orders, :pairs, priced_offers, 4, prefer: :by_value)
    == plan_of(:by_value, [(2, 1, 11), (6, 1, 12), (3, 2, 7)], 4, (74, 104))
  expect plan(network, row_orders, :largest, priced_offers, 4, prefer: way)
    == plan_of(way, [(2, 1, 3), (6, 1, 2), (3, 2, 2)], 4, (31, 38))
}

test "a preference works with a node that's protected already" {
  expect plan(row_of_seven(), row_orders, :pairs, priced_offers, 2, [1], :by_gain)
    == plan_of(:by_gain, [(3, 2, 15)], 2, (88, 103))
  expect plan(row_of_seven(), row_orders, :pairs, priced_offers, 2, [1], :by_value)
    == plan_of(:by_value, [(2, 1, 11), (6, 1, 12)], 2, (88, 111))
}

test "an empty plan names the preferred way" {
  prefer = each(none, some(Way.by_value), some(Way.by_gain))
  empty = plan_of(prefer else :by_value, [], 0, (74, 74))
  expect plan(row_of_seven(), row_orders, :pairs, priced_offers, 0, prefer: prefer) == empty
  expect plan(row_of_seven(), row_orders, :pairs, [], 4, prefer: prefer) == empty
}

test "a preference doesn't change a refusal" {
  (network, prefer) = (row_of_seven(), each(none, some(Way.by_value), some(Way.by_gain)))
  (costs, budget, problem) = each(
    (priced_offers, -1, Problem.bad_budget(-1)),
    (offers_of([(2, 0)]), 4, Problem.bad_cost(2, 0)),
    (offers_of([(7, 1)]), 4, Problem.unknown_node(7)),
    (offers_of([(2, 1), (2, 1)]), 4, Problem.repeated_offer(2)),
  )
  expect plan(network, row_orders, :pairs, costs, budget, prefer: prefer) fails refused
    and refused == problem
  expect plan(network, [[1, 1]], :pairs, priced_offers, 4, prefer: prefer) fails :repeated_node(1)
  expect plan(network, row_orders, :pairs, priced_offers, 4, [7], prefer) fails :unknown_node(7)
}

test "a bargain doesn't crowd out the node that matters, even if by value is preferred" {
  expect lone_plan([2, 100], [(0, 1), (1, 100)], 100, :by_value)
    == plan_of(:by_gain, [(1, 100, 100)], 100, (306, 406))

  // An offer that's over the budget is no reason to switch.
  expect lone_plan([2, 100], [(0, 1), (1, 100)], 99, :by_value)
    == plan_of(:by_value, [(0, 1, 2)], 1, (306, 308))
}

test "a preference for by value gives way only if one offer gains strictly more" {
  costs = [(0, 2), (1, 9), (2, 1)]
  expect lone_plan([9, 10, 1], costs, 10, :by_value)
    == plan_of(:by_value, [(0, 2, 9), (2, 1, 1)], 3, (100, 110))

  // What's returned is the whole plan by gain, and not just that offer.
  expect lone_plan([8, 10, 1], costs, 10, :by_value)
    == plan_of(:by_gain, [(1, 9, 10), (2, 1, 1)], 10, (95, 106))
}

// Costs are few and small, so that ties are common, and so are offers that no longer fit.
test "a plan is the better of the two that direct counts give, or the preferred one" (seed: u32) {
  var rng = random.new(seed)
  measure = each(Measure.all)
  (network, orders, protected) =
    random_scenario(edit rng, rng.between(1, 7), order_count: rng.between(1, 3), most_protected: 1)
  var offers = List<Offer>()
  for node in random_nodes(edit rng, network.node_count) {
    offers.push(Offer { node, cost: rng.between(1, 5) })
  }

  budget = rng.below(10)
  by_value = direct_plan(network, orders, measure, offers, budget, protected, :by_value)
  by_gain = direct_plan(network, orders, measure, offers, budget, protected, :by_gain)
  lead = by_gain.picks.sum(it => it.gain) - by_value.picks.sum(it => it.gain)
  made = plan(network, orders, measure, offers, budget, protected)
  if lead > 0 or (lead == 0 and by_gain.spent < by_value.spent) {
    expect made == by_gain
  } else {
    expect made == by_value
  }

  expect plan(network, orders, measure, offers.reversed(), budget, protected) == made
  singles = offers
    .filter(it => it.cost <= budget)
    .map(it => direct_total(network, orders, measure, protected + [it.node]))
  expect singles.all(single => made.total_after >= single)

  falls_short = singles.any(single => single > by_value.total_after)
  expect plan(network, orders, measure, offers, budget, protected, :by_gain) == by_gain
  expect plan(network, orders, measure, offers, budget, protected, :by_value)
    == if falls_short { by_gain } else { by_value }
}
