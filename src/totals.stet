// Adds up a measure over some orders, and works out what protecting a node would add to that total.
// Both protect and plan choose by these gains.

part of crumble

// Adds up a measure at every point of every order.
pub fn total(network: Network, orders: [List<Int>], measure: Measure, protected: [Int] = []) -> i128
    fails Problem {
  claim succeeds == is_valid_input(network, orders, protected)
  claim if succeeds {
    result == total_over(network, orders, measure, flags(network, protected))
  }

  claim never panics except [more_than_memory_holds]
  claim before more_than_memory_holds() { points_in(orders) > Int.max_value() }

  check_orders(network, orders)
  is_protected = mark(network.node_count, protected)
  prove is_protected == flags(network, protected)
  var sum: i128 = 0
  for at, order in orders {
    invariant sum == total_over(network, orders[..at], measure, is_protected)

    proof total_over_fits(network, orders, measure, is_protected, at)
    proof total_from_fits(network, order, measure, is_protected, 0)
    sum += order_total(network, order, measure, is_protected)
  }

  sum
}

// Adds up the connected pairs at every point of every order. This is what protect raises.
pub fn total_pairs(network: Network, orders: [List<Int>], protected: [Int] = []) -> i128
    fails Problem {
  claim succeeds == is_valid_input(network, orders, protected)
  claim if succeeds {
    result == total_over(network, orders, :pairs, flags(network, protected))
  }

  claim never panics except [more_than_memory_holds]
  claim before more_than_memory_holds() { points_in(orders) > Int.max_value() }

  total(network, orders, :pairs, protected)
}

// Adds up one measure along an order's curve.
fn order_total(network: Network, order: [Int], measure: Measure, is_protected: [Bool]) -> i128 {
  proved require is_order(network.node_count, order), is_protected.size == network.node_count
  claim result == total_from(network, order, measure, is_protected, 0)

  var sum: i128 = 0
  spec var done = order.size + 1
  replay_backward(network, order, measure, is_protected, (step, survivors) => {
    // The sum has the points that have been visited.
    invariant sum == total_from(network, order, measure, is_protected, done)

    // Without this, the proof takes a long search.
    prove step == done - 1
    proof value_is_direct(network, survivors)
    proof total_from_fits(network, order, measure, is_protected, step)
    sum += survivors.value()
    spec done -= 1
  })

  sum
}

// Returns gains by node, for at least these nodes. Every gain is worked out afresh for each pick,
// since protecting one node can raise another's as well as lower it.
fn gains_of(
  network: Network,
  orders: [List<Int>],
  measure: Measure,
  is_protected: [Bool],
  nodes: [Int],
) -> List<i128> {
  proved require is_protected.size == network.node_count, points_in(orders) <= Int.max_value()
  proved require every order in orders { is_order(network.node_count, order) }
  proved require are_nodes(network.node_count, nodes)
  claim result.size == network.node_count
  claim every node in nodes {
    result[node] == gain_over(network, orders, measure, is_protected, node)
  }

  var gains = List.filled(network.node_count, i128(0))
  for at, order in orders {
    invariant every node, gain in gains {
      is_found = measure is :pairs or nodes.has(node)
      gain
        == if is_found {
          gain_over(network, orders[..at], measure, is_protected, node)
        } else {
          0
        }
    }

    prove every node, gain in gains { -max_total <= gain <= max_total } by {
      total_over_fits(network, orders, measure, is_protected, at)
      total_over_fits(network, orders, measure, is_protected.with_item_at(node, true), at)
    }

    match measure {
      :pairs => add_pair_gains(network, order, is_protected, edit gains)
      :largest | :served =>
        add_largest_or_served_gains(network, order, measure, is_protected, nodes, edit gains)
    }
  }

  gains
}

fn check_orders(network: Network, orders: [List<Int>]) fails Problem {
  claim succeeds == every order in orders { is_order(network.node_count, order) }
  claim if succeeds { points_in(orders) <= Int.max_value() }

  for order in orders { check_order(network.node_count, order) }
  if orders.sum(order => i128(order.size + 1)) > Int.max_value() { more_than_memory_holds() }
}

spec fn is_valid_input(network: Network, orders: [List<Int>], protected: [Int]) -> Bool {
  are_nodes(network.node_count, protected)
    and every order in orders { is_order(network.node_count, order) }
}

// The points on the curves of all the orders.
spec fn points_in(orders: [List<Int>]) -> Int { orders.sum(order => order.size + 1) }

// What protecting a node as well would add to a measure's total, counted directly.
spec fn gain_over(
  network: Network,
  orders: [List<Int>],
  measure: Measure,
  is_protected: [Bool],
  node: Int,
) -> Int {
  if not 0 <= node < is_protected.size { return 0 }
  total_over(network, orders, measure, is_protected.with_item_at(node, true))
    - total_over(network, orders, measure, is_protected)
}
