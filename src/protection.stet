// Chooses nodes to protect, one at a time.

part of crumble

// A node to protect, and what it adds to total_pairs, given the picks before it.
pub data Pick { node: Int, gain: i128 }

// Adds up a measure at every point of every order.
pub fn total(network: Network, orders: [List<Int>], measure: Measure, protected: [Int] = []) -> i128
    fails Problem {
  claim succeeds == is_valid_input(network, orders, protected)
  claim if succeeds {
    result == total_over(network, orders, measure, flags(network, protected))
  }

  claim never panics except [more_than_memory_holds]
  claim before more_than_memory_holds() { points_in(orders) > Int.max_value() }

  check_orders(network, orders)
  is_protected = mark(network.node_count, protected)
  prove is_protected == flags(network, protected)
  var sum: i128 = 0
  for at, order in orders {
    invariant sum == total_over(network, orders[..at], measure, is_protected)

    proof total_over_fits(network, orders, measure, is_protected, at)
    proof total_from_fits(network, order, measure, is_protected, 0)
    sum += order_total(network, order, measure, is_protected)
  }

  sum
}

// Adds up the connected pairs at every point of every order. This is what protect raises.
pub fn total_pairs(network: Network, orders: [List<Int>], protected: [Int] = []) -> i128
    fails Problem {
  claim succeeds == is_valid_input(network, orders, protected)
  claim if succeeds {
    result == total_over(network, orders, :pairs, flags(network, protected))
  }

  claim never panics except [more_than_memory_holds]
  claim before more_than_memory_holds() { points_in(orders) > Int.max_value() }

  total(network, orders, :pairs, protected)
}

// Picks up to count nodes, besides any that are protected already. Each has the largest gain given
// those before it, and of two that tie, it's the lower node. It stops early if no node would gain.
pub fn protect(
  network: Network,
  orders: [List<Int>],
  count: Int,
  protected: [Int] = [],
) -> List<Pick> fails Problem {
  claim succeeds == (count >= 0 and is_valid_input(network, orders, protected))

  // Each pick has the largest gain, given the ones before it.
  claim if succeeds { are_each_best(network, orders, protected, result) }

  // It makes all the picks that were asked for, unless no node is left that would gain anything.
  claim if succeeds {
    result.size == count
      or (result.size < count
        and gains_nothing(network, orders, with_picks(network, protected, result)))
  }

  // The picks together deliver exactly what they promise.
  claim if succeeds {
    total_over(network, orders, :pairs, with_picks(network, protected, result))
      == total_over(network, orders, :pairs, flags(network, protected))
        + result.sum(pick => pick.gain)
  }

  // No pick is wasted on a node that's protected already.
  claim if succeeds { are_new(protected, result) }

  claim never panics except [more_than_memory_holds]
  claim before more_than_memory_holds() { points_in(orders) > Int.max_value() }

  if count < 0 { fail :bad_pick_count(count) }
  check_orders(network, orders)
  var is_protected = mark(network.node_count, protected), picks = List<Pick>()
  while picks.size < count {
    invariant picks.size <= count and is_protected == with_picks(network, protected, picks)

    pick = best_pick(network, orders, is_protected) else break
    proof best_is_new(network, orders, is_protected, pick)
    proof one_more_pick(network, protected, picks, pick)
    is_protected[pick.node] = true
    picks.push(pick)
  }

  picks
}

fn check_orders(network: Network, orders: [List<Int>]) fails Problem {
  claim succeeds == every order in orders { is_order(network.node_count, order) }
  claim if succeeds { points_in(orders) <= Int.max_value() }

  for order in orders { check_order(network.node_count, order) }
  if orders.sum(order => i128(order.size + 1)) > Int.max_value() { more_than_memory_holds() }
}

fn best_pick(network: Network, orders: [List<Int>], is_protected: [Bool]) -> Pick? {
  proved require is_protected.size == network.node_count, points_in(orders) <= Int.max_value()
  proved require every order in orders { is_order(network.node_count, order) }
  claim if result is some(pick) {
    is_best(network, orders, is_protected, pick)
  } else {
    gains_nothing(network, orders, is_protected)
  }

  largest_gain(gains_of(network, orders, :pairs, is_protected, all_nodes(network)))
}

// Returns gains by node, for at least these nodes. Every gain is worked out afresh for each pick,
// since protecting one node can raise another's as well as lower it.
fn gains_of(
  network: Network,
  orders: [List<Int>],
  measure: Measure,
  is_protected: [Bool],
  nodes: [Int],
) -> List<i128> {
  proved require is_protected.size == network.node_count, points_in(orders) <= Int.max_value()
  proved require every order in orders { is_order(network.node_count, order) }
  proved require are_nodes(network.node_count, nodes)
  claim result.size == network.node_count
  claim every node in nodes {
    result[node] == gain_over(network, orders, measure, is_protected, node)
  }

  var gains = List.filled(network.node_count, i128(0))
  for at, order in orders {
    invariant every node, gain in gains {
      is_found = measure is :pairs or nodes.has(node)
      gain
        == if is_found {
          gain_over(network, orders[..at], measure, is_protected, node)
        } else {
          0
        }
    }

    prove every node, gain in gains { -(1 << 126) <= gain <= 1 << 126 } by {
      total_over_fits(network, orders, measure, is_protected, at)
      total_over_fits(network, orders, measure, is_protected.with_item_at(node, true), at)
    }

    match measure {
      :pairs => add_pair_gains(network, order, is_protected, edit gains)
      :largest | :served =>
        add_largest_or_served_gains(network, order, measure, is_protected, nodes, edit gains)
    }
  }

  gains
}

fn largest_gain(gains: [i128]) -> Pick? {
  claim is_first_largest(gains, result)

  var best: Pick? = none
  for node, gain in gains {
    if gain > (best?.gain else 0) { best = Pick { node, gain } }
  }

  best
}

spec fn is_valid_input(network: Network, orders: [List<Int>], protected: [Int]) -> Bool {
  are_nodes(network.node_count, protected)
    and every order in orders { is_order(network.node_count, order) }
}

// The points on the curves of all the orders.
spec fn points_in(orders: [List<Int>]) -> Int { orders.sum(order => order.size + 1) }

// For each node, whether it was protected from the start or has been picked.
spec fn with_picks(network: Network, protected: [Int], picks: [Pick]) -> [Bool] {
  flags(network, protected + picks.map(pick => pick.node))
}

// What protecting a node as well would add to a measure's total, counted directly.
spec fn gain_over(
  network: Network,
  orders: [List<Int>],
  measure: Measure,
  is_protected: [Bool],
  node: Int,
) -> Int {
  if not 0 <= node < is_protected.size { return 0 }
  total_over(network, orders, measure, is_protected.with_item_at(node, true))
    - total_over(network, orders, measure, is_protected)
}

// Whether the pick has its true gain, which is above 0, and no node has more, nor a lower one as
// much.
spec fn is_best(network: Network, orders: [List<Int>], is_protected: [Bool], pick: Pick) -> Bool {
  opaque
  0 <= pick.node < network.node_count
    and 0 < pick.gain
    and pick.gain == gain_over(network, orders, :pairs, is_protected, pick.node)
    and every node in 0..network.node_count {
      gain = gain_over(network, orders, :pairs, is_protected, node)
      if node < pick.node { gain < pick.gain } else { gain <= pick.gain }
    }
}

spec fn are_each_best(
  network: Network,
  orders: [List<Int>],
  protected: [Int],
  picks: [Pick],
) -> Bool {
  every at, pick in picks {
    is_best(network, orders, with_picks(network, protected, picks[..at]), pick)
  }
}

spec fn are_new(protected: [Int], picks: [Pick]) -> Bool {
  every at, pick in picks {
    not protected.has(pick.node) and every earlier in picks[..at] { earlier.node != pick.node }
  }
}

spec fn gains_nothing(network: Network, orders: [List<Int>], is_protected: [Bool]) -> Bool {
  every node in 0..network.node_count {
    gain_over(network, orders, :pairs, is_protected, node) <= 0
  }
}

spec fn is_first_largest(gains: [i128], best: Pick?) -> Bool {
  pick = best else return every gain in gains { gain <= 0 }
  gains.get(pick.node) == pick.gain and pick.gain > 0 and every node, gain in gains {
    if node < pick.node { gain < pick.gain } else { gain <= pick.gain }
  }
}
