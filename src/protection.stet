// Chooses nodes to protect, one at a time.

part of crumble

// A node to protect, and what it adds to total_pairs, given the picks before it.
pub data Pick { node: Int, gain: i128 }

// Adds up the connected pairs at every point of every order. This is what protect raises.
pub fn total_pairs(network: Network, orders: [List<Int>], protected: [Int] = []) -> i128
    fails Problem {
  check_orders(network, orders)
  is_protected = mark(network.node_count, protected)
  var total: i128 = 0
  for order in orders {
    for point in trace_curve(network, order, is_protected).points { total += point.pairs }
  }

  total
}

// Picks up to count nodes, besides any that are protected already. Each has the largest gain given
// those before it, and of two that tie, it's the lower node. It stops early if no node would gain.
pub fn protect(
  network: Network,
  orders: [List<Int>],
  count: Size,
  protected: [Int] = [],
) -> List<Pick> fails Problem {
  check_orders(network, orders)
  var is_protected = mark(network.node_count, protected), picks = List<Pick>()
  while picks.size < count {
    pick = best_pick(network, orders, is_protected) else break
    is_protected[pick.node] = true
    picks.push(pick)
  }

  picks
}

fn check_orders(network: Network, orders: [List<Int>]) fails Problem {
  for order in orders { check_order(network.node_count, order) }
}

// Every gain is worked out afresh, since protecting one node can raise another's as well as lower
// it.
fn best_pick(network: Network, orders: [List<Int>], is_protected: [Bool]) -> Pick? {
  var gains = List.filled(network.node_count, i128(0))
  for order in orders { add_gains(network, order, is_protected, edit gains) }

  var best: Pick? = none
  for node, gain in gains {
    if gain > (best?.gain else 0) { best = Pick { node, gain } }
  }

  best
}
