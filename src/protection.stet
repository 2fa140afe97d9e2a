// Chooses nodes to protect, one at a time.

part of crumble

// A node to protect, and what it adds to total_pairs, given the picks before it.
pub data Pick { node: Int, gain: i128 }

// Picks up to count nodes, besides any that are protected already. Each has the largest gain given
// those before it, and of two that tie, it's the lower node. It stops early if no node would gain.
pub fn protect(
  network: Network,
  orders: [List<Int>],
  count: Int,
  protected: [Int] = [],
) -> List<Pick> fails Problem {
  claim succeeds == (count >= 0 and is_valid_input(network, orders, protected))

  // Each pick has the largest gain, given the ones before it.
  claim if succeeds { are_each_best(network, orders, protected, result) }

  // It makes all the picks that were asked for, unless no node is left that would gain anything.
  claim if succeeds {
    result.size == count
      or (result.size < count
        and gains_nothing(network, orders, with_picks(network, protected, result)))
  }

  // The picks together deliver exactly what they promise.
  claim if succeeds {
    total_over(network, orders, :pairs, with_picks(network, protected, result))
      == total_over(network, orders, :pairs, flags(network, protected))
        + result.sum(pick => pick.gain)
  }

  // No pick is wasted on a node that's protected already.
  claim if succeeds { are_new(protected, result) }

  claim never panics except [more_than_memory_holds]
  claim before more_than_memory_holds() { points_in(orders) > Int.max_value() }

  if count < 0 { fail :bad_pick_count(count) }
  check_orders(network, orders)
  var is_protected = mark(network.node_count, protected), picks = List<Pick>()
  while picks.size < count {
    invariant picks.size <= count and is_protected == with_picks(network, protected, picks)

    pick = best_pick(network, orders, is_protected) else break
    proof best_is_new(network, orders, is_protected, pick)
    proof one_more_pick(network, protected, picks, pick)
    is_protected[pick.node] = true
    picks.push(pick)
  }

  picks
}

fn best_pick(network: Network, orders: [List<Int>], is_protected: [Bool]) -> Pick? {
  proved require is_protected.size == network.node_count, points_in(orders) <= Int.max_value()
  proved require every order in orders { is_order(network.node_count, order) }
  claim if result is some(pick) {
    is_best(network, orders, is_protected, pick)
  } else {
    gains_nothing(network, orders, is_protected)
  }

  largest_gain(gains_of(network, orders, :pairs, is_protected, all_nodes(network)))
}

fn largest_gain(gains: [i128]) -> Pick? {
  claim is_first_largest(gains, result)

  var best: Pick? = none
  for node, gain in gains {
    if gain > (best?.gain else 0) { best = Pick { node, gain } }
  }

  best
}

// For each node, whether it was protected from the start or has been picked.
spec fn with_picks(network: Network, protected: [Int], picks: [Pick]) -> [Bool] {
  flags(network, protected + picks.map(pick => pick.node))
}

// Whether the pick has its true gain, which is above 0, and no node has more, nor a lower one as
// much.
spec fn is_best(network: Network, orders: [List<Int>], is_protected: [Bool], pick: Pick) -> Bool {
  opaque
  0 <= pick.node < network.node_count
    and 0 < pick.gain
    and pick.gain == gain_over(network, orders, :pairs, is_protected, pick.node)
    and every node in 0..network.node_count {
      gain = gain_over(network, orders, :pairs, is_protected, node)
      if node < pick.node { gain < pick.gain } else { gain <= pick.gain }
    }
}

spec fn are_each_best(
  network: Network,
  orders: [List<Int>],
  protected: [Int],
  picks: [Pick],
) -> Bool {
  every at, pick in picks {
    is_best(network, orders, with_picks(network, protected, picks[..at]), pick)
  }
}

spec fn are_new(protected: [Int], picks: [Pick]) -> Bool {
  every at, pick in picks {
    not protected.has(pick.node) and every earlier in picks[..at] { earlier.node != pick.node }
  }
}

spec fn gains_nothing(network: Network, orders: [List<Int>], is_protected: [Bool]) -> Bool {
  every node in 0..network.node_count {
    gain_over(network, orders, :pairs, is_protected, node) <= 0
  }
}

spec fn is_first_largest(gains: [i128], best: Pick?) -> Bool {
  pick = best else return every gain in gains { gain <= 0 }
  gains.get(pick.node) == pick.gain and pick.gain > 0 and every node, gain in gains {
    if node < pick.node { gain < pick.gain } else { gain <= pick.gain }
  }
}
