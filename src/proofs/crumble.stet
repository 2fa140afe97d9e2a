// Lemmas for the claims on replay, total_pairs and protect.

part of crumble

proof fn direct_counts_decline(
  network: Network,
  order: [Int],
  is_protected: [Bool],
  points: [Point],
) {
  require is_counted_directly(network, order, is_protected, points)
  claim never_increase(points)
  claim every point in points {
    point.largest >= 0 and point.pairs >= 0 and point.served >= 0
  }

  prove every later in 0..points.size {
    every earlier in 0..later { is_at_most(points[later], points[earlier]) }
  } by {
    counts_stay_up(
      network,
      up_after(order[..later], is_protected),
      up_after(order[..earlier], is_protected),
      points[later],
      points[earlier],
    )
  }
}

// Protecting more nodes never lowers any of the measures, at any point of any order.
pub proof fn protection_never_hurts(
  network: Network,
  order: [Int],
  fewer: [Int],
  more: [Int],
  step: Int,
) {
  require is_order(network.node_count, order),
    are_nodes(network.node_count, more),
    0 <= step <= order.size
  require every node in fewer { more.has(node) }
  claim is_at_most(
    replay(network, order, fewer).points[step],
    replay(network, order, more).points[step],
  )

  counts_stay_up(
    network,
    up_after(order[..step], flags(network, fewer)),
    up_after(order[..step], flags(network, more)),
    replay(network, order, fewer).points[step],
    replay(network, order, more).points[step],
  )
}

proof fn points_add_up(
  network: Network,
  order: [Int],
  is_protected: [Bool],
  points: [Point],
  step: Int,
) {
  require is_counted_directly(network, order, is_protected, points), 0 <= step <= points.size
  decreases points.size - step
  claim points[step..].sum(point => point.pairs) == pairs_from(network, order, is_protected, step)

  if step < points.size {
    points_add_up(network, order, is_protected, points, step + 1)
  }
}

proof fn one_more_pick(network: Network, protected: [Int], picks: [Pick], pick: Pick) {
  require 0 <= pick.node < network.node_count
  claim with_picks(network, protected, picks + [pick])
    == with_picks(network, protected, picks).with_item_at(pick.node, true)
}

// A node that's protected already would gain nothing.
proof fn best_is_new(network: Network, orders: [List<Int>], is_protected: [Bool], pick: Pick) {
  require is_protected.size == network.node_count, is_best(network, orders, is_protected, pick)
  claim is_protected.get(pick.node) == false
    and pick.gain == gain_over(network, orders, is_protected, pick.node)
}
