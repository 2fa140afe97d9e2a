// Lemmas for the claims on replay, total and protect.

part of crumble

proof fn direct_counts_decline(
  network: Network,
  order: [Int],
  is_protected: [Bool],
  points: [Point],
) {
  require is_counted_directly(network, order, is_protected, points)
  claim never_increase(points)
  claim every point in points {
    point.largest >= 0 and point.pairs >= 0 and point.served >= 0
  }

  prove every later in 0..points.size {
    every earlier in 0..later { is_at_most(points[later], points[earlier]) }
  } by {
    counts_stay_up(
      network,
      up_after(order[..later], is_protected),
      up_after(order[..earlier], is_protected),
      points[later],
      points[earlier],
    )
  }
}

// Protecting more nodes never lowers any of the measures, at any point of any order.
pub proof fn protection_never_hurts(
  network: Network,
  order: [Int],
  fewer: [Int],
  more: [Int],
  step: Int,
) {
  require is_order(network.node_count, order),
    are_nodes(network.node_count, more),
    0 <= step <= order.size
  require every node in fewer { more.has(node) }
  claim is_at_most(
    replay(network, order, fewer).points[step],
    replay(network, order, more).points[step],
  )

  counts_stay_up(
    network,
    up_after(order[..step], flags(network, fewer)),
    up_after(order[..step], flags(network, more)),
    replay(network, order, fewer).points[step],
    replay(network, order, more).points[step],
  )
}

proof fn total_over_fits(
  network: Network,
  orders: [List<Int>],
  measure: Measure,
  is_protected: [Bool],
  count: Int,
) {
  require 0 <= count <= orders.size
  claim 0
    <= total_over(network, orders[..count], measure, is_protected)
    <= Int.max_value() * points_in(orders[..count])
  claim points_in(orders[..count]) <= points_in(orders)

  if count > 0 {
    total_over_fits(network, orders, measure, is_protected, count - 1)
    total_from_fits(network, orders[count - 1], measure, is_protected, 0)
  }
}

// The totals of some curves, whose values each fit in an Int, add up to less than an i128 holds.
proof fn totals_fit(totals: [Int], curve_count: Int) {
  spec most = Int.max_value() * curve_count

  require totals.size > 0, curve_count * totals.size <= Int.max_value()
  require every total in totals { 0 <= total <= most }

  claim totals.sum() <= 1 << 126 and totals[0] * totals.size <= 1 << 126

  sum_bounds(totals, total => total, 0, most)
  prove totals[0] * totals.size <= most * totals.size
}

// Rounding can't make a share more than 1.
proof fn share_fits(kept: Int, whole: Int) {
  require 0 <= kept <= whole, whole > 0
  claim if whole <= Int.max_value() { 0.0 <= F64(kept) / F64(whole) <= 1.0 }
}

proof fn one_more_pick(network: Network, protected: [Int], picks: [Pick], pick: Pick) {
  require 0 <= pick.node < network.node_count
  claim with_picks(network, protected, picks + [pick])
    == with_picks(network, protected, picks).with_item_at(pick.node, true)
}

// A node that's protected already would gain nothing.
proof fn best_is_new(network: Network, orders: [List<Int>], is_protected: [Bool], pick: Pick) {
  require is_protected.size == network.node_count, is_best(network, orders, is_protected, pick)
  claim is_protected.get(pick.node) == false
    and pick.gain == gain_over(network, orders, :pairs, is_protected, pick.node)
}
