// Lemmas for the claims on replay.

part of crumble

proof fn direct_counts_decline(
  network: Network,
  order: [Int],
  is_protected: [Bool],
  points: [Point],
) {
  require is_counted_directly(network, order, is_protected, points)
  claim never_increase(points)
  claim every point in points {
    point.largest >= 0 and point.pairs >= 0 and point.served >= 0
  }

  prove every later in 0..points.size {
    every earlier in 0..later { is_at_most(points[later], points[earlier]) }
  } by {
    counts_stay_up(
      network,
      up_after(order[..later], is_protected),
      up_after(order[..earlier], is_protected),
      points[later],
      points[earlier],
    )
  }
}

// Protecting more nodes never lowers any of the measures, at any point of any order.
pub proof fn protection_never_hurts(
  network: Network,
  order: [Int],
  fewer: [Int],
  more: [Int],
  step: Int,
) {
  require is_order(network.node_count, order),
    are_nodes(network.node_count, more),
    0 <= step <= order.size
  require every node in fewer { more.has(node) }
  claim is_at_most(
    replay(network, order, fewer).points[step],
    replay(network, order, more).points[step],
  )

  counts_stay_up(
    network,
    up_after(order[..step], flags(network, fewer)),
    up_after(order[..step], flags(network, more)),
    replay(network, order, fewer).points[step],
    replay(network, order, more).points[step],
  )
}
