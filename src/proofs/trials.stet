// Why the pieces that a node touches say just what its return would add.

part of trials

// For each node, whether it's in one of these pieces.
spec fn nodes_in(piece_of: [Int], pieces: [Int]) -> [Bool] {
  opaque

  claim result.size == piece_of.size
  claim every x, flag in result { flag == pieces.has(piece_of[x]) }

  piece_of.map(piece => pieces.has(piece))
}

// Whether node v is down, and the group is the nodes of the pieces that it borders.
spec fn is_bordered(
  network: Network,
  was_up: [Bool],
  piece_of: [Int],
  v: Int,
  group: [Bool],
) -> Bool {
  was_up.size == network.node_count
    and group.size == was_up.size
    and was_up.get(v) == false
    and are_exact(network.links, was_up, piece_of)
    and every x in 0..group.size { group[x] == borders(network.links, was_up, piece_of, v, x) }
}

// The group's nodes can then all reach each other, and the rest reach just what they did.
proof fn return_connects(network: Network, was_up: [Bool], piece_of: [Int], v: Int, group: [Bool]) {
  spec (n, links, is_up) = (network.node_count, network.links, was_up.with_item_at(v, true))

  require is_bordered(network, was_up, piece_of, v, group)

  claim group[v] and every x in 0..n {
    if group[x] { is_up[x] }
  }

  claim every a in 0..n {
    every b in 0..n {
      if piece_of[a] == piece_of[b] { group[a] == group[b] }
    }
  }

  claim every a in 0..n {
    every b in 0..n {
      is_connected(links, is_up, a, b)
        == if group[a] { group[b] } else { is_connected(links, was_up, a, b) }
    }
  }

  return_joins_group(links, was_up, piece_of, v, group)

  // The pieces say which nodes are connected, both before and after.
  pieces_decide(links, was_up, piece_of)
  pieces_decide(links, is_up, joined_to(piece_of, group, v))
}

proof fn return_makes_piece(
  network: Network,
  was_up: [Bool],
  piece_of: [Int],
  v: Int,
  group: [Bool],
  largest: Int,
) {
  spec (n, links, is_up) = (network.node_count, network.links, was_up.with_item_at(v, true))

  require is_bordered(network, was_up, piece_of, v, group),
    is_largest_piece(network, was_up, largest)

  claim gain_now(network, was_up, :largest, v) == max(group_size(group) - largest, 0)
    and largest >= 0

  return_connects(network, was_up, piece_of, v, group)
  pieces_decide(links, was_up, piece_of)
  prove every x in 0..n {
    reach(network, is_up, x) == if group[x] { group_size(group) } else { reach(network, was_up, x) }
  }

  prove every x in 0..n {
    if group[x] { reach(network, was_up, x) <= group_size(group) }
  }

  prove largest_piece(network, was_up) == largest
  prove largest_piece(network, is_up) == max(group_size(group), largest)
}

// A demand's amount, if it's between two of the group's pieces, or from node v to itself.
spec fn amount_joined(demand: Demand, piece_of: [Int], group: [Bool], v: Int) -> Int {
  is_own = demand.from == v and demand.to == v
  if is_own or is_apart(piece_of, group, demand.from, demand.to) { demand.amount } else { 0 }
}

spec fn demand_joined(network: Network, piece_of: [Int], group: [Bool], v: Int) -> Int {
  network.demands.sum(it => amount_joined(it, piece_of, group, v))
}

proof fn demand_joined_fits(network: Network, piece_of: [Int], group: [Bool], v: Int) {
  claim 0 <= demand_joined(network, piece_of, group, v) <= Int.max_value()
}

proof fn one_piece_demand(network: Network, piece_of: [Int], group: [Bool], piece: Int, v: Int) {
  require 0 <= v < network.node_count, piece_of.size == network.node_count
  require group == nodes_in(piece_of, [piece])
  claim demand_joined(network, piece_of, group, v)
    == network.demands_at[v].sum(it => if it.from == it.to { it.amount } else { 0 })
}

proof fn demand_gains_piece(
  network: Network,
  pieces: Pieces,
  was: [Bool],
  now: [Bool],
  piece: Int,
  v: Int,
  is_joined: fn(Int) -> Bool,
) {
  spec (n, piece_of) = (network.node_count, pieces.piece_of)

  require piece_of.size == n, was.size == n, now.size == n, 0 <= piece < n, not is_joined(piece)
  require every x, its in piece_of {
    was[x] == is_joined(its) and now[x] == (was[x] or its == piece)
  }

  claim demand_joined(network, piece_of, now, v)
    == demand_joined(network, piece_of, was, v)
      + demand_into(network, pieces.members[piece], piece_of, is_joined)
}

proof fn return_serves(network: Network, was_up: [Bool], piece_of: [Int], v: Int, group: [Bool]) {
  require is_bordered(network, was_up, piece_of, v, group)
  claim gain_now(network, was_up, :served, v) == demand_joined(network, piece_of, group, v)

  return_connects(network, was_up, piece_of, v, group)
  pieces_decide(network.links, was_up, piece_of)
  prove served_demand(network, was_up.with_item_at(v, true))
    == served_demand(network, was_up) + demand_joined(network, piece_of, group, v)
}

// An order has at most 2^32 steps, and none gains more than an Int holds.
proof fn gain_from_fits(
  network: Network,
  order: [Int],
  measure: Measure,
  is_protected: [Bool],
  v: Int,
  step: Int,
) {
  require is_order(network.node_count, order),
    0 <= v < is_protected.size,
    0 <= step <= order.size + 1
  claim -(1 << 96) <= gain_from(network, order, measure, is_protected, v, step) <= 1 << 96

  order_is_short(network.node_count, order)
  total_from_fits(network, order, measure, is_protected, step)
}
