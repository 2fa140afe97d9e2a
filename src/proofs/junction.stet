// Why the pieces that a node touches say just what its return would add.

part of junction

// For each node, whether it's in one of the touched pieces.
spec fn Junction.group(self, piece_of: [Int]) -> [Bool] {
  opaque

  claim result.size == piece_of.size
  claim every x, flag in result { flag == @touched.has(piece_of[x]) }

  piece_of.map(piece => @touched.has(piece))
}

// Whether the counts are those of the touched pieces, even if those aren't the ones that the node
// borders.
spec fn Junction.adds_up(self, network: Network, survivors: Survivors) -> Bool {
  @tally.counts(network, survivors, @group(survivors.pieces.piece_of))
    and @own_demand == if survivors.counts_demand { demand_to_self(network, @node) } else { 0 }
}

// For each node, whether its piece passes a test.
spec fn nodes_where(piece_of: [Int], passes: fn(Int) -> Bool) -> [Bool] {
  opaque

  claim result.size == piece_of.size
  claim every x, flag in result { flag == passes(piece_of[x]) }

  piece_of.map(piece => passes(piece))
}

// Whether these are the counts for a group of nodes.
spec fn Tally.counts(self, network: Network, survivors: Survivors, group: [Bool]) -> Bool {
  piece_of = survivors.pieces.piece_of
  piece_of.size == network.node_count
    and @size == group_size(group)
    and @demand_across
      == if survivors.counts_demand { demand_apart(network, piece_of, group) } else { 0 }
}

// Whether node v is down, and the group is the nodes of the pieces that it borders.
spec fn is_bordered(
  network: Network,
  was_up: [Bool],
  piece_of: [Int],
  v: Int,
  group: [Bool],
) -> Bool {
  was_up.size == network.node_count
    and group.size == was_up.size
    and was_up.get(v) == false
    and are_exact(network.links, was_up, piece_of)
    and every x in 0..group.size { group[x] == borders(network.links, was_up, piece_of, v, x) }
}

// The group's nodes can then all reach each other, and the rest reach just what they did.
proof fn return_connects(network: Network, was_up: [Bool], piece_of: [Int], v: Int, group: [Bool]) {
  spec (n, links, is_up) = (network.node_count, network.links, was_up.with_item_at(v, true))

  require is_bordered(network, was_up, piece_of, v, group)

  claim group[v] and every x in 0..n {
    if group[x] { is_up[x] }
  }

  claim every a in 0..n {
    every b in 0..n {
      if piece_of[a] == piece_of[b] { group[a] == group[b] }
    }
  }

  claim every a in 0..n {
    every b in 0..n {
      is_connected(links, is_up, a, b)
        == if group[a] { group[b] } else { is_connected(links, was_up, a, b) }
    }
  }

  return_joins_group(links, was_up, piece_of, v, group)

  // The pieces say which nodes are connected, both before and after.
  pieces_decide(links, was_up, piece_of)
  pieces_decide(links, is_up, joined_to(piece_of, group, v))
}

proof fn return_makes_piece(
  network: Network,
  was_up: [Bool],
  piece_of: [Int],
  v: Int,
  group: [Bool],
  largest: Int,
) {
  spec (n, links, is_up) = (network.node_count, network.links, was_up.with_item_at(v, true))

  require is_bordered(network, was_up, piece_of, v, group),
    is_largest_piece(network, was_up, largest)

  claim gain_now(network, was_up, :largest, v) == max(group_size(group) - largest, 0)
    and largest >= 0

  return_connects(network, was_up, piece_of, v, group)
  pieces_decide(links, was_up, piece_of)
  prove every x in 0..n {
    reach(network, is_up, x) == if group[x] { group_size(group) } else { reach(network, was_up, x) }
  }

  prove every x in 0..n {
    if group[x] { reach(network, was_up, x) <= group_size(group) }
  }

  prove largest_piece(network, was_up) == largest
  prove largest_piece(network, is_up) == max(group_size(group), largest)
}

// The demand between a group's nodes that are in different pieces.
spec fn demand_apart(network: Network, piece_of: [Int], group: [Bool]) -> Int {
  network.demands.sum(it => if is_apart(piece_of, group, it.from, it.to) { it.amount } else { 0 })
}

spec fn demand_to_self(network: Network, v: Int) -> Int {
  network.demands.sum(it => if it.from == v and it.to == v { it.amount } else { 0 })
}

proof fn demand_across_fits(network: Network, piece_of: [Int], group: [Bool]) {
  claim 0 <= demand_apart(network, piece_of, group) <= Int.max_value()
}

proof fn own_demand_fits(network: Network, v: Int) {
  require 0 <= v < network.node_count
  claim 0 <= demand_to_self(network, v) <= Int.max_value()
  claim demand_to_self(network, v)
    == network.demands_at[v].sum(it => if it.from == it.to { it.amount } else { 0 })
}

proof fn one_piece_counts(network: Network, piece_of: [Int], group: [Bool], piece: Int) {
  require piece_of.size == network.node_count, group.size == piece_of.size
  require every x, its in piece_of { group[x] == (its == piece) }
  claim group_size(group) == piece_size(piece_of, piece)
  claim demand_apart(network, piece_of, group) == 0
}

proof fn demand_gains_piece(
  network: Network,
  pieces: Pieces,
  was: [Bool],
  now: [Bool],
  piece: Int,
  is_joined: fn(Int) -> Bool,
) {
  spec (n, piece_of) = (network.node_count, pieces.piece_of)

  require piece_of.size == n, was.size == n, now.size == n, 0 <= piece < n, not is_joined(piece)
  require every x, its in piece_of {
    was[x] == is_joined(its) and now[x] == (was[x] or its == piece)
  }

  claim demand_apart(network, piece_of, now)
    == demand_apart(network, piece_of, was)
      + demand_into(network, pieces.members[piece], piece_of, is_joined)
}

proof fn return_serves(network: Network, was_up: [Bool], piece_of: [Int], v: Int, group: [Bool]) {
  spec gain = demand_apart(network, piece_of, group) + demand_to_self(network, v)

  require is_bordered(network, was_up, piece_of, v, group)

  claim gain_now(network, was_up, :served, v) == gain and gain <= Int.max_value()

  return_connects(network, was_up, piece_of, v, group)
  pieces_decide(network.links, was_up, piece_of)
  prove served_demand(network, was_up.with_item_at(v, true))
    == served_demand(network, was_up) + gain
}
