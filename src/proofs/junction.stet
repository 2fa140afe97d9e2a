// Why the pieces that a node touches say just what its return would add.

part of junction

// For each node, whether it's in one of the touched pieces.
spec fn Junction.group(self, piece_of: [Int]) -> [Bool] {
  opaque

  claim result.size == piece_of.size
  claim every x, flag in result { flag == @touched.has(piece_of[x]) }

  piece_of.map(piece => @touched.has(piece))
}

// Whether the counts are those of the touched pieces, even if those aren't the ones that the node
// borders.
spec fn Junction.adds_up(self, network: Network, survivors: Survivors) -> Bool {
  @tally.counts(network, survivors, @group(survivors.pieces.piece_of))
    and if @tally.to_self() is some(amount) {
      amount == demand_to_self(network, @node)
    } else {
      true
    }
}

spec fn Tally.to_self(self) -> Int? {
  if self is :demand(_, amount) { amount } else { none }
}

// For each node, whether its piece passes a test.
spec fn nodes_where(piece_of: [Int], passes: fn(Int) -> Bool) -> [Bool] {
  opaque

  claim result.size == piece_of.size
  claim every x, flag in result { flag == passes(piece_of[x]) }

  piece_of.map(piece => passes(piece))
}

// Whether this is the count for a group of nodes, by the survivors' measure.
spec fn Tally.counts(self, network: Network, survivors: Survivors, group: [Bool]) -> Bool {
  piece_of = survivors.pieces.piece_of
  piece_of.size == network.node_count and match self {
    :size(size) => survivors.measure is not :served and size == group_size(group)
    :demand(across, _) =>
      survivors.measure is :served and across == demand_apart(network, piece_of, group)
  }
}

// Whether node v is down, and the group is the nodes of the pieces that it borders.
spec fn is_bordered(
  network: Network,
  was_up: [Bool],
  piece_of: [Int],
  v: Int,
  group: [Bool],
) -> Bool {
  was_up.size == network.node_count
    and group.size == was_up.size
    and was_up.get(v) == false
    and are_true_pieces(network.links, was_up, piece_of)
    and every x in 0..group.size { group[x] == borders(network.links, was_up, piece_of, v, x) }
}

// The group's nodes can then all reach each other, and the rest reach just what they did.
proof fn return_connects(network: Network, was_up: [Bool], piece_of: [Int], v: Int, group: [Bool]) {
  spec (n, links, is_up) = (network.node_count, network.links, was_up.with_item_at(v, true))

  require is_bordered(network, was_up, piece_of, v, group)

  claim group[v] and every x in 0..n {
    if group[x] { is_up[x] }
  }

  claim every a in 0..n {
    every b in 0..n {
      if piece_of[a] == piece_of[b] { group[a] == group[b] }
    }
  }

  claim every a in 0..n {
    every b in 0..n {
      is_connected(links, is_up, a, b)
        == if group[a] { group[b] } else { is_connected(links, was_up, a, b) }
    }
  }

  return_joins_group(links, was_up, piece_of, v, group)

  // The pieces say which nodes are connected, both before and after.
  pieces_decide(links, was_up, piece_of)
  pieces_decide(links, is_up, joined_to(piece_of, group, v))
}

proof fn return_makes_piece(
  network: Network,
  was_up: [Bool],
  piece_of: [Int],
  v: Int,
  group: [Bool],
  largest: Int,
) {
  spec (n, links, is_up) = (network.node_count, network.links, was_up.with_item_at(v, true))

  require is_bordered(network, was_up, piece_of, v, group),
    is_largest_piece(network, was_up, largest)

  claim gain_now(network, was_up, :largest, v) == max(group_size(group) - largest, 0)
    and largest >= 0

  return_connects(network, was_up, piece_of, v, group)
  pieces_decide(links, was_up, piece_of)
  prove every x in 0..n {
    reach(network, is_up, x) == if group[x] { group_size(group) } else { reach(network, was_up, x) }
  }

  prove every x in 0..n {
    if group[x] { reach(network, was_up, x) <= group_size(group) }
  }

  prove largest_piece(network, was_up) == largest
  prove largest_piece(network, is_up) == max(group_size(group), largest)
}

// The demand between a group's nodes that are in different pieces.
spec fn demand_apart(network: Network, piece_of: [Int], group: [Bool]) -> Int {
  network.demands.sum(it => if is_apart(piece_of, group, it.from, it.to) { it.amount } else { 0 })
}

proof fn demand_across_fits(network: Network, piece_of: [Int], group: [Bool]) {
  claim 0 <= demand_apart(network, piece_of, group) <= Int.max_value()
}

proof fn one_piece_counts(network: Network, piece_of: [Int], group: [Bool], piece: Int) {
  require piece_of.size == network.node_count, group.size == piece_of.size
  require every x, its in piece_of { group[x] == (its == piece) }
  claim group_size(group) == piece_size(piece_of, piece)
  claim demand_apart(network, piece_of, group) == 0
}

proof fn demand_gains_piece(
  network: Network,
  pieces: Pieces,
  was: [Bool],
  now: [Bool],
  piece: Int,
  is_joined: fn(Int) -> Bool,
) {
  spec (n, piece_of) = (network.node_count, pieces.piece_of)

  require piece_of.size == n, was.size == n, now.size == n, 0 <= piece < n, not is_joined(piece)
  require every x, its in piece_of {
    was[x] == is_joined(its) and now[x] == (was[x] or its == piece)
  }

  claim demand_apart(network, piece_of, now)
    == demand_apart(network, piece_of, was)
      + demand_into(network, pieces.members[piece], piece_of, is_joined)
}

proof fn return_serves(network: Network, was_up: [Bool], piece_of: [Int], v: Int, group: [Bool]) {
  spec gain = demand_apart(network, piece_of, group) + demand_to_self(network, v)

  require is_bordered(network, was_up, piece_of, v, group)

  claim gain_now(network, was_up, :served, v) == gain and gain <= Int.max_value()

  return_connects(network, was_up, piece_of, v, group)
  pieces_decide(network.links, was_up, piece_of)
  prove served_demand(network, was_up.with_item_at(v, true))
    == served_demand(network, was_up) + gain
}

// The rest says why a junction that's kept stays exact.

// Whether two nodes that are down are linked, or border the same piece.
spec fn would_meet(links: [Link], is_up: [Bool], piece_of: [Int], v: Int, u: Int) -> Bool {
  opaque
  is_linked(links, v, u) or any x in 0..piece_of.size {
    borders(links, is_up, piece_of, v, x) and borders(links, is_up, piece_of, u, x)
  }
}

// The junction's group, with the other's too if they meet.
spec fn Junction.group_with(self, piece_of: [Int], other: Junction, meets: Bool) -> [Bool] {
  opaque

  claim result.size == piece_of.size
  claim every x, flag in result {
    flag == (@touched.has(piece_of[x]) or (meets and other.touched.has(piece_of[x])))
  }

  piece_of.map(piece => @touched.has(piece) or (meets and other.touched.has(piece)))
}

// Whether this has the counts for the pieces of both junctions if they meet, and is none otherwise.
spec fn Junction.is_joint_tally(
  self,
  network: Network,
  survivors: Survivors,
  other: Junction,
  joint: Tally?,
) -> Bool {
  piece_of = survivors.pieces.piece_of
  meets = would_meet(network.links, survivors.is_up, piece_of, @node, other.node)
  tally = joint else return not meets
  meets
    and tally.counts(network, survivors, @group_with(piece_of, other, true))
    and tally.to_self() == @tally.to_self()
}

// Whether the only change is that the junction's node has returned.
spec fn has_returned(network: Network, was: Survivors, now: Survivors, junction: Junction) -> Bool {
  was.is_exact(network)
    and now.is_exact(network)
    and junction.is_exact(network, was)
    and was.is_up.get(junction.node) == false
    and now.is_up == was.is_up.with_item_at(junction.node, true)
    and now.measure == was.measure
    and keeps_numbers(was.pieces.piece_of, now.pieces.piece_of)
}

// The junction's group, with the first few of the other's pieces.
spec fn Junction.group_so_far(self, piece_of: [Int], other: Junction, count: Int) -> [Bool] {
  nodes_where(
    piece_of,
    piece => @touched.has(piece) or (other.touched.position(piece) is some(at) and at < count),
  )
}

// A node that's down is alone in its piece, which no other node borders.
proof fn down_is_alone(network: Network, survivors: Survivors, u: Int) {
  spec piece_of = survivors.pieces.piece_of

  require survivors.is_exact(network), survivors.is_up.get(u) == false

  claim every x, piece in piece_of { (piece == u) == (x == u) }
  claim every v in 0..piece_of.size {
    borders(network.links, survivors.is_up, piece_of, v, u) == (v == u)
  }
}

proof fn junctions_meet(network: Network, survivors: Survivors, mine: Junction, other: Junction) {
  spec (links, is_up, piece_of) = (network.links, survivors.is_up, survivors.pieces.piece_of)

  require survivors.is_exact(network), mine.node != other.node
  require mine.is_exact(network, survivors), other.is_exact(network, survivors)

  claim not mine.touched.has(other.node) and other.touched.has(other.node)
  claim every x, piece in piece_of { (piece == other.node) == (x == other.node) }
  claim would_meet(links, is_up, piece_of, mine.node, other.node)
    == (is_linked(links, mine.node, other.node)
      or any piece in other.touched { mine.touched.has(piece) })

  down_is_alone(network, survivors, other.node)
  prove every x, piece in piece_of {
    mine.touched.has(piece) == borders(links, is_up, piece_of, mine.node, x)
  }

  prove every x, piece in piece_of {
    other.touched.has(piece) == borders(links, is_up, piece_of, other.node, x)
  }
}

// Whether the nodes of the group are now one piece, and the other pieces are as they were.
spec fn is_one_piece(was: [Int], now: [Int], group: [Bool]) -> Bool {
  now.size == was.size and group.size == was.size and every a in 0..was.size {
    every b in 0..was.size {
      (now[a] == now[b]) == (was[a] == was[b] or (group[a] and group[b]))
        and (was[a] != was[b] or group[a] == group[b])
    }
  }
}

proof fn pieces_after_return(network: Network, was: Survivors, now: Survivors, other: Junction) {
  spec (earlier, later) = (was.pieces.piece_of, now.pieces.piece_of)
  spec group = other.group(earlier)

  require has_returned(network, was, now, other)

  claim is_one_piece(earlier, later, group)
  claim every x in 0..group.size { group[x] or later[x] == earlier[x] }

  return_connects(network, was.is_up, earlier, other.node, group)
  pieces_decide(network.links, was.is_up, earlier)
  pieces_decide(network.links, now.is_up, later)
}

proof fn borders_after_other_returns(
  network: Network,
  was_up: [Bool],
  was: [Int],
  now: [Int],
  v: Int,
  u: Int,
  group: [Bool],
) {
  spec (links, is_up) = (network.links, was_up.with_item_at(u, true))

  require is_bordered(network, was_up, was, u, group), is_one_piece(was, now, group)
  require was_up.get(v) == false, v != u

  claim every x in 0..was.size {
    borders(links, is_up, now, v, x)
      == (borders(links, was_up, was, v, x) or (group[x] and would_meet(links, was_up, was, v, u)))
  }
}

proof fn demand_after_joining(
  network: Network,
  was: [Int],
  now: [Int],
  joined: [Bool],
  group: [Bool],
  is_within: Bool,
) {
  require was.size == network.node_count, group.size == was.size, is_one_piece(was, now, joined)
  require every x, is_joined in joined {
    if is_joined { group[x] == is_within }
  }

  claim demand_apart(network, now, group)
    == demand_apart(network, was, group)
      - if is_within { demand_apart(network, was, joined) } else { 0 }
}

proof fn junction_after_return(
  network: Network,
  was: Survivors,
  now: Survivors,
  mine: Junction,
  other: Junction,
  meets: Bool,
) {
  spec (earlier, later) = (was.pieces.piece_of, now.pieces.piece_of)
  spec (joined, group) = (other.group(earlier), mine.group_with(earlier, other, meets))

  require has_returned(network, was, now, other),
    mine.is_exact(network, was),
    mine.node != other.node
  require meets == would_meet(network.links, was.is_up, earlier, mine.node, other.node)

  claim is_bordered(network, now.is_up, later, mine.node, group)
  claim demand_apart(network, later, group)
    == demand_apart(network, earlier, group)
      - if meets { demand_apart(network, earlier, joined) } else { 0 }
  claim every x, piece in earlier {
    later[x] == if other.touched.has(piece) { later[other.node] } else { piece }
  }

  claim other.touched.has(later[other.node]) and other.touched.has(other.node)
  claim meets or every piece in other.touched { not mine.touched.has(piece) }
  claim 0 <= demand_apart(network, later, group) <= Int.max_value()

  junctions_meet(network, was, mine, other)
  pieces_after_return(network, was, now, other)
  borders_after_other_returns(network, was.is_up, earlier, later, mine.node, other.node, joined)
  demand_after_joining(network, earlier, later, joined, group, meets)
}
