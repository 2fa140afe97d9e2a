// Why the running counts stay equal to a direct count.

part of survivors

// Whether the counts are those of the pieces, even if some links have yet to merge them.
pub spec fn Survivors.counts_pieces(self, network: Network) -> Bool {
  @is_up.size == network.node_count
    and hold_together(network.links, @is_up, @pieces.piece_of)
    and is_largest(@is_up, @pieces, @largest)
    and (@served is not none) == (@measure is :served)
    and if @served is some(served) {
      served == demand_within(network, @is_up, @pieces.piece_of)
    } else {
      true
    }
}

spec fn is_largest(is_up: [Bool], pieces: Pieces, size: Int) -> Bool {
  is_up.size == pieces.piece_of.size
    and (every node, piece in pieces.piece_of {
      if is_up[node] { piece_size(pieces.piece_of, piece) <= size }
    })
    and (size == 0 or any node, piece in pieces.piece_of {
      is_up[node] and piece_size(pieces.piece_of, piece) == size
    })
}

spec fn amount_within(demand: Demand, is_up: [Bool], piece_of: [Int]) -> Int {
  is_served =
    is_up.get(demand.from) == true and piece_of.get(demand.from) == piece_of.get(demand.to)
  if is_served { demand.amount } else { 0 }
}

spec fn demand_within(network: Network, is_up: [Bool], piece_of: [Int]) -> Int {
  network.demands.sum(it => amount_within(it, is_up, piece_of))
}

// Whether a node is in one of the pieces that pass a test.
spec fn is_among(piece_of: [Int], node: Int, passes: fn(Int) -> Bool) -> Bool {
  0 <= node < piece_of.size and passes(piece_of[node])
}

// A demand's amount, if one end is among these nodes and the other is in one of the other pieces.
spec fn amount_into(
  demand: Demand,
  nodes: [Int],
  piece_of: [Int],
  is_other: fn(Int) -> Bool,
) -> Int {
  goes_in = nodes.has(demand.from) and is_among(piece_of, demand.to, is_other)
  comes_out = nodes.has(demand.to) and is_among(piece_of, demand.from, is_other)
  if goes_in or comes_out { demand.amount } else { 0 }
}

pub spec fn demand_into(
  network: Network,
  nodes: [Int],
  piece_of: [Int],
  is_other: fn(Int) -> Bool,
) -> Int {
  network.demands.sum(it => amount_into(it, nodes, piece_of, is_other))
}

proof fn served_fits(network: Network, is_up: [Bool], piece_of: [Int]) {
  claim 0 <= demand_within(network, is_up, piece_of) <= Int.max_value()
}

proof fn demand_into_fits(
  network: Network,
  nodes: [Int],
  piece_of: [Int],
  is_other: fn(Int) -> Bool,
) {
  claim 0 <= demand_into(network, nodes, piece_of, is_other) <= Int.max_value()
}

// No amount is negative, so the first few add up to no more than all of them.
proof fn amounts_from_grow(
  network: Network,
  node: Int,
  count: Int,
  piece_of: [Int],
  is_other: fn(Int) -> Bool,
) {
  require 0 <= node < network.node_count, 0 <= count <= network.demands_at[node].size
  claim 0
    <= network.demands_at[node][..count].sum(it => amount_from(it, node, piece_of, is_other))
    <= network.demands_at[node].sum(it => amount_from(it, node, piece_of, is_other))
}

proof fn demand_after_return(
  network: Network,
  was_up: [Bool],
  is_up: [Bool],
  piece_of: [Int],
  node: Int,
) {
  require was_up.size == network.node_count, hold_together(network.links, was_up, piece_of)
  require was_up.get(node) == false, is_up == was_up.with_item_at(node, true)
  claim demand_within(network, is_up, piece_of)
    == demand_within(network, was_up, piece_of) + demand_to_self(network, node)
}

proof fn demand_from_one_more(
  network: Network,
  nodes: [Int],
  node: Int,
  piece_of: [Int],
  is_other: fn(Int) -> Bool,
) {
  require 0 <= node < network.node_count, not nodes.has(node)
  require every other in nodes + [node] { not is_among(piece_of, other, is_other) }
  claim demand_into(network, nodes + [node], piece_of, is_other)
    == demand_into(network, nodes, piece_of, is_other)
      + network.demands_at[node].sum(it => amount_from(it, node, piece_of, is_other))
}

// The amount of a demand at this node, if its far end is in one of the other pieces.
spec fn amount_from(demand: Demand, node: Int, piece_of: [Int], is_other: fn(Int) -> Bool) -> Int {
  far_end = if demand.from == node { demand.to } else { demand.from }
  if is_among(piece_of, far_end, is_other) { demand.amount } else { 0 }
}

proof fn demand_after_merge(
  network: Network,
  is_up: [Bool],
  was: Pieces,
  now: [Int],
  small: Int,
  large: Int,
) {
  require is_up.size == network.node_count, hold_together(network.links, is_up, was.piece_of)
  require are_apart(was.piece_of, small, large),
    is_up[small],
    is_up[large],
    is_merged(was.piece_of, now, small, large)
  claim demand_within(network, is_up, now)
    == demand_within(network, is_up, was.piece_of)
      + demand_into(network, was.members[small], was.piece_of, piece => piece == large)
}

proof fn largest_after_return(
  network: Network,
  was_up: [Bool],
  is_up: [Bool],
  pieces: Pieces,
  node: Int,
  size: Int,
) {
  spec piece_of = pieces.piece_of

  require hold_together(network.links, was_up, piece_of), is_largest(was_up, pieces, size)
  require was_up.get(node) == false, is_up == was_up.with_item_at(node, true)

  claim is_largest(is_up, pieces, max(size, 1))

  count_differs_at(
    range_list(0, piece_of.size),
    node,
    x => piece_of.get(x) == piece_of[node],
    _ => false,
  )
}

proof fn largest_after_merge(
  is_up: [Bool],
  was: Pieces,
  now: Pieces,
  small: Int,
  large: Int,
  size: Int,
) {
  require is_largest(is_up, was, size), are_apart(was.piece_of, small, large), is_up[large]
  require is_merged(was.piece_of, now.piece_of, small, large)
  claim is_largest(is_up, now, max(size, piece_size(now.piece_of, large)))

  sizes_after_merge(was.piece_of, now.piece_of, small, large)
}

pub proof fn counts_are_direct(network: Network, survivors: Survivors) {
  spec (links, is_up, piece_of) = (network.links, survivors.is_up, survivors.pieces.piece_of)

  require survivors.is_exact(network)

  claim is_largest_piece(network, is_up, survivors.largest)
  claim if survivors.measure is :served { is_direct_count(network, is_up, survivors.point()) }

  pieces_decide(links, is_up, piece_of)
  pieces_count_pairs(network, is_up, piece_of)
  sum_same(
    network.demands,
    it => if is_connected(links, is_up, it.from, it.to) { it.amount } else { 0 },
    it => amount_within(it, is_up, piece_of),
  )
  prove every node, piece in piece_of {
    reach(network, is_up, node) == if is_up[node] { piece_size(piece_of, piece) } else { 0 }
  }
}

pub proof fn value_is_direct(network: Network, survivors: Survivors) {
  require survivors.is_exact(network)
  claim survivors.value() == measured(network, survivors.is_up, survivors.measure)

  counts_are_direct(network, survivors)
  pieces_count_pairs(network, survivors.is_up, survivors.pieces.piece_of)
}

pub spec fn demand_to_self(network: Network, v: Int) -> Int {
  network.demands.sum(it => if it.from == v and it.to == v { it.amount } else { 0 })
}

proof fn own_demand_fits(network: Network, v: Int) {
  require 0 <= v < network.node_count
  claim 0 <= demand_to_self(network, v) <= Int.max_value()
  claim demand_to_self(network, v)
    == network.demands_at[v].sum(it => if it.from == it.to { it.amount } else { 0 })
}
