// The pieces that meet at a node that's down, which say what its return would add.

part proofs/junction

import ./direct_count {
  gain_now, is_connected, is_largest_piece, largest_piece, reach, served_demand,
}
import ./gains { borders, joined_to, return_joins_group }
import ./network { Demand, Network, is_linked }
import ./pieces { Pieces, piece_size }
import ./proofs/routes { are_exact, pieces_decide }
import ./prospects { group_gains_piece, group_size, is_apart, with_piece }
import ./survivors { Measure, Survivors, counts_are_direct, demand_between, demand_into }

pub type Junction {
  pub readonly node: Int,
  // The pieces that the node's return would join. Its own is one of them.
  touched: Set<Int>,
  // The nodes in those pieces.
  size: Int,
  // The demand between two of those pieces, and from the node to itself. Both stay 0 unless the
  // survivors count demand.
  demand_across: Int,
  own_demand: Int,
}

pub fn Junction.new(network: Network, survivors: Survivors, node: Int) -> Junction {
  spec piece_of = survivors.pieces.piece_of

  proved require survivors.is_exact(network), survivors.is_up.get(node) == false
  claim result.node == node and result.is_exact(network, survivors)

  pieces = survivors.pieces
  var first = pieces.piece_of[node], own_demand = 0
  if survivors.counts_demand {
    // The other pieces join the largest one at a time, so its members are never visited.
    first = largest_touched(network, survivors, node)
    proof own_demand_fits(network, node)
    prove every it in network.demands_at[node] { it.amount >= 0 }
    own_demand = network.demands_at[node].sum(it => if it.from == it.to { it.amount } else { 0 })
  }

  var touched = Set<Int>()
  touched.add(first)
  var junction = Junction {
    node,
    touched,
    size: pieces.size_of(first),
    demand_across: 0,
    own_demand,
  }

  proof one_piece_counts(network, piece_of, junction.group(piece_of), first)
  junction.join(network, survivors, pieces.piece_of[node])
  for at, neighbor in network.neighbors[node] {
    invariant junction.node == node and junction.adds_up(network, survivors)
    invariant junction.touched.has(piece_of[node])
    invariant every x, piece in piece_of {
      if junction.touched.has(piece) { borders(network.links, survivors.is_up, piece_of, node, x) }
    }

    invariant every other in network.neighbors[node][..at] {
      if survivors.is_up.get(other) == true { junction.touched.has(piece_of[other]) }
    }

    if survivors.is_up[neighbor] { junction.join(network, survivors, pieces.piece_of[neighbor]) }
  }

  prove every v in 0..network.node_count {
    network.neighbors[node].has(v) == is_linked(network.links, node, v)
  }

  junction
}

// Returns what the node's return would add to the largest piece or the demand served.
pub fn Junction.gain(
  self,
  network: ProofOnly<Network>,
  survivors: Survivors,
  measure: Measure,
) -> Int {
  spec piece_of = survivors.pieces.piece_of

  proved require survivors.is_exact(network), @is_exact(network, survivors)
  proved require measure is :largest or (measure is :served and survivors.counts_demand)
  claim result == gain_now(network, survivors.is_up, measure, @node)

  proof counts_are_direct(network, survivors)
  proof return_makes_piece(
    network,
    survivors.is_up,
    piece_of,
    @node,
    @group(piece_of),
    survivors.largest,
  )
  proof return_serves(network, survivors.is_up, piece_of, @node, @group(piece_of))
  if measure is :largest { max(@size - survivors.largest, 0) } else { @demand_across + @own_demand }
}

// Adds a piece, unless it's here already.
fn Junction.join(edit self, network: Network, survivors: Survivors, piece: Int) {
  spec piece_of = survivors.pieces.piece_of

  proved require @adds_up(network, survivors), 0 <= piece < network.node_count
  claim @adds_up(network, survivors) and @node == old @node
  claim every other: Int {
    @touched.has(other) == (other == piece or (old @touched).has(other))
  }

  if @touched.has(piece) { return }
  spec was = @group(piece_of)
  added = if survivors.counts_demand {
    demand_between(network, survivors.pieces, piece, other => @touched.has(other))
  } else {
    0
  }

  spec now = with_piece(piece_of, was, piece, true)
  proof group_gains_piece(piece_of, was, now, piece)
  proof demand_gains_piece(network, survivors.pieces, was, now, piece, other => @touched.has(other))
  proof demand_across_fits(network, piece_of, now)
  @touched.add(piece)
  prove @group(piece_of) == now
  @size += survivors.pieces.size_of(piece)
  @demand_across += added
}

fn largest_touched(network: Network, survivors: Survivors, node: Int) -> Int {
  spec piece_of = survivors.pieces.piece_of

  proved require survivors.is_exact(network), survivors.is_up.get(node) == false
  claim piece_of.get(result) == result
    and borders(network.links, survivors.is_up, piece_of, node, result)

  pieces = survivors.pieces
  var largest = pieces.piece_of[node]
  for neighbor in network.neighbors[node] {
    invariant piece_of.get(largest) == largest
      and borders(network.links, survivors.is_up, piece_of, node, largest)

    piece = pieces.piece_of[neighbor]
    if pieces.size_of(piece) > pieces.size_of(largest) and survivors.is_up[neighbor] {
      largest = piece
    }
  }

  largest
}

// Whether the node is down, touches just the pieces that it borders, and has their counts.
pub spec fn Junction.is_exact(self, network: Network, survivors: Survivors) -> Bool {
  opaque
  piece_of = survivors.pieces.piece_of
  @adds_up(network, survivors)
    and is_bordered(network, survivors.is_up, piece_of, @node, @group(piece_of))
}
