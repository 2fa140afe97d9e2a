// The pieces that meet at a node that's down, which say what its return would add.

part junction_keeper
part proofs/junction

import ./direct_count {
  gain_now, is_connected, is_largest_piece, largest_piece, reach, served_demand,
}
import ./network { Link, Network, is_linked }
import ./pieces { Pieces, keeps_numbers, piece_size }
import ./proofs/groups { borders, group_size, is_apart, joined_to, return_joins_group, with_piece }
import ./proofs/routes { are_true_pieces, pieces_decide }
import ./survivors {
  Survivors, counts_are_direct, demand_between, demand_into, demand_to_self, own_demand,
}

pub type Junction {
  node: Int,
  // The pieces that the node's return would join. Its own is one of them.
  touched: Set<Int>,
  tally: Tally,
}

// What the survivors' measure needs to know about some pieces that meet at a node.
type Tally =
  // For the largest piece, the nodes in them.
  | size(Int)
  // For the demand served, the demand between two of them, and that from the node to itself.
  | demand(Int, Int)

pub fn Junction.new(network: Network, survivors: Survivors, node: Int) -> Junction {
  spec piece_of = survivors.pieces.piece_of

  proved require survivors.is_exact(network), survivors.is_up.get(node) == false
  claim result.node == node and result.is_exact(network, survivors)

  pieces = survivors.pieces
  own = pieces.piece_of[node]
  (first, tally) = if survivors.measure is :served {
    // The other pieces join the largest one at a time, so its members are never visited.
    (largest_touched(network, survivors, node), Tally.demand(0, own_demand(network, node)))
  } else {
    (own, Tally.size(pieces.size_of(own)))
  }

  // `effort_to_make` relies on that piece being the first in the set.
  var junction = Junction { node, touched: Set<Int>(), tally }
  junction.touched.add(first)
  proof one_piece_counts(network, piece_of, junction.group(piece_of), first)
  if own != first { junction.join(network, survivors, own) }
  for at, neighbor in network.neighbors[node] {
    invariant junction.node == node and junction.adds_up(network, survivors)
    invariant junction.touched.has(own)
      and junction.touched.has(first)
      and every piece in junction.touched { piece_of.get(piece) == piece }
    invariant every x, piece in piece_of {
      if junction.touched.has(piece) { borders(network.links, survivors.is_up, piece_of, node, x) }
    }

    invariant every other in network.neighbors[node][..at] {
      if survivors.is_up.get(other) == true { junction.touched.has(piece_of[other]) }
    }

    // Neighbors are often in the first piece, and comparing is quicker than a lookup.
    piece = pieces.piece_of[neighbor]
    if survivors.is_up[neighbor] and piece != first { junction.join(network, survivors, piece) }
  }

  prove every v in 0..network.node_count {
    network.neighbors[node].has(v) == is_linked(network.links, node, v)
  }

  junction
}

// Returns what the node's return would add to the largest piece or the demand served.
fn Junction.gain(self, network: ProofOnly<Network>, survivors: Survivors) -> Int {
  spec piece_of = survivors.pieces.piece_of

  proved require survivors.is_exact(network), @is_exact(network, survivors)
  proved require survivors.measure is not :pairs
  claim result == gain_now(network, survivors.is_up, survivors.measure, @node)

  proof counts_are_direct(network, survivors)
  proof return_makes_piece(
    network,
    survivors.is_up,
    piece_of,
    @node,
    @group(piece_of),
    survivors.largest,
  )
  proof return_serves(network, survivors.is_up, piece_of, @node, @group(piece_of))
  match @tally {
    :size(size) => max(size - survivors.largest, 0)
    :demand(across, to_self) => across + to_self
  }
}

// Counts the pieces of both junctions, if their nodes are linked or touch the same piece. Once the
// other node has returned, this one will touch them all.
//
// It doesn't list them, since the other's are about to be one piece, and a hub's would take a lot
// of memory in each junction.
fn Junction.joint_tally(self, network: Network, survivors: Survivors, other: Junction) -> Tally? {
  spec piece_of = survivors.pieces.piece_of

  proved require survivors.is_exact(network), @node != other.node
  proved require @is_exact(network, survivors), other.is_exact(network, survivors)
  claim @is_joint_tally(network, survivors, other, result)

  meets =
    network.neighbors[other.node].has(@node) or other.touched.any(piece => @touched.has(piece))
  prove network.neighbors[other.node].has(@node) == is_linked(network.links, @node, other.node)
  proof junctions_meet(network, survivors, self, other)
  if not meets { return none }

  var tally = @tally
  prove @group_so_far(piece_of, other, 0) == @group(piece_of)
  for at in 0..other.touched.size {
    invariant tally.counts(network, survivors, @group_so_far(piece_of, other, at))
      and tally.to_self() == @tally.to_self()

    piece = other.touched.key_at(at)
    spec (was, now) = (@group_so_far(piece_of, other, at), @group_so_far(piece_of, other, at + 1))
    prove now == with_piece(piece_of, was, piece, true)
    if @touched.has(piece) {
      prove now == was
      continue
    }

    prove nodes_where(piece_of, it => @touched.has(it) or is_before(other.touched, it, at)) == was
    tally.add(network, survivors, piece, it => @touched.has(it) or is_before(other.touched, it, at))
  }

  prove @group_with(piece_of, other, true) == @group_so_far(piece_of, other, other.touched.size)
  tally
}

// Catches up with another node's return, given that node's junction and their joint tally from just
// before. The other's pieces are one piece now, and the demand across them is served.
fn Junction.catch_up(
  edit self,
  network: ProofOnly<Network>,
  was: ProofOnly<Survivors>,
  survivors: Survivors,
  other: Junction,
  joint: Tally?,
) {
  spec piece_of = survivors.pieces.piece_of

  proved require has_returned(network, was, survivors, other), @node != other.node
  proved require @is_exact(network, was), @is_joint_tally(network, was, other, joint)
  claim @node == old @node and @is_exact(network, survivors)

  spec group = @group_with(was.pieces.piece_of, other, joint is not none)
  proof junction_after_return(network, was, survivors, self, other, joint is not none)
  if joint is none {
    prove @group(piece_of) == group and group == @group(was.pieces.piece_of)
  }

  tally = joint else return
  merged = survivors.pieces.piece_of[other.node]
  for piece in other.touched {
    invariant every it: Int {
      other.touched.has(it) or @touched.has(it) == (old @touched).has(it)
    }

    invariant every it in @touched {
      (old @touched).has(it) and (it == merged or not other.touched.has(it) or _rest.has(it))
    }

    if piece != merged { @touched.swap_remove(piece) }
  }

  @touched.add(merged)
  @tally = tally
  if edit @tally is :demand(across, _) and other.tally is :demand(served, _) { across -= served }
  prove @group(piece_of) == group
}

fn is_before(pieces: Set<Int>, piece: Int, at: Int) -> Bool {
  pieces.position(piece) is some(position) and position < at
}

// Adds a piece, unless it's here already.
fn Junction.join(edit self, network: Network, survivors: Survivors, piece: Int) {
  proved require @adds_up(network, survivors), 0 <= piece < network.node_count
  claim @adds_up(network, survivors) and @node == old @node
  claim every other: Int {
    @touched.has(other) == (other == piece or (old @touched).has(other))
  }

  if not @touched.add(piece) { return }
  @tally.add(network, survivors, piece, other => other != piece and @touched.has(other))
}

// Counts one more piece, and visits only its members to do so.
fn Tally.add(
  edit self,
  network: Network,
  survivors: Survivors,
  piece: Int,
  is_counted: pure fn(Int) -> Bool,
) {
  spec piece_of = survivors.pieces.piece_of
  spec was = nodes_where(piece_of, is_counted)
  spec now = with_piece(piece_of, was, piece, true)

  proved require @counts(network, survivors, was),
    0 <= piece < network.node_count,
    not is_counted(piece)
  claim @counts(network, survivors, now) and @to_self() == (old self).to_self()

  pieces = survivors.pieces
  proof demand_gains_piece(network, pieces, was, now, piece, is_counted)
  proof demand_across_fits(network, piece_of, now)
  match edit self {
    :size(size) => size += pieces.size_of(piece)
    :demand(across, _) => across += demand_between(network, pieces, piece, is_counted)
  }
}

fn largest_touched(network: Network, survivors: Survivors, node: Int) -> Int {
  spec piece_of = survivors.pieces.piece_of

  proved require survivors.is_exact(network), survivors.is_up.get(node) == false
  claim piece_of.get(result) == result
    and borders(network.links, survivors.is_up, piece_of, node, result)

  pieces = survivors.pieces
  var largest = pieces.piece_of[node]
  for neighbor in network.neighbors[node] {
    if not survivors.is_up[neighbor] { continue }
    piece = pieces.piece_of[neighbor]
    if pieces.size_of(piece) > pieces.size_of(largest) { largest = piece }
  }

  largest
}

// Whether the node is down, touches just the pieces that it borders, and has their counts.
spec fn Junction.is_exact(self, network: Network, survivors: Survivors) -> Bool {
  opaque
  piece_of = survivors.pieces.piece_of
  @adds_up(network, survivors)
    and (every piece in @touched { piece_of.get(piece) == piece })
    and is_bordered(network, survivors.is_up, piece_of, @node, @group(piece_of))
}
