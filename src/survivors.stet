// The nodes that are up, with running counts of what they connect.

part proofs/survivors

import ./direct_count { is_connected, is_direct_count, is_largest_piece, measured, reach }
import ./failures { is_order, marks }
import ./network { Demand, Network, is_linked }
import ./pieces { Pieces, are_apart, is_merged, keeps_numbers, piece_size, sizes_after_merge }
import ./proofs/routes {
  hold_links, hold_together, merge_holds_together, only_merges, pieces_count_pairs, pieces_decide,
  return_holds_together,
}

// The state of a network after some failures.
pub data Point {
  // The nodes in the largest connected piece, or 0 if every node has failed.
  largest: Int,
  // The pairs of different nodes that can reach each other. Each pair counts once.
  pairs: Int,
  // The total amount of the demands whose ends are up and can reach each other.
  served: Int,
}

pub type Measure = largest | pairs | served

pub fn value_of(point: Point, measure: Measure) -> Int {
  match measure {
    :largest => point.largest
    :pairs => point.pairs
    :served => point.served
  }
}

// A node that's down is a piece of its own.
pub type Survivors {
  pub readonly is_up: List<Bool>,
  pub readonly pieces: Pieces,
  pub readonly largest: Int,
  pub readonly measure: Measure,
  // A network may have far more demands than links, so this is none unless it's the measure.
  served: Int?,
}

// These nodes are up, and the rest are down.
pub fn Survivors.of(network: Network, nodes: [Int], measure: Measure) -> Survivors {
  proved require is_order(network.node_count, nodes)
  claim result.is_exact(network) and marks(result.is_up, network.node_count, nodes)
  claim result.measure == measure

  var survivors = Survivors {
    is_up: List.filled(network.node_count, false),
    pieces: Pieces(network.node_count),
    largest: 0,
    measure,
    served: if measure is :served { 0 } else { none },
  }

  for at, node in nodes {
    invariant survivors.is_exact(network)
      and marks(survivors.is_up, network.node_count, nodes[..at])

    survivors.restore(network, node)
  }

  survivors
}

// Returns the count for their measure.
pub fn Survivors.value(self) -> Int {
  @served else if @measure is :pairs { @pieces.pairs } else { @largest }
}

// The other two measures are always counted, so survivors for the demand served have all three.
pub fn Survivors.point(self) -> Point {
  proved require @measure is :served

  Point { largest: @largest, pairs: @pieces.pairs, served: @value() }
}

pub fn Survivors.into_pieces(take self) -> Pieces { @pieces }

// Brings back a node that's down, with its links to the nodes that are up.
pub fn Survivors.restore(edit self, network: Network, node: Int) {
  proved require @is_exact(network), @is_up.get(node) == false
  claim @is_exact(network) and @is_up == (old @is_up).with_item_at(node, true)
  claim @measure == old @measure
  claim keeps_numbers(old @pieces.piece_of, @pieces.piece_of)

  spec was_up = @is_up
  @is_up[node] = true
  proof return_holds_together(network.links, was_up, @is_up, @pieces.piece_of, node)
  proof demand_after_return(network, was_up, @is_up, @pieces.piece_of, node)
  proof largest_after_return(network, was_up, @is_up, @pieces, node, @largest)
  proof served_fits(network, @is_up, @pieces.piece_of)
  @largest = max(@largest, 1)
  if edit @served is some(served) { served += own_demand(network, node) }

  for at, neighbor in network.neighbors[node] {
    invariant @counts_pieces(network) and @is_up == was_up.with_item_at(node, true)
    invariant hold_links(network.links, was_up, @pieces.piece_of)
    invariant every other in network.neighbors[node][..at] {
      if @is_up.get(other) == true { @pieces.piece_of.get(other) == @pieces.piece_of.get(node) }
    }

    if @is_up[neighbor] { @connect(network, node, neighbor) }
  }
}

fn Survivors.connect(edit self, network: Network, a: Int, b: Int) {
  proved require @counts_pieces(network), is_linked(network.links, a, b)
  proved require @is_up.get(a) == true, @is_up.get(b) == true
  claim @counts_pieces(network) and @is_up == old @is_up and @measure == old @measure
  claim @pieces.piece_of[a] == @pieces.piece_of[b]
    and only_merges(old @pieces.piece_of, @pieces.piece_of)
  claim keeps_numbers(old @pieces.piece_of, @pieces.piece_of)

  (small, large) = @pieces.separating(a, b) else return
  spec was = @pieces
  spec merged = was.piece_of.map(piece => if piece == small { large } else { piece })
  proof demand_after_merge(network, @is_up, was, merged, small, large)
  proof served_fits(network, @is_up, merged)
  if edit @served is some(served) {
    served += demand_between(network, @pieces, small, piece => piece == large)
  }

  @pieces.merge(small, large)
  prove @pieces.piece_of == merged
  proof merge_holds_together(network.links, @is_up, was.piece_of, @pieces.piece_of, a, b)
  proof largest_after_merge(@is_up, was, @pieces, small, large, @largest)
  @largest = max(@largest, @pieces.size_of(large))
}

// Returns the demand from a node to itself, which is served whenever the node is up.
pub fn own_demand(network: Network, node: Int) -> Int {
  proved require 0 <= node < network.node_count
  claim result == demand_to_self(network, node) and result >= 0

  proof own_demand_fits(network, node)
  prove every it in network.demands_at[node] { it.amount >= 0 }
  network.demands_at[node].sum(it => if it.from == it.to { it.amount } else { 0 })
}

// Returns the demand between one piece and some others. It only looks at the one's members, so it
// costs about as much as merging that piece into another.
pub fn demand_between(
  network: Network,
  pieces: Pieces,
  small: Int,
  is_other: pure fn(Int) -> Bool,
) -> Int {
  proved require pieces.piece_of.size == network.node_count,
    0 <= small < network.node_count,
    not is_other(small)
  claim result == demand_into(network, pieces.members[small], pieces.piece_of, is_other)

  var total = 0
  for at, node in pieces.members[small] {
    invariant total == demand_into(network, pieces.members[small][..at], pieces.piece_of, is_other)

    proof demand_from_one_more(
      network,
      pieces.members[small][..at],
      node,
      pieces.piece_of,
      is_other,
    )
    proof demand_into_fits(network, pieces.members[small][..at] + [node], pieces.piece_of, is_other)
    spec before = total
    for index, demand in network.demands_at[node] {
      invariant total
        == before + network.demands_at[node][..index].sum(
          it => amount_from(it, node, pieces.piece_of, is_other)
        )

      proof amounts_from_grow(network, node, index + 1, pieces.piece_of, is_other)
      far_end = if demand.from == node { demand.to } else { demand.from }
      if is_other(pieces.piece_of[far_end]) { total += demand.amount }
    }
  }

  total
}

// Whether the pieces are just the network's connected pieces, and the counts are theirs.
pub spec fn Survivors.is_exact(self, network: Network) -> Bool {
  @counts_pieces(network) and hold_links(network.links, @is_up, @pieces.piece_of)
}
