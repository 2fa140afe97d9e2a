// The nodes that are up, with running counts of what they connect.

import ./network { Network }
import ./pieces { Pieces }

// The state of a network after some failures.
pub data Point {
  // The nodes in the largest connected piece, or 0 if every node has failed.
  largest: Int,
  // The pairs of different nodes that can reach each other. Each pair counts once.
  pairs: Int,
  // The total amount of the demands whose ends are up and can reach each other.
  served: Int,
}

// A node that's down is a piece of its own.
pub type Survivors {
  pub readonly is_up: List<Bool>,
  pub readonly pieces: Pieces,
  largest: Int,
  served: Int,
}

// These nodes are up, and the rest are down.
pub fn Survivors.of(network: Network, nodes: [Int]) -> Survivors {
  var survivors = Survivors {
    is_up: List.filled(network.node_count, false),
    pieces: Pieces(network.node_count),
    largest: 0,
    served: 0,
  }

  for node in nodes { survivors.restore(network, node) }
  survivors
}

pub fn Survivors.point(self) -> Point {
  Point { largest: @largest, pairs: @pieces.pairs, served: @served }
}

pub fn Survivors.into_pieces(take self) -> Pieces { @pieces }

// Brings back a node that's down, with its links to the nodes that are up.
pub fn Survivors.restore(edit self, network: Network, node: Int) {
  @is_up[node] = true
  @largest = max(@largest, 1)
  @served += network.demands_at[node].sum(it => if it.from == it.to { it.amount } else { 0 })
  for neighbor in network.neighbors[node] {
    if @is_up[neighbor] { @connect(network, node, neighbor) }
  }
}

fn Survivors.connect(edit self, network: Network, a: Int, b: Int) {
  (small, large) = @pieces.separating(a, b) else return
  @served += demand_between(network, @pieces, small, large)
  @pieces.merge(small, large)
  @largest = max(@largest, @pieces.size_of(large))
}

// Only looks at the small piece's members, so it costs about as much as merging the two.
fn demand_between(network: Network, pieces: Pieces, small: Int, large: Int) -> Int {
  var total = 0
  for node in pieces.members[small] {
    for demand in network.demands_at[node] {
      far_end = if demand.from == node { demand.to } else { demand.from }
      if pieces.piece_of[far_end] == large { total += demand.amount }
    }
  }

  total
}
