// Works out what protecting each node would gain, for all of the nodes in one backward replay.

import ./failures { is_order, spared }
import ./network { Network }
import ./prospects { Prospects }
import ./survivors { Survivors }

// Adds to each node's total the pairs that protecting it as well would add over the order's steps.
pub fn add_gains(network: Network, order: [Int], is_protected: [Bool], edit totals: List<i128>) {
  proved require is_order(network.node_count, order), is_protected.size == network.node_count

  survivors = Survivors.of(network, spared(order, is_protected))
  var is_up = copy survivors.is_up, prospects = Prospects(survivors.into_pieces())
  for node in 0..network.node_count {
    if is_up[node] { touch_neighbors(network, node, is_up, edit prospects) }
  }

  for node in reverse order {
    prospects.pass_step()
    if is_protected[node] { continue }
    totals[node] += prospects.gain(node)
    is_up[node] = true
    join_neighbors(network, node, is_up, edit prospects)
    touch_neighbors(network, node, is_up, edit prospects)
  }
}

// Merges a node's piece with those of its neighbors that are up.
fn join_neighbors(network: Network, node: Int, is_up: [Bool], edit prospects: Prospects) {
  for neighbor in network.neighbors[node] {
    if is_up[neighbor]
        and prospects.growth.pieces.separating(node, neighbor) is some((small, large)) {
      prospects.merge(small, large, is_up)
    }
  }
}

// Tells a node's neighbors that are down that they touch its piece.
fn touch_neighbors(network: Network, node: Int, is_up: [Bool], edit prospects: Prospects) {
  for neighbor in network.neighbors[node] {
    if not is_up[neighbor] { prospects.touch(neighbor, node) }
  }
}
