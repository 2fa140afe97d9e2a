// Works out what protecting some nodes would gain in the largest piece or the demand served.
//
// At each point of a backward replay, it asks what the return of each node that's down would join.
// So unlike the gains in pairs, these take time for each of those nodes in each step.

import ./failures { are_nodes, is_order, spared }
import ./network { Network }
import ./survivors { Measure, Survivors, demand_between }

// Adds to each of these nodes' totals what protecting it as well would add over the order's steps.
pub fn add_trial_gains(
  network: Network,
  order: [Int],
  measure: Measure,
  is_protected: [Bool],
  nodes: [Int],
  edit totals: List<i128>,
) {
  spec n = network.node_count

  proved require measure is not :pairs
  proved require is_order(n, order), are_nodes(n, nodes), is_protected.size == n, totals.size == n

  var survivors = Survivors.of(network, spared(order, is_protected))
  var down = Set.of(nodes.filter(node => not survivors.is_up[node]))
  for node in reverse order {
    try_returns(network, survivors, measure, down, edit totals)
    if is_protected[node] { continue }
    survivors.restore(network, node)
    down.swap_remove(node)
  }
}

// Credits each of these nodes with what its return would add at this point.
fn try_returns(
  network: Network,
  survivors: Survivors,
  measure: Measure,
  down: Set<Int>,
  edit totals: List<i128>,
) {
  for node in down {
    totals[node] += if measure is :largest {
      largest_gain(network, survivors, node)
    } else {
      served_gain(network, survivors, node)
    }
  }
}

fn largest_gain(network: Network, survivors: Survivors, node: Int) -> Int {
  var size = 0
  for piece in touched_pieces(network, survivors, node) { size += survivors.pieces.size_of(piece) }
  max(size - survivors.point().largest, 0)
}

// The other pieces join the largest one at a time, so its members are never visited.
fn served_gain(network: Network, survivors: Survivors, node: Int) -> Int {
  pieces = survivors.pieces
  touched = touched_pieces(network, survivors, node)
  var joined = Set<Int>()
  joined.add(touched.max_by(piece => pieces.size_of(piece)) else node)
  var gain = network.demands_at[node].sum(it => if it.from == it.to { it.amount } else { 0 })
  for piece in touched {
    if joined.has(piece) { continue }
    gain += demand_between(network, pieces, piece, other => joined.has(other))
    joined.add(piece)
  }

  gain
}

// Lists the pieces that a node's return would join, each of them once. Its own is one of them.
fn touched_pieces(network: Network, survivors: Survivors, node: Int) -> List<Int> {
  var touched = Set<Int>()
  touched.add(survivors.pieces.piece_of[node])
  for neighbor in network.neighbors[node] {
    if survivors.is_up[neighbor] { touched.add(survivors.pieces.piece_of[neighbor]) }
  }

  touched.into_list()
}
