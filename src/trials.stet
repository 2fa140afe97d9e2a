// Works out what protecting some nodes would gain in the largest piece or the demand served.
//
// At each point of a backward replay, it asks what the return of each node that's down would join.
// So unlike the gains in pairs, these take time for each of those nodes in each step.

part proofs/trials

import ./direct_count {
  gain_from, gain_now, is_connected, is_largest_piece, largest_piece, reach, served_demand,
  up_after,
}
import ./failures { are_nodes, is_order, order_is_short, spared, step_back }
import ./gains { borders, joined_to, return_joins_group }
import ./network { Demand, Network, is_linked }
import ./pieces { Pieces }
import ./proofs/routes { are_exact, gain_at_point, pieces_decide, total_from_fits }
import ./prospects { group_gains_piece, group_size, is_apart, with_piece }
import ./survivors { Measure, Survivors, counts_are_direct, demand_between, demand_into }

// Adds to each of these nodes' totals what protecting it as well would add over the order's steps.
pub fn add_trial_gains(
  network: Network,
  order: [Int],
  measure: Measure,
  is_protected: [Bool],
  nodes: [Int],
  edit totals: List<i128>,
) {
  spec n = network.node_count

  proved require measure is not :pairs
  proved require is_order(n, order), are_nodes(n, nodes), is_protected.size == n, totals.size == n
  proved require every total in totals { -(1 << 126) <= total <= 1 << 126 }
  claim totals.size == n
  claim every v in 0..n {
    totals[v]
      == (old totals)[v]
        + if nodes.has(v) { gain_from(network, order, measure, is_protected, v, 0) } else { 0 }
  }

  var survivors =
    Survivors.of(network, spared(order, is_protected), counts_demand: measure is :served)
  var down = Set.of(nodes.filter(node => survivors.is_up.get(node) == false))
  for step, node in reverse order {
    invariant survivors.is_exact(network)
      and survivors.is_up == up_after(order[..step], is_protected)
    invariant every v in 0..n { down.has(v) == (nodes.has(v) and not survivors.is_up[v]) }
    invariant every v in 0..n {
      totals[v]
        == (old totals)[v]
          + if nodes.has(v) {
            gain_from(network, order, measure, is_protected, v, step + 1)
          } else {
            0
          }
    }

    proof step_back(order, is_protected, step)
    prove every v in 0..n {
      -(1 << 126) - (1 << 96) <= totals[v] <= (1 << 126) + (1 << 96)
    } by {
      gain_from_fits(network, order, measure, is_protected, v, step + 2)
    }

    try_returns(network, survivors, measure, down, edit totals)
    prove every v in 0..n {
      totals[v]
        == (old totals)[v]
          + if nodes.has(v) {
            gain_from(network, order, measure, is_protected, v, step + 1)
          } else {
            0
          }
    } by {
      gain_at_point(network, order, measure, is_protected, v, step + 1)
    }

    if is_protected[node] { continue }
    survivors.restore(network, node)
    down.swap_remove(node)
  }

  prove every v in 0..n {
    gain_from(network, order, measure, is_protected, v, 0)
      == gain_from(network, order, measure, is_protected, v, 1)
  } by {
    gain_at_point(network, order, measure, is_protected, v, 0)
  }
}

// Credits each of these nodes with what its return would add at this point.
fn try_returns(
  network: Network,
  survivors: Survivors,
  measure: Measure,
  down: Set<Int>,
  edit totals: List<i128>,
) {
  proved require measure is not :pairs,
    survivors.is_exact(network),
    totals.size == network.node_count
  proved require every node in down { survivors.is_up.get(node) == false }
  proved require every total in totals {
    -(1 << 126) - (1 << 96) <= total <= (1 << 126) + (1 << 96)
  }

  claim totals.size == network.node_count
  claim every v in 0..totals.size {
    totals[v]
      == (old totals)[v]
        + if down.has(v) { gain_now(network, survivors.is_up, measure, v) } else { 0 }
  }

  for node in down {
    invariant every v in 0..totals.size {
      is_done = down.has(v) and not _rest.has(v)
      totals[v]
        == (old totals)[v]
          + if is_done { gain_now(network, survivors.is_up, measure, v) } else { 0 }
    }

    totals[node] += if measure is :largest {
      gain_in_largest(network, survivors, node)
    } else {
      gain_in_served(network, survivors, node)
    }
  }
}

fn gain_in_largest(network: Network, survivors: Survivors, node: Int) -> Int {
  proved require survivors.is_exact(network), survivors.is_up.get(node) == false
  claim result == gain_now(network, survivors.is_up, :largest, node)

  pieces = survivors.pieces
  touched = touched_pieces(network, survivors, node)
  proof counts_are_direct(network, survivors)
  proof return_makes_piece(
    network,
    survivors.is_up,
    pieces.piece_of,
    node,
    nodes_in(pieces.piece_of, touched),
    survivors.largest,
  )
  var size = 0
  for at, piece in touched {
    invariant size == group_size(nodes_in(pieces.piece_of, touched[..at]))

    proof group_gains_piece(
      pieces.piece_of,
      nodes_in(pieces.piece_of, touched[..at]),
      nodes_in(pieces.piece_of, touched[..at + 1]),
      piece,
    )
    size += pieces.size_of(piece)
  }

  max(size - survivors.largest, 0)
}

// The other pieces join the largest one at a time, so its members are never visited.
fn gain_in_served(network: Network, survivors: Survivors, node: Int) -> Int {
  proved require survivors.is_exact(network), survivors.is_up.get(node) == false
  claim result == gain_now(network, survivors.is_up, :served, node)

  pieces = survivors.pieces
  touched = touched_pieces(network, survivors, node)
  anchor = touched.max_by(piece => pieces.size_of(piece)) else node
  var joined = Set<Int>()
  joined.add(anchor)
  spec var group = nodes_in(pieces.piece_of, [anchor])
  proof one_piece_demand(network, pieces.piece_of, group, anchor, node)
  proof demand_joined_fits(network, pieces.piece_of, group, node)
  prove every it in network.demands_at[node] { it.amount >= 0 }
  var gain = network.demands_at[node].sum(it => if it.from == it.to { it.amount } else { 0 })
  for at, piece in touched {
    invariant every other in 0..network.node_count {
      joined.has(other) == (other == anchor or touched[..at].has(other))
    }

    invariant group.size == network.node_count
      and every x in 0..group.size { group[x] == joined.has(pieces.piece_of[x]) }
    invariant gain == demand_joined(network, pieces.piece_of, group, node)

    if joined.has(piece) { continue }
    spec was = group
    spec group = with_piece(pieces.piece_of, was, piece, true)
    proof demand_gains_piece(network, pieces, was, group, piece, node, other => joined.has(other))
    proof demand_joined_fits(network, pieces.piece_of, group, node)
    added = demand_between(network, pieces, piece, other => joined.has(other))
    prove gain + added == demand_joined(network, pieces.piece_of, group, node)
    gain += added
    joined.add(piece)
  }

  proof return_serves(network, survivors.is_up, pieces.piece_of, node, group)
  gain
}

// Lists the pieces that a node's return would join, each of them once. Its own is one of them.
fn touched_pieces(network: Network, survivors: Survivors, node: Int) -> List<Int> {
  spec piece_of = survivors.pieces.piece_of

  proved require survivors.is_exact(network), survivors.is_up.get(node) == false
  claim is_order(network.node_count, result) and result.size > 0
  claim every x, piece in piece_of {
    result.has(piece) == borders(network.links, survivors.is_up, piece_of, node, x)
  }

  var touched = Set<Int>()
  touched.add(survivors.pieces.piece_of[node])
  for at, neighbor in network.neighbors[node] {
    invariant touched.has(piece_of[node])
      and every piece in touched { 0 <= piece < network.node_count }
    invariant every x, piece in piece_of {
      if touched.has(piece) { borders(network.links, survivors.is_up, piece_of, node, x) }
    }

    invariant every other in network.neighbors[node][..at] {
      if survivors.is_up.get(other) == true { touched.has(piece_of[other]) }
    }

    if survivors.is_up[neighbor] { touched.add(survivors.pieces.piece_of[neighbor]) }
  }

  prove every v in 0..network.node_count {
    network.neighbors[node].has(v) == is_linked(network.links, node, v)
  }

  touched.into_list()
}
