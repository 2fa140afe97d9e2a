// Works out what protecting some nodes would gain in the largest piece or the demand served.
//
// At each point of a backward replay, it asks what the return of each node that's down would join.
// So unlike the gains in pairs, these take time for each of those nodes in each step.

import ./direct_count { gain_from, gain_now, up_after }
import ./failures { are_nodes, is_order, order_is_short, spared, step_back }
import ./junction { Junction }
import ./network { Network }
import ./proofs/routes { gain_at_point, total_from_fits }
import ./survivors { Measure, Survivors }

// Adds to each of these nodes' totals what protecting it as well would add over the order's steps.
pub fn add_trial_gains(
  network: Network,
  order: [Int],
  measure: Measure,
  is_protected: [Bool],
  nodes: [Int],
  edit totals: List<i128>,
) {
  spec n = network.node_count

  proved require measure is not :pairs
  proved require is_order(n, order), are_nodes(n, nodes), is_protected.size == n, totals.size == n
  proved require every total in totals { -(1 << 126) <= total <= 1 << 126 }
  claim totals.size == n
  claim every v in 0..n {
    totals[v]
      == (old totals)[v]
        + if nodes.has(v) { gain_from(network, order, measure, is_protected, v, 0) } else { 0 }
  }

  var survivors =
    Survivors.of(network, spared(order, is_protected), counts_demand: measure is :served)
  var down = Set.of(nodes.filter(node => survivors.is_up.get(node) == false))
  for step, node in reverse order {
    invariant survivors.is_exact(network)
      and survivors.counts_demand == (measure is :served)
      and survivors.is_up == up_after(order[..step], is_protected)
    invariant every v in 0..n { down.has(v) == (nodes.has(v) and not survivors.is_up[v]) }
    invariant every v in 0..n {
      totals[v]
        == (old totals)[v]
          + if nodes.has(v) {
            gain_from(network, order, measure, is_protected, v, step + 1)
          } else {
            0
          }
    }

    proof step_back(order, is_protected, step)
    prove every v in 0..n {
      -(1 << 126) - (1 << 96) <= totals[v] <= (1 << 126) + (1 << 96)
    } by {
      gain_from_fits(network, order, measure, is_protected, v, step + 2)
    }

    try_returns(network, survivors, measure, down, edit totals)
    prove every v in 0..n {
      totals[v]
        == (old totals)[v]
          + if nodes.has(v) {
            gain_from(network, order, measure, is_protected, v, step + 1)
          } else {
            0
          }
    } by {
      gain_at_point(network, order, measure, is_protected, v, step + 1)
    }

    if is_protected[node] { continue }
    survivors.restore(network, node)
    down.swap_remove(node)
  }

  prove every v in 0..n {
    gain_from(network, order, measure, is_protected, v, 0)
      == gain_from(network, order, measure, is_protected, v, 1)
  } by {
    gain_at_point(network, order, measure, is_protected, v, 0)
  }
}

// Credits each of these nodes with what its return would add at this point.
fn try_returns(
  network: Network,
  survivors: Survivors,
  measure: Measure,
  down: Set<Int>,
  edit totals: List<i128>,
) {
  proved require measure is not :pairs,
    survivors.counts_demand == (measure is :served),
    survivors.is_exact(network),
    totals.size == network.node_count
  proved require every node in down { survivors.is_up.get(node) == false }
  proved require every total in totals {
    -(1 << 126) - (1 << 96) <= total <= (1 << 126) + (1 << 96)
  }

  claim totals.size == network.node_count
  claim every v in 0..totals.size {
    totals[v]
      == (old totals)[v]
        + if down.has(v) { gain_now(network, survivors.is_up, measure, v) } else { 0 }
  }

  for node in down {
    invariant every v in 0..totals.size {
      is_done = down.has(v) and not _rest.has(v)
      totals[v]
        == (old totals)[v]
          + if is_done { gain_now(network, survivors.is_up, measure, v) } else { 0 }
    }

    totals[node] += Junction(network, survivors, node).gain(proof_only(network), survivors, measure)
  }
}

// An order has at most 2^32 steps, and none gains more than an Int holds.
proof fn gain_from_fits(
  network: Network,
  order: [Int],
  measure: Measure,
  is_protected: [Bool],
  v: Int,
  step: Int,
) {
  require is_order(network.node_count, order),
    0 <= v < is_protected.size,
    0 <= step <= order.size + 1
  claim -(1 << 96) <= gain_from(network, order, measure, is_protected, v, step) <= 1 << 96

  order_is_short(network.node_count, order)
  total_from_fits(network, order, measure, is_protected, step)
}
