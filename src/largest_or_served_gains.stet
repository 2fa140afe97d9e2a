// Works out what protecting some nodes would gain in the largest piece or the demand served.
//
// At each point of a backward replay, it asks what the return of each node that's down would join.
// So unlike the gains in pairs, these take time for each of those nodes in each step.
//
// There are two ways to have a node's junction. Making it afresh is usually cheapest, but for a hub
// or a node between large pieces, that visits much of the network in every step. Keeping it up to
// date visits the network about once in all, which is too much for a short order with many nodes to
// try. So it's made afresh until that has cost a share of one such visit, and is kept from then on.
// The gains are the same either way, and no node costs more than a few replays of its own would.

import ./bounds { max_order_gain, max_running_gain, max_total }
import ./direct_count { gain_from, gain_now, up_after }
import ./failures { are_nodes, is_order, order_is_short, spared, step_back }
import ./junction { Junction }
import ./network { Network }
import ./proofs/routes { gain_at_point, total_from_fits }
import ./survivors { Measure, Survivors }

// Keeping a junction costs about this much in each step too, so only effort beyond it is counted.
const effort_per_step = 12.0

// Adds to each of these nodes' gains what protecting it as well would add over the order's steps.
pub fn add_largest_or_served_gains(
  network: Network,
  order: [Int],
  measure: Measure,
  is_protected: [Bool],
  nodes: [Int],
  edit gains: List<i128>,
) {
  spec n = network.node_count

  proved require measure is not :pairs
  proved require is_order(n, order), are_nodes(n, nodes), is_protected.size == n, gains.size == n
  proved require every gain in gains { -max_total <= gain <= max_total }
  claim gains.size == n
  claim every v in 0..n {
    gains[v]
      == (old gains)[v]
        + if nodes.has(v) { gain_from(network, order, measure, is_protected, v, 0) } else { 0 }
  }

  var survivors = Survivors.of(network, spared(order, is_protected), measure)
  var down = Set.of(nodes.filter(node => survivors.is_up.get(node) == false))
  var efforts = List.filled(network.node_count, 0.0), kept = Map<Int, Junction>()
  for step, node in reverse order {
    invariant survivors.is_exact(network)
      and survivors.measure == measure
      and survivors.is_up == up_after(order[..step], is_protected)

    // A junction that's kept has the counts that one made afresh would.
    invariant are_up_to_date(network, survivors, kept)
    invariant every v in 0..n { down.has(v) == (nodes.has(v) and not survivors.is_up[v]) }
    invariant every v in 0..n {
      gains[v]
        == (old gains)[v]
          + if nodes.has(v) {
            gain_from(network, order, measure, is_protected, v, step + 1)
          } else {
            0
          }
    }

    proof step_back(order, is_protected, step)
    prove every v in 0..n { -max_running_gain <= gains[v] <= max_running_gain } by {
      gain_from_fits(network, order, measure, is_protected, v, step + 2)
    }

    try_returns(network, survivors, measure, down, edit efforts, edit kept, edit gains)
    prove every v in 0..n {
      gains[v]
        == (old gains)[v]
          + if nodes.has(v) {
            gain_from(network, order, measure, is_protected, v, step + 1)
          } else {
            0
          }
    } by {
      gain_at_point(network, order, measure, is_protected, v, step + 1)
    }

    if is_protected[node] { continue }
    restore(network, node, edit survivors, edit kept)
    down.swap_remove(node)
  }

  prove every v in 0..n {
    gain_from(network, order, measure, is_protected, v, 0)
      == gain_from(network, order, measure, is_protected, v, 1)
  } by {
    gain_at_point(network, order, measure, is_protected, v, 0)
  }
}

// Credits each of these nodes with what its return would add at this point.
fn try_returns(
  network: Network,
  survivors: Survivors,
  measure: Measure,
  down: Set<Int>,
  edit efforts: List<F64>,
  edit kept: Map<Int, Junction>,
  edit gains: List<i128>,
) {
  proved require measure is not :pairs,
    survivors.measure == measure,
    survivors.is_exact(network),
    gains.size == network.node_count
  proved require efforts.size == network.node_count, are_up_to_date(network, survivors, kept)
  proved require every node in down { survivors.is_up.get(node) == false }
  proved require every gain in gains { -max_running_gain <= gain <= max_running_gain }

  claim efforts.size == network.node_count and are_up_to_date(network, survivors, kept)
  claim gains.size == network.node_count
  claim every v in 0..gains.size {
    gains[v]
      == (old gains)[v]
        + if down.has(v) { gain_now(network, survivors.is_up, measure, v) } else { 0 }
  }

  limit = effort_to_keep(network, measure)
  for node in down {
    invariant efforts.size == network.node_count and are_up_to_date(network, survivors, kept)
    invariant every v in 0..gains.size {
      is_done = down.has(v) and not _rest.has(v)
      gains[v]
        == (old gains)[v] + if is_done { gain_now(network, survivors.is_up, measure, v) } else { 0 }
    }

    if kept.get(node) is some(junction) {
      gains[node] += junction.gain(proof_only(network), survivors)
      continue
    }

    junction = Junction(network, survivors, node)
    gains[node] += junction.gain(proof_only(network), survivors)
    if junction.effort() <= effort_per_step { continue }
    efforts[node] += junction.effort() - effort_per_step
    if efforts[node] > limit { kept[node] = junction }
  }
}

// Half a visit to each node, and to each end of a link or a demand. The share was found by
// timing: with more, plans on hubs are slower, and with less, those on large grids are.
fn effort_to_keep(network: Network, measure: Measure) -> F64 {
  demand_count = if measure is :served { network.demands.size } else { 0 }
  F64(network.node_count + 2 * network.links.size + 2 * demand_count) / 2.0
}

// Brings back a node that's down, and brings the junctions that are kept up to date.
fn restore(network: Network, node: Int, edit survivors: Survivors, edit kept: Map<Int, Junction>) {
  proved require survivors.is_exact(network), survivors.is_up.get(node) == false
  proved require are_up_to_date(network, survivors, kept)
  claim survivors.is_exact(network) and survivors.measure == old survivors.measure
  claim survivors.is_up == (old survivors.is_up).with_item_at(node, true)
  claim are_up_to_date(network, survivors, kept)

  kept.swap_remove(node)
  if kept.is_empty() { return survivors.restore(network, node) }

  returning = Junction(network, survivors, node)
  spec was = survivors
  for _, edit junction in kept { junction.before_return(network, survivors, returning) }

  survivors.restore(network, node)
  for _, edit junction in kept {
    junction.after_return(proof_only(network), proof_only(was), survivors, returning)
  }
}

spec fn are_up_to_date(network: Network, survivors: Survivors, kept: Map<Int, Junction>) -> Bool {
  every node, junction in kept {
    junction.node == node and junction.is_exact(network, survivors)
  }
}

// An order has at most max_nodes steps, and none gains more than an Int holds.
proof fn gain_from_fits(
  network: Network,
  order: [Int],
  measure: Measure,
  is_protected: [Bool],
  v: Int,
  step: Int,
) {
  require is_order(network.node_count, order),
    0 <= v < is_protected.size,
    0 <= step <= order.size + 1
  claim -max_order_gain
    <= gain_from(network, order, measure, is_protected, v, step)
    <= max_order_gain

  order_is_short(network.node_count, order)
  total_from_fits(network, order, measure, is_protected, step)
}
