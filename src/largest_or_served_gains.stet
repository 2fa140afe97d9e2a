// Works out what protecting some nodes would gain in the largest piece or the demand served.
//
// At each point of a backward replay, it asks what the return of each node that's down would join.
// So unlike the gains in pairs, these take time for each of those nodes in each step.

import ./bounds { max_order_gain, max_running_gain, max_total }
import ./direct_count { gain_from, gain_now, up_after }
import ./failures { are_nodes, is_order, order_is_short, spared, step_back }
import ./junction { JunctionKeeper }
import ./network { Network }
import ./proofs/routes { gain_at_point, total_from_fits }
import ./survivors { Measure, Survivors }

// Adds to each of these nodes' gains what protecting it as well would add over the order's steps.
pub fn add_largest_or_served_gains(
  network: Network,
  order: [Int],
  measure: Measure,
  is_protected: [Bool],
  nodes: [Int],
  edit gains: List<i128>,
) {
  spec n = network.node_count

  proved require measure is not :pairs
  proved require is_order(n, order), are_nodes(n, nodes), is_protected.size == n, gains.size == n
  proved require every gain in gains { -max_total <= gain <= max_total }
  claim gains.size == n
  claim every v in 0..n {
    gains[v]
      == (old gains)[v]
        + if nodes.has(v) { gain_from(network, order, measure, is_protected, v, 0) } else { 0 }
  }

  survivors = Survivors.of(network, spared(order, is_protected), measure)
  var down = Set.of(nodes.filter(node => survivors.is_up.get(node) == false))
  var keeper = JunctionKeeper(network, survivors)
  for step, node in reverse order {
    invariant keeper.is_exact(network)
      and keeper.survivors.measure == measure
      and keeper.survivors.is_up == up_after(order[..step], is_protected)
    invariant every v in 0..n {
      down.has(v) == (nodes.has(v) and not keeper.survivors.is_up[v])
    }

    invariant every v in 0..n {
      gains[v]
        == (old gains)[v]
          + if nodes.has(v) {
            gain_from(network, order, measure, is_protected, v, step + 1)
          } else {
            0
          }
    }

    proof step_back(order, is_protected, step)
    prove every v in 0..n { -max_running_gain <= gains[v] <= max_running_gain } by {
      gain_from_fits(network, order, measure, is_protected, v, step + 2)
    }

    try_returns(network, down, edit keeper, edit gains)
    prove every v in 0..n {
      gains[v]
        == (old gains)[v]
          + if nodes.has(v) {
            gain_from(network, order, measure, is_protected, v, step + 1)
          } else {
            0
          }
    } by {
      gain_at_point(network, order, measure, is_protected, v, step + 1)
    }

    if is_protected[node] { continue }
    keeper.restore(network, node)
    down.swap_remove(node)
  }

  prove every v in 0..n {
    gain_from(network, order, measure, is_protected, v, 0)
      == gain_from(network, order, measure, is_protected, v, 1)
  } by {
    gain_at_point(network, order, measure, is_protected, v, 0)
  }
}

// Credits each of these nodes with what its return would add at this point.
fn try_returns(
  network: Network,
  down: Set<Int>,
  edit keeper: JunctionKeeper,
  edit gains: List<i128>,
) {
  spec is_up = (old keeper).survivors.is_up
  spec measure = (old keeper).survivors.measure

  proved require keeper.is_exact(network), gains.size == network.node_count
  proved require every node in down { keeper.survivors.is_up.get(node) == false }
  proved require every gain in gains { -max_running_gain <= gain <= max_running_gain }

  claim keeper.is_exact(network) and identical(keeper.survivors, old keeper.survivors)
  claim gains.size == network.node_count
  claim every v in 0..gains.size {
    gains[v] == (old gains)[v] + if down.has(v) { gain_now(network, is_up, measure, v) } else { 0 }
  }

  for node in down {
    invariant every v in 0..gains.size {
      is_done = down.has(v) and not _rest.has(v)
      gains[v] == (old gains)[v] + if is_done { gain_now(network, is_up, measure, v) } else { 0 }
    }

    gains[node] += keeper.gain(network, node)
  }
}

// An order has at most max_nodes steps, and none gains more than an Int holds.
proof fn gain_from_fits(
  network: Network,
  order: [Int],
  measure: Measure,
  is_protected: [Bool],
  v: Int,
  step: Int,
) {
  require is_order(network.node_count, order),
    0 <= v < is_protected.size,
    0 <= step <= order.size + 1
  claim -max_order_gain
    <= gain_from(network, order, measure, is_protected, v, step)
    <= max_order_gain

  order_is_short(network.node_count, order)
  total_from_fits(network, order, measure, is_protected, step)
}
