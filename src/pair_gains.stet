// Works out what protecting each node would gain in connected pairs, for all of the nodes in one
// backward replay.

part proofs/pair_gains

import ./bounds { max_nodes, max_total }
import ./counting { pairs_add }
import ./direct_count { gain_from, gain_now, up_after }
import ./failures { is_order, order_is_short, spared, step_back }
import ./network { Link, Network, is_linked }
import ./pieces { is_merged }
import ./proofs/groups { borders, is_apart, joined_to, pairs_apart, return_joins_group }
import ./proofs/routes {
  are_true_pieces, gain_at_point, hold_links, hold_together, merge_holds_together, only_merges,
  pieces_count_pairs, return_holds_together,
}
import ./prospects { Prospects }
import ./survivors { Survivors }

// Adds to each node's gain the pairs that protecting it as well would add over the order's steps.
pub fn add_pair_gains(
  network: Network,
  order: [Int],
  is_protected: [Bool],
  edit gains: List<i128>,
) {
  spec n = network.node_count

  proved require is_order(n, order), is_protected.size == n, gains.size == n
  proved require every gain in gains { -max_total <= gain <= max_total }
  claim gains.size == n
  claim every v in 0..n {
    gains[v] == (old gains)[v] + gain_from(network, order, :pairs, is_protected, v, 0)
  }

  proof order_is_short(n, order)
  survivors = Survivors.of(network, spared(order, is_protected), :pairs)
  var is_up = copy survivors.is_up, prospects = Prospects(survivors.into_pieces())
  touch_survivors(network, is_up, edit prospects)

  for step, node in reverse order {
    invariant is_up == up_after(order[..step], is_protected) and gains.size == n

    // The prover can find this, but only by a long search.
    invariant prospects.growth.time == order.size - step

    // The same goes for this: a node's entry in the list doesn't change while it's down.
    invariant every v in 0..n { is_up[v] or gains[v] == (old gains)[v] }

    // The pieces are the network's, and each node that's down touches just those that it borders.
    invariant is_current(network, is_up, prospects)

    // A node's gain is kept in its prospect while it's down, and moves to the list as it returns.
    invariant every v in 0..n {
      pending = if is_up[v] { 0 } else { prospects.exact_gain(v) }
      gains[v] + pending
        == (old gains)[v] + gain_from(network, order, :pairs, is_protected, v, step + 1)
    }

    proof step_back(order, is_protected, step)
    pass_step(network, is_up, edit prospects)
    prove every v in 0..n {
      pending = if is_up[v] { 0 } else { prospects.exact_gain(v) }
      gains[v] + pending
        == (old gains)[v] + gain_from(network, order, :pairs, is_protected, v, step + 1)
    } by {
      gain_at_point(network, order, :pairs, is_protected, v, step + 1)
    }

    if is_protected[node] { continue }
    prove not is_up[node] and -max_total <= gains[node] <= max_total
    gains[node] += prospects.gain(node)
    restore(network, node, edit is_up, edit prospects)
  }

  prove every v in 0..n {
    gain_from(network, order, :pairs, is_protected, v, 0)
      == gain_from(network, order, :pairs, is_protected, v, 1)
  } by {
    gain_at_point(network, order, :pairs, is_protected, v, 0)
  }
}

// Tells the nodes that are down which pieces they touch at the start.
fn touch_survivors(network: Network, is_up: [Bool], edit prospects: Prospects) {
  spec n = network.node_count

  proved require is_up.size == n, are_true_pieces(network.links, is_up, prospects.piece_of())
  proved require every v in 0..n { prospects.tracks(v) }
  proved require every v in 0..n {
    every x in 0..n {
      prospects.touches(v, x) == (prospects.piece_of()[x] == prospects.piece_of()[v])
    }
  }

  claim is_current(network, is_up, prospects) and keeps_gains(is_up, old prospects, prospects)

  spec var known = range_list(0, n).map(_ => false)
  for node in 0..network.node_count {
    invariant known.size == n and every x in 0..n { known[x] == (x < node and is_up[x]) }

    if is_up[node] {
      touch_neighbors(network, node, is_up, proof_only(known), edit prospects)
      spec known = known.with_item_at(node, true)
    }
  }
}

// Credits each node that's down with what its return would connect at this point.
fn pass_step(network: Network, is_up: [Bool], edit prospects: Prospects) {
  proved require is_current(network, is_up, prospects), prospects.growth.time < max_nodes
  claim is_current(network, is_up, prospects)
    and prospects.growth.time == old prospects.growth.time + 1
  claim every v in 0..is_up.size {
    is_up[v]
      or prospects.exact_gain(v)
        == (old prospects).exact_gain(v) + gain_now(network, is_up, :pairs, v)
  }

  prove every v in 0..is_up.size {
    is_up[v]
      or pairs_apart(prospects.piece_of(), prospects.touched(v))
        == gain_now(network, is_up, :pairs, v)
  } by {
    return_joins_borders(network, is_up, prospects.piece_of(), v, prospects.touched(v))
  }

  prospects.pass_step()
}

// Brings back a node that's down.
fn restore(network: Network, node: Int, edit is_up: List<Bool>, edit prospects: Prospects) {
  proved require is_current(network, is_up, prospects), is_up.get(node) == false
  claim is_up == (old is_up).with_item_at(node, true)
  claim is_current(network, is_up, prospects) and keeps_gains(is_up, old prospects, prospects)

  spec was_up = is_up
  is_up[node] = true
  proof return_holds_together(network.links, was_up, is_up, prospects.piece_of(), node)
  for at, neighbor in network.neighbors[node] {
    invariant hold_together(network.links, is_up, prospects.piece_of())
      and hold_links(network.links, was_up, prospects.piece_of())
    invariant knows_borders(network.links, is_up, was_up, prospects)
      and keeps_gains(is_up, old prospects, prospects)
    invariant every other in network.neighbors[node][..at] {
      if is_up.get(other) == true {
        prospects.piece_of().get(other) == prospects.piece_of().get(node)
      }
    }

    if is_up[neighbor] {
      connect(network, node, neighbor, is_up, proof_only(was_up), edit prospects)
    }
  }

  touch_neighbors(network, node, is_up, proof_only(was_up), edit prospects)
}

// Merges the pieces at the two ends of a link.
fn connect(
  network: Network,
  a: Int,
  b: Int,
  is_up: [Bool],
  known: ProofOnly<List<Bool>>,
  edit prospects: Prospects,
) {
  proved require hold_together(network.links, is_up, prospects.piece_of()),
    knows_borders(network.links, is_up, known, prospects)
  proved require is_linked(network.links, a, b), is_up.get(a) == true, is_up.get(b) == true
  claim hold_together(network.links, is_up, prospects.piece_of())
    and knows_borders(network.links, is_up, known, prospects)
  claim keeps_gains(is_up, old prospects, prospects)
  claim prospects.piece_of()[a] == prospects.piece_of()[b]
    and only_merges((old prospects).piece_of(), prospects.piece_of())

  (small, large) = prospects.growth.pieces.separating(a, b) else return
  spec was = prospects.piece_of()
  prospects.merge(small, large, is_up)
  proof merge_holds_together(network.links, is_up, was, prospects.piece_of(), a, b)
  proof borders_after_merge(network.links, known, was, prospects.piece_of(), small, large)
}

// Tells a node's neighbors that are down that they touch its piece.
fn touch_neighbors(
  network: Network,
  node: Int,
  is_up: [Bool],
  known: ProofOnly<List<Bool>>,
  edit prospects: Prospects,
) {
  spec n = network.node_count

  proved require is_up.size == n,
    0 <= node < n,
    knows_borders(network.links, is_up, known, prospects)
  claim prospects.piece_of() == (old prospects).piece_of()
    and keeps_gains(is_up, old prospects, prospects)
  claim knows_borders(network.links, is_up, known.with_item_at(node, true), prospects)

  spec was = prospects
  for at, neighbor in network.neighbors[node] {
    invariant identical(prospects.growth, was.growth)
      and every v in 0..n { prospects.carries_on(was, v) }
    invariant every v in 0..n {
      every x in 0..n {
        is_told = network.neighbors[node][..at].has(v) and was.piece_of()[x] == was.piece_of()[node]
        is_up[v] or prospects.touches(v, x) == (was.touches(v, x) or is_told)
      }
    }

    if not is_up[neighbor] { prospects.touch(neighbor, node) }
  }

  prove every v in 0..n {
    network.neighbors[node].has(v) == is_linked(network.links, v, node)
  }

  proof borders_after_return(network.links, known, was.piece_of(), node)
}
