// Checks an order of failures, and works out which nodes it spares.

import ./direct_count { up_after }
import ./network { check_node }
import ./problem { Problem }

// A node can't fail twice, so an order that repeats one was probably meant to name another.
pub fn check_order(node_count: Size, order: [Int]) fails Problem {
  claim succeeds == is_order(node_count, order)

  var is_seen = List.filled(node_count, false)
  for node in order {
    check_node(node_count, node)
    if is_seen[node] { fail :repeated_node(node) }
    is_seen[node] = true
  }
}

// Returns, for each node of the network, whether it's one of these.
pub fn mark(node_count: Size, nodes: [Int]) -> List<Bool> fails Problem {
  claim succeeds == are_nodes(node_count, nodes)
  claim if succeeds { marks(result, node_count, nodes) }

  var is_marked = List.filled(node_count, false)
  for node in nodes {
    check_node(node_count, node)
    is_marked[node] = true
  }

  is_marked
}

// Returns the nodes that are still up after the whole order.
pub fn spared(order: [Int], is_protected: [Bool]) -> List<Int> {
  proved require are_nodes(is_protected.size, order)
  claim is_order(is_protected.size, result)
  claim every node in 0..is_protected.size {
    result.has(node) == (is_protected[node] or not order.has(node))
  }

  var is_up = List.filled(is_protected.size, true)
  for at, node in order {
    invariant every x in 0..is_up.size { is_up[x] == (is_protected[x] or not order[..at].has(x)) }

    is_up[node] = is_protected[node]
  }

  var nodes = List<Int>()
  for node in 0..is_up.size {
    if is_up[node] { nodes.push(node) }
  }

  nodes
}

pub spec fn are_nodes(node_count: Int, nodes: [Int]) -> Bool {
  every node in nodes { 0 <= node < node_count }
}

// Whether these are nodes of the network, and none of them is there twice.
pub spec fn is_order(node_count: Int, order: [Int]) -> Bool {
  are_nodes(node_count, order) and every j in 0..order.size {
    every i in 0..j { order[i] != order[j] }
  }
}

// Whether there's a flag for each node of the network, which is set just for these nodes.
pub spec fn marks(flags: [Bool], node_count: Int, nodes: [Int]) -> Bool {
  flags.size == node_count and every node in 0..node_count { flags[node] == nodes.has(node) }
}

// Undoing a step brings back its node, unless that's protected, and changes nothing else.
pub proof fn step_back(order: [Int], is_protected: [Bool], step: Int) {
  spec earlier = up_after(order[..step], is_protected)
  spec later = up_after(order[..step + 1], is_protected)

  require is_order(is_protected.size, order), 0 <= step < order.size

  claim later[order[step]] == is_protected[order[step]]
  claim earlier == later.with_item_at(order[step], true)
  claim if is_protected[order[step]] { earlier == later }
}

pub proof fn order_is_short(node_count: Int, order: [Int]) {
  require node_count >= 0, is_order(node_count, order)
  claim order.size <= node_count

  pigeonhole_in_range(order, node => node, 0, node_count)
}
