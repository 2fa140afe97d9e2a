// Checks an order of failures, and works out which nodes it spares.

import ./network { check_node }
import ./problem { Problem }

// A node can't fail twice, so an order that repeats one was probably meant to name another.
pub fn check_order(node_count: Size, order: [Int]) fails Problem {
  var is_seen = List.filled(node_count, false)
  for node in order {
    check_node(node_count, node)
    if is_seen[node] { fail :repeated_node(node) }
    is_seen[node] = true
  }
}

// Returns, for each node of the network, whether it's one of these.
pub fn mark(node_count: Size, nodes: [Int]) -> List<Bool> fails Problem {
  var is_marked = List.filled(node_count, false)
  for node in nodes {
    check_node(node_count, node)
    is_marked[node] = true
  }

  is_marked
}

// Returns the nodes that are still up after the whole order.
pub fn spared(order: [Int], is_protected: [Bool]) -> List<Int> {
  var is_up = List.filled(is_protected.size, true)
  for node in order { is_up[node] = is_protected[node] }

  var nodes = List<Int>()
  for node in 0..is_up.size {
    if is_up[node] { nodes.push(node) }
  }

  nodes
}
