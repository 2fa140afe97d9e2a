// What it means to count directly. The package's claims are written in these terms, which know
// nothing of pieces or of replaying backward.

import ./counting { count_nodes, count_pairs }
import ./network { Link, Network, is_linked }
import ./survivors { Measure, Point }

// For each node of the network, whether it's one of these.
pub spec fn flags(network: Network, nodes: [Int]) -> [Bool] {
  claim result.size == network.node_count
  claim every node, flag in result { flag == nodes.has(node) }

  range_list(0, network.node_count).map(node => nodes.has(node))
}

// For each node, whether it's up once these nodes have had their turns to fail.
pub spec fn up_after(failed: [Int], is_protected: [Bool]) -> [Bool] {
  claim result.size == is_protected.size
  claim every node, is_up in result { is_up == (is_protected[node] or not failed.has(node)) }

  range_list(0, is_protected.size)
    .map(node => is_protected.get(node) == true or not failed.has(node))
}

pub spec data Route { nodes: List<Int> }

// Whether a route leads from a to b along links, and through nodes that are all up.
pub spec fn leads(links: [Link], is_up: [Bool], route: Route, a: Int, b: Int) -> Bool {
  route.nodes.first() == a
    and route.nodes.last() == b
    and (every node in route.nodes { is_up.get(node) == true })
    and every i in 1..route.nodes.size { is_linked(links, route.nodes[i - 1], route.nodes[i]) }
}

pub spec fn is_connected(links: [Link], is_up: [Bool], a: Int, b: Int) -> Bool {
  opaque
  any route: Route { leads(links, is_up, route, a, b) }
}

// The nodes that a node can reach, including itself if it's up.
pub spec fn reach(network: Network, is_up: [Bool], node: Int) -> Int {
  count_nodes(network.node_count, other => is_connected(network.links, is_up, node, other))
}

pub spec fn is_largest_piece(network: Network, is_up: [Bool], size: Int) -> Bool {
  (every node in 0..network.node_count { reach(network, is_up, node) <= size })
    and (size == 0 or any node in 0..network.node_count { reach(network, is_up, node) == size })
}

pub spec fn largest_piece(network: Network, is_up: [Bool]) -> Int {
  opaque

  claim is_largest_piece(network, is_up, result)

  range_list(0, network.node_count).map(node => reach(network, is_up, node)).max() else 0
}

pub spec fn connected_pairs(network: Network, is_up: [Bool]) -> Int {
  count_pairs(network.node_count, (a, b) => is_connected(network.links, is_up, a, b))
}

pub spec fn served_demand(network: Network, is_up: [Bool]) -> Int {
  network.demands.sum(it => if is_connected(network.links, is_up, it.from, it.to) {
    it.amount
  } else {
    0
  })
}

pub spec fn is_direct_count(network: Network, is_up: [Bool], point: Point) -> Bool {
  opaque
  is_largest_piece(network, is_up, point.largest)
    and point.pairs == connected_pairs(network, is_up)
    and point.served == served_demand(network, is_up)
}

// Whether the first point has no more of any measure than the second.
pub spec fn is_at_most(low: Point, high: Point) -> Bool {
  low.largest <= high.largest and low.pairs <= high.pairs and low.served <= high.served
}

pub spec fn measured(network: Network, is_up: [Bool], measure: Measure) -> Int {
  opaque
  match measure {
    :largest => largest_piece(network, is_up)
    :pairs => connected_pairs(network, is_up)
    :served => served_demand(network, is_up)
  }
}

// A measure at one point of an order, and at every later one, added up.
pub spec fn total_from(
  network: Network,
  order: [Int],
  measure: Measure,
  is_protected: [Bool],
  step: Int,
) -> Int {
  decreases order.size + 1 - step

  if not 0 <= step <= order.size { return 0 }
  measured(network, up_after(order[..step], is_protected), measure)
    + total_from(network, order, measure, is_protected, step + 1)
}

// A measure at every point of every order, added up.
pub spec fn total_over(
  network: Network,
  orders: [List<Int>],
  measure: Measure,
  is_protected: [Bool],
) -> Int {
  orders.sum(order => total_from(network, order, measure, is_protected, 0))
}

// What a node would add to a measure if it came back now.
pub spec fn gain_now(network: Network, is_up: [Bool], measure: Measure, node: Int) -> Int {
  opaque
  if not 0 <= node < is_up.size { return 0 }
  measured(network, is_up.with_item_at(node, true), measure) - measured(network, is_up, measure)
}

// What protecting a node as well would add to a measure, from one point of an order on.
pub spec fn gain_from(
  network: Network,
  order: [Int],
  measure: Measure,
  is_protected: [Bool],
  node: Int,
  step: Int,
) -> Int {
  opaque
  if not 0 <= node < is_protected.size { return 0 }
  total_from(network, order, measure, is_protected.with_item_at(node, true), step)
    - total_from(network, order, measure, is_protected, step)
}
