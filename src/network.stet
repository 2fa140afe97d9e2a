// A network that has been checked, and indexed by node.

import ./bounds { max_nodes }
import ./counting { count_listed, count_nodes }
import ./problem { Problem }

// Joins two nodes, in both directions.
pub data Link { from: Int, to: Int }

// An amount of traffic between two nodes, which is served in full while they're connected.
pub data Demand { from: Int, to: Int, amount: Int }

// The nodes are numbered from 0 to node_count - 1.
pub type Network {
  pub readonly node_count: Size,
  pub readonly links: List<Link>,
  pub readonly demands: List<Demand>,
  // For each node, the other end of each of its links.
  internal readonly neighbors: List<List<Int>>,
  // For each node, the demands that start or end there.
  internal readonly demands_at: List<List<Demand>>,
}
  claim @node_count <= max_nodes
  claim links_fit(@node_count, @links) and demands_fit(@node_count, @demands)
  claim @neighbors.size == @node_count and lists_neighbors(@links, @neighbors)
  claim @demands_at.size == @node_count and lists_demands(@demands, @demands_at)

// A link may be repeated, and a link or a demand may have the same node at both ends.
pub fn Network.new(node_count: Int, links: [Link], demands: [Demand] = []) -> Network
    fails Problem {
  claim succeeds
    == (0 <= node_count <= 1 << 32
      and links_fit(node_count, links)
      and demands_fit(node_count, demands))
  claim if succeeds {
    result.node_count == node_count and result.links == links and result.demands == demands
  }

  claim never panics

  if not 0 <= node_count <= max_nodes { fail :bad_node_count(node_count) }
  check_links(node_count, links)
  check_demands(node_count, demands)
  Network {
    node_count,
    links,
    demands,
    neighbors: index_links(node_count, links),
    demands_at: index_demands(node_count, demands),
  }
}

// Counts the other nodes that a node is linked to.
pub fn Network.neighbor_count(self, node: Int) -> Size {
  require 0 <= node < @node_count
  claim result == degree(self, node)
  claim never panics

  distinct = Set.of(@neighbors[node]).into_list()
  prove every other in 0..@node_count { distinct.has(other) == is_linked(@links, node, other) }
  proof count_listed(@node_count, distinct, other => other != node)
  distinct.count(other => other != node)
}

internal fn check_node(node_count: Size, node: Int) fails Problem {
  if not 0 <= node < node_count { fail :unknown_node(node) }
}

fn check_links(node_count: Size, links: [Link]) fails Problem {
  claim succeeds == links_fit(node_count, links)

  for link in links {
    check_node(node_count, link.from)
    check_node(node_count, link.to)
  }
}

fn check_demands(node_count: Size, demands: [Demand]) fails Problem {
  claim succeeds == demands_fit(node_count, demands)

  var total = 0
  for demand in demands {
    check_node(node_count, demand.from)
    check_node(node_count, demand.to)
    if demand.amount < 0 { fail :negative_demand(demand.amount) }
    total = total.checked_add(demand.amount) else fail :too_much_demand
  }
}

fn index_links(node_count: Size, links: [Link]) -> List<List<Int>> {
  proved require links_fit(node_count, links)
  claim result.size == node_count and lists_neighbors(links, result)

  var neighbors = List.filled(node_count, List<Int>())
  for link in links {
    neighbors[link.from].push(link.to)
    neighbors[link.to].push(link.from)
  }

  neighbors
}

fn index_demands(node_count: Size, demands: [Demand]) -> List<List<Demand>> {
  proved require demands_fit(node_count, demands)
  claim result.size == node_count and lists_demands(demands, result)

  var demands_at = List.filled(node_count, List<Demand>())
  for demand in demands {
    demands_at[demand.from].push(demand)
    if demand.to != demand.from { demands_at[demand.to].push(demand) }
  }

  demands_at
}

pub spec fn is_linked(links: [Link], a: Int, b: Int) -> Bool {
  any link in links {
    (link.from == a and link.to == b) or (link.from == b and link.to == a)
  }
}

// The other nodes that a node is linked to, counted from the links themselves.
pub spec fn degree(network: Network, node: Int) -> Int {
  count_nodes(network.node_count, other => other != node and is_linked(network.links, node, other))
}

spec fn links_fit(node_count: Int, links: [Link]) -> Bool {
  every link in links { 0 <= link.from < node_count and 0 <= link.to < node_count }
}

spec fn demands_fit(node_count: Int, demands: [Demand]) -> Bool {
  (every it in demands {
    0 <= it.from < node_count and 0 <= it.to < node_count and it.amount >= 0
  }) and demands.sum(it => it.amount) <= Int.max_value()
}

spec fn lists_neighbors(links: [Link], neighbors: [List<Int>]) -> Bool {
  links_fit(neighbors.size, links)
    and (every link in links {
      neighbors[link.from].has(link.to) and neighbors[link.to].has(link.from)
    })
    and every node, others in neighbors {
      every other in others { is_linked(links, node, other) }
    }
}

spec fn lists_demands(demands: [Demand], demands_at: [List<Demand>]) -> Bool {
  every node, here in demands_at {
    here == demands.filter(it => it.from == node or it.to == node)
  }
}
