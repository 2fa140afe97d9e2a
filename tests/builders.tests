// Small networks, orders and other input for the tests, both fixed and drawn at random.

import crumble { Demand, Link, Network }
import random

pub fn links_of(ends: [(Int, Int)]) -> List<Link> { ends.map(((from, to)) => Link { from, to }) }

// Each is its two ends and its amount.
pub fn demands_of(trips: [(Int, Int, Int)]) -> List<Demand> {
  trips.map(((from, to, amount)) => Demand { from, to, amount })
}

// Links each node to the next.
pub fn chain(node_count: Size) -> Network {
  Network(node_count, List.filled_by(node_count - 1, from => Link { from, to: from + 1 }))
}

// Links each node to the next, and the last to the first.
pub fn ring(node_count: Size) -> Network {
  Network(node_count, chain(node_count).links + [Link { from: node_count - 1, to: 0 }])
}

// It's in two pieces before anything fails. One demand is repeated, and one can never be served.
pub fn split_network() -> Network {
  demands = demands_of([(0, 2, 5), (2, 0, 7), (0, 2, 5), (2, 3, 100), (3, 4, 1)])
  Network(5, links_of([(0, 1), (1, 2), (3, 4)]), demands)
}

// Runs from no links to two for each node, and may have loops and repeated links.
pub fn random_network(edit rng: random.Rng, node_count: Size) -> Network {
  var links = List<Link>(), demands = List<Demand>()
  for _ in 0..rng.between(0, 2 * node_count) {
    links.push(Link { from: rng.below(node_count), to: rng.below(node_count) })
  }

  for _ in 0..rng.between(0, 2 * node_count) {
    (from, to) = (rng.below(node_count), rng.below(node_count))
    demands.push(Demand { from, to, amount: rng.below(1000) })
  }

  Network(node_count, links, demands)
}

// Half the time it's all of the nodes.
pub fn random_nodes(edit rng: random.Rng, node_count: Size) -> List<Int> {
  count = if rng.chance(0.5) { node_count } else { rng.between(0, node_count) }
  rng.sample(List.filled_by(node_count, node => node), count)
}

// Returns a network, some orders in which its nodes fail, and some nodes that are protected.
pub fn random_scenario(
  edit rng: random.Rng,
  node_count: Size,
  order_count: Size = 1,
  most_protected: Size = 2,
) -> (Network, List<List<Int>>, List<Int>) {
  network = random_network(edit rng, node_count)
  var orders = List<List<Int>>()
  for _ in 0..order_count { orders.push(random_nodes(edit rng, node_count)) }
  protected = copy random_nodes(edit rng, node_count).first_items(rng.between(0, most_protected))
  (network, orders, protected)
}
