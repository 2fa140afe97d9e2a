import crumble { Link, Measure, Network }
import random
import ../src/failures { mark }
import ../src/largest_or_served_gains { add_largest_or_served_gains }
import ./builders { chain, demands_of, links_of, random_network, random_nodes, random_scenario }
import ./model { direct_total }

fn gains_of(
  network: Network,
  order: [Int],
  measure: Measure,
  protected: [Int],
  nodes: [Int],
) -> List<i128> {
  var gains = List.filled(network.node_count, i128(0))
  add_largest_or_served_gains(
    network,
    order,
    measure,
    mark(network.node_count, protected),
    nodes,
    edit gains,
  )
  gains
}

test "a node only gains in the largest piece when it would make a larger one" {
  // Node 2 would add 3 nodes, and then 2. Node 0 would only make a piece as large as the other.
  expect gains_of(chain(5), [2, 0], :largest, [], [0, 1, 2, 3, 4]) == [0, 0, 5, 0, 0]
}

test "a node gains the demands between all the pieces that it touches, and those to itself" {
  demands =
    demands_of([(0, 0, 1), (1, 0, 2), (1, 2, 4), (3, 1, 8), (4, 2, 16), (3, 4, 32), (0, 5, 64)])
  network = Network(6, links_of([(0, 0), (0, 1), (1, 0), (0, 2), (0, 3), (0, 4), (3, 4)]), demands)
  expect gains_of(network, [0], :served, [], [0]) == [31, 0, 0, 0, 0, 0]
}

test "the gain of each node that's tried equals a direct count with and without it" (seed: u32) {
  var rng = random.new(seed)
  measure = each(Measure.largest, :served)
  (network, orders, protected) = random_scenario(edit rng, rng.below(10))
  order = orders[0]
  nodes = random_nodes(edit rng, network.node_count)
  without = direct_total(network, [order], measure, protected)
  for node, gain in gains_of(network, order, measure, protected, nodes) {
    tried = if nodes.has(node) { protected + [node] } else { protected }
    expect gain == direct_total(network, [order], measure, tried) - without
  }
}

// Small networks seldom have a node between three or more pieces that each have several members.
test "in larger networks, every node's gain equals a replay with and without it" {
  var rng = random.new(each(0..10))
  measure = each(Measure.largest, :served)
  (network, orders, _) = random_scenario(edit rng, 80)
  order = orders[0]
  without = crumble.total(network, [order], measure)
  for node, gain in gains_of(network, order, measure, [], List.filled_by(80, node => node)) {
    expect gain == crumble.total(network, [order], measure, [node]) - without
  }
}

// The hubs' junctions come to be kept, at different steps, while most others are made afresh.
test "with hubs, every node's gain equals a replay with and without it" {
  var rng = random.new(each(0..10))
  measure = each(Measure.largest, :served)
  sparse = random_network(edit rng, 80)
  var links = copy sparse.links
  for to in 0..80 { links.push(Link { from: rng.below(4), to }) }
  network = Network(80, links, sparse.demands)
  var order = crumble.hubs_first(network)
  rng.shuffle(edit order[..rng.between(0, 80)])
  protected = [rng.below(80)]
  without = crumble.total(network, [order], measure, protected)
  for node, gain in gains_of(network, order, measure, protected, order) {
    expect gain == crumble.total(network, [order], measure, [protected[0], node]) - without
  }
}
