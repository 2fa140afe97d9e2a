import crumble { Network, replay }
import random
import ../src/failures { mark }
import ../src/pair_gains { add_pair_gains }
import ./builders { chain, random_scenario }
import ./model { direct_total }

fn gains_of(network: Network, order: [Int], protected: [Int]) -> List<i128> {
  var gains = List.filled(network.node_count, i128(0))
  add_pair_gains(network, order, mark(network.node_count, protected), edit gains)
  gains
}

test "a node gains the pairs that it would join, in each step that it's down" {
  // Node 2 would add 8 pairs, and then 5. Node 0 would add 1.
  expect gains_of(chain(5), [2, 0], []) == [1, 0, 13, 0, 0]
}

test "every node's gain equals a direct count with and without it" (seed: u32) {
  var rng = random.new(seed)
  (network, orders, protected) = random_scenario(edit rng, rng.below(10))
  order = orders[0]
  without = direct_total(network, [order], :pairs, protected)
  for node, gain in gains_of(network, order, protected) {
    expect gain == direct_total(network, [order], :pairs, protected + [node]) - without
  }
}

// Small networks seldom have two large pieces that take turns at being a node's anchor.
test "in larger networks, every node's gain equals a replay with and without it" {
  var rng = random.new(each(0..20))
  (network, orders, _) = random_scenario(edit rng, 120)
  order = orders[0]
  without = replay(network, order).points.sum(point => point.pairs)
  for node, gain in gains_of(network, order, []) {
    expect gain == replay(network, order, [node]).points.sum(point => point.pairs) - without
  }
}
