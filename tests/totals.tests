import crumble { Demand, Measure, Network, total }
import random
import ./builders { chain, random_scenario }
import ./model { direct_total }

test "each measure's total is the sum of its direct counts" (seed: u32, measure: Measure) {
  var rng = random.new(seed)
  (network, orders, protected) = random_scenario(edit rng, rng.below(8), order_count: rng.below(4))
  expect total(network, orders, measure, protected)
    == direct_total(network, orders, measure, protected)
}

test "a total may be too large for an Int" {
  network = Network(2, [], [Demand { from: 0, to: 0, amount: Int.max_value() }])
  expect total(network, [[1, 0], []], :served) == i128(3) * Int.max_value()
}

test "a total refuses bad orders and protected nodes, for any measure" {
  measure = each(Measure.all)
  expect total(chain(3), [[0], [1, 1]], measure) fails :repeated_node(1)
  expect total(chain(3), [[3]], measure) fails :unknown_node(3)
  expect total(chain(3), [], measure, protected: [-1]) fails :unknown_node(-1)
}
