import crumble { Demand, Measure, Network, Point, replay, total }
import random
import ./builders { chain, links_of, random_scenario, split_network }
import ./model { direct_count }

test "a chain breaks in the middle, and then wears away" {
  demands = [Demand { from: 0, to: 4, amount: 100 }, Demand { from: 4, to: 3, amount: 7 }]
  network = Network(5, chain(5).links, demands)
  expect replay(network, [2, 0, 4, 1, 3]).points == [
    Point { largest: 5, pairs: 10, served: 107 },
    Point { largest: 2, pairs: 2, served: 7 },
    Point { largest: 2, pairs: 1, served: 7 },
    Point { largest: 1, pairs: 0, served: 0 },
    Point { largest: 1, pairs: 0, served: 0 },
    Point { largest: 0, pairs: 0, served: 0 },
  ]
}

test "a network may be split from the start, and repeated demands add up" {
  expect replay(split_network(), [1, 4]).points.map(it => (it.largest, it.pairs, it.served))
    == [(3, 4, 18), (2, 1, 1), (1, 0, 0)]
  (measure, sum) = each((Measure.largest, 6), (Measure.pairs, 5), (Measure.served, 19))
  expect total(split_network(), [[1, 4]], measure) == sum
}

test "an order may leave nodes out" {
  expect replay(chain(4), [3]).points.map(point => point.pairs) == [6, 3]
  expect replay(chain(4), []).points.map(point => point.pairs) == [6]
}

test "an empty network has one point" {
  expect replay(Network(0, []), []).points == [Point { largest: 0, pairs: 0, served: 0 }]
}

test "a protected node's step passes with no change" {
  expect replay(chain(3), [1, 0, 2], protected: [1]).points.map(it => it.pairs) == [3, 3, 1, 0]
}

test "loops and repeated links add no pairs" {
  network = Network(2, links_of([(0, 0), (0, 1), (1, 0)]))
  expect replay(network, [1, 0]).points.map(point => point.pairs) == [1, 0, 0]
}

test "a demand within one node is served while that node is up" {
  network = Network(2, [], [Demand { from: 1, to: 1, amount: Int.max_value() }])
  expect replay(network, [0, 1]).points.map(it => it.served)
    == [Int.max_value(), Int.max_value(), 0]
}

test "a bad order or protected node is refused" {
  expect replay(chain(3), [0, 3]) fails :unknown_node(3)
  expect replay(chain(3), [-1]) fails :unknown_node(-1)
  expect replay(chain(3), [1, 2, 1]) fails :repeated_node(1)
  expect replay(chain(3), [0], protected: [3]) fails :unknown_node(3)
}

test "every point equals a direct count, and pairs never increase" (seed: u32) {
  var rng = random.new(seed)
  (network, orders, protected) = random_scenario(edit rng, rng.below(15))
  order = orders[0]
  points = replay(network, order, protected).points

  expect points.size == order.size + 1
  for step, point in points {
    expect point == direct_count(network, order[..step], protected)
    expect step == 0 or point.pairs <= points[step - 1].pairs
  }
}

test "no measure rises as nodes fail, or falls when another node is protected" (
  seed: u32,
  measure: Measure,
) {
  var rng = random.new(seed)
  (network, orders, protected) = random_scenario(edit rng, rng.between(1, 30))
  order = orders[0]
  fewer = replay(network, order, protected)
  more = replay(network, order, protected + [rng.below(network.node_count)])

  for step in 0..=order.size {
    expect 0 <= fewer.value(step, measure) <= more.value(step, measure)
    expect step == 0 or fewer.value(step, measure) <= fewer.value(step - 1, measure)
  }
}
