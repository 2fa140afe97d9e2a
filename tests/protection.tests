import crumble { Network, Pick, protect, total_pairs }
import random
import ./builders { chain, links_of, random_scenario, ring, split_network }
import ./model { direct_total }

test "the node that joins two clusters is protected first" {
  network = Network(7, links_of([(0, 1), (1, 2), (2, 0), (2, 3), (3, 4), (4, 5), (5, 6), (6, 4)]))
  orders: List<List<Int>> = [[3, 0], [6, 3]]
  expect protect(network, orders, 1) == [Pick { node: 3, gain: 37 }]
  expect total_pairs(network, orders) == 71 and total_pairs(network, orders, [3]) == 108
}

test "a tie goes to the lower node" {
  expect protect(chain(3), [[2], [0]], 1) == [Pick { node: 0, gain: 2 }]
}

test "one pick can make the next worth more" {
  // By itself, node 1 would gain 2.
  picks = protect(chain(4), [[0, 1, 2]], 3)
  expect picks.map(pick => (pick.node, Int(pick.gain))) == [(0, 3), (1, 6), (2, 5)]
}

test "nothing is picked that would gain nothing" {
  expect protect(chain(3), [[1]], 5) == [Pick { node: 1, gain: 3 }]
  expect protect(chain(3), [[1]], 5, protected: [1, 1]) == []
  expect protect(chain(3), [[1]], 0) == []
  expect protect(chain(3), [], 5) == []
  expect protect(Network(3, []), [[0, 1, 2]], 5) == []
  expect protect(Network(0, []), [[]], 5) == []
}

test "if nothing fails, a total has one point and nothing is picked" {
  expect crumble.total(split_network(), [[]], :served) == 18
  expect protect(split_network(), [[]], 3) == []
}

test "the picks allow for a node that's protected already" {
  orders: List<List<Int>> = [[0, 3, 1], [4, 2]]
  expect total_pairs(ring(6), orders, [3]) == 69
  expect protect(ring(6), orders, 2, [3])
    == [Pick { node: 0, gain: 14 }, Pick { node: 4, gain: 12 }]
}

test "the largest count asks for every pick that gains anything" {
  count = each(1 << 56, (1 << 56) + 1, Int.max_value())
  expect protect(chain(3), [[1, 0]], count)
    == [Pick { node: 1, gain: 4 }, Pick { node: 0, gain: 2 }]
}

test "bad input is refused, even if nothing is to be picked" {
  count = each(0, 1)
  expect protect(chain(3), [[0], [1, 1]], count) fails :repeated_node(1)
  expect protect(chain(3), [[3]], count) fails :unknown_node(3)
  expect protect(chain(3), [[0]], count, protected: [-1]) fails :unknown_node(-1)
  expect total_pairs(chain(3), [[0], [1, 1]]) fails :repeated_node(1)
  expect total_pairs(chain(3), [[0]], protected: [3]) fails :unknown_node(3)
}

test "the picks are those of trying every node with a direct count" (seed: u32) {
  var rng = random.new(seed)
  (network, orders, already) =
    random_scenario(edit rng, rng.below(8), order_count: rng.between(1, 3), most_protected: 1)

  var protected = copy already, expected = List<Pick>()
  for _ in 0..3 {
    total = direct_total(network, orders, :pairs, protected)
    expect total_pairs(network, orders, protected) == total
    gains = List.filled_by(network.node_count, node => {
      direct_total(network, orders, :pairs, protected + [node]) - total
    })

    expect gains.all(gain => gain >= 0)
    gain = gains.filter(gain => gain > 0).max() else break
    node = gains.find(gain) else panic("the largest gain is in the list")
    expected.push(Pick { node, gain })
    protected.push(node)
  }

  expect protect(network, orders, 3, already) == expected
}
