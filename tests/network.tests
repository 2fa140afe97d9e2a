import crumble { Demand, Link, Network }

test "a network keeps what it was given" {
  links = [Link { from: 0, to: 1 }, Link { from: 1, to: 0 }, Link { from: 2, to: 2 }]
  demands = [Demand { from: 0, to: 2, amount: 0 }, Demand { from: 1, to: 1, amount: 5 }]
  network = Network(3, links, demands)
  expect network.node_count == 3 and network.links == links and network.demands == demands
}

test "a network may be empty" { expect Network(0, []).node_count == 0 }

test "a node count that's out of range is refused" {
  count = each(-1, (1 << 32) + 1)
  expect Network(count, []) fails :bad_node_count(refused) and refused == count
}

test "both ends of a link or a demand have to exist" {
  (from, to) = each((0, 2), (2, 0))
  expect Network(2, [Link { from, to }]) fails :unknown_node(2)
  expect Network(2, [], [Demand { from, to, amount: 1 }]) fails :unknown_node(2)
  expect Network(2, [Link { from: -1, to: 0 }]) fails :unknown_node(-1)
}

test "a negative demand is refused" {
  expect Network(2, [], [Demand { from: 0, to: 1, amount: -3 }]) fails :negative_demand(-3)
}

test "the demands have to add up to an Int" {
  most = Demand { from: 0, to: 1, amount: Int.max_value() }
  expect Network(2, [], [most]).demands == [most]
  expect Network(2, [], [most, Demand { from: 1, to: 1, amount: 1 }]) fails :too_much_demand
}
