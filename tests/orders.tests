import crumble { Network, hubs_first, order_by, random_orders }
import random
import ./model { chain, links_of }

test "a seed repeats its orders" (seed: u32) {
  var first = random.new(seed), second = random.new(seed)
  expect random_orders(chain(9), 3, edit first) == random_orders(chain(9), 3, edit second)
}

test "every order of the nodes is about as likely, and nothing else comes up" {
  var rng = random.new(1), times = Map<List<Int>, Int>()
  for order in random_orders(chain(3), 6000, edit rng) { times.increment(order) }
  expect times.size == 6 and times.values().sum() == 6000
  expect times.all((order, count) => order.sorted() == [0, 1, 2] and 900 < count < 1100)
}

test "the lowest number fails first, and a tie goes to the lower node" {
  expect order_by(chain(5), [0.5, F64.infinity(), -2.0, 0.5, 0.25]) == [2, 4, 0, 3, 1]
  expect order_by(chain(2), [0.0, -0.0]) == [0, 1]
  expect order_by(Network(0, []), []) == []
}

test "each node needs one real number" {
  expect order_by(chain(2), [0.5]) fails :wrong_number_count(1)
  expect order_by(chain(2), [0.5, 0.5, 0.5]) fails :wrong_number_count(3)
  expect order_by(chain(2), [0.5, 0.0 / 0.0]) fails :not_a_number(1)
}

test "hubs fail first, and loops and repeated links don't make one" {
  network = Network(5, links_of([(3, 0), (3, 1), (3, 2), (2, 1), (0, 3), (0, 0), (4, 4)]))
  expect hubs_first(network) == [3, 1, 2, 0, 4]
}
