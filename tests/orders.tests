import crumble { Network, hubs_first, order_by, random_orders }
import random
import ./builders { chain, links_of, random_network }
import ./model { direct_degree, direct_ranking }

test "a seed repeats its orders" (seed: u32) {
  var first = random.new(seed), second = random.new(seed)
  expect random_orders(chain(9), 3, edit first) == random_orders(chain(9), 3, edit second)
}

test "every order of the nodes is about as likely, and nothing else comes up" {
  var rng = random.new(1), times = Map<List<Int>, Int>()
  for order in random_orders(chain(3), 6000, edit rng) { times.increment(order) }
  expect times.size == 6 and times.values().sum() == 6000
  expect times.all((order, count) => order.sorted() == [0, 1, 2] and 900 < count < 1100)
}

test "the lowest number fails first, and a tie goes to the lower node" {
  expect order_by(chain(5), [0.5, F64.infinity(), -2.0, 0.5, 0.25]) == [2, 4, 0, 3, 1]
  expect order_by(chain(2), [0.0, -0.0]) == [0, 1]
  expect order_by(Network(0, []), []) == []
}

test "each node needs one real number" {
  expect order_by(chain(2), [0.5]) fails :wrong_number_count(1)
  expect order_by(chain(2), [0.5, 0.5, 0.5]) fails :wrong_number_count(3)
  expect order_by(chain(2), [0.5, 0.0 / 0.0]) fails :not_a_number(1)
}

test "hubs fail first, and loops and repeated links don't make one" {
  network = Network(5, links_of([(3, 0), (3, 1), (3, 2), (2, 1), (0, 3), (0, 0), (4, 4)]))
  expect hubs_first(network) == [3, 1, 2, 0, 4]
}

// A sort may work one way on a short list and another way on a long one, so these try both.
const sizes = [0, 1, 7, 60, 600]

test "an order by numbers is that of taking the lowest each time" (seed: u32) {
  var rng = random.new(seed), numbers = List<F64>()
  extremes = [0.0, -0.0, 5e-324, -5e-324, F64.max_value(), F64.infinity(), -F64.infinity()]
  for _ in 0..sizes[rng.below(sizes.size)] {
    numbers.push(
      if rng.chance(0.5) { extremes[rng.below(extremes.size)] } else { rng.float() - 0.5 }
    )
  }

  expect order_by(Network(numbers.size, []), numbers) == direct_ranking(numbers)
}

test "an attack on the hubs is that of counting each node's neighbors" (seed: u32) {
  var rng = random.new(seed)
  network = random_network(edit rng, rng.below(40))
  degrees = List.filled_by(network.node_count, node => direct_degree(network, node))
  for node, degree in degrees { expect network.neighbor_count(node) == degree }
  expect hubs_first(network) == direct_ranking(degrees.map(degree => F64(-degree)))
}

test "a random order has each node once" (seed: u32) {
  var rng = random.new(seed)
  (node_count, count) = (sizes[rng.below(sizes.size)], rng.below(4))
  orders = random_orders(Network(node_count, []), count, edit rng)
  expect orders.map(order => order.sorted())
    == List.filled(count, List.filled_by(node_count, node => node))
}

test "a second call carries on where the first left off" (seed: u32) {
  var twice = random.new(seed), once = random.new(seed)
  first = random_orders(chain(9), 2, edit twice)
  expect first + random_orders(chain(9), 3, edit twice) == random_orders(chain(9), 5, edit once)
}
