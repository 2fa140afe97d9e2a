// Ways to make orders in which every node fails.

part of crumble

// Returns orders that are each equally likely, as when nodes fail by accident.
pub fn random_orders(network: Network, count: Int, edit rng: random.Rng) -> List<List<Int>>
    fails Problem {
  claim succeeds == (0 <= count <= 1 << 56)
  claim if succeeds {
    result.size == count and every order in result { is_full_order(network, order) }
  }

  claim never panics

  // No list can have more items than a Size counts.
  if Size.of(count) is none { fail :bad_order_count(count) }
  var orders = List<List<Int>>()
  for _ in 0..count {
    var order = all_nodes(network)
    rng.shuffle(edit order)
    orders.push(order)
  }

  orders
}

// Takes a number for each node, such as a random draw or its expected life. The node with the
// lowest number fails first, and of two that tie, the lower node does.
pub fn order_by(network: Network, numbers: [F64]) -> List<Int> fails Problem {
  claim succeeds == (numbers.size == network.node_count and every it in numbers { not it.is_nan() })
  claim if succeeds { is_full_order(network, result) }
  claim if succeeds {
    is_ranked(result, (a, b) => numbers[a] < numbers[b] or (numbers[a] == numbers[b] and a < b))
  }

  claim never panics

  if numbers.size != network.node_count { fail :wrong_number_count(numbers.size) }
  if numbers.find_where(number => number.is_nan()) is some(node) { fail :not_a_number(node) }
  all_nodes(network).sorted_by(node => numbers[node])
}

// Returns the order of an attacker who goes for the nodes with the most neighbors in the whole
// network. Of two that tie, the lower node fails first.
pub fn hubs_first(network: Network) -> List<Int> {
  claim is_full_order(network, result)
  claim is_ranked(result, (a, b) => {
    (of_a, of_b) = (degree(network, a), degree(network, b))
    of_a > of_b or (of_a == of_b and a < b)
  })

  claim never panics

  counts = List.filled_by(network.node_count, node => network.neighbor_count(node))
  all_nodes(network).sorted_by(node => -counts[node])
}

fn all_nodes(network: Network) -> List<Int> { List.filled_by(network.node_count, node => node) }

// Whether each node of the network is there exactly once, and nothing else is.
spec fn is_full_order(network: Network, order: [Int]) -> Bool {
  order.size == network.node_count
    and is_order(network.node_count, order)
    and every node in 0..network.node_count { order.has(node) }
}

// Whether each node ranks ahead of all those that fail after it.
spec fn is_ranked(order: [Int], is_ahead: fn(Int, Int) -> Bool) -> Bool {
  every later in 0..order.size {
    every earlier in 0..later { is_ahead(order[earlier], order[later]) }
  }
}
