// Ways to make orders in which every node fails.

part of crumble

// Returns orders that are each equally likely, as when nodes fail by accident.
pub fn random_orders(network: Network, count: Size, edit rng: random.Rng) -> List<List<Int>> {
  var orders = List<List<Int>>()
  for _ in 0..count {
    var order = all_nodes(network)
    rng.shuffle(edit order)
    orders.push(order)
  }

  orders
}

// Takes a number for each node, such as a random draw or its expected life. The node with the
// lowest number fails first, and of two that tie, the lower node does.
pub fn order_by(network: Network, numbers: [F64]) -> List<Int> fails Problem {
  if numbers.size != network.node_count { fail :wrong_number_count(numbers.size) }
  if numbers.find_where(number => number.is_nan()) is some(node) { fail :not_a_number(node) }
  all_nodes(network).sorted_by(node => numbers[node])
}

// Returns the order of an attacker who goes for the nodes with the most neighbors in the whole
// network. Of two that tie, the lower node fails first.
pub fn hubs_first(network: Network) -> List<Int> {
  counts = List.filled_by(network.node_count, node => network.neighbor_count(node))
  all_nodes(network).sorted_by(node => -counts[node])
}

fn all_nodes(network: Network) -> List<Int> { List.filled_by(network.node_count, node => node) }
