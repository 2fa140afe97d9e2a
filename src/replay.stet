// Replays an order of failures backward, since pieces are far cheaper to merge than to split.

part of crumble

// Point k is the state after the first k steps of an order, so point 0 is the whole network.
pub type Curve { pub readonly points: List<Point> } where points.size > 0

// Fails the order's nodes, one in each step. An order may leave nodes out, but can't repeat one. A
// protected node never fails, and its step passes with no change.
pub fn replay(network: Network, order: [Int], protected: [Int] = []) -> Curve fails Problem {
  check_order(network.node_count, order)
  trace_curve(network, order, mark(network.node_count, protected))
}

fn trace_curve(network: Network, order: [Int], is_protected: [Bool]) -> Curve {
  var survivors = Survivors.of(network, spared(order, is_protected))
  var points = List.filled(order.size + 1, survivors.point())
  for step, node in reverse order {
    if not is_protected[node] { survivors.restore(network, node) }
    points[step] = survivors.point()
  }

  Curve { points }
}
