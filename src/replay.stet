// Replays an order of failures backward, since pieces are far cheaper to merge than to split.

part of crumble

// Point k is the state after the first k steps of an order, so point 0 is the whole network.
pub type Curve { pub readonly points: List<Point> } where points.size > 0
  // Connected pairs never increase as more nodes fail, and nor do the other measures.
  claim never_increase(@points)
  claim every point in @points {
    point.largest >= 0 and point.pairs >= 0 and point.served >= 0
  }

// Fails the order's nodes, one in each step. An order may leave nodes out, but can't repeat one. A
// protected node never fails, and its step passes with no change.
pub fn replay(network: Network, order: [Int], protected: [Int] = []) -> Curve fails Problem {
  claim succeeds
    == (is_order(network.node_count, order) and are_nodes(network.node_count, protected))
  claim if succeeds {
    is_counted_directly(network, order, flags(network, protected), result.points)
  }

  claim never panics

  check_order(network.node_count, order)
  is_protected = mark(network.node_count, protected)
  trace_curve(network, order, is_protected)
}

fn trace_curve(network: Network, order: [Int], is_protected: [Bool]) -> Curve {
  proved require is_order(network.node_count, order), is_protected.size == network.node_count
  claim is_counted_directly(network, order, is_protected, result.points)

  var points = List.filled(order.size + 1, Point { largest: 0, pairs: 0, served: 0 })
  spec var done = order.size + 1
  replay_backward(network, order, :served, is_protected, (step, survivors) => {
    // The points from `done` on have been filled in.
    invariant every later in done..=order.size {
      is_direct_count(network, up_after(order[..later], is_protected), points[later])
    }

    prove step == done - 1
    proof counts_are_direct(network, survivors)
    points[step] = survivors.point()
    prove is_direct_count(network, up_after(order[..step], is_protected), points[step])
    spec done -= 1
  })

  proof direct_counts_decline(network, order, is_protected, points)
  Curve { points }
}

// Visits the survivors at each point of an order's curve, from the last point to the first.
fn replay_backward(
  network: Network,
  order: [Int],
  measure: Measure,
  is_protected: [Bool],
  visit: fn(Int, Survivors),
) {
  proved require is_order(network.node_count, order), is_protected.size == network.node_count

  var survivors = Survivors.of(network, spared(order, is_protected), measure)
  visit(order.size, survivors)
  for step, node in reverse order {
    invariant survivors.is_exact(network)
      and survivors.measure == measure
      and survivors.is_up == up_after(order[..step], is_protected)

    proof step_back(order, is_protected, step)
    if not is_protected[node] { survivors.restore(network, node) }
    visit(step, survivors)
  }
}

// Whether there's a point for the start and for each step, which equals a direct count after the
// failures up to then.
spec fn is_counted_directly(
  network: Network,
  order: [Int],
  is_protected: [Bool],
  points: [Point],
) -> Bool {
  points.size == order.size + 1 and every step, point in points {
    is_direct_count(network, up_after(order[..step], is_protected), point)
  }
}

spec fn never_increase(points: [Point]) -> Bool {
  every later in 0..points.size {
    every earlier in 0..later { is_at_most(points[later], points[earlier]) }
  }
}
