// Runs large networks through the package. Trying each node in turn would take hours on these.

import crumble { Demand, Network }
import random
import ./support/checks { Mismatch, confirm }
import ./support/shapes { grid, star }

// A square grid is known to fall apart when about 40.7% of its nodes have failed at random.
fn check_grid() {
  demands = List.filled_by(1_000_000, from => Demand { from, to: 999_999 - from, amount: 1 })
  network = Network(1_000_000, grid(1000), demands)
  var rng = random.new(1)
  orders = crumble.random_orders(network, 1, edit rng)
  curves = [crumble.replay(network, orders[0])]
  whole = crumble.Point { largest: 1_000_000, pairs: 499_999_500_000, served: 1_000_000 }
  confirm(curves[0].points[0] == whole, "the whole grid")

  drop = crumble.summarize(curves, :largest).sharpest_drop
  confirm(drop is some(it) and 400_000 < it.step < 415_000, "where the grid collapses")

  [pick] = crumble.protect(network, orders, 1) else fail Mismatch { what: "the grid's picks" }
  gain = crumble.total_pairs(network, orders, [pick.node]) - crumble.total_pairs(network, orders)
  confirm(pick.gain == gain, "the gain in the grid")
}

// The hub fails first and touches every piece, and its gain is too large for an Int.
fn check_star() {
  leaves = 1_000_000
  network = Network(leaves + 1, star(leaves + 1))
  orders = List.filled(56, crumble.hubs_first(network))
  gain = i128(56) * ((leaves + 2) * (leaves + 1) * leaves / 6)
  confirm(gain > Int.max_value(), "the size of the star")
  confirm(crumble.protect(network, orders, 1) == [crumble.Pick { node: 0, gain }], "the star's hub")
}

fn main() {
  check_grid()
  check_star()
}
