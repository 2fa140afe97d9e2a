// Runs large networks through the package. Trying each node in turn would take hours on these.

import crumble { Demand, Link, Network }
import random
import ./support/checks { Mismatch, confirm }

fn grid(side: Size) -> Network {
  var links = List<Link>(), demands = List<Demand>()
  for from in 0..side * side {
    if from % side > 0 { links.push(Link { from, to: from - 1 }) }
    if from >= side { links.push(Link { from, to: from - side }) }
    demands.push(Demand { from, to: side * side - 1 - from, amount: 1 })
  }

  Network(side * side, links, demands)
}

// A square grid is known to fall apart when about 40.7% of its nodes have failed at random.
fn check_grid() {
  network = grid(1000)
  var rng = random.new(1)
  orders = crumble.random_orders(network, 1, edit rng)
  curves = [crumble.replay(network, orders[0])]
  whole = crumble.Point { largest: 1_000_000, pairs: 499_999_500_000, served: 1_000_000 }
  confirm(curves[0].points[0] == whole, "the whole grid")

  drop = crumble.summarize(curves, :largest).sharpest_drop
  confirm(drop is some(it) and 400_000 < it.step < 415_000, "where the grid collapses")

  [pick] = crumble.protect(network, orders, 1) else fail Mismatch { what: "the grid's picks" }
  gain = crumble.total_pairs(network, orders, [pick.node]) - crumble.total_pairs(network, orders)
  confirm(pick.gain == gain, "the gain in the grid")
}

// The hub fails first and touches every piece, and its gain is too large for an Int.
fn check_star() {
  leaves = 1_000_000
  network = Network(leaves + 1, List.filled_by(leaves, leaf => Link { from: 0, to: leaf + 1 }))
  orders = List.filled(56, crumble.hubs_first(network))
  gain = i128(56) * ((leaves + 2) * (leaves + 1) * leaves / 6)
  confirm(gain > Int.max_value(), "the size of the star")
  confirm(crumble.protect(network, orders, 1) == [crumble.Pick { node: 0, gain }], "the star's hub")
}

fn main() {
  check_grid()
  check_star()
}
