// Parts of large networks, for the scripts.

import crumble { Demand, Link, Network, Offer }
import random

pub type Shape =
  | row
  | grid
  | tree
  | star
  | two_hubs
  | towns
  | scale_free
  | scattered
  | dense
  | spokes

pub type Traffic = from_first | to_twins | to_self | scattered
pub type Attack = random | hubs_first | upward | downward

// Its nodes are numbered row by row, from the first.
pub fn grid(side: Size, first: Int = 0) -> List<Link> {
  var links = List<Link>()
  for at in 0..side * side {
    from = first + at
    if at % side > 0 { links.push(Link { from, to: from - 1 }) }
    if at >= side { links.push(Link { from, to: from - side }) }
  }

  links
}

// Node 0 is the root, and each node has two children while there are enough.
pub fn tree(node_count: Size) -> List<Link> {
  List.filled_by(node_count - 1, at => Link { from: at + 1, to: at / 2 })
}

// Node 0 is the hub.
pub fn star(node_count: Size) -> List<Link> {
  List.filled_by(node_count - 1, at => Link { from: at + 1, to: 0 })
}

// A demand of 1 between each pair of different nodes.
pub fn table_of_trips(node_count: Size) -> List<Demand> {
  var demands = List<Demand>()
  for to in 0..node_count {
    for from in 0..to { demands.push(Demand { from, to, amount: 1 }) }
  }

  demands
}

// A demand of 1 from node 0 to each of the others.
pub fn from_first(node_count: Size) -> List<Demand> {
  List.filled_by(node_count - 1, at => Demand { from: 0, to: at + 1, amount: 1 })
}

// Offers the nodes from 0, at a cost of 1 each.
pub fn first_offers(count: Size) -> List<Offer> {
  List.filled_by(count, node => Offer { node, cost: 1 })
}

// In each shape that has a root, a hub or a junction, it's node 0.
pub fn draw_links(shape: Shape, node_count: Size, edit rng: random.Rng) -> List<Link> {
  var links = List<Link>()
  match shape {
    :row => for from in 1..node_count { links.push(Link { from, to: from - 1 }) }
    :grid => links = grid(node_count.isqrt())
    :tree => links = tree(node_count)
    :star => links = star(node_count)
    :two_hubs => for end in 4..2 * node_count { links.push(Link { from: end / 2, to: end % 2 }) }
    :towns => for first in [1, node_count / 2] {
      links.append(grid((node_count / 2 - 1).isqrt(), first))
      links.push(Link { from: 0, to: first })
    }
    :scale_free => for from in 1..node_count {
      links.push(Link { from, to: rng.choice(links)?.to else 0 })
      links.push(Link { from, to: rng.choice(links)?.from else 0 })
    }
    // A few nodes have eight leaves each, and the rest have no links, so a total is very quick.
    :spokes => for leaf in 0..40 {
      links.push(Link { from: leaf / 8, to: node_count - 1 - leaf })
    }
    :scattered | :dense => for _ in 0..node_count * if shape is :dense { 30 } else { 2 } {
      links.push(Link { from: rng.below(node_count), to: rng.below(node_count) })
    }
  }

  links
}

pub fn draw_demands(
  traffic: Traffic,
  node_count: Size,
  per_node: Size,
  edit rng: random.Rng,
) -> List<Demand> {
  var demands = List<Demand>()
  for to in 0..node_count {
    for _ in 0..per_node {
      from = match traffic {
        :from_first => 0
        :to_twins => (to + node_count / 2) % node_count
        :to_self => to
        :scattered => rng.below(node_count)
      }

      demands.push(Demand { from, to, amount: rng.between(1, 100) })
    }
  }

  demands
}

// Has every node fail.
pub fn draw_order(attack: Attack, network: Network, edit rng: random.Rng) -> List<Int> {
  match attack {
    :random => crumble.random_orders(network, 1, edit rng)[0]
    :hubs_first => crumble.hubs_first(network)
    :upward => List.filled_by(network.node_count, node => node)
    :downward => List.filled_by(network.node_count, at => network.node_count - 1 - at)
  }
}
