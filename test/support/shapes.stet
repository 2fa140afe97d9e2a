// Parts of large networks, for the scripts.

import crumble { Demand, Link, Offer }

// Its nodes are numbered row by row, from the first.
pub fn grid(side: Size, first: Int = 0) -> List<Link> {
  var links = List<Link>()
  for at in 0..side * side {
    from = first + at
    if at % side > 0 { links.push(Link { from, to: from - 1 }) }
    if at >= side { links.push(Link { from, to: from - side }) }
  }

  links
}

// A demand of 1 between each pair of different nodes.
pub fn table_of_trips(node_count: Size) -> List<Demand> {
  var demands = List<Demand>()
  for to in 0..node_count {
    for from in 0..to { demands.push(Demand { from, to, amount: 1 }) }
  }

  demands
}

// Offers the nodes from 0, at a cost of 1 each.
pub fn first_offers(count: Size) -> List<Offer> {
  List.filled_by(count, node => Offer { node, cost: 1 })
}
