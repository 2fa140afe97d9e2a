// Facts about routes, and when pieces say exactly which nodes are connected.

import ../counting { pairs_fit }
import ../direct_count {
  Route, connected_pairs, gain_from, gain_now, is_at_most, is_connected, is_direct_count, leads,
  measured, reach, served_demand, total_from, up_after,
}
import ../network { Link, Network, is_linked }
import ../pieces { is_merged, pairs_within }
import ../survivors { Measure, Point }

// Whether the nodes of each piece can reach each other, and each node that's down is alone.
pub spec fn hold_together(links: [Link], is_up: [Bool], piece_of: [Int]) -> Bool {
  is_up.size == piece_of.size and every a in 0..is_up.size {
    every b in 0..is_up.size {
      if piece_of[a] == piece_of[b] {
        if is_up[a] { is_up[b] and is_connected(links, is_up, a, b) } else { a == b }
      }
    }
  }
}

// Whether each link between two of these nodes is within a piece.
pub spec fn hold_links(links: [Link], is_up: [Bool], piece_of: [Int]) -> Bool {
  every link in links {
    if is_up.get(link.from) == true and is_up.get(link.to) == true {
      piece_of.get(link.from) == piece_of.get(link.to)
    }
  }
}

// Whether the pieces are just the network's connected pieces.
pub spec fn are_true_pieces(links: [Link], is_up: [Bool], piece_of: [Int]) -> Bool {
  hold_together(links, is_up, piece_of) and hold_links(links, is_up, piece_of)
}

// Whether nodes that shared a piece still do.
pub spec fn only_merges(was: [Int], now: [Int]) -> Bool {
  was.size == now.size and every a in 0..was.size {
    every b in 0..was.size {
      if was[a] == was[b] { now[a] == now[b] }
    }
  }
}

// Whether every node that was up still is.
pub spec fn is_no_worse(was_up: [Bool], is_up: [Bool]) -> Bool {
  was_up.size == is_up.size and every node, was in was_up {
    if was { is_up[node] }
  }
}

proof fn route_connects(links: [Link], is_up: [Bool], route: Route, a: Int, b: Int) {
  require leads(links, is_up, route, a, b)
  claim is_connected(links, is_up, a, b)
}

pub proof fn node_connects(links: [Link], is_up: [Bool], node: Int) {
  require is_up.get(node) == true
  claim is_connected(links, is_up, node, node)

  route_connects(links, is_up, Route { nodes: [node] }, node, node)
}

// A route to a node and a route on from it make one route.
pub proof fn routes_chain(links: [Link], is_up: [Bool], a: Int, middle: Int, b: Int) {
  require is_connected(links, is_up, a, middle), is_connected(links, is_up, middle, b)
  claim is_connected(links, is_up, a, b)

  prove every first: Route {
    every second: Route {
      if leads(links, is_up, first, a, middle) and leads(links, is_up, second, middle, b) {
        is_connected(links, is_up, a, b)
      }
    }
  } by {
    route_connects(links, is_up, Route { nodes: first.nodes + second.nodes[1..] }, a, b)
  }
}

// A route to one end of a link, and a route on from the other, make one route.
pub proof fn link_connects(links: [Link], is_up: [Bool], a: Int, near: Int, far: Int, b: Int) {
  require is_connected(links, is_up, a, near),
    is_linked(links, near, far),
    is_connected(links, is_up, far, b)
  claim is_connected(links, is_up, a, b)

  prove every first: Route {
    every second: Route {
      if leads(links, is_up, first, a, near) and leads(links, is_up, second, far, b) {
        is_connected(links, is_up, a, b)
      }
    }
  } by {
    route_connects(links, is_up, Route { nodes: first.nodes + second.nodes }, a, b)
  }
}

// Fewer failures leave at least as much of every measure.
pub proof fn counts_stay_up(
  network: Network,
  was_up: [Bool],
  is_up: [Bool],
  was: Point,
  now: Point,
) {
  spec (n, links) = (network.node_count, network.links)

  require is_no_worse(was_up, is_up)
  require is_direct_count(network, was_up, was), is_direct_count(network, is_up, now)

  claim is_at_most(was, now)

  prove every a in 0..n {
    every b in 0..n {
      if is_connected(links, was_up, a, b) { is_connected(links, is_up, a, b) }
    }
  }

  prove every node in 0..n { reach(network, was_up, node) <= reach(network, is_up, node) }
  prove connected_pairs(network, was_up) <= connected_pairs(network, is_up)
  prove served_demand(network, was_up) <= served_demand(network, is_up)
}

proof fn route_stays_in_piece(
  links: [Link],
  is_up: [Bool],
  piece_of: [Int],
  route: Route,
  a: Int,
  b: Int,
  at: Int,
) {
  require hold_links(links, is_up, piece_of),
    leads(links, is_up, route, a, b),
    0 <= at < route.nodes.size
  claim piece_of.get(route.nodes[at]) == piece_of.get(a)

  if at > 0 {
    route_stays_in_piece(links, is_up, piece_of, route, a, b, at - 1)
  }
}

proof fn connected_in_piece(links: [Link], is_up: [Bool], piece_of: [Int], a: Int, b: Int) {
  require hold_links(links, is_up, piece_of)
  claim if is_connected(links, is_up, a, b) {
    is_up.get(a) == true and piece_of.get(a) == piece_of.get(b)
  }

  prove every route: Route {
    if leads(links, is_up, route, a, b) {
      is_up.get(a) == true and piece_of.get(a) == piece_of.get(b)
    }
  } by {
    route_stays_in_piece(links, is_up, piece_of, route, a, b, route.nodes.size - 1)
  }
}

// True pieces answer every question about routes.
pub proof fn pieces_decide(links: [Link], is_up: [Bool], piece_of: [Int]) {
  require are_true_pieces(links, is_up, piece_of)
  claim every a in 0..is_up.size {
    every b in 0..is_up.size {
      is_connected(links, is_up, a, b) == (is_up[a] and piece_of[a] == piece_of[b])
    }
  } by {
    connected_in_piece(links, is_up, piece_of, a, b)
  }
}

pub proof fn pieces_count_pairs(network: Network, is_up: [Bool], piece_of: [Int]) {
  require is_up.size == network.node_count, are_true_pieces(network.links, is_up, piece_of)
  claim connected_pairs(network, is_up) == pairs_within(piece_of)

  pieces_decide(network.links, is_up, piece_of)
}

pub proof fn return_holds_together(
  links: [Link],
  was_up: [Bool],
  is_up: [Bool],
  piece_of: [Int],
  node: Int,
) {
  require hold_together(links, was_up, piece_of),
    0 <= node < was_up.size,
    is_up == was_up.with_item_at(node, true)
  claim hold_together(links, is_up, piece_of)

  node_connects(links, is_up, node)
}

// Merging the pieces at the two ends of a link makes a piece that holds together.
pub proof fn merge_holds_together(
  links: [Link],
  is_up: [Bool],
  was: [Int],
  now: [Int],
  near: Int,
  far: Int,
) {
  require hold_together(links, is_up, was), is_linked(links, near, far)
  require is_up.get(near) == true, is_up.get(far) == true
  require is_merged(was, now, was[near], was[far]) or is_merged(was, now, was[far], was[near])
  claim hold_together(links, is_up, now)

  prove every a in 0..is_up.size {
    every b in 0..is_up.size {
      if was[a] == was[near] and was[b] == was[far] {
        is_connected(links, is_up, a, b) and is_connected(links, is_up, b, a)
      }
    }
  } by {
    link_connects(links, is_up, a, near, far, b)
    link_connects(links, is_up, b, far, near, a)
  }
}

pub proof fn measured_fits(network: Network, is_up: [Bool], measure: Measure) {
  claim 0 <= measured(network, is_up, measure) <= Int.max_value()

  pairs_fit(network.node_count, (a, b) => is_connected(network.links, is_up, a, b))
}

// Each point adds no more than an Int holds.
pub proof fn total_from_fits(
  network: Network,
  order: [Int],
  measure: Measure,
  is_protected: [Bool],
  step: Int,
) {
  require 0 <= step <= order.size + 1
  decreases order.size + 1 - step
  claim 0
    <= total_from(network, order, measure, is_protected, step)
    <= Int.max_value() * (order.size + 1 - step)

  if step <= order.size {
    measured_fits(network, up_after(order[..step], is_protected), measure)
    total_from_fits(network, order, measure, is_protected, step + 1)
  }
}

pub proof fn gain_at_point(
  network: Network,
  order: [Int],
  measure: Measure,
  is_protected: [Bool],
  node: Int,
  step: Int,
) {
  require 0 <= node < is_protected.size, 0 <= step <= order.size
  claim gain_from(network, order, measure, is_protected, node, step)
    == gain_from(network, order, measure, is_protected, node, step + 1)
      + if up_after(order[..step], is_protected)[node] {
        0
      } else {
        gain_now(network, up_after(order[..step], is_protected), measure, node)
      }
}
