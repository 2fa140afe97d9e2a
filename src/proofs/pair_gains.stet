// Why the pairs across the pieces that a node touches are just what its return would connect.

part of pair_gains

// Whether node v is in node x's piece, or is linked to one of the known nodes there.
pub spec fn borders(links: [Link], known: [Bool], piece_of: [Int], v: Int, x: Int) -> Bool {
  opaque
  piece_of.get(v) == piece_of.get(x) or any w, is_known in known {
    is_known and is_linked(links, v, w) and piece_of.get(w) == piece_of.get(x)
  }
}

// Whether each node that's down touches just the pieces that it borders. The known nodes are those
// whose neighbors have been told that they're up.
spec fn knows_borders(links: [Link], is_up: [Bool], known: [Bool], prospects: Prospects) -> Bool {
  prospects.tracks_down(is_up) and known.size == is_up.size and every v in 0..is_up.size {
    every x in 0..is_up.size {
      is_up[v] or prospects.touches(v, x) == borders(links, known, prospects.piece_of(), v, x)
    }
  }
}

spec fn is_current(network: Network, is_up: [Bool], prospects: Prospects) -> Bool {
  is_up.size == network.node_count
    and are_true_pieces(network.links, is_up, prospects.piece_of())
    and knows_borders(network.links, is_up, is_up, prospects)
}

spec fn keeps_gains(is_up: [Bool], was: Prospects, now: Prospects) -> Bool {
  now.growth.time == was.growth.time
    and every v in 0..is_up.size { is_up[v] or now.exact_gain(v) == was.exact_gain(v) }
}

proof fn borders_after_return(links: [Link], known: [Bool], piece_of: [Int], node: Int) {
  spec n = known.size

  require piece_of.size == n, 0 <= node < n

  claim every v in 0..n {
    every x in 0..n {
      borders(links, known.with_item_at(node, true), piece_of, v, x)
        == (borders(links, known, piece_of, v, x)
          or (is_linked(links, v, node) and piece_of[x] == piece_of[node]))
    }
  }
}

proof fn borders_after_merge(
  links: [Link],
  known: [Bool],
  was: [Int],
  now: [Int],
  small: Int,
  large: Int,
) {
  spec n = known.size

  require was.size == n,
    was.get(small) == small,
    was.get(large) == large,
    is_merged(was, now, small, large)

  claim every v in 0..n {
    every x in 0..n {
      borders(links, known, now, v, x)
        == if now[x] == large {
          borders(links, known, was, v, small) or borders(links, known, was, v, large)
        } else {
          borders(links, known, was, v, x)
        }
    }
  }
}

// Once a node is back, it and each node of a piece that it borders can reach each other.
proof fn border_connects(
  links: [Link],
  was_up: [Bool],
  is_up: [Bool],
  piece_of: [Int],
  v: Int,
  x: Int,
) {
  require 0 <= v < was_up.size, 0 <= x < was_up.size, is_up == was_up.with_item_at(v, true)
  require hold_together(links, is_up, piece_of), borders(links, was_up, piece_of, v, x)
  claim is_up[x] and is_connected(links, is_up, x, v) and is_connected(links, is_up, v, x)

  prove every w in 0..was_up.size {
    if was_up[w] and is_linked(links, v, w) and piece_of[w] == piece_of[x] {
      is_up[x] and is_connected(links, is_up, x, v) and is_connected(links, is_up, v, x)
    }
  } by {
    link_connects(links, is_up, x, w, v, v)
    link_connects(links, is_up, v, v, w, x)
  }
}

// The pieces once a group of them has become part of node v's.
pub spec fn joined_to(piece_of: [Int], group: [Bool], v: Int) -> [Int] {
  opaque

  require 0 <= v < piece_of.size, group.size == piece_of.size
  claim result.size == piece_of.size
  claim every x, piece in result {
    piece == if group[x] { piece_of[v] } else { piece_of[x] }
  }

  range_list(0, piece_of.size).map(x => if group[x] { piece_of[v] } else { piece_of[x] })
}

// A node's return makes one piece of all those that it borders, and leaves the others alone.
pub proof fn return_joins_group(
  links: [Link],
  was_up: [Bool],
  piece_of: [Int],
  v: Int,
  group: [Bool],
) {
  spec (n, is_up) = (was_up.size, was_up.with_item_at(v, true))

  require group.size == n, 0 <= v < n, are_true_pieces(links, was_up, piece_of)
  require every x in 0..n { group[x] == borders(links, was_up, piece_of, v, x) }

  claim are_true_pieces(links, is_up, joined_to(piece_of, group, v))

  return_holds_together(links, was_up, is_up, piece_of, v)
  prove every a in 0..n {
    every b in 0..n {
      if group[a] and group[b] { is_up[b] and is_connected(links, is_up, a, b) }
    }
  } by {
    border_connects(links, was_up, is_up, piece_of, v, a)
    border_connects(links, was_up, is_up, piece_of, v, b)
    routes_chain(links, is_up, a, v, b)
  }
}

proof fn return_joins_borders(
  network: Network,
  was_up: [Bool],
  piece_of: [Int],
  v: Int,
  group: [Bool],
) {
  spec (n, links) = (network.node_count, network.links)

  require was_up.size == n, group.size == n, 0 <= v < n, are_true_pieces(links, was_up, piece_of)
  require every x in 0..n { group[x] == borders(links, was_up, piece_of, v, x) }

  claim gain_now(network, was_up, :pairs, v) == pairs_apart(piece_of, group)

  (is_up, joined) = (was_up.with_item_at(v, true), joined_to(piece_of, group, v))

  return_joins_group(links, was_up, piece_of, v, group)
  pieces_count_pairs(network, is_up, joined)
  pairs_add(
    n,
    (a, b) => joined.get(a) == joined.get(b),
    (a, b) => piece_of.get(a) == piece_of.get(b),
    (a, b) => is_apart(piece_of, group, a, b),
  )
}
