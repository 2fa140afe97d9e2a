// Groups of whole pieces, and why a node's return makes one piece of the group that it borders. The
// gains for every measure rest on this. A group is a flag for each node.

import ../counting { count_nodes, count_pairs, pairs_across }
import ../direct_count { is_connected }
import ../network { Link, is_linked }
import ../pieces { piece_size }
import ./routes {
  are_true_pieces, hold_together, link_connects, return_holds_together, routes_chain,
}

pub spec fn group_size(group: [Bool]) -> Int { count_nodes(group.size, x => group.get(x) == true) }

// The pairs of a group's nodes that are in different pieces.
pub spec fn pairs_apart(piece_of: [Int], group: [Bool]) -> Int {
  count_pairs(piece_of.size, (a, b) => is_apart(piece_of, group, a, b))
}

pub spec fn is_apart(piece_of: [Int], group: [Bool], a: Int, b: Int) -> Bool {
  group.get(a) == true and group.get(b) == true and piece_of.get(a) != piece_of.get(b)
}

// The group with a whole piece put in, or taken out.
pub spec fn with_piece(piece_of: [Int], group: [Bool], piece: Int, is_in: Bool) -> [Bool] {
  opaque

  require group.size == piece_of.size
  claim result.size == piece_of.size
  claim every x, flag in result {
    flag == if piece_of[x] == piece { is_in } else { group[x] }
  }

  range_list(0, piece_of.size).map(x => if piece_of[x] == piece { is_in } else { group[x] })
}

// Adding a whole piece to a group pairs each of its nodes with each of those that were there.
pub proof fn group_gains_piece(piece_of: [Int], was: [Bool], now: [Bool], piece: Int) {
  require was.size == piece_of.size, now.size == piece_of.size
  require every x, its in piece_of {
    if its == piece { now[x] and not was[x] } else { now[x] == was[x] }
  }

  claim group_size(now) == group_size(was) + piece_size(piece_of, piece)
  claim pairs_apart(piece_of, now)
    == pairs_apart(piece_of, was) + group_size(was) * piece_size(piece_of, piece)

  pairs_across(
    piece_of.size,
    (a, b) => is_apart(piece_of, was, a, b),
    (a, b) => is_apart(piece_of, now, a, b),
    x => was.get(x) == true,
    x => piece_of.get(x) == piece,
  )
}

// Whether node v is in node x's piece, or is linked to one of the known nodes there.
pub spec fn borders(links: [Link], known: [Bool], piece_of: [Int], v: Int, x: Int) -> Bool {
  opaque
  piece_of.get(v) == piece_of.get(x) or any w, is_known in known {
    is_known and is_linked(links, v, w) and piece_of.get(w) == piece_of.get(x)
  }
}

// Once a node is back, it and each node of a piece that it borders can reach each other.
proof fn border_connects(
  links: [Link],
  was_up: [Bool],
  is_up: [Bool],
  piece_of: [Int],
  v: Int,
  x: Int,
) {
  require 0 <= v < was_up.size, 0 <= x < was_up.size, is_up == was_up.with_item_at(v, true)
  require hold_together(links, is_up, piece_of), borders(links, was_up, piece_of, v, x)
  claim is_up[x] and is_connected(links, is_up, x, v) and is_connected(links, is_up, v, x)

  prove every w in 0..was_up.size {
    if was_up[w] and is_linked(links, v, w) and piece_of[w] == piece_of[x] {
      is_up[x] and is_connected(links, is_up, x, v) and is_connected(links, is_up, v, x)
    }
  } by {
    link_connects(links, is_up, x, w, v, v)
    link_connects(links, is_up, v, v, w, x)
  }
}

// The pieces once a group of them has become part of node v's.
pub spec fn joined_to(piece_of: [Int], group: [Bool], v: Int) -> [Int] {
  opaque

  require 0 <= v < piece_of.size, group.size == piece_of.size
  claim result.size == piece_of.size
  claim every x, piece in result {
    piece == if group[x] { piece_of[v] } else { piece_of[x] }
  }

  range_list(0, piece_of.size).map(x => if group[x] { piece_of[v] } else { piece_of[x] })
}

// A node's return makes one piece of all those that it borders, and leaves the others alone.
pub proof fn return_joins_group(
  links: [Link],
  was_up: [Bool],
  piece_of: [Int],
  v: Int,
  group: [Bool],
) {
  spec (n, is_up) = (was_up.size, was_up.with_item_at(v, true))

  require group.size == n, 0 <= v < n, are_true_pieces(links, was_up, piece_of)
  require every x in 0..n { group[x] == borders(links, was_up, piece_of, v, x) }

  claim are_true_pieces(links, is_up, joined_to(piece_of, group, v))

  return_holds_together(links, was_up, is_up, piece_of, v)
  prove every a in 0..n {
    every b in 0..n {
      if group[a] and group[b] { is_up[b] and is_connected(links, is_up, a, b) }
    }
  } by {
    border_connects(links, was_up, is_up, piece_of, v, a)
    border_connects(links, was_up, is_up, piece_of, v, b)
    routes_chain(links, is_up, a, v, b)
  }
}
