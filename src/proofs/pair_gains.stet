// Why the pairs across the pieces that a node touches are just what its return would connect.

part of pair_gains

// Whether each node that's down touches just the pieces that it borders. The known nodes are those
// whose neighbors have been told that they're up.
spec fn knows_borders(links: [Link], is_up: [Bool], known: [Bool], prospects: Prospects) -> Bool {
  prospects.tracks_down(is_up) and known.size == is_up.size and every v in 0..is_up.size {
    every x in 0..is_up.size {
      is_up[v] or prospects.touches(v, x) == borders(links, known, prospects.piece_of(), v, x)
    }
  }
}

spec fn is_current(network: Network, is_up: [Bool], prospects: Prospects) -> Bool {
  is_up.size == network.node_count
    and are_true_pieces(network.links, is_up, prospects.piece_of())
    and knows_borders(network.links, is_up, is_up, prospects)
}

spec fn keeps_gains(is_up: [Bool], was: Prospects, now: Prospects) -> Bool {
  now.growth.time == was.growth.time
    and every v in 0..is_up.size { is_up[v] or now.exact_gain(v) == was.exact_gain(v) }
}

proof fn borders_after_return(links: [Link], known: [Bool], piece_of: [Int], node: Int) {
  spec n = known.size

  require piece_of.size == n, 0 <= node < n

  claim every v in 0..n {
    every x in 0..n {
      borders(links, known.with_item_at(node, true), piece_of, v, x)
        == (borders(links, known, piece_of, v, x)
          or (is_linked(links, v, node) and piece_of[x] == piece_of[node]))
    }
  }
}

proof fn borders_after_merge(
  links: [Link],
  known: [Bool],
  was: [Int],
  now: [Int],
  small: Int,
  large: Int,
) {
  spec n = known.size

  require was.size == n,
    was.get(small) == small,
    was.get(large) == large,
    is_merged(was, now, small, large)

  claim every v in 0..n {
    every x in 0..n {
      borders(links, known, now, v, x)
        == if now[x] == large {
          borders(links, known, was, v, small) or borders(links, known, was, v, large)
        } else {
          borders(links, known, was, v, x)
        }
    }
  }
}

proof fn return_joins_borders(
  network: Network,
  was_up: [Bool],
  piece_of: [Int],
  v: Int,
  group: [Bool],
) {
  spec (n, links) = (network.node_count, network.links)

  require was_up.size == n, group.size == n, 0 <= v < n, are_true_pieces(links, was_up, piece_of)
  require every x in 0..n { group[x] == borders(links, was_up, piece_of, v, x) }

  claim gain_now(network, was_up, :pairs, v) == pairs_apart(piece_of, group)

  (is_up, joined) = (was_up.with_item_at(v, true), joined_to(piece_of, group, v))

  return_joins_group(links, was_up, piece_of, v, group)
  pieces_count_pairs(network, is_up, joined)
  pairs_add(
    n,
    (a, b) => joined.get(a) == joined.get(b),
    (a, b) => piece_of.get(a) == piece_of.get(b),
    (a, b) => is_apart(piece_of, group, a, b),
  )
}
