// Keeps, for each node that's down, the pairs that it would have connected if it had been up.
//
// A node that came back would join the pieces that it touches, counting its own. One of those, the
// largest, is its anchor, and it watches the others. What it would connect in one step is then
//
//     the pairs across the watched pieces + the nodes in them * the size of the anchor's piece
//
// Growth adds up that last size over time. So a node is only visited when a piece that it watches
// changes, and not each time that the giant piece beside it gains a member. That's still
// quadratic when many nodes watch one piece that keeps growing.

part proofs/prospects

import ./bounds { max_nodes, max_prospect_gain }
import ./counting { no_pairs, pairs_fit, same_pairs }
import ./growth { Growth }
import ./pieces { Pieces, are_apart, is_merged, piece_size }
import ./proofs/groups { group_gains_piece, group_size, is_apart, pairs_apart, with_piece }

type Prospect {
  // A node in the largest piece that it touches.
  anchor: Int,
  watched_nodes: Int = 0,
  // The pairs of watched nodes that are in different pieces.
  watched_pairs: Int = 0,
  // Makes up for the earlier steps, in which the other fields had other values.
  correction: i128 = 0,
}

pub type Prospects {
  pub readonly growth: Growth,
  // By node.
  prospects: List<Prospect>,
  // By piece. A node that has come back stays here until the piece's next merge.
  watchers: List<Set<Int>>,
}
  claim @prospects.size == @growth.pieces.piece_of.size and @watchers.size == @prospects.size
  claim every prospect in @prospects { 0 <= prospect.anchor < @prospects.size }
  claim every nodes in @watchers {
    every node in nodes { 0 <= node < @prospects.size }
  }

// Each node starts out touching only the piece that it's in.
pub fn Prospects.new(take pieces: Pieces) -> Prospects {
  claim result.piece_of() == pieces.piece_of and result.growth.time == 0
  claim every v in 0..result.size() { result.tracks(v) and result.exact_gain(v) == 0 } by {
    nothing_watched(result, v)
  }

  claim every v in 0..result.size() {
    every x in 0..result.size() {
      result.touches(v, x) == (pieces.piece_of[x] == pieces.piece_of[v])
    }
  }

  node_count = pieces.piece_of.size
  Prospects {
    growth: Growth(pieces),
    prospects: List.filled_by(node_count, node => Prospect { anchor: node }),
    watchers: List.filled(node_count, Set<Int>()),
  }
}

// Returns the pairs that a node would have connected in each step so far, added up.
pub fn Prospects.gain(self, node: Int) -> i128 {
  proved require @tracks(node)
  claim result == @exact_gain(node) and 0 <= result <= max_prospect_gain

  proof tracked_fits(self, node)
  @prospects[node].gain(@growth)
}

fn Prospect.gain(self, growth: Growth) -> i128 {
  proved require @fits(growth)
  claim result == @exact_gain(growth)

  i128(@watched_pairs) * growth.time + growth.area(@anchor) * @watched_nodes + @correction
}

// Changes what a node would connect from now on, and leaves its gain so far as it is.
fn Prospect.revise(edit self, growth: Growth, anchor: Int, watched_nodes: Int, watched_pairs: Int) {
  proved require @fits(growth), 0 <= anchor < growth.pieces.piece_of.size
  proved require counts_fit(watched_nodes, watched_pairs)
  claim @anchor == anchor and @watched_nodes == watched_nodes and @watched_pairs == watched_pairs
  claim @exact_gain(growth) == (old self).exact_gain(growth)

  revised = Prospect { anchor, watched_nodes, watched_pairs }
  self = Prospect { ..revised, correction: @gain(growth) - revised.gain(growth) }
}

pub fn Prospects.pass_step(edit self) {
  proved require @growth.time < max_nodes
  claim @piece_of() == old @piece_of() and @growth.time == old @growth.time + 1
  claim every v in 0..@size() {
    every x in 0..@size() { @touches(v, x) == (old self).touches(v, x) }
  }

  claim every v in 0..@size() { @has_gained(old self, v) }

  spec was = self
  @growth.pass_step()
  prove every v in 0..@size() { @has_gained(was, v) } by { gain_after_step(was, self, v) }
}

// Notes that a node touches the piece that its neighbor is in.
pub fn Prospects.touch(edit self, node: Int, neighbor: Int) {
  proved require @tracks(node), 0 <= neighbor < @size()
  claim identical(@growth, old @growth)
  claim every v in 0..@size() { @carries_on(old self, v) }
  claim every v in 0..@size() {
    every x in 0..@size() {
      @touches(v, x)
        == ((old self).touches(v, x) or (v == node and @piece_of()[x] == @piece_of()[neighbor]))
    }
  }

  spec was = self
  pieces = @growth.pieces
  edit prospect = @prospects[node]
  (small, large) = pieces.separating(neighbor, prospect.anchor) else return
  if @watchers[pieces.piece_of[neighbor]].has(node) { return }

  proof tracked_fits(was, node)
  proof one_more_fits(was, node, small)
  @watchers[small].add(node)
  size = pieces.size_of(small)
  pairs = prospect.watched_pairs + prospect.watched_nodes * size
  prospect.revise(@growth, large, prospect.watched_nodes + size, pairs)
  prove every v in 0..@size() { @carries_on(was, v) } by {
    if v == node { watches_one_more(was, self, v, small) } else { is_left_alone(was, self, v) }
  }
}

// Merges two pieces. From then on, only the nodes that are down have their gains kept.
pub fn Prospects.merge(edit self, small: Int, large: Int, is_up: [Bool]) {
  proved require are_apart(@piece_of(), small, large), @tracks_down(is_up)
  claim is_merged(old @piece_of(), @piece_of(), small, large) and @growth.time == old @growth.time
  claim every v in 0..@size() { is_up[v] or @carries_on(old self, v) }
  claim every v in 0..@size() {
    every x in 0..@size() {
      is_up[v]
        or @touches(v, x)
          == if @piece_of()[x] == large {
            (old self).touches(v, small) or (old self).touches(v, large)
          } else {
            (old self).touches(v, x)
          }
    }
  }

  var released = List<Int>()
  @release_watchers(small, is_up, edit released)
  @release_watchers(large, is_up, edit released)
  spec unwatched = self
  @growth.merge(small, large)
  spec merged = self
  prove every v in 0..@size() { is_up[v] or @carries_on(unwatched, v) } by {
    merge_is_unwatched(unwatched, self, v, small, large)
  }

  for at, node in released {
    invariant identical(@growth, merged.growth) and @tracks_down(is_up)
    invariant every v in 0..@size() {
      every x in 0..@size() {
        @touches(v, x)
          == (merged.touches(v, x) or (released[..at].has(v) and @piece_of()[x] == large))
      }
    }

    @touch(node, large)
  }
}

// Has the nodes that watch a piece forget it, and lists those that are down.
fn Prospects.release_watchers(edit self, piece: Int, is_up: [Bool], edit released: List<Int>) {
  proved require 0 <= piece < @size(), @tracks_down(is_up)
  claim identical(@growth, old @growth)
  claim every other in 0..@size() {
    other == piece or identical(@watchers[other], (old @watchers)[other])
  }

  claim every v in 0..@size() {
    not @watchers[piece].has(v) and @prospects[v].anchor == (old @prospects)[v].anchor
  }

  claim every v in 0..@size() { is_up[v] or @carries_on(old self, v) }
  claim every v in released { (old released).has(v) or (0 <= v < @size() and not is_up[v]) }
  claim every v in 0..@size() {
    is_up[v] or released.has(v) == ((old released).has(v) or (old @watchers)[piece].has(v))
  }

  spec (was, listed) = (self, released)
  size = @growth.pieces.size_of(piece)
  watchers = replace(edit @watchers[piece], Set())
  for node in watchers {
    invariant every v, prospect in @prospects { prospect.anchor == was.prospects[v].anchor }
    invariant every v, prospect in @prospects {
      if watchers.has(v) and not _rest.has(v) and not is_up[v] {
        released.has(v) and prospect.lacks_piece(was.prospects[v], size, @growth)
      } else {
        released.has(v) == listed.has(v) and identical(prospect, was.prospects[v])
      }
    }

    if is_up[node] { continue }
    proof tracked_fits(was, node)
    proof one_fewer_fits(was, node, piece)
    edit prospect = @prospects[node]
    nodes = prospect.watched_nodes - size
    prospect.revise(@growth, prospect.anchor, nodes, prospect.watched_pairs - nodes * size)
    released.push(node)
  }

  prove every v in 0..@size() { is_up[v] or @carries_on(was, v) } by {
    if watchers.has(v) {
      watches_one_fewer(was, self, v, piece)
    } else {
      is_left_alone(was, self, v)
    }
  }
}
