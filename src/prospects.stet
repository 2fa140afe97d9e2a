// Keeps, for each node that's down, the pairs that it would have connected if it had been up.
//
// A node that came back would join the pieces that it touches, counting its own. One of those, the
// largest, is its anchor, and it watches the others. What it would connect in one step is then
//
//     the pairs across the watched pieces + the nodes in them * the size of the anchor's piece
//
// Growth adds up that last size over time. So a node is only visited when a piece that it watches
// changes, and not each time that the giant piece beside it gains a member.

import ./growth { Growth }
import ./pieces { Pieces }

type Prospect {
  // A node in the largest piece that it touches.
  anchor: Int,
  watched_nodes: Int = 0,
  // The pairs of watched nodes that are in different pieces.
  watched_pairs: Int = 0,
  // Makes up for the earlier steps, in which the other fields had other values.
  correction: i128 = 0,
}

pub type Prospects {
  pub readonly growth: Growth,
  // By node.
  prospects: List<Prospect>,
  // By piece. A node that has come back stays here until the piece's next merge.
  watchers: List<Set<Int>>,
}

// Each node starts out touching only the piece that it's in.
pub fn Prospects.new(take pieces: Pieces) -> Prospects {
  node_count = pieces.piece_of.size
  Prospects {
    growth: Growth(pieces),
    prospects: List.filled_by(node_count, node => Prospect { anchor: node }),
    watchers: List.filled(node_count, Set<Int>()),
  }
}

// Returns the pairs that a node would have connected in each step so far, added up.
pub fn Prospects.gain(self, node: Int) -> i128 { @prospects[node].gain(@growth) }

fn Prospect.gain(self, growth: Growth) -> i128 {
  i128(@watched_pairs) * growth.time + growth.area(@anchor) * @watched_nodes + @correction
}

// Changes what a node would connect from now on, and leaves its gain so far as it is.
fn Prospect.revise(edit self, growth: Growth, anchor: Int, watched_nodes: Int, watched_pairs: Int) {
  revised = Prospect { anchor, watched_nodes, watched_pairs }
  self = Prospect { ..revised, correction: @gain(growth) - revised.gain(growth) }
}

pub fn Prospects.pass_step(edit self) { @growth.pass_step() }

// Notes that a node touches the piece that its neighbor is in.
pub fn Prospects.touch(edit self, node: Int, neighbor: Int) {
  pieces = @growth.pieces
  edit prospect = @prospects[node]
  (small, large) = pieces.separating(neighbor, prospect.anchor) else return
  if @watchers[pieces.piece_of[neighbor]].has(node) { return }

  @watchers[small].add(node)
  size = pieces.size_of(small)
  pairs = prospect.watched_pairs + prospect.watched_nodes * size
  prospect.revise(@growth, large, prospect.watched_nodes + size, pairs)
}

// Merges two pieces. From then on, only the nodes that are down have their gains kept.
pub fn Prospects.merge(edit self, small: Int, large: Int, is_up: [Bool]) {
  var released = List<Int>()
  @release_watchers(small, is_up, edit released)
  @release_watchers(large, is_up, edit released)
  @growth.merge(small, large)
  for node in released { @touch(node, large) }
}

// Has the nodes that watch a piece forget it, and lists those that are down.
fn Prospects.release_watchers(edit self, piece: Int, is_up: [Bool], edit released: List<Int>) {
  size = @growth.pieces.size_of(piece)
  for node in replace(edit @watchers[piece], Set()) {
    if is_up[node] { continue }
    edit prospect = @prospects[node]
    nodes = prospect.watched_nodes - size
    prospect.revise(@growth, prospect.anchor, nodes, prospect.watched_pairs - nodes * size)
    released.push(node)
  }
}
