// Splits the nodes into pieces that can be merged.
//
// A merge relabels the members of the smaller piece. A node's piece at least doubles each time that
// it's relabeled, so all the merges together take O(n log n), and finding a node's piece is one
// read.

// A piece has the number of one of its members.
pub type Pieces {
  pub readonly piece_of: List<Int>,
  // A number that no piece has any more has no members.
  pub readonly members: List<List<Int>>,
  // The pairs of nodes that are in the same piece.
  pub readonly pairs: Int,
}

// Each node starts as a piece of its own.
pub fn Pieces.new(node_count: Size) -> Pieces {
  Pieces {
    piece_of: List.filled_by(node_count, node => node),
    members: List<List<Int>>.filled_by(node_count, node => [node]),
    pairs: 0,
  }
}

pub fn Pieces.size_of(self, piece: Int) -> Size { @members[piece].size }

// Returns the pieces that two nodes are in, the smaller one first, or none if they're in the same.
pub fn Pieces.separating(self, a: Int, b: Int) -> (Int, Int)? {
  (of_a, of_b) = (@piece_of[a], @piece_of[b])
  if of_a == of_b { return none }
  if @size_of(of_a) <= @size_of(of_b) { (of_a, of_b) } else { (of_b, of_a) }
}

// Moves the members of one piece to another.
pub fn Pieces.merge(edit self, small: Int, large: Int) {
  moved = replace(edit @members[small], [])
  for node in moved { @piece_of[node] = large }
  @pairs += moved.size * @members[large].size
  @members[large].extend(moved)
}
