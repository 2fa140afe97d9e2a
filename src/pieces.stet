// Splits the nodes into pieces that can be merged.
//
// A merge relabels the members of the smaller piece. A node's piece at least doubles each time that
// it's relabeled, so all the merges together take O(n log n), and finding a node's piece is one
// read.

import ./bounds { max_nodes }
import ./counting { count_nodes, count_pairs, pairs_across, pairs_fit }

// A piece has the number of one of its members.
pub type Pieces {
  pub readonly piece_of: List<Int>,
  // A number that no piece has any more has no members.
  pub readonly members: List<List<Int>>,
  // The pairs of nodes that are in the same piece.
  pub readonly pairs: Int,
}
  claim @members.size == @piece_of.size and @piece_of.size <= max_nodes
  claim every piece in @piece_of { 0 <= piece < @piece_of.size and @piece_of[piece] == piece }
  claim every piece, nodes in @members { lists_members(@piece_of, piece, nodes) }
  claim @pairs == pairs_within(@piece_of)

// Whether these are the piece's nodes, each of them once.
pub spec fn lists_members(piece_of: [Int], piece: Int, nodes: [Int]) -> Bool {
  nodes.size == piece_size(piece_of, piece)
    and (every node in nodes { 0 <= node < piece_of.size and piece_of[node] == piece })
    and (every node in 0..piece_of.size {
      if piece_of[node] == piece { nodes.has(node) }
    })
    and every j in 0..nodes.size {
      every i in 0..j { nodes[i] != nodes[j] }
    }
}

pub spec fn piece_size(piece_of: [Int], piece: Int) -> Int {
  count_nodes(piece_of.size, node => piece_of.get(node) == piece)
}

pub spec fn pairs_within(piece_of: [Int]) -> Int {
  count_pairs(piece_of.size, (a, b) => piece_of.get(a) == piece_of.get(b))
}

// Whether the small piece's nodes have moved to the large one, and no others have moved.
pub spec fn is_merged(was: [Int], now: [Int], small: Int, large: Int) -> Bool {
  now.size == was.size and every node in 0..was.size {
    now[node] == if was[node] == small { large } else { was[node] }
  }
}

// Whether each piece has a number that some piece had before.
pub spec fn keeps_numbers(was: [Int], now: [Int]) -> Bool {
  every piece in now { was.get(piece) == piece }
}

// Whether these are the numbers of two different pieces.
pub spec fn are_apart(piece_of: [Int], a: Int, b: Int) -> Bool {
  a != b and piece_of.get(a) == a and piece_of.get(b) == b
}

// Each node starts as a piece of its own.
pub fn Pieces.new(node_count: Size) -> Pieces {
  proved require node_count <= max_nodes
  claim result.piece_of == range_list(0, node_count)

  proof all_alone(node_count)
  Pieces {
    piece_of: List.filled_by(node_count, node => node),
    members: List<List<Int>>.filled_by(node_count, node => [node]),
    pairs: 0,
  }
}

pub fn Pieces.size_of(self, piece: Int) -> Size {
  proved require 0 <= piece < @piece_of.size

  @members[piece].size
}

// Returns the pieces that two nodes are in, the smaller one first, or none if they're in the same.
pub fn Pieces.separating(self, a: Int, b: Int) -> (Int, Int)? {
  proved require 0 <= a < @piece_of.size, 0 <= b < @piece_of.size

  (of_a, of_b) = (@piece_of[a], @piece_of[b])
  if of_a == of_b { return none }
  if @size_of(of_a) <= @size_of(of_b) { (of_a, of_b) } else { (of_b, of_a) }
}

// Moves the members of one piece to another.
pub fn Pieces.merge(edit self, small: Int, large: Int) {
  proved require are_apart(@piece_of, small, large)
  claim is_merged(old @piece_of, @piece_of, small, large)

  spec was = @piece_of
  moved = replace(edit @members[small], [])
  for at, node in moved {
    invariant every x in 0..was.size {
      @piece_of[x] == if moved[..at].has(x) { large } else { was[x] }
    }

    @piece_of[node] = large
  }

  proof sizes_after_merge(was, @piece_of, small, large)
  proof pairs_after_merge(was, @piece_of, small, large)
  proof pairs_fit(was.size, (a, b) => @piece_of.get(a) == @piece_of.get(b))
  @pairs += moved.size * @members[large].size
  @members[large].extend(moved)
}

proof fn all_alone(n: Int) {
  spec piece_of = range_list(0, n)

  require n >= 0

  claim pairs_within(piece_of) == 0
  claim every piece in 0..n { piece_size(piece_of, piece) == 1 }
}

pub proof fn sizes_after_merge(was: [Int], now: [Int], small: Int, large: Int) {
  require small != large, is_merged(was, now, small, large)
  claim piece_size(now, small) == 0
  claim piece_size(now, large) == piece_size(was, small) + piece_size(was, large)
  claim every piece in 0..was.size {
    if piece != small and piece != large { piece_size(now, piece) == piece_size(was, piece) }
  }
}

proof fn pairs_after_merge(was: [Int], now: [Int], small: Int, large: Int) {
  require small != large, is_merged(was, now, small, large)
  claim pairs_within(now) == pairs_within(was) + piece_size(was, small) * piece_size(was, large)

  pairs_across(
    was.size,
    (a, b) => was.get(a) == was.get(b),
    (a, b) => now.get(a) == now.get(b),
    x => was.get(x) == small,
    x => was.get(x) == large,
  )
}
