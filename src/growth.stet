// Pieces that also know their past: for each node, the size of its piece added up over time.

import ./bounds { max_nodes }
import ./pieces { Pieces, are_apart, is_merged, piece_size, sizes_after_merge }

// A piece that grew by k at time t has been k short of its present size for t steps. Keeping that
// shortfall means that a step costs nothing, and a merge only touches the members that move.
pub type Growth {
  pub readonly pieces: Pieces,
  // The steps that have passed.
  pub readonly time: Int,
  // By piece.
  shortfalls: List<i128>,
  // By node: how its own past differs from that of the piece that it's now in.
  corrections: List<i128>,
}
  claim @shortfalls.size == @pieces.piece_of.size and @corrections.size == @pieces.piece_of.size
  // These keep every sum far inside an i128. An order has at most one step for each node.
  claim 0 <= @time <= max_nodes
  claim every piece in @pieces.piece_of {
    0 <= @shortfalls[piece] <= piece_size(@pieces.piece_of, piece) * @time
  }
  claim every node in 0..@pieces.piece_of.size { 0 <= @exact_area(node) <= max_nodes * @time }

pub fn Growth.new(take pieces: Pieces) -> Growth {
  claim result.pieces.piece_of == pieces.piece_of and result.time == 0
  claim every node in 0..pieces.piece_of.size { result.exact_area(node) == 0 }

  zeros = List.filled(pieces.piece_of.size, i128(0))
  Growth { pieces, time: 0, shortfalls: zeros, corrections: zeros }
}

// Returns the size of the node's piece in each step so far, added up.
pub fn Growth.area(self, node: Int) -> i128 {
  proved require 0 <= node < @pieces.piece_of.size
  claim result == @exact_area(node)

  @piece_area(@pieces.piece_of[node]) + @corrections[node]
}

fn Growth.piece_area(self, piece: Int) -> i128 {
  proved require @pieces.piece_of.get(piece) == piece
  claim result == piece_size(@pieces.piece_of, piece) * @time - @shortfalls[piece]
  claim 0 <= result <= max_nodes * max_nodes

  i128(@pieces.size_of(piece)) * @time - @shortfalls[piece]
}

pub fn Growth.pass_step(edit self) {
  require @time < max_nodes
  claim identical(@pieces, old @pieces) and @time == old @time + 1
  claim every node, piece in @pieces.piece_of {
    @exact_area(node) == (old self).exact_area(node) + piece_size(@pieces.piece_of, piece)
  }

  @time += 1
}

pub fn Growth.merge(edit self, small: Int, large: Int) {
  proved require are_apart(@pieces.piece_of, small, large)
  claim is_merged(old @pieces.piece_of, @pieces.piece_of, small, large) and @time == old @time
  claim every node in 0..@pieces.piece_of.size { @exact_area(node) == (old self).exact_area(node) }

  spec was = self
  difference = @piece_area(small) - @piece_area(large)
  for at, node in @pieces.members[small] {
    invariant every x, correction in @corrections {
      correction
        == was.corrections[x] + if @pieces.members[small][..at].has(x) { difference } else { 0 }
    }

    @corrections[node] += difference
  }

  @shortfalls[large] += i128(@pieces.size_of(small)) * @time
  @pieces.merge(small, large)
  proof sizes_after_merge(was.pieces.piece_of, @pieces.piece_of, small, large)
}

// An area, with no limit on its size.
pub spec fn Growth.exact_area(self, node: Int) -> Int {
  piece = @pieces.piece_of.get(node) else return 0
  piece_size(@pieces.piece_of, piece) * @time - @shortfalls[piece] + @corrections[node]
}
