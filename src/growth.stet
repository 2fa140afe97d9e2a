// Pieces that also know their past: for each node, the size of its piece added up over time.

import ./pieces { Pieces }

// A piece that grew by k at time t has been k short of its present size for t steps. Keeping that
// shortfall means that a step costs nothing, and a merge only touches the members that move.
pub type Growth {
  pub readonly pieces: Pieces,
  // The steps that have passed.
  pub readonly time: Int,
  // By piece.
  shortfalls: List<i128>,
  // By node: how its own past differs from that of the piece that it's now in.
  corrections: List<i128>,
}

pub fn Growth.new(take pieces: Pieces) -> Growth {
  zeros = List.filled(pieces.piece_of.size, i128(0))
  Growth { pieces, time: 0, shortfalls: zeros, corrections: zeros }
}

// Returns the size of the node's piece in each step so far, added up.
pub fn Growth.area(self, node: Int) -> i128 {
  @piece_area(@pieces.piece_of[node]) + @corrections[node]
}

fn Growth.piece_area(self, piece: Int) -> i128 {
  i128(@pieces.size_of(piece)) * @time - @shortfalls[piece]
}

pub fn Growth.pass_step(edit self) { @time += 1 }

pub fn Growth.merge(edit self, small: Int, large: Int) {
  difference = @piece_area(small) - @piece_area(large)
  for node in @pieces.members[small] { @corrections[node] += difference }
  @shortfalls[large] += i128(@pieces.size_of(small)) * @time
  @pieces.merge(small, large)
}
