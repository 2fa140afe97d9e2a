import ../src/pieces { Pieces }

fn join(edit pieces: Pieces, a: Int, b: Int) {
  if pieces.separating(a, b) is some((small, large)) { pieces.merge(small, large) }
}

test "merged pieces share a number, and their members pair up" {
  var pieces = Pieces(6)
  for (a, b) in [(0, 1), (2, 3), (4, 3), (1, 2)] { join(edit pieces, a, b) }
  expect pieces.members[pieces.piece_of[0]].sorted() == [0, 1, 2, 3, 4]
  expect pieces.pairs == 10
  expect pieces.separating(0, 4) is none and pieces.separating(0, 5) is not none
}

test "the smaller piece is the one that moves" {
  var pieces = Pieces(3)
  join(edit pieces, 0, 1)
  pair = pieces.piece_of[0]
  expect pieces.separating(0, 2) == (2, pair) and pieces.separating(2, 0) == (2, pair)
}
