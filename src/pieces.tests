fn Pieces.join(edit self, a: Int, b: Int) {
  if @separating(a, b) is some((small, large)) { @merge(small, large) }
}

test "merged pieces share a number, and their members pair up" {
  var pieces = Pieces(6)
  for (a, b) in [(0, 1), (2, 3), (4, 3), (1, 2)] { pieces.join(a, b) }
  expect pieces.members[pieces.piece_of[0]].sorted() == [0, 1, 2, 3, 4]
  expect pieces.pairs == 10
  expect pieces.separating(0, 4) is none and pieces.separating(0, 5) is not none
}

test "the smaller piece is the one that moves" {
  var pieces = Pieces(3)
  pieces.join(0, 1)
  pair = pieces.piece_of[0]
  expect pieces.separating(0, 2) == (2, pair) and pieces.separating(2, 0) == (2, pair)
}
