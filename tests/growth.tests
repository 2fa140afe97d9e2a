import ../src/growth { Growth }
import ../src/pieces { Pieces }

type Node = Int where 0 <= it < 8
type Event = step | join(Node, Node)

test "an area is the sum of a piece's sizes in the steps so far" (events: List<Event>) {
  var growth = Growth(Pieces(8)), areas = [0; 8]
  for event in events {
    match event {
      :step => {
        growth.pass_step()
        for node in 0..8 {
          areas[node] += growth.pieces.size_of(growth.pieces.piece_of[node])
        }
      }
      :join(a, b) => if growth.pieces.separating(a, b) is some((small, large)) {
        growth.merge(small, large)
      }
    }

    for node in 0..8 { expect growth.area(node) == areas[node] }
  }
}
