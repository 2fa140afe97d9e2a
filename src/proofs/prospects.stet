// What a prospect stands for, and why each change keeps that true.

part of prospects

pub spec fn Prospects.piece_of(self) -> [Int] { @growth.pieces.piece_of }
pub spec fn Prospects.size(self) -> Int { @piece_of().size }

// A gain, with no limit on its size.
pub spec fn Prospects.exact_gain(self, v: Int) -> Int {
  if @prospects.get(v) is some(prospect) { prospect.exact_gain(@growth) } else { 0 }
}

spec fn Prospect.exact_gain(self, growth: Growth) -> Int {
  opaque
  @watched_pairs * growth.time + growth.exact_area(@anchor) * @watched_nodes + @correction
}

// Whether node v watches the piece that node x is in.
spec fn Prospects.watches(self, v: Int, x: Int) -> Bool {
  0 <= x < @size() and @watchers[@piece_of()[x]].has(v)
}

// Whether node v watches the piece that node x is in, or has its anchor there.
pub spec fn Prospects.touches(self, v: Int, x: Int) -> Bool {
  0 <= v < @size()
    and 0 <= x < @size()
    and (@watches(v, x) or @piece_of()[x] == @piece_of()[@prospects[v].anchor])
}

spec fn Prospects.watched(self, v: Int) -> [Bool] {
  opaque

  claim result.size == @size()
  claim every x, flag in result { flag == @watches(v, x) }

  range_list(0, @size()).map(x => @watches(v, x))
}

pub spec fn Prospects.touched(self, v: Int) -> [Bool] {
  opaque

  claim result.size == @size()
  claim every x, flag in result { flag == @touches(v, x) }

  range_list(0, @size()).map(x => @touches(v, x))
}

// Whether a node's prospect has the true counts for the pieces that it watches, and has gained no
// more than an Int's worth of pairs in each step.
pub spec fn Prospects.tracks(self, v: Int) -> Bool {
  opaque
  @prospects.get(v) is some(prospect)
    and not @watches(v, prospect.anchor)
    and prospect.watched_nodes == group_size(@watched(v))
    and prospect.watched_pairs == pairs_apart(@piece_of(), @watched(v))
    and 0 <= prospect.exact_gain(@growth) <= Int.max_value() * @growth.time
}

pub spec fn Prospects.tracks_down(self, is_up: [Bool]) -> Bool {
  is_up.size == @size() and every v in 0..is_up.size { is_up[v] or @tracks(v) }
}

// Whether a node that was tracked still is, with the same gain.
pub spec fn Prospects.carries_on(self, was: Prospects, v: Int) -> Bool {
  if was.tracks(v) { @tracks(v) and @exact_gain(v) == was.exact_gain(v) } else { true }
}

// Whether a node that was tracked still is, and has gained the pairs across the pieces it touches.
pub spec fn Prospects.has_gained(self, was: Prospects, v: Int) -> Bool {
  gain = was.exact_gain(v) + pairs_apart(was.piece_of(), was.touched(v))
  if was.tracks(v) { @tracks(v) and @exact_gain(v) == gain } else { true }
}

// Whether this has the other's gain so far, and its counts but for one piece of this size.
spec fn Prospect.lacks_piece(self, other: Prospect, size: Int, growth: Growth) -> Bool {
  @watched_nodes == other.watched_nodes - size
    and @watched_pairs == other.watched_pairs - @watched_nodes * size
    and @exact_gain(growth) == other.exact_gain(growth)
}

proof fn nothing_watched(all: Prospects, v: Int) {
  require 0 <= v < all.size(), every watchers in all.watchers { not watchers.has(v) }
  require all.prospects[v].watched_nodes == 0, all.prospects[v].watched_pairs == 0
  require all.prospects[v].correction == 0
  claim all.tracks(v)

  (piece_of, watched) = (all.piece_of(), all.watched(v))
  no_pairs(piece_of.size, (a, b) => is_apart(piece_of, watched, a, b))
}

proof fn is_left_alone(was: Prospects, now: Prospects, v: Int) {
  require identical(now.growth, was.growth), 0 <= v < was.size()
  require identical(now.prospects[v], was.prospects[v])
  require every piece in 0..was.size() { now.watchers[piece].has(v) == was.watchers[piece].has(v) }
  claim now.carries_on(was, v)

  prove now.watched(v) == was.watched(v)
}

proof fn watches_one_more(was: Prospects, now: Prospects, v: Int, piece: Int) {
  require identical(now.growth, was.growth), 0 <= v < was.size(), 0 <= piece < was.size()
  require every other in 0..was.size() {
    now.watchers[other].has(v) == (other == piece or was.watchers[other].has(v))
  }

  require if was.tracks(v) {
    not was.watchers[piece].has(v) and not now.watches(v, now.prospects[v].anchor)
  }

  require was.prospects[v].lacks_piece(
    now.prospects[v],
    piece_size(was.piece_of(), piece),
    was.growth,
  )
  claim now.carries_on(was, v)

  if was.tracks(v) {
    group_gains_piece(was.piece_of(), was.watched(v), now.watched(v), piece)
  }
}

proof fn watches_one_fewer(was: Prospects, now: Prospects, v: Int, piece: Int) {
  require identical(now.growth, was.growth), 0 <= v < was.size(), 0 <= piece < was.size()
  require was.watchers[piece].has(v), now.prospects[v].anchor == was.prospects[v].anchor
  require every other in 0..was.size() {
    now.watchers[other].has(v) == (other != piece and was.watchers[other].has(v))
  }

  require now.prospects[v].lacks_piece(
    was.prospects[v],
    piece_size(was.piece_of(), piece),
    was.growth,
  )
  claim now.carries_on(was, v)

  group_gains_piece(was.piece_of(), now.watched(v), was.watched(v), piece)
}

// A merge changes nothing for a node that watches neither piece, even if its anchor is in one.
proof fn merge_is_unwatched(was: Prospects, now: Prospects, v: Int, small: Int, large: Int) {
  require are_apart(was.piece_of(), small, large),
    is_merged(was.piece_of(), now.piece_of(), small, large)
  require identical(now.prospects, was.prospects), identical(now.watchers, was.watchers)
  require now.growth.time == was.growth.time
  require every x in 0..was.size() { now.growth.exact_area(x) == was.growth.exact_area(x) }
  require 0 <= v < was.size(), not was.watchers[small].has(v), not was.watchers[large].has(v)
  claim now.carries_on(was, v)

  (earlier, later, watched) = (was.piece_of(), now.piece_of(), was.watched(v))
  prove now.watched(v) == watched
  same_pairs(
    earlier.size,
    (a, b) => is_apart(earlier, watched, a, b),
    (a, b) => is_apart(later, watched, a, b),
  )
}

proof fn gain_after_step(was: Prospects, now: Prospects, v: Int) {
  require identical(now.prospects, was.prospects), identical(now.watchers, was.watchers)
  require now.piece_of() == was.piece_of(),
    now.growth.time == was.growth.time + 1,
    0 <= v < was.size()
  require every x, piece in was.piece_of() {
    now.growth.exact_area(x) == was.growth.exact_area(x) + piece_size(was.piece_of(), piece)
  }

  claim now.has_gained(was, v)

  if was.tracks(v) {
    (piece_of, touched) = (was.piece_of(), was.touched(v))
    pairs_fit(piece_of.size, (a, b) => is_apart(piece_of, touched, a, b))
    group_gains_piece(
      was.piece_of(),
      was.watched(v),
      was.touched(v),
      was.piece_of()[was.prospects[v].anchor],
    )
  }
}

// The rest says why a prospect's arithmetic doesn't overflow.

spec fn counts_fit(nodes: Int, pairs: Int) -> Bool {
  0 <= nodes <= max_nodes and 0 <= pairs <= Int.max_value()
}

spec fn Prospect.fits(self, growth: Growth) -> Bool {
  0 <= @anchor < growth.pieces.piece_of.size
    and counts_fit(@watched_nodes, @watched_pairs)
    and 0 <= @exact_gain(growth) <= max_prospect_gain
}

proof fn group_fits(piece_of: [Int], group: [Bool]) {
  require group.size == piece_of.size, piece_of.size <= max_nodes
  claim counts_fit(group_size(group), pairs_apart(piece_of, group))

  pairs_fit(piece_of.size, (a, b) => is_apart(piece_of, group, a, b))
}

proof fn tracked_fits(all: Prospects, v: Int) {
  require all.tracks(v)
  claim 0 <= v < all.size() and all.prospects[v].fits(all.growth)

  group_fits(all.piece_of(), all.watched(v))
}

proof fn one_more_fits(all: Prospects, v: Int, piece: Int) {
  spec (prospect, size) = (all.prospects[v], piece_size(all.piece_of(), piece))

  require 0 <= v < all.size(),
    all.tracks(v),
    0 <= piece < all.size(),
    not all.watchers[piece].has(v)

  claim counts_fit(
    prospect.watched_nodes + size,
    prospect.watched_pairs + prospect.watched_nodes * size,
  )

  more = with_piece(all.piece_of(), all.watched(v), piece, true)
  group_gains_piece(all.piece_of(), all.watched(v), more, piece)
  group_fits(all.piece_of(), more)
}

proof fn one_fewer_fits(all: Prospects, v: Int, piece: Int) {
  spec (prospect, size) = (all.prospects[v], piece_size(all.piece_of(), piece))
  spec nodes = prospect.watched_nodes - size

  require 0 <= v < all.size(), all.tracks(v), 0 <= piece < all.size(), all.watchers[piece].has(v)

  claim counts_fit(nodes, prospect.watched_pairs - nodes * size)

  fewer = with_piece(all.piece_of(), all.watched(v), piece, false)
  group_gains_piece(all.piece_of(), fewer, all.watched(v), piece)
  group_fits(all.piece_of(), fewer)
}
