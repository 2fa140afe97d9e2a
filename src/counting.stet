// Counts of nodes and of pairs of nodes, for claims and their proofs.

import ./bounds { max_nodes }

// The nodes below n that pass a test.
pub spec fn count_nodes(n: Int, passes: fn(Int) -> Bool) -> Int { range_list(0, n).count(passes) }

// The pairs of different nodes below n that are related. Each pair counts once.
pub spec fn count_pairs(n: Int, related: fn(Int, Int) -> Bool) -> Int {
  range_list(0, n).sum(b => count_nodes(b, a => related(a, b)))
}

pub proof fn same_nodes(n: Int, f: fn(Int) -> Bool, g: fn(Int) -> Bool) {
  require every node in 0..n { f(node) == g(node) }
  claim count_nodes(n, f) == count_nodes(n, g)
}

// The nodes in two groups that don't overlap.
pub proof fn nodes_add(n: Int, both: fn(Int) -> Bool, f: fn(Int) -> Bool, g: fn(Int) -> Bool) {
  require every node in 0..n { Int(both(node)) == Int(f(node)) + Int(g(node)) }
  claim count_nodes(n, both) == count_nodes(n, f) + count_nodes(n, g)

  if n > 0 { nodes_add(n - 1, both, f, g) }
}

// Counting along a list that has no node twice is the same as counting over all the nodes.
pub proof fn count_listed(n: Int, nodes: [Int], passes: fn(Int) -> Bool) {
  require nodes.all_distinct(node => node), every node in nodes { 0 <= node < n }
  claim nodes.count(passes) == count_nodes(n, node => nodes.has(node) and passes(node))

  if nodes.last() is some(last) {
    rest = nodes[..nodes.size - 1]
    count_listed(n, rest, passes)
    count_differs_at(
      range_list(0, n),
      last,
      node => nodes.has(node) and passes(node),
      node => rest.has(node) and passes(node),
    )
  }
}

pub proof fn same_pairs(n: Int, f: fn(Int, Int) -> Bool, g: fn(Int, Int) -> Bool) {
  require every b in 0..n {
    every a in 0..b { f(a, b) == g(a, b) }
  }

  claim count_pairs(n, f) == count_pairs(n, g)
}

// The pairs in two relations that don't overlap.
pub proof fn pairs_add(
  n: Int,
  both: fn(Int, Int) -> Bool,
  f: fn(Int, Int) -> Bool,
  g: fn(Int, Int) -> Bool,
) {
  require every b in 0..n {
    every a in 0..b { Int(both(a, b)) == Int(f(a, b)) + Int(g(a, b)) }
  }

  claim count_pairs(n, both) == count_pairs(n, f) + count_pairs(n, g)

  if n > 0 {
    b = n - 1
    pairs_add(b, both, f, g)
    nodes_add(b, a => both(a, b), a => f(a, b), a => g(a, b))
  }
}

pub proof fn no_pairs(n: Int, related: fn(Int, Int) -> Bool) {
  require every b in 0..n {
    every a in 0..b { not related(a, b) }
  }

  claim count_pairs(n, related) == 0
}

// No more pairs are related than there are pairs.
proof fn pairs_at_most(n: Int, related: fn(Int, Int) -> Bool) {
  require n >= 0
  claim 0 <= 2 * count_pairs(n, related) <= n * (n - 1)

  if n > 0 { pairs_at_most(n - 1, related) }
}

pub proof fn pairs_fit(n: Int, related: fn(Int, Int) -> Bool) {
  require 0 <= n <= max_nodes
  claim 0 <= count_pairs(n, related) <= Int.max_value()

  pairs_at_most(n, related)
}

// Relating each node of one group to each node of another adds the product of their sizes.
pub proof fn pairs_across(
  n: Int,
  was: fn(Int, Int) -> Bool,
  now: fn(Int, Int) -> Bool,
  left: fn(Int) -> Bool,
  right: fn(Int) -> Bool,
) {
  require every node in 0..n { not (left(node) and right(node)) }
  require every b in 0..n {
    every a in 0..b {
      Int(now(a, b)) == Int(was(a, b)) + Int((left(a) and right(b)) or (right(a) and left(b)))
    }
  }

  claim count_pairs(n, now) == count_pairs(n, was) + count_nodes(n, left) * count_nodes(n, right)

  if n > 0 {
    b = n - 1
    pairs_across(b, was, now, left, right)
    if left(b) {
      nodes_add(b, a => now(a, b), a => was(a, b), right)
    } else if right(b) {
      nodes_add(b, a => now(a, b), a => was(a, b), left)
    } else {
      same_nodes(b, a => now(a, b), a => was(a, b))
    }
  }
}
