import crumble {
  Demand, Link, Network, Offer, Problem, order_by, plan, protect, random_orders, replay,
  total_pairs,
}
import random
import ./builders { chain }

// Of these, only 0 to 3 are nodes of a chain of four.
type Node = Int where -1 <= it <= 4
type Nodes = List<Node> where it.size <= 5

fn is_unknown(node: Int) -> Bool { not 0 <= node < 4 }

fn is_repeated(order: [Int], node: Int) -> Bool { order.count(it => it == node) > 1 }

// A call that's accepted has no problem.
fn problem_of(call: fn() fails Problem) -> Problem? {
  call() catch problem { return problem }
  none
}

test "a refused order or protection names a node that's at fault" (nodes: Nodes, others: Nodes) {
  (order, protected) = (nodes.map(node => Int(node)), others.map(node => Int(node)))
  problem = match each(0..4) {
    0 => problem_of(() => { _ = replay(chain(4), order, protected) })
    1 => problem_of(() => { _ = total_pairs(chain(4), [[0], order], protected) })
    2 => problem_of(() => { _ = plan(chain(4), [[0], order], :served, [], 0, protected) })
    else => problem_of(() => { _ = protect(chain(4), [[0], order], 2, protected) })
  }

  expect match problem {
    none =>
      not (order + protected).any(is_unknown) and not order.any(node => is_repeated(order, node))
    some(:unknown_node(node)) => is_unknown(node) and (order + protected).has(node)
    some(:repeated_node(node)) => is_repeated(order, node)
    else => false
  }
}

test "a refused network names a value that's at fault" {
  (from, to, amount) = (each(-1, 0, 3, 4), each(-1, 0, 3, 4), each(Int.min_value(), -1, 0, 1))
  problem = problem_of(() => {
    _ = Network(4, [Link { from: 0, to: 1 }], [Demand { from, to, amount }])
  })

  expect match problem {
    none => not is_unknown(from) and not is_unknown(to) and amount >= 0
    some(:unknown_node(node)) => is_unknown(node) and (node == from or node == to)
    some(:negative_demand(refused)) => refused == amount and amount < 0
    else => false
  }
}

test "a NaN is refused wherever it is" {
  node = each(0..4)
  numbers = List.filled_by(4, other => if other == node { 0.0 / 0.0 } else { 1.0 })
  expect order_by(chain(4), numbers) fails :not_a_number(named) and named == node
}

fn is_accepted(call: fn() fails Problem) -> Bool { problem_of(call) is none }

// This goes through each whole number that a caller can pass, as an Int from their own input. A
// narrower parameter would panic in the caller, where the package's claims don't reach.
test "any whole number is accepted where it makes sense, and refused elsewhere" (number: Int) {
  (network, is_node) = (chain(4), not is_unknown(number))
  var rng = random.new(1)

  expect is_accepted(() => { _ = Network(4, [Link { from: 0, to: number }]) }) == is_node
  expect is_accepted(() => { _ = replay(network, [number]) }) == is_node
  expect is_accepted(() => { _ = replay(network, [], [number]) }) == is_node
  expect is_accepted(() => { _ = total_pairs(network, [[number]], [number]) }) == is_node
  expect is_accepted(() => { _ = protect(network, [[number]], 1, [number]) }) == is_node
  expect is_accepted(() => { _ = protect(network, [[1]], number) }) == (number >= 0)
  expect is_accepted(() => {
    _ = Network(4, [], [Demand { from: 0, to: 1, amount: number }])
  }) == (number >= 0)

  offers = [Offer { node: 1, cost: 1 }]
  expect is_accepted(() => { _ = plan(network, [[number]], :largest, offers, 1, [number]) })
    == is_node
  expect is_accepted(() => { _ = plan(network, [[1]], :largest, offers, number) }) == (number >= 0)
  expect is_accepted(() => {
    _ = plan(network, [[1]], :largest, [Offer { node: number, cost: 1 }], 1)
  }) == is_node

  expect is_accepted(() => {
    _ = plan(network, [[1]], :largest, [Offer { node: 1, cost: number }], Int.max_value())
  }) == (number >= 1)

  // The counts that are left out make sense, but could fill the memory.
  is_small = 0 <= number <= 100
  if not 100 < number <= 1 << 32 {
    expect is_accepted(() => { _ = Network(number, []) }) == is_small
  }

  if not 100 < number <= 1 << 56 {
    expect is_accepted(() => { _ = random_orders(network, number, edit rng) }) == is_small
  }
}

test "a negative number of picks is refused" {
  count = each(-1, Int.min_value())
  expect protect(chain(4), [[1]], count) fails :bad_pick_count(refused) and refused == count
}

test "a number of orders that no list can have is refused" {
  var rng = random.new(1)
  count = each(-1, Int.min_value(), (1 << 56) + 1, Int.max_value())
  expect random_orders(chain(4), count, edit rng) fails :bad_order_count(refused)
    and refused == count
}

fn message(problem: Problem) -> Text { "{problem}" }

test message {
  :bad_node_count(-1)    => "a network has from 0 to 2^32 nodes, and not -1"
  :unknown_node(9)       => "the network has no node 9"
  :negative_demand(-3)   => "a demand of -3 is negative"
  :too_much_demand       => "the demands add up to more than 2^63 - 1"
  :repeated_node(2)      => "node 2 is in an order twice"
  :wrong_number_count(5) => "each node needs one number, but the list has 5"
  :not_a_number(1)       => "the number for node 1 is NaN"
  :bad_order_count(-1)   => "the number of orders has to be from 0 to 2^56, and not -1"
  :bad_pick_count(-1)    => "the number of picks has to be 0 or more, and not -1"
  :no_curves             => "there are no curves to summarize"
  :uneven_curves         => "the curves have different numbers of steps"
  :bad_cost(2, 0)        => "the cost of node 2 has to be 1 or more, and not 0"
  :repeated_offer(2)     => "node 2 is offered twice"
  :bad_budget(-1)        => "a budget of -1 is negative"
}
