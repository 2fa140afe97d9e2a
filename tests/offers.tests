import big { Integer }
import ../src/offers { Offer, PlanPick, check_offers, is_ahead }
import ../src/problem { Problem }

fn problem_with(offers: [Offer]) -> Problem? {
  check_offers(4, offers) catch problem { return problem }
  none
}

// Of these, only 0 to 3 are nodes.
data SmallOffer { node: Int, cost: Int } where -1 <= node <= 4 and -1 <= cost <= 3
type SmallOffers = List<SmallOffer> where it.size <= 4

test "a refusal names an offer that's at fault, whatever their order" (small: SmallOffers) {
  offers = small.map(it => Offer { node: it.node, cost: it.cost })
  counts = List.filled_by(4, node => offers.count(it => it.node == node))
  expect problem_with(offers.reversed()) == problem_with(offers)
  expect match problem_with(offers) {
    none => offers.all(it => 0 <= it.node < 4 and it.cost >= 1 and counts[it.node] == 1)
    some(:unknown_node(node)) => not 0 <= node < 4 and offers.any(it => it.node == node)
    some(:bad_cost(node, cost)) => cost < 1 and offers.has(Offer { node, cost })
    some(:repeated_offer(node)) => counts[node] > 1
    else => false
  }
}

fn pick(node: Int, cost: Int, gain: i128) -> PlanPick { PlanPick { node, cost, gain } }

test is_ahead {
  :by_value, pick(1, 1, 2), pick(0, 100, 100) => true
  :by_value, pick(1, 2, 8), pick(0, 1, 4)     => true
  :by_value, pick(0, 1, 4), pick(1, 2, 8)     => false
  :by_value, pick(0, 2, 8), pick(1, 2, 8)     => true
  :by_value, pick(1, 2, 8), pick(0, 2, 8)     => false
  :by_gain, pick(1, 100, 100), pick(0, 1, 2)  => true
  :by_gain, pick(1, 1, 8), pick(0, 2, 8)      => true
  :by_gain, pick(0, 2, 8), pick(1, 1, 8)      => false
  :by_gain, pick(0, 2, 8), pick(1, 2, 8)      => true
  :by_gain, pick(1, 2, 8), pick(0, 2, 8)      => false
}

// Both picks have nearly the same value, so that the last bits of the products decide.
test "values are compared exactly, however large the numbers" {
  most = Int.max_value()
  (whole, cost, other_cost) = (each(1, 1 << 53, most), each(3, most - 1, most), each(3, most - 2))
  a = pick(0, cost, i128(whole) * cost + each(-1, 0, 1))
  b = pick(1, other_cost, i128(whole) * other_cost + each(-1, 0, 1))
  sign =
    Integer.from_i128(a.gain).mul_int(b.cost).compare(Integer.from_i128(b.gain).mul_int(a.cost))
  is_first = sign > 0 or (sign == 0 and a.gain >= b.gain)
  expect is_ahead(:by_value, a, b) == is_first and is_ahead(:by_value, b, a) != is_first
}
