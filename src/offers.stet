// Checks the offers for a plan, and ranks the picks that could be made from them.

import ./network { check_node }
import ./problem { Problem }

// A node that can be protected, and what that costs.
pub data Offer { node: Int, cost: Int }

// An offer that a plan takes, and what it adds to the total, given the picks before it.
pub data PlanPick { node: Int, cost: Int, gain: i128 }

// The offers that are left and fit the money, and the gains by node.
pub data Choices { offers: List<Offer>, gains: List<i128> }

pub type Way =
  // Takes the largest gain per unit of cost, then the larger gain, and then the lower node.
  | by_value
  // Takes the largest gain, then the lower cost, and then the lower node.
  | by_gain

// Sorts the offers first, so that their order doesn't decide which fault is named.
pub fn check_offers(node_count: Size, offers: [Offer]) fails Problem {
  claim succeeds == are_offers(node_count, offers)

  sorted = offers.sorted_by(offer => (offer.node, offer.cost))
  for at, offer in sorted {
    check_node(node_count, offer.node)
    if offer.cost < 1 { fail :bad_cost(offer.node, offer.cost) }
    if at > 0 and sorted[at - 1].node == offer.node { fail :repeated_offer(offer.node) }
  }
}

// Returns the pick that this way makes from the offers that gain anything.
pub fn Choices.best(self, way: Way) -> PlanPick? {
  proved require are_offers(@gains.size, @offers)
  claim is_best_offer(way, @offers, @gains, result)

  var best: PlanPick? = none
  for offer in @offers {
    pick = PlanPick { node: offer.node, cost: offer.cost, gain: @gains[offer.node] }
    if pick.gain <= 0 { continue }
    if best is some(leader) and not is_ahead(way, pick, leader) { continue }
    best = pick
  }

  best
}

// Whether this way would take the first pick rather than the second.
pub fn is_ahead(way: Way, a: PlanPick, b: PlanPick) -> Bool {
  proved require a.cost >= 1, b.cost >= 1, a.gain >= 0, b.gain >= 0
  claim result == outranks(way, a, b.node, b.cost, b.gain)

  proof values_compare(a, b)
  match way {
    :by_value => (value(a, b.cost), a.gain, b.node) > (value(b, a.cost), b.gain, a.node)
    :by_gain => (a.gain, b.cost, b.node) > (b.gain, a.cost, a.node)
  }
}

// A gain times a cost may not fit in an i128. So this gives the whole part of a pick's gain per
// unit of cost, and then the rest, in parts of both picks' costs multiplied.
fn value(pick: PlanPick, other_cost: Int) -> (i128, i128) {
  proved require pick.cost >= 1, pick.gain >= 0

  (pick.gain / pick.cost, pick.gain % pick.cost * other_cost)
}

// Whether each is for a node of the network and costs at least 1, and no node has two.
pub spec fn are_offers(node_count: Int, offers: [Offer]) -> Bool {
  (every offer in offers { 0 <= offer.node < node_count and offer.cost >= 1 })
    and offers.all_distinct(offer => offer.node)
}

// Whether this way would take the pick rather than another node, which has this cost and gain.
pub spec fn outranks(way: Way, pick: PlanPick, node: Int, cost: Int, gain: Int) -> Bool {
  opaque
  match way {
    :by_value => if pick.gain * cost != gain * pick.cost {
      pick.gain * cost > gain * pick.cost
    } else if pick.gain != gain {
      pick.gain > gain
    } else {
      pick.node < node
    }
    :by_gain => if pick.gain != gain {
      pick.gain > gain
    } else if pick.cost != cost {
      pick.cost < cost
    } else {
      pick.node < node
    }
  }
}

pub spec fn is_best_offer(way: Way, offers: [Offer], gains: [i128], best: PlanPick?) -> Bool {
  pick = best else return every offer in offers { (gains.get(offer.node) else 0) <= 0 }
  offers.has(Offer { node: pick.node, cost: pick.cost })
    and pick.gain > 0
    and gains.get(pick.node) == pick.gain
    and every offer in offers {
      gain = gains.get(offer.node) else 0
      if offer.node != pick.node and gain > 0 { outranks(way, pick, offer.node, offer.cost, gain) }
    }
}

// Comparing the whole parts and then the rests is the same as multiplying across.
proof fn values_compare(a: PlanPick, b: PlanPick) {
  spec (whole_a, whole_b) = (a.gain / a.cost, b.gain / b.cost)
  spec (rest_a, rest_b) = (a.gain % a.cost * b.cost, b.gain % b.cost * a.cost)

  require a.cost >= 1, b.cost >= 1, a.gain >= 0, b.gain >= 0

  claim if whole_a > whole_b { a.gain * b.cost > b.gain * a.cost }
  claim if whole_a < whole_b { a.gain * b.cost < b.gain * a.cost }
  claim if whole_a == whole_b { a.gain * b.cost - b.gain * a.cost == rest_a - rest_b }

  // Each product is a multiple of the two costs' product, and a rest that's less than that.
  prove a.gain * b.cost == whole_a * (a.cost * b.cost) + rest_a
  prove b.gain * a.cost == whole_b * (a.cost * b.cost) + rest_b
  prove 0 <= rest_a < a.cost * b.cost and 0 <= rest_b < a.cost * b.cost
}
