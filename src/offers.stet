// Checks the offers for a plan, and ranks the picks that could be made from them.

import ./network { check_node }
import ./problem { Problem }

// A node that can be protected, and what that costs.
pub data Offer { node: Int, cost: Int }

// An offer that a plan takes, and what it adds to the total, given the picks before it.
pub data PlanPick { node: Int, cost: Int, gain: i128 }

pub type Way =
  // Takes the largest gain per unit of cost, then the larger gain, and then the lower node.
  | by_value
  // Takes the largest gain, then the lower cost, and then the lower node.
  | by_gain

// Sorts the offers first, so that their order doesn't decide which fault is named.
pub fn check_offers(node_count: Size, offers: [Offer]) fails Problem {
  claim succeeds == are_offers(node_count, offers)

  sorted = offers.sorted_by(offer => (offer.node, offer.cost))
  for at, offer in sorted {
    check_node(node_count, offer.node)
    if offer.cost < 1 { fail :bad_cost(offer.node, offer.cost) }
    if at > 0 and sorted[at - 1].node == offer.node { fail :repeated_offer(offer.node) }
  }
}

// Whether this way would take the first pick rather than the second.
pub fn is_ahead(way: Way, a: PlanPick, b: PlanPick) -> Bool {
  proved require a.cost >= 1, b.cost >= 1, a.gain >= 0, b.gain >= 0

  match way {
    :by_value => (value(a, b.cost), a.gain, b.node) > (value(b, a.cost), b.gain, a.node)
    :by_gain => (a.gain, b.cost, b.node) > (b.gain, a.cost, a.node)
  }
}

// A gain times a cost may not fit in an i128. So this gives the whole part of a pick's gain per
// unit of cost, and then the rest, in parts of both picks' costs multiplied.
fn value(pick: PlanPick, other_cost: Int) -> (i128, i128) {
  proved require pick.cost >= 1, pick.gain >= 0

  (pick.gain / pick.cost, pick.gain % pick.cost * other_cost)
}

// Whether each is for a node of the network and costs at least 1, and no node has two.
pub spec fn are_offers(node_count: Int, offers: [Offer]) -> Bool {
  (every offer in offers { 0 <= offer.node < node_count and offer.cost >= 1 })
    and offers.all_distinct(offer => offer.node)
}
