// Plans which nodes to protect within a budget, for any of the measures.

part of crumble

pub data Plan {
  way: Way,
  // In the order that they were picked.
  picks: List<PlanPick>,
  spent: Int,
  // The measure's total with only the nodes that were protected already, and then with the picks
  // too.
  total_before: i128,
  total_after: i128,
}

// What a plan is asked for.
type Request {
  network: read Network,
  orders: [List<Int>],
  measure: Measure,
  offers: [Offer],
  budget: Int,
  protected: [Int],
}

// Makes a plan each way, and returns the one that gains more, or else the cheaper, or else the one
// by value. Both are greedy, so some other set of offers within the budget may do better.
pub fn plan(
  network: Network,
  orders: [List<Int>],
  measure: Measure,
  offers: [Offer],
  budget: Int,
  protected: [Int] = [],
) -> Plan fails Problem {
  if budget < 0 { fail :bad_budget(budget) }
  check_offers(network.node_count, offers)
  total_before = total(network, orders, measure, protected)
  is_protected = mark(network.node_count, protected)

  request = Request { network, orders, measure, offers, budget, protected }
  by_value = request.plan_by(:by_value, is_protected, total_before)
  by_gain = request.plan_by(:by_gain, is_protected, total_before)
  if (by_gain.total_after, -by_gain.spent) > (by_value.total_after, -by_value.spent) {
    by_gain
  } else {
    by_value
  }
}

fn Request.plan_by(self, way: Way, was_protected: [Bool], total_before: i128) -> Plan {
  var is_protected = copy was_protected, picks = List<PlanPick>()
  var spent = 0, total_after = total_before
  loop {
    decreases @budget - spent

    pick = @next_pick(way, is_protected, @budget - spent) else break
    is_protected[pick.node] = true
    picks.push(pick)
    spent += pick.cost
    total_after += pick.gain
  }

  Plan { way, picks, spent, total_before, total_after }
}

fn Request.next_pick(self, way: Way, is_protected: [Bool], money: Int) -> PlanPick? {
  open = @offers.filter(offer => offer.cost <= money and not is_protected[offer.node])
  if open.is_empty() { return none }
  gains = gains_of(@network, @orders, @measure, is_protected, open.map(offer => offer.node))

  var best: PlanPick? = none
  for offer in open {
    pick = PlanPick { node: offer.node, cost: offer.cost, gain: gains[offer.node] }
    if pick.gain <= 0 { continue }
    if best is some(leader) and not is_ahead(way, pick, leader) { continue }
    best = pick
  }

  best
}
