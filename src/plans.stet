// Plans which nodes to protect within a budget, for any of the measures.

part of crumble

pub data Plan {
  way: Way,
  // In the order that they were picked.
  picks: List<PlanPick>,
  spent: Int,
  // The measure's total with only the nodes that were protected already, and then with the picks
  // too.
  total_before: i128,
  total_after: i128,
}

// What a plan is asked for.
type Request {
  network: read Network,
  orders: [List<Int>],
  measure: Measure,
  offers: [Offer],
  budget: Int,
  protected: [Int],
}

// What both ways start from, which is worked out once.
type Start {
  is_protected: List<Bool>,
  total: i128,
  // For the first pick.
  choices: Choices,
}

// Makes a plan each way, and returns the one that gains more, or else the cheaper, or else the one
// by value. Both are greedy, so some other set of offers within the budget may do better.
//
// If you prefer a way, you get its plan instead. But no plan gains less than a single offer within
// the budget, so where the one by value would, you get the one by gain. Its `way` says which it is.
pub fn plan(
  network: Network,
  orders: [List<Int>],
  measure: Measure,
  offers: [Offer],
  budget: Int,
  protected: [Int] = [],
  prefer: Way? = none,
) -> Plan fails Problem {
  spec asked = Request { network, orders, measure, offers, budget, protected }

  claim succeeds == asked.is_valid()

  // Each pick is the best by the plan's way, no offer is left to pick, and the totals are true.
  claim if succeeds { asked.is_greedy(result) }

  // With no preference, the other way's plan isn't better.
  claim if succeeds and prefer is none {
    every other: Plan {
      if asked.is_greedy(other) { not is_better(other, result) }
    }
  }

  // With one, it's the preferred way's plan whenever no single offer would gain more than that.
  claim if succeeds and prefer is some(way) { asked.follows_preference(way, result) }
  claim if succeeds and prefer is some(:by_gain) { result.way is :by_gain }
  claim if succeeds and result.picks.is_empty() { result.way == (prefer else :by_value) }

  // It stays within the budget, and only buys what was offered and isn't protected already.
  claim if succeeds { result.picks.sum(pick => pick.cost) <= budget }
  claim if succeeds { asked.are_new_offers(result.picks) }

  // The picks together deliver exactly what they promise.
  claim if succeeds {
    result.total_after == result.total_before + result.picks.sum(pick => pick.gain)
  }

  // No single offer within the budget would gain more.
  claim if succeeds { asked.beats_each_offer(result) }

  claim never panics except [more_than_memory_holds]
  claim before more_than_memory_holds() { points_in(orders) > Int.max_value() }

  if budget < 0 { fail :bad_budget(budget) }
  check_offers(network.node_count, offers)
  total_before = total(network, orders, measure, protected)
  is_protected = mark(network.node_count, protected)

  request = Request { network, orders, measure, offers, budget, protected }
  choices = request.choices(is_protected, budget)
  request.choose_plan(Start { is_protected, total: total_before, choices }, prefer)
}

// Decides which way's plan to return, and only makes a plan that could be the one.
fn Request.choose_plan(self, start: Start, prefer: Way?) -> Plan {
  proved require @starts_from(start)
  claim @keeps_promises(result) and @beats_each_offer(result)
  claim if prefer is some(way) {
    @follows_preference(way, result)
  } else {
    every other: Plan {
      if @is_greedy(other) { not is_better(other, result) }
    }
  }

  claim if prefer is some(:by_gain) or result.picks.is_empty() {
    result.way == (prefer else :by_value)
  }

  if prefer is some(:by_gain) { return @plan_by(:by_gain, start) }
  by_value = @plan_by(:by_value, start)
  if prefer is some(:by_value) and @matches_best_offer(start, by_value) { return by_value }

  // If by value was preferred, it fell short of a single offer, so the plan by gain wins here.
  by_gain = @plan_by(:by_gain, start)
  if (by_gain.total_after, -by_gain.spent) > (by_value.total_after, -by_value.spent) {
    by_gain
  } else {
    by_value
  }
}

// A bargain can leave no money for an offer that alone gains more than the whole plan by value. The
// plan by gain never falls short like that, since it starts with the best single offer.
fn Request.matches_best_offer(self, start: Start, made: Plan) -> Bool {
  proved require @starts_from(start), @is_greedy(made), made.total_after >= made.total_before
  claim result == @beats_each_offer(made)

  proof total_over_fits(@network, @orders, @measure, start.is_protected, @orders.size)
  proof total_over_fits(@network, @orders, @measure, @with_picks(made.picks), @orders.size)
  best_single = start.choices.best(:by_gain) else return true
  made.total_after - made.total_before >= best_single.gain
}

fn Request.plan_by(self, way: Way, start: Start) -> Plan {
  proved require @starts_from(start)
  claim result.way == way and @keeps_promises(result) and result.total_after >= result.total_before
  claim if way is :by_gain { @beats_each_offer(result) } by {
    by_gain_beats_each_offer(self, result)
  }

  // The way has no other plan.
  claim every other: Plan {
    if other.way == way and @is_greedy(other) { other == result }
  } by {
    one_plan_each_way(self, other, result)
  }

  var is_protected = copy start.is_protected, picks = List<PlanPick>()
  var spent = 0, total_after = start.total, next = start.choices.best(way)
  loop {
    decreases @budget - spent
    invariant is_protected == @with_picks(picks)
    invariant spent == picks.sum(pick => pick.cost) and 0 <= spent <= @budget
    invariant total_after == @total_with(picks)

    // Each pick so far was the best of the offers that were left.
    invariant @are_each_next(way, picks) and @are_new_offers(picks)
    invariant @is_next_or_end(way, is_protected, @budget - spent, next)

    pick = next else break
    proof one_more_plan_pick(self, way, picks, pick)
    is_protected[pick.node] = true
    picks.push(pick)
    spent += pick.cost
    total_after += pick.gain
    next = @choices(is_protected, @budget - spent).best(way)
  }

  Plan { way, picks, spent, total_before: start.total, total_after }
}

fn Request.choices(self, is_protected: [Bool], money: Int) -> Choices {
  proved require @is_valid(), points_in(@orders) <= Int.max_value()
  proved require is_protected.size == @network.node_count
  claim @are_choices(is_protected, money, result)

  offers = @offers.filter(offer => offer.cost <= money and not is_protected[offer.node])
  prove every offer in @offers {
    if @can_pick(is_protected, money, offer) { offers.has(offer) }
  }

  if offers.is_empty() { return Choices { offers, gains: [] } }
  gains = gains_of(@network, @orders, @measure, is_protected, offers.map(offer => offer.node))
  Choices { offers, gains }
}

spec fn Request.is_valid(self) -> Bool {
  @budget >= 0
    and are_offers(@network.node_count, @offers)
    and is_valid_input(@network, @orders, @protected)
}

// Whether the request is one that can be planned, and this is its start.
spec fn Request.starts_from(self, start: Start) -> Bool {
  @is_valid()
    and points_in(@orders) <= Int.max_value()
    and start.is_protected == @with_picks([])
    and start.total == @total_with([])
    and @are_choices(start.is_protected, @budget, start.choices)
}

// For each node, whether it was protected from the start or has been picked.
spec fn Request.with_picks(self, picks: [PlanPick]) -> [Bool] {
  flags(@network, @protected + picks.map(pick => pick.node))
}

spec fn Request.total_with(self, picks: [PlanPick]) -> Int {
  total_over(@network, @orders, @measure, @with_picks(picks))
}

spec fn Request.money_after(self, picks: [PlanPick]) -> Int {
  @budget - picks.sum(pick => pick.cost)
}

spec fn Request.gain(self, is_protected: [Bool], node: Int) -> Int {
  opaque
  gain_over(@network, @orders, @measure, is_protected, node)
}

spec fn Request.can_pick(self, is_protected: [Bool], money: Int, offer: Offer) -> Bool {
  offer.cost <= money and @gain(is_protected, offer.node) > 0
}

// Whether the pick is an offer that can be picked, with its true gain, and outranks all the others.
spec fn Request.is_next(self, way: Way, is_protected: [Bool], money: Int, pick: PlanPick) -> Bool {
  opaque
  taken = Offer { node: pick.node, cost: pick.cost }
  @offers.has(taken)
    and @can_pick(is_protected, money, taken)
    and pick.gain == @gain(is_protected, pick.node)
    and every offer in @offers {
      if offer.node != pick.node and @can_pick(is_protected, money, offer) {
        outranks(way, pick, offer.node, offer.cost, @gain(is_protected, offer.node))
      }
    }
}

spec fn Request.is_finished(self, is_protected: [Bool], money: Int) -> Bool {
  every offer in @offers { not @can_pick(is_protected, money, offer) }
}

spec fn Request.is_next_or_end(
  self,
  way: Way,
  is_protected: [Bool],
  money: Int,
  next: PlanPick?,
) -> Bool {
  if next is some(pick) {
    @is_next(way, is_protected, money, pick)
  } else {
    @is_finished(is_protected, money)
  }
}

// Whether the choices are offers that fit, with their true gains, and include all that can be
// picked.
spec fn Request.are_choices(self, is_protected: [Bool], money: Int, choices: Choices) -> Bool {
  are_offers(choices.gains.size, choices.offers)
    and (every offer in choices.offers {
      @offers.has(offer)
        and offer.cost <= money
        and choices.gains.get(offer.node) == @gain(is_protected, offer.node)
    })
    and every offer in @offers {
      if @can_pick(is_protected, money, offer) { choices.offers.has(offer) }
    }
}

spec fn Request.are_each_next(self, way: Way, picks: [PlanPick]) -> Bool {
  every at, pick in picks {
    @is_next(way, @with_picks(picks[..at]), @money_after(picks[..at]), pick)
  }
}

// Whether this is the plan that its way makes.
spec fn Request.is_greedy(self, made: Plan) -> Bool {
  @are_each_next(made.way, made.picks)
    and @is_finished(@with_picks(made.picks), @money_after(made.picks))
    and made.spent == made.picks.sum(pick => pick.cost)
    and made.total_before == @total_with([])
    and made.total_after == @total_with(made.picks)
}

// Whether it's its way's plan, buys only new offers within the budget, and delivers their gains.
spec fn Request.keeps_promises(self, made: Plan) -> Bool {
  @is_greedy(made)
    and @are_new_offers(made.picks)
    and 0 <= made.spent <= @budget
    and made.total_after == made.total_before + made.picks.sum(pick => pick.gain)
}

spec fn is_better(a: Plan, b: Plan) -> Bool {
  (gain_a, gain_b) = (a.total_after - a.total_before, b.total_after - b.total_before)
  if gain_a != gain_b { return gain_a > gain_b }
  if a.spent != b.spent { return a.spent < b.spent }
  a.way is :by_value and b.way is :by_gain
}

// Whether the plan is by the preferred way, or else that way's plan gains less than a single offer.
spec fn Request.follows_preference(self, way: Way, made: Plan) -> Bool {
  made.way == way or every other: Plan {
    if other.way == way and @is_greedy(other) { not @beats_each_offer(other) }
  }
}

spec fn Request.are_new_offers(self, picks: [PlanPick]) -> Bool {
  picks.all_distinct(pick => pick.node) and every pick in picks {
    @offers.has(Offer { node: pick.node, cost: pick.cost }) and not @protected.has(pick.node)
  }
}

spec fn Request.beats_each_offer(self, made: Plan) -> Bool {
  every offer in @offers {
    if offer.cost <= @budget {
      made.total_after - made.total_before >= @gain(@with_picks([]), offer.node)
    }
  }
}
