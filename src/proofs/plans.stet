// Lemmas for the claims on plan.

part of crumble

proof fn protected_gains_nothing(
  network: Network,
  orders: [List<Int>],
  measure: Measure,
  is_protected: [Bool],
  node: Int,
) {
  claim if is_protected.get(node) == true {
    gain_over(network, orders, measure, is_protected, node) == 0
  }
}

proof fn one_more_plan_pick(request: Request, way: Way, picks: [PlanPick], pick: PlanPick) {
  spec (was, more) = (request.with_picks(picks), picks + [pick])

  require request.is_valid(), points_in(request.orders) <= Int.max_value()
  require request.are_each_next(way, picks), request.are_new_offers(picks)
  require request.is_next(way, was, request.money_after(picks), pick)

  claim 0 <= pick.node < was.size and 1 <= pick.cost <= request.money_after(picks)
  claim request.with_picks(more) == was.with_item_at(pick.node, true)
  claim request.total_with(more) == request.total_with(picks) + pick.gain
  claim 0 <= request.total_with(more) <= max_total
  claim request.are_each_next(way, more) and request.are_new_offers(more)

  prove 0 <= pick.node < was.size
  prove request.with_picks(more) == was.with_item_at(pick.node, true)
  protected_gains_nothing(request.network, request.orders, request.measure, was, pick.node)
  prove not was[pick.node]
  total_over_fits(
    request.network,
    request.orders,
    request.measure,
    request.with_picks(more),
    request.orders.size,
  )
}

// The first pick by gain is as good as any one offer, and the later ones only add to it.
proof fn by_gain_beats_each_offer(request: Request, made: Plan) {
  require made.way is :by_gain, request.is_greedy(made)
  require made.total_after == made.total_before + made.picks.sum(pick => pick.gain)
  claim request.beats_each_offer(made)

  prove every pick in made.picks { pick.gain > 0 }

  if made.picks.first() is some(first) {
    prove request.is_next(:by_gain, request.with_picks([]), request.budget, first)
  }
}

proof fn one_next_pick(
  request: Request,
  way: Way,
  is_protected: [Bool],
  money: Int,
  a: PlanPick,
  b: PlanPick,
) {
  require are_offers(request.network.node_count, request.offers)
  require request.is_next(way, is_protected, money, a), request.is_next(way, is_protected, money, b)
  claim a == b
}

proof fn picks_agree(request: Request, way: Way, a: [PlanPick], b: [PlanPick], count: Int) {
  require are_offers(request.network.node_count, request.offers)
  require request.are_each_next(way, a), request.are_each_next(way, b)
  require 0 <= count <= a.size, count <= b.size
  claim a[..count] == b[..count]

  if count > 0 {
    (at, done) = (count - 1, a[..count - 1])
    picks_agree(request, way, a, b, at)
    one_next_pick(request, way, request.with_picks(done), request.money_after(done), a[at], b[at])
  }
}

// The rules leave no choice, so each way has just one plan.
proof fn one_plan_each_way(request: Request, a: Plan, b: Plan) {
  require are_offers(request.network.node_count, request.offers)
  require a.way == b.way, request.is_greedy(a), request.is_greedy(b)
  claim a == b

  count = min(a.picks.size, b.picks.size)
  done = a.picks[..count]
  picks_agree(request, a.way, a.picks, b.picks, count)
  if a.picks.size > count {
    prove request.is_next(
      a.way,
      request.with_picks(done),
      request.money_after(done),
      a.picks[count],
    )
  } else if b.picks.size > count {
    prove request.is_next(
      a.way,
      request.with_picks(done),
      request.money_after(done),
      b.picks[count],
    )
  }
}

// The order of the offers never changes a plan, or whether one is refused.
pub proof fn offer_order_is_ignored(
  network: Network,
  orders: [List<Int>],
  measure: Measure,
  offers: [Offer],
  shuffled: [Offer],
  budget: Int,
  protected: [Int],
) {
  spec first = Request { network, orders, measure, offers, budget, protected }
  spec second = Request { ..first, offers: shuffled }

  require is_permutation(offers, shuffled)

  claim first.is_valid() == second.is_valid()
  claim if plan(network, orders, measure, offers, budget, protected) returns a {
    if plan(network, orders, measure, shuffled, budget, protected) returns b { a == b }
  }

  shuffling_keeps_plan(network, orders, measure, offers, shuffled, budget, protected, none)
}

// Nor does it change a plan for which a way is preferred.
pub proof fn offer_order_is_ignored_with_preference(
  network: Network,
  orders: [List<Int>],
  measure: Measure,
  offers: [Offer],
  shuffled: [Offer],
  budget: Int,
  protected: [Int],
  way: Way,
) {
  require is_permutation(offers, shuffled)
  claim if plan(network, orders, measure, offers, budget, protected, way) returns a {
    if plan(network, orders, measure, shuffled, budget, protected, way) returns b { a == b }
  }

  shuffling_keeps_plan(network, orders, measure, offers, shuffled, budget, protected, way)
}

proof fn shuffling_keeps_plan(
  network: Network,
  orders: [List<Int>],
  measure: Measure,
  offers: [Offer],
  shuffled: [Offer],
  budget: Int,
  protected: [Int],
  prefer: Way?,
) {
  spec first = Request { network, orders, measure, offers, budget, protected }
  spec second = Request { ..first, offers: shuffled }

  require is_permutation(offers, shuffled)

  claim if plan(network, orders, measure, offers, budget, protected, prefer) returns a {
    if plan(network, orders, measure, shuffled, budget, protected, prefer) returns b { a == b }
  }

  if plan(network, orders, measure, offers, budget, protected, prefer) returns a {
    if plan(network, orders, measure, shuffled, budget, protected, prefer) returns b {
      still_greedy(first, second, a)
      still_greedy(second, first, b)
      one_plan_each_way(first, a, b)
    }
  }
}

proof fn still_greedy(first: Request, second: Request, made: Plan) {
  require identical(second, Request { ..first, offers: second.offers })
  require is_permutation(first.offers, second.offers), first.is_greedy(made)
  claim second.is_greedy(made)
  claim if first.beats_each_offer(made) { second.beats_each_offer(made) }

  prove every offer in first.offers { second.offers.has(offer) }
  prove every offer in second.offers { first.offers.has(offer) }
}
