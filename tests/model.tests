// A slow, plain version of the package, written from the spec. It shares only types with it.

import crumble { Drop, Link, Measure, Network, Offer, Plan, PlanPick, Point, Spread, Summary, Way }

// Counts a point from nothing, by searching outward from each node that's up.
pub fn direct_count(network: Network, failed: [Int], protected: [Int]) -> Point {
  is_up = List.filled_by(network.node_count, node => protected.has(node) or not failed.has(node))
  reached = List.filled_by(network.node_count, node => reachable(network, is_up, node))
  Point {
    largest: reached.map(nodes => nodes.size).max() else 0,
    pairs: reached.sum(nodes => max(nodes.size - 1, 0)) / 2,
    served: network.demands.filter(it => reached[it.from].has(it.to)).sum(it => it.amount),
  }
}

fn reachable(network: Network, is_up: [Bool], start: Int) -> List<Int> {
  if not is_up[start] { return [] }
  var found: List<Int> = [start], at = 0
  while at < found.size {
    for link in network.links {
      if link.from == found[at] and is_up[link.to] { found.push_unique(link.to) }
      if link.to == found[at] and is_up[link.from] { found.push_unique(link.from) }
    }

    at += 1
  }

  found
}

// Looks through all the links for each of the other nodes.
pub fn direct_degree(network: Network, node: Int) -> Int {
  List.filled_by(network.node_count, other => other).count(other => {
    other != node
      and (network.links.has(Link { from: node, to: other })
        or network.links.has(Link { from: other, to: node }))
  })
}

// Takes out the node with the lowest number, again and again, with no sort.
pub fn direct_ranking(numbers: [F64]) -> List<Int> {
  var left = List.filled_by(numbers.size, node => node), order = List<Int>()
  while not left.is_empty() {
    var lowest = 0
    for at, node in left {
      if numbers[node] < numbers[left[lowest]] { lowest = at }
    }

    order.push(left.remove(lowest))
  }

  order
}

// Counts one measure at the start of an order, and after each of its steps.
pub fn direct_values(
  network: Network,
  order: [Int],
  measure: Measure,
  protected: [Int] = [],
) -> List<Int> {
  List.filled_by(order.size + 1, step => {
    point = direct_count(network, order[..step], protected)
    match measure {
      :largest => point.largest
      :pairs => point.pairs
      :served => point.served
    }
  })
}

// Lists every step of every curve, and takes the first that has the largest loss.
pub fn direct_drop(rows: [List<Int>]) -> Drop? {
  var drops = List<Drop>()
  for curve, row in rows {
    for step in 1..row.size {
      drops.push(Drop { curve, step, loss: row[step - 1] - row[step] })
    }
  }

  most = try drops.map(drop => drop.loss).filter(loss => loss > 0).max()
  drops.first_where(drop => drop.loss == most)
}

// Takes a row of values for each curve. They have to be small enough for an F64 to add up exactly.
pub fn direct_summary(rows: [List<Int>]) -> Summary {
  columns = List.filled_by(rows[0].size, step => rows.map(row => row[step]))
  spreads = columns.map(column => {
    sorted = column.sorted()
    Spread {
      lowest: sorted[0],
      mean: F64(sorted.sum()) / F64(sorted.size),
      highest: sorted[sorted.size - 1],
    }
  })

  start = columns[0].sum()
  if start == 0 {
    return Summary { spreads, share_kept: none, half_life: none, sharpest_drop: none }
  }

  Summary {
    spreads,
    share_kept: F64(rows.sum(row => row.sum())) / F64(rows.sum(row => row[0] * row.size)),
    half_life: columns.find_where(column => start - column.sum() >= column.sum()),
    sharpest_drop: direct_drop(rows),
  }
}

// Adds up a measure at every point of every order.
pub fn direct_total(
  network: Network,
  orders: [List<Int>],
  measure: Measure,
  protected: [Int],
) -> Int {
  orders.sum(order => direct_values(network, order, measure, protected).sum())
}

// Makes one way's plan, counting each offer's gain from nothing for each pick. The gains and costs
// have to be small enough for an F64 to tell their quotients apart.
pub fn direct_plan(
  network: Network,
  orders: [List<Int>],
  measure: Measure,
  offers: [Offer],
  budget: Int,
  already: [Int],
  way: Way,
) -> Plan {
  var protected = copy already, picks = List<PlanPick>()
  loop {
    spent = picks.sum(it => it.cost)
    total = direct_total(network, orders, measure, protected)
    choices = offers
      .map(it => PlanPick {
        node: it.node,
        cost: it.cost,
        gain: direct_total(network, orders, measure, protected + [it.node]) - total,
      })
      .filter(it => it.gain > 0 and spent + it.cost <= budget)
    best = match way {
      :by_value => choices.max_by(it => (F64(it.gain) / F64(it.cost), it.gain, -it.node))
      :by_gain => choices.max_by(it => (it.gain, -it.cost, -it.node))
    }

    total_before = direct_total(network, orders, measure, already)
    pick = best else return Plan { way, picks, spent, total_before, total_after: total }
    protected.push(pick.node)
    picks.push(pick)
  }
}
