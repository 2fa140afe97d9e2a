import crumble {
  Curve, Demand, Drop, Measure, Network, Spread, random_orders, replay, sharpest_drop, summarize,
}
import random
import ./builders { chain, random_network, random_scenario, split_network }
import ./model { direct_drop, direct_summary, direct_values }

test "a summary of two ways for a chain to fail" {
  // Their pairs are 10 6 3 1 0 0, and 10 6 1 0 0 0.
  curves = [replay(chain(5), [0, 1, 2, 3, 4]), replay(chain(5), [0, 2, 3, 1, 4])]
  summary = summarize(curves, :pairs)
  expect summary.spreads.map(spread => spread.mean) == [10.0, 6.0, 2.0, 0.5, 0.0, 0.0]
  expect summary.spreads[2] == Spread { lowest: 1, mean: 2.0, highest: 3 }
  expect summary.share_kept == 37.0 / 120.0
  expect summary.half_life == 2
  expect summary.sharpest_drop == Drop { curve: 1, step: 2, loss: 5 }
}

test "each measure has its own sharpest drop" {
  network = Network(5, chain(5).links, [Demand { from: 3, to: 4, amount: 70 }])
  curves = [replay(network, [0, 2, 4])]
  expect sharpest_drop(curves, :largest) == Drop { curve: 0, step: 2, loss: 2 }
  expect sharpest_drop(curves, :pairs) == Drop { curve: 0, step: 2, loss: 5 }
  expect sharpest_drop(curves, :served) == Drop { curve: 0, step: 3, loss: 70 }
}

test "of drops that tie, the first is reported" {
  curves = [replay(chain(3), [0, 1, 2]), replay(chain(3), [2, 1])]
  expect sharpest_drop(curves, :largest) == Drop { curve: 0, step: 1, loss: 1 }
}

test "an earlier curve wins a tie, even if its step is later" {
  curves = [replay(chain(3), [0, 2], protected: [0]), replay(chain(3), [0])]
  expect sharpest_drop(curves, :pairs) == Drop { curve: 0, step: 2, loss: 2 }
}

test "the sharpest drop is the first of the largest losses" (seed: u32, measure: Measure) {
  var rng = random.new(seed)
  (network, orders, _) = random_scenario(edit rng, rng.below(8), order_count: rng.below(5))
  expect sharpest_drop(orders.map(order => replay(network, order)), measure)
    == direct_drop(orders.map(order => direct_values(network, order, measure)))
}

test "exactly half counts as half gone, and more doesn't" {
  expect summarize([replay(chain(4), [0, 1])], :largest).half_life == 2
  expect summarize([replay(chain(5), [0, 1])], :largest).half_life is none
}

test "a measure that starts at 0 has nothing to lose" {
  summary = summarize([replay(chain(3), [0, 1, 2])], :served)
  expect summary.share_kept is none and summary.half_life is none and summary.sharpest_drop is none
}

test "if nothing fails, all is kept" {
  summary = summarize([replay(split_network(), [])], :served)
  expect summary.spreads == [Spread { lowest: 18, mean: 18.0, highest: 18 }]
  expect summary.share_kept == 1.0 and summary.half_life is none and summary.sharpest_drop is none
}

test "the largest demands can be summarized" {
  network = Network(2, chain(2).links, [Demand { from: 0, to: 1, amount: Int.max_value() }])
  summary = summarize(List.filled(3, replay(network, [0])), :served)
  expect summary.share_kept == 0.5 and summary.half_life == 1
  expect summary.sharpest_drop?.loss == Int.max_value()
}

// Above 2^53, an F64 can't hold every whole number, so each of these has a sum that rounds.
const awkward_amounts = [3_496_652_789_896_085, (1 << 53) + 1, (1 << 53) + 3]

test "a measure that never falls keeps a share of exactly 1" {
  network = Network(3, [], [Demand { from: 0, to: 0, amount: each(awkward_amounts) }])
  expect summarize([replay(network, [1, 2])], :served).share_kept == 1.0
}

test "the mean of equal values is that value" {
  amount = each(awkward_amounts)
  network = Network(1, [], [Demand { from: 0, to: 0, amount }])
  expect summarize(List.filled(3, replay(network, [])), :served).spreads[0].mean == F64(amount)
}

test "a summary needs curves of one length" {
  expect summarize([], :pairs) fails :no_curves
  expect summarize([replay(chain(3), [0]), replay(chain(3), [0, 1])], :pairs) fails :uneven_curves
  expect sharpest_drop([], :pairs) is none
}

test "a summary agrees with its curves" (seed: u32, measure: Measure) {
  var rng = random.new(seed)
  network = random_network(edit rng, rng.below(12))
  curves = random_orders(network, rng.between(1, 4), edit rng).map(order => replay(network, order))
  summary = summarize(curves, measure)

  expect summary.spreads.size == network.node_count + 1
  for step, spread in summary.spreads {
    values = curves.map(curve => curve.value(step, measure))
    expect spread.lowest == values.min() and spread.highest == values.max()
    expect spread.mean == F64(values.sum()) / F64(values.size)
    if step == 0 { continue }
    for curve in curves {
      loss = curve.value(step - 1, measure) - curve.value(step, measure)
      expect 0 <= loss <= (summary.sharpest_drop?.loss else 0)
    }
  }
}

// The curves may come from different networks, as when a planner compares designs.
test "a summary is that of direct counts" (seed: u32, measure: Measure) {
  var rng = random.new(seed), curves = List<Curve>(), rows = List<List<Int>>()
  steps = rng.below(8)
  for _ in 0..rng.between(1, 4) {
    network = random_network(edit rng, steps + rng.below(4))
    order = rng.sample(List.filled_by(network.node_count, node => node), steps)
    curves.push(replay(network, order))
    rows.push(direct_values(network, order, measure))
  }

  expect summarize(curves, measure) == direct_summary(rows)
}

test "rounding never puts a mean or the share kept out of range" (seed: u32) {
  var rng = random.new(seed)
  amount = rng.between(1, Int.max_value() >> rng.between(1, 20))
  demands = [Demand { from: 0, to: 0, amount }, Demand { from: 1, to: 1, amount: rng.below(3) }]
  network = Network(9, [], demands)
  curves = random_orders(network, rng.between(1, 9), edit rng)
    .map(order => replay(network, order, protected: [0]))
  summary = summarize(curves, :served)

  expect summary.share_kept is some(share) and 0.0 < share <= 1.0
  expect summary.spreads.all(it => F64(it.lowest) <= it.mean <= F64(it.highest))
}

test "the half-life is exact, even where the mean is rounded" {
  demands = [
    Demand { from: 0, to: 0, amount: 1 << 60 },
    Demand { from: 1, to: 1, amount: (1 << 60) + 1 },
  ]
  network = Network(2, [], demands)
  expect summarize([replay(network, [0, 1])], :served).half_life == 2
  expect summarize([replay(network, [1, 0])], :served).half_life == 1
}
