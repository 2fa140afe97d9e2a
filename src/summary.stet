// Sums up how one measure decays over some curves.

part of crumble

// One step of one curve, from point step - 1 to point step. Its node is order[step - 1].
pub data Drop { curve: Int, step: Int, loss: Int }

// How a measure varies over the curves at one point.
pub data Spread { lowest: Int, mean: F64, highest: Int }

pub data Summary {
  // One for each point of the curves.
  spreads: List<Spread>,
  // The mean over all the points, as a share of the mean at the start, or none if that's 0.
  share_kept: F64?,
  // The first step after which the mean is at most half of what it was at the start, or none if it
  // never falls that far or started at 0.
  half_life: Int?,
  sharpest_drop: Drop?,
}

pub fn Curve.value(self, step: Int, measure: Measure) -> Int {
  require 0 <= step < @points.size

  value_of(@points[step], measure)
}

// Returns the step that loses the most in any of the curves, or none if nothing is ever lost. A tie
// goes to the earlier curve, and then to the earlier step.
pub fn sharpest_drop(curves: [Curve], measure: Measure) -> Drop? {
  // The drop that's reported happened.
  claim if result is some(drop) { is_drop(curves, measure, drop) }

  // No step loses more.
  claim every curve in curves { loses_at_most(curve, measure, result?.loss else 0) }

  // Every earlier step loses less.
  claim if result is some(drop) { is_first_to_lose(curves, measure, drop) }

  claim never panics

  var sharpest: Drop? = none
  for index, curve in curves {
    for step in 1..curve.points.size {
      loss = curve.value(step - 1, measure) - curve.value(step, measure)
      if loss > (sharpest?.loss else 0) { sharpest = Drop { curve: index, step, loss } }
    }
  }

  sharpest
}

// The curves have to be equally long, since a short one says nothing about the later steps.
pub fn summarize(curves: [Curve], measure: Measure) -> Summary fails Problem {
  spec exact_totals = totals_of(curves, measure)

  claim succeeds == (curves.size > 0 and are_equally_long(curves))
  claim if succeeds {
    result.spreads.size == curves[0].points.size
      and every step, spread in result.spreads { is_spread(curves, step, measure, spread) }
  }

  claim if succeeds { is_share_kept(exact_totals, result.share_kept) }

  // Rounding doesn't put a mean or the share kept out of range. The prover only follows it for
  // totals that fit in an Int.
  claim if succeeds {
    every step, spread in result.spreads {
      if exact_totals[step] <= Int.max_value() { is_mean_in_range(spread) }
    }
  }

  claim if succeeds { is_share_in_range(exact_totals, result.share_kept) }

  claim if succeeds { is_half_life(exact_totals, result.half_life) }
  claim if succeeds { result.sharpest_drop == sharpest_drop(curves, measure) }
  claim never panics except [more_than_memory_holds]
  claim before more_than_memory_holds() { curves.size * curves[0].points.size > Int.max_value() }

  first = curves.first() else fail :no_curves
  if curves.any(curve => curve.points.size != first.points.size) { fail :uneven_curves }
  if i128(curves.size) * first.points.size > Int.max_value() { more_than_memory_holds() }

  var spreads = List<Spread>(), totals = List<i128>()
  for step in 0..first.points.size {
    invariant spreads.size == step and totals.size == step

    // Each point so far has its exact total, and its spread.
    invariant every at in 0..step {
      totals[at] == total_at(curves, at, measure) and is_spread(curves, at, measure, spreads[at])
    }

    (spread, total) = spread_and_total(curves, step, measure)
    spreads.push(spread)
    totals.push(total)
  }

  prove totals == exact_totals
  prove every step, total in totals { 0 <= total <= Int.max_value() * curves.size } by {
    sum_bounds(curves, curve => value_at(curve, step, measure), 0, Int.max_value())
  }

  prove every total in totals { total <= totals[0] }
  proof totals_fit(totals, curves.size)
  Summary {
    spreads,
    share_kept: share_kept(totals),
    half_life: half_life(totals),
    sharpest_drop: sharpest_drop(curves, measure),
  }
}

fn spread_and_total(curves: [Curve], step: Int, measure: Measure) -> (Spread, i128) {
  proved require curves.size > 0, every curve in curves { 0 <= step < curve.points.size }
  claim result.1 == total_at(curves, step, measure) and is_spread(curves, step, measure, result.0)
  claim if result.1 <= Int.max_value() { is_mean_in_range(result.0) }

  var lowest = curves[0].value(step, measure), highest = lowest, total: i128 = 0
  for curve in curves {
    value = curve.value(step, measure)
    lowest = min(lowest, value)
    highest = max(highest, value)
    total += value
  }

  // A total above 2^53 is rounded, which could put the mean just outside its values.
  mean = (F64(total) / F64(curves.size)).clamp(F64(lowest), F64(highest))
  (Spread { lowest, mean, highest }, total)
}

// Multiplies before it rounds, so that a measure which never falls keeps exactly 1.
fn share_kept(totals: [i128]) -> F64? {
  proved require totals.size > 0, every total in totals { total >= 0 }
  proved require totals.sum() <= max_total, totals[0] * totals.size <= max_total
  proved require every total in totals { total <= totals[0] }
  claim is_share_kept(totals, result) and is_share_in_range(totals, result)

  if totals[0] == 0 { return none }
  proof share_fits(totals.sum(), totals[0] * totals.size)
  F64(totals.sum()) / F64(totals[0] * totals.size)
}

// Compares exact totals, since rounding a mean could move the answer by a step.
fn half_life(totals: [i128]) -> Int? {
  proved require totals.size > 0, totals[0] >= 0
  claim is_half_life(totals, result)

  if totals[0] == 0 { return none }
  totals.find_where(total => total <= totals[0] / 2)
}

spec fn value_at(curve: Curve, step: Int, measure: Measure) -> Int {
  point = curve.points.get(step) else return 0
  match measure {
    :largest => point.largest
    :pairs => point.pairs
    :served => point.served
  }
}

spec fn total_at(curves: [Curve], step: Int, measure: Measure) -> Int {
  curves.sum(curve => value_at(curve, step, measure))
}

// For each point, the measure added up over the curves. That's its mean times the number of curves.
spec fn totals_of(curves: [Curve], measure: Measure) -> [Int] {
  first = curves.first() else return []
  range_list(0, first.points.size).map(step => total_at(curves, step, measure))
}

spec fn are_equally_long(curves: [Curve]) -> Bool {
  every curve in curves { curve.points.size == curves[0].points.size }
}

spec fn is_spread(curves: [Curve], step: Int, measure: Measure, spread: Spread) -> Bool {
  mean = F64(total_at(curves, step, measure)) / F64(curves.size)
  (every it in curves {
    spread.lowest <= value_at(it, step, measure) <= spread.highest
  })
    and (any it in curves { value_at(it, step, measure) == spread.lowest })
    and (any it in curves { value_at(it, step, measure) == spread.highest })
    and identical(spread.mean, mean.clamp(F64(spread.lowest), F64(spread.highest)))
}

// The area under the curves, as a share of what it would be if nothing had been lost.
spec fn is_share_kept(totals: [Int], share: F64?) -> Bool {
  start = totals.first() else return false
  kept = share else return start == 0
  start != 0 and identical(kept, F64(totals.sum()) / F64(start * totals.size))
}

spec fn is_mean_in_range(spread: Spread) -> Bool {
  F64(spread.lowest) <= spread.mean <= F64(spread.highest)
}

spec fn is_share_in_range(totals: [Int], share: F64?) -> Bool {
  start = totals.first() else return false
  kept = share else return true
  start * totals.size > Int.max_value() or 0.0 <= kept <= 1.0
}

// Whether this is the first step at which no more than half is left.
spec fn is_half_life(totals: [Int], half_life: Int?) -> Bool {
  start = totals.first() else return false
  step = half_life else return start == 0 or every total in totals { 2 * total > start }
  start > 0
    and 0 < step < totals.size
    and 2 * totals[step] <= start
    and every total in totals[..step] { 2 * total > start }
}

spec fn loss_in(curve: Curve, step: Int, measure: Measure) -> Int {
  value_at(curve, step - 1, measure) - value_at(curve, step, measure)
}

spec fn is_drop(curves: [Curve], measure: Measure, drop: Drop) -> Bool {
  curves.get(drop.curve) is some(curve)
    and 1 <= drop.step < curve.points.size
    and drop.loss > 0
    and drop.loss == loss_in(curve, drop.step, measure)
}

spec fn loses_at_most(curve: Curve, measure: Measure, most: Int) -> Bool {
  every step in 1..curve.points.size { loss_in(curve, step, measure) <= most }
}

// Whether the earlier curves, and the earlier steps of the drop's own, all lose less than it does.
spec fn is_first_to_lose(curves: [Curve], measure: Measure, drop: Drop) -> Bool {
  every index, curve in curves {
    every step in 1..curve.points.size {
      is_earlier = index < drop.curve or (index == drop.curve and step < drop.step)
      not is_earlier or loss_in(curve, step, measure) < drop.loss
    }
  }
}
