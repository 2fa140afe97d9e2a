// Sums up how one measure decays over some curves.

part of crumble

pub type Measure = largest | pairs | served

// One step of one curve, from point step - 1 to point step. Its node is order[step - 1].
pub data Drop { curve: Int, step: Int, loss: Int }

// How a measure varies over the curves at one point.
pub data Spread { lowest: Int, mean: F64, highest: Int }

pub data Summary {
  // One for each point of the curves.
  spreads: List<Spread>,
  // The mean over all the points, as a share of the mean at the start, or none if that's 0.
  share_kept: F64?,
  // The first step after which the mean is at most half of what it was at the start, or none if it
  // never falls that far or started at 0.
  half_life: Int?,
  sharpest_drop: Drop?,
}

pub fn Curve.value(self, step: Int, measure: Measure) -> Int {
  require 0 <= step < @points.size

  point = @points[step]
  match measure {
    :largest => point.largest
    :pairs => point.pairs
    :served => point.served
  }
}

// Returns the step that loses the most in any of the curves, or none if nothing is ever lost. A tie
// goes to the earlier curve, and then to the earlier step.
pub fn sharpest_drop(curves: [Curve], measure: Measure) -> Drop? {
  // The drop that's reported happened.
  claim if result is some(drop) { is_drop(curves, measure, drop) }

  // No step loses more.
  claim every curve in curves { loses_at_most(curve, measure, result?.loss else 0) }

  // Every earlier step loses less.
  claim if result is some(drop) { is_first_to_lose(curves, measure, drop) }

  var sharpest: Drop? = none
  for index, curve in curves {
    for step in 1..curve.points.size {
      loss = curve.value(step - 1, measure) - curve.value(step, measure)
      if loss > (sharpest?.loss else 0) { sharpest = Drop { curve: index, step, loss } }
    }
  }

  sharpest
}

// The curves have to be equally long, since a short one says nothing about the later steps.
pub fn summarize(curves: [Curve], measure: Measure) -> Summary fails Problem {
  claim if succeeds { result.sharpest_drop == sharpest_drop(curves, measure) }

  first = curves.first() else fail :no_curves
  if curves.any(curve => curve.points.size != first.points.size) { fail :uneven_curves }

  var spreads = List<Spread>(), totals = List<i128>()
  for step in 0..first.points.size {
    var lowest = first.value(step, measure), highest = lowest, total: i128 = 0
    for curve in curves {
      value = curve.value(step, measure)
      lowest = min(lowest, value)
      highest = max(highest, value)
      total += value
    }

    // A total above 2^53 is rounded, which could put the mean just outside its values.
    mean = (F64(total) / F64(curves.size)).clamp(F64(lowest), F64(highest))
    spreads.push(Spread { lowest, mean, highest })
    totals.push(total)
  }

  Summary {
    spreads,
    share_kept: share_kept(totals),
    half_life: half_life(totals),
    sharpest_drop: sharpest_drop(curves, measure),
  }
}

// Multiplies before it rounds, so that a measure which never falls keeps exactly 1.
fn share_kept(totals: [i128]) -> F64? {
  if totals[0] == 0 { return none }
  F64(totals.sum()) / F64(totals[0] * totals.size)
}

// Compares exact totals, since rounding a mean could move the answer by a step.
fn half_life(totals: [i128]) -> Int? {
  if totals[0] == 0 { return none }
  totals.find_where(total => total <= totals[0] / 2)
}

spec fn loss_in(curve: Curve, step: Int, measure: Measure) -> Int {
  require 1 <= step < curve.points.size

  (earlier, later) = (curve.points[step - 1], curve.points[step])
  match measure {
    :largest => earlier.largest - later.largest
    :pairs => earlier.pairs - later.pairs
    :served => earlier.served - later.served
  }
}

spec fn is_drop(curves: [Curve], measure: Measure, drop: Drop) -> Bool {
  curves.get(drop.curve) is some(curve)
    and 1 <= drop.step < curve.points.size
    and drop.loss > 0
    and drop.loss == loss_in(curve, drop.step, measure)
}

spec fn loses_at_most(curve: Curve, measure: Measure, most: Int) -> Bool {
  every step in 1..curve.points.size { loss_in(curve, step, measure) <= most }
}

// Whether the earlier curves, and the earlier steps of the drop's own, all lose less than it does.
spec fn is_first_to_lose(curves: [Curve], measure: Measure, drop: Drop) -> Bool {
  every index, curve in curves {
    every step in 1..curve.points.size {
      is_earlier = index < drop.curve or (index == drop.curve and step < drop.step)
      not is_earlier or loss_in(curve, step, measure) < drop.loss
    }
  }
}
