// Lemmas for the claims on summarize.

part of crumble

// The totals of some curves, whose values each fit in an Int, add up to less than an i128 holds.
proof fn totals_fit(totals: [Int], curve_count: Int) {
  spec most = Int.max_value() * curve_count

  require totals.size > 0, curve_count * totals.size <= Int.max_value()
  require every total in totals { 0 <= total <= most }

  claim totals.sum() <= max_total and totals[0] * totals.size <= max_total

  sum_bounds(totals, total => total, 0, most)
  prove totals[0] * totals.size <= most * totals.size
}

// Rounding can't make a share more than 1.
proof fn share_fits(kept: Int, whole: Int) {
  require 0 <= kept <= whole, whole > 0
  claim if whole <= Int.max_value() { 0.0 <= F64(kept) / F64(whole) <= 1.0 }
}
