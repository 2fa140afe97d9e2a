// How large the numbers can get. A measure at one point fits in an Int, so it's below 2^63, and the
// other bounds follow from how many points are added up.

// With more nodes than this, the number of pairs wouldn't fit in an Int.
pub const max_nodes = 1 << 32

// Bounds a gain over one order, which has at most max_nodes steps, and one more point than steps.
pub const max_order_gain: i128 = 1 << 96

// Bounds a prospect's gain, even before its correction is worked out. That has two terms, and each
// is within max_order_gain.
pub const max_prospect_gain: i128 = 2 * max_order_gain

// Bounds a total or a gain over all of a call's orders or curves, which have under 2^63 points.
pub const max_total: i128 = 1 << 126

// Bounds a gain while one order's is being added to it. The code for one order only knows that the
// gain was within max_total when it began. An i128 has room for both.
pub const max_running_gain: i128 = max_total + max_order_gain
