// Why a total fits in an i128.

part of crumble

proof fn total_over_fits(
  network: Network,
  orders: [List<Int>],
  measure: Measure,
  is_protected: [Bool],
  count: Int,
) {
  require 0 <= count <= orders.size
  claim 0
    <= total_over(network, orders[..count], measure, is_protected)
    <= Int.max_value() * points_in(orders[..count])
  claim points_in(orders[..count]) <= points_in(orders)

  if count > 0 {
    total_over_fits(network, orders, measure, is_protected, count - 1)
    total_from_fits(network, orders[count - 1], measure, is_protected, 0)
  }
}
