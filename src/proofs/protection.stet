// Lemmas for the claims on protect.

part of crumble

proof fn one_more_pick(network: Network, protected: [Int], picks: [Pick], pick: Pick) {
  require 0 <= pick.node < network.node_count
  claim with_picks(network, protected, picks + [pick])
    == with_picks(network, protected, picks).with_item_at(pick.node, true)
}

// A node that's protected already would gain nothing.
proof fn best_is_new(network: Network, orders: [List<Int>], is_protected: [Bool], pick: Pick) {
  require is_protected.size == network.node_count, is_best(network, orders, is_protected, pick)
  claim is_protected.get(pick.node) == false
    and pick.gain == gain_over(network, orders, :pairs, is_protected, pick.node)
}
