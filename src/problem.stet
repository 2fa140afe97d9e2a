// The reasons why input is refused.

pub type Problem =
  | bad_node_count(Int)
  | unknown_node(Int)
  | negative_demand(Int)
  | too_much_demand
  | repeated_node(Int)
  | wrong_number_count(Int)
  | not_a_number(Int)
  | bad_order_count(Int)
  | bad_pick_count(Int)
  | no_curves
  | uneven_curves
  // A node, and the cost that it was offered at.
  | bad_cost(Int, Int)
  | repeated_offer(Int)
  | bad_budget(Int)

Problem is Shown {
  fn text(self) -> Text {
    match self {
      :bad_node_count(count) => "a network has from 0 to 2^32 nodes, and not {count}"
      :unknown_node(node) => "the network has no node {node}"
      :negative_demand(amount) => "a demand of {amount} is negative"
      :too_much_demand => "the demands add up to more than 2^63 - 1"
      :repeated_node(node) => "node {node} is in an order twice"
      :wrong_number_count(count) => "each node needs one number, but the list has {count}"
      :not_a_number(node) => "the number for node {node} is NaN"
      :bad_order_count(count) => "the number of orders has to be from 0 to 2^56, and not {count}"
      :bad_pick_count(count) => "the number of picks has to be 0 or more, and not {count}"
      :no_curves => "there are no curves to summarize"
      :uneven_curves => "the curves have different numbers of steps"
      :bad_cost(node, cost) => "the cost of node {node} has to be 1 or more, and not {cost}"
      :repeated_offer(node) => "node {node} is offered twice"
      :bad_budget(budget) => "a budget of {budget} is negative"
    }
  }
}
