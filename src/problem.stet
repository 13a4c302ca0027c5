// Why an input was refused. Edges are named by their positions in the network's list.
pub type Problem =
  | no_such_node(Int)
  | ticks_not_positive(edge: Int)
  | negative_weight(edge: Int)
  | no_possible_outcome(edge: Int)
  | weights_too_large(edge: Int)
  | negative_max_budget
  | beyond_max_budget(max_budget: Int)
  | no_such_edge(Int)
  | route_has_gap(position: Int)
  | route_ends_elsewhere(node: Int)
  | period_is_backward(edge: Int, first: Int, last: Int)
  | periods_overlap(edge: Int, tick: Int)
  | deadline_needed
  | confidence_not_a_number
  | confidence_out_of_range
  | confidence_too_precise

Problem is Shown {
  fn text(self) -> Text {
    match self {
      :no_such_node(node) => "there is no node {node}"
      :ticks_not_positive(edge) => "edge {edge} has a duration of less than one tick"
      :negative_weight(edge) => "edge {edge} has a negative weight"
      :no_possible_outcome(edge) => "edge {edge} has no outcome with a weight above zero"
      :weights_too_large(edge) => "the weights of edge {edge} add up to more than an Int holds"
      :negative_max_budget => "max_budget is negative"
      :beyond_max_budget(max_budget) => "the budget is above max_budget, which is {max_budget}"
      :no_such_edge(edge) => "there is no edge {edge}"
      :route_has_gap(position) => "the route has a gap before its edge at position {position}"
      :route_ends_elsewhere(node) => "the route ends at node {node}, which isn't the destination"
      :period_is_backward(edge, first, last) =>
        "edge {edge} has a period whose first tick, {first}, is after its last, {last}"
      :periods_overlap(edge, tick) => "edge {edge} has two periods that share tick {tick}"
      :deadline_needed => "the network has periods, so the policy needs a deadline"
      :confidence_not_a_number => "the confidence isn't a decimal number, such as 0.95"
      :confidence_out_of_range => "the confidence isn't from 0 to 1"
      :confidence_too_precise => "the confidence has a nonzero digit past 18 decimal places"
    }
  }
}
