// The words that a caller sees for each way of being refused.

import odds { Chance, Network, Period, Policy, Problem }
import ./samples { chain, closed, edge, open }

fn refusal<T>(call: fn() -> T fails Problem) -> Text {
  _ = call() catch problem { return "{problem}" }
  "accepted"
}

// Edge 2 has the table, and no node or row has that number.
fn table_refusal(rows: [(Int, Int)]) -> Text {
  good = edge(0, 1, [(1, 1)])
  refusal(() => Network(5, [good, good, edge(3, 4, rows), good]))
}

test table_refusal {
  [(7, 1)]                       => "accepted"
  [(0, 7)]                       => "edge 2 has a duration of less than one tick"
  [(7, 1), (0, 0)]               => "edge 2 has a duration of less than one tick"
  [(7, 9), (8, -1)]              => "edge 2 has a negative weight"
  []                             => "edge 2 has no outcome with a weight above zero"
  [(7, 0)]                       => "edge 2 has no outcome with a weight above zero"
  [(7, Int.max_value()), (8, 1)] => "the weights of edge 2 add up to more than an Int holds"
}

fn period_refusal(periods: [Period]) -> Text {
  good = edge(0, 1, [(1, 1)], [closed(10, 30)])
  refusal(() => Network(5, [good, good, edge(3, 4, [(1, 1)], periods), good]))
}

test period_refusal {
  [closed(21, 30), open(10, 20, [(7, 1)])]       => "accepted"
  [closed(Int.min_value(), Int.max_value())]     => "accepted"
  [open(10, 20, [(7, 1)]), closed(20, 30)]       => "edge 2 has two periods that share tick 20"
  [closed(5, 6), closed(40, 50), closed(0, 9)]   => "edge 2 has two periods that share tick 5"
  [closed(7, 7), closed(7, 7)]                   => "edge 2 has two periods that share tick 7"
  [closed(20, 10)]                               => "edge 2 has a period whose first tick, 20, is after its last, 10"
  [open(10, 20, [(0, 1)])]                       => "edge 2 has a duration of less than one tick"
  [open(10, 20, [(7, 9), (8, -1)])]              => "edge 2 has a negative weight"
  [open(10, 20, [])]                             => "edge 2 has no outcome with a weight above zero"
  [open(10, 20, [(7, Int.max_value()), (8, 1)])] => "the weights of edge 2 add up to more than an Int holds"
}

test "a policy needs a deadline if any edge has a period" {
  network = Network(2, [edge(0, 1, [(15, 3), (40, 1)]), edge(1, 0, [(10, 1)], [closed(480, 539)])])
  expect refusal(() => Policy(network, 1, 60))
    == "the network has periods, so the policy needs a deadline"
}

test "every call names the node that doesn't exist" {
  policy = Policy(chain(5, [(1, 1)]), 5, 30)
  node = each(-1, 6, 9)
  words = "there is no node {node}"
  expect refusal(() => Network(6, [edge(node, 1, [(1, 1)])])) == words
  expect refusal(() => Network(6, [edge(1, node, [(1, 1)])])) == words
  expect refusal(() => Policy(policy.network, node, 30)) == words
  expect refusal(() => policy.ranges(node).size) == words
  expect refusal(() => policy.advice(node, 3)) == words
  expect refusal(() => policy.chance(node, 3)) == words
  expect refusal(() => policy.budget_for(node, 0.5)) == words
  expect refusal(() => policy.compare(node, [])) == words
}

test "a budget that's refused is told the limit" {
  // A slow trip is late with 30 ticks, but can be on time with 40.
  network = chain(5, [(1, 1), (33, 1)])
  expect refusal(() => Policy(network, 5, -1)) == "max_budget is negative"

  policy = Policy(network, 5, 30)
  both = policy.compare(4, [4])
  words = "the budget is above max_budget, which is 30"
  expect refusal(() => policy.advice(0, 40)) == words
  expect refusal(() => policy.chance(0, 40)) == words
  expect refusal(() => both.policy.chance(40)) == words
  expect refusal(() => both.route.chance(40)) == words
}

// The route has to lead from node 2 to node 5, by edges 2, 3 and 4.
fn route_refusal(route: [Int]) -> Text {
  refusal(() => Policy(chain(5, [(1, 1)]), 5, 30).compare(2, route))
}

test route_refusal {
  [2, 3, 4] => "accepted"
  [2, 7]    => "there is no edge 7"
  [2, 4]    => "the route has a gap before its edge at position 1"
  [2, 3]    => "the route ends at node 4, which isn't the destination"
}

fn confidence_refusal(text: Str) -> Text { refusal(() => Chance.from_text(text)) }

test confidence_refusal {
  "0.95"                  => "accepted"
  "95%"                   => "the confidence isn't a decimal number, such as 0.95"
  "95"                    => "the confidence isn't from 0 to 1"
  "0.9000000000000000001" => "the confidence has a nonzero digit past 18 decimal places"
}
