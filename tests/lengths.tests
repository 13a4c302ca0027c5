// The length of a period costs nothing in itself. These tests would never end if it did.

import odds { Edge, Network, Period, Policy }
import random
import ./samples { closed, edge, open }

// A number of ticks with 1 to 17 digits.
fn any_length(edit rng: random.Rng) -> Int { 1 + rng.below(10.pow(1 + rng.below(17))) }

// Periods of any length, with durations of any length, that are all over by tick -10.
fn early_periods(edit rng: random.Rng) -> List<Period> {
  var periods = List<Period>(), last = -10
  for _ in 0..rng.below(6) {
    first = last - any_length(edit rng)
    rows = List.filled_by(rng.below(4), _ => (any_length(edit rng), 1))
    periods.push(if rows.is_empty() { closed(first, last) } else { open(first, last, rows) })
    last = first - if rng.below(2) == 0 { 1 } else { any_length(edit rng) }
  }

  periods
}

// Whether a traveler who enters the edge with this budget is sure to have `needed` left after it.
fn leaves_enough(road: Edge, budget: Int, needed: Int) -> Bool {
  period = road.periods.first_where(each => each.first <= -budget <= each.last) else return true
  period.status is :open(outcomes) and outcomes.all(outcome => budget - outcome.ticks >= needed)
}

test "a certain traveler waits just while the edge is unsafe, however long that is" (seed: Int) {
  // Nodes 0 to 3 are in a line, and near the deadline each edge takes a tick.
  var rng = random.new(seed)
  edges = List.filled_by(3, node => edge(node, node + 1, [(1, 1)], early_periods(edit rng)))
  policy = Policy(Network(4, edges), 3, Int.max_value(), deadline: 0)
  for node, road in edges {
    expect policy.budget_for(node, 1) == 3 - node
    for range in policy.ranges(node)[1..] {
      for budget in [range.first, range.first + (range.last - range.first) / 2, range.last] {
        expect range.advice
          == if leaves_enough(road, budget, 2 - node) { :follow(node) } else { :wait }
      }
    }
  }
}
