// Rush hours, closures and timetables.

import odds { Policy }
import ./samples { junction }

test "a deadline changes nothing if there are no periods" {
  plain = Policy(junction(), 2, 60)
  timed = Policy(junction(), 2, 60, deadline: each(500, Int.min_value(), Int.max_value()))
  for node in 0..4 {
    expect timed.ranges(node) == plain.ranges(node)
    for budget in 0..=60 {
      expect timed.chance(node, budget) == plain.chance(node, budget)
    }
  }

  expect timed.budget_for(0, 0.95) == 11 and timed.compare(0, [0, 1]).route.chance(7) == 0.6
}
