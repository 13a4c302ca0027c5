// The chance of arriving on time by way of one edge.

import ./averages { average, weighted_sum }
import ./curve { Chance, Curve }
import ./model { certain }
import ./network { Outcome, is_valid_table, total_weight }

// Returns the chance of arriving within `budget` after first taking an edge with these outcomes.
// `onward` has the chances from the edge's far end. Every outcome takes at least a tick, so it only
// has to cover the smaller budgets.
internal fn chance_by_edge(outcomes: [Outcome], onward: Curve, budget: Int) -> Chance {
  proved require is_valid_table(outcomes) and budget >= 0
  claim result.units == average(outcomes, ticks => onward.units_at(budget - ticks))

  var weighted: i128 = 0, total = 0
  for at, outcome in outcomes {
    invariant total == total_weight(outcomes[..at]) and 0 <= weighted <= total * certain
    invariant weighted == weighted_sum(outcomes[..at], ticks => onward.units_at(budget - ticks))

    prove total_weight(outcomes[..at + 1]) <= total_weight(outcomes)
    weighted += i128(outcome.weight) * onward.at(budget - outcome.ticks).units
    total += outcome.weight
  }

  // This is the package's only rounding. It rounds down, so that a risk never turns into certainty,
  // but stops short of 0, so that a long shot never turns hopeless.
  if weighted == 0 { 0 } else { Chance.units(max(Int(weighted / total), 1)) }
}
