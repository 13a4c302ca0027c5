// Finds how far above the largest budget a chance is sure to stay as it is, without working through
// those budgets. That's a curve's `horizon`.

import ./curve { Chance, Curve }
import ./network { Edge, Outcome }
import ./step { chance_by_edge }
import ./timetable { stretch_from }

// Returns the last budget, up to `limit`, before the edge may give more than `chance`. `onward` has
// the chances from its far end.
internal fn no_better_until(
  edge: Edge,
  deadline: Int,
  onward: Curve,
  chance: Chance,
  limit: Int,
) -> Int {
  if chance == 1 { return limit }

  // An edge is never better than its far end.
  var last = if onward.latest() <= chance { min(onward.horizon, limit) } else { onward.max_budget }
  var guess = 0
  while last < limit {
    decreases limit - last

    stretch = stretch_from(edge, deadline, last + 1, guess)
    end = min(stretch.last, limit)
    if may_beat(stretch.outcomes, onward, chance, end) {
      return last_unbeaten(stretch.outcomes, onward, chance, last, end)
    }

    last = end
    guess = stretch.earlier_periods
  }

  last
}

// Returns the budget before the first one after `start` at which the table may beat `chance`, given
// that it may at `end`. That's usually near `start`, so the steps double before they halve.
fn last_unbeaten(outcomes: [Outcome], onward: Curve, chance: Chance, start: Int, end: Int) -> Int {
  var low = start, high = end
  while high - low > 1 {
    decreases high - low

    probe = low + min(low - start + 1, (high - low) / 2)
    if may_beat(outcomes, onward, chance, probe) { high = probe } else { low = probe }
  }

  low
}

// Whether the table gives more than `chance`, or may lead to a budget whose chance isn't known.
fn may_beat(outcomes: [Outcome], onward: Curve, chance: Chance, budget: Int) -> Bool {
  outcomes.any(outcome => outcome.weight > 0 and budget - outcome.ticks > onward.horizon)
    or chance_by_edge(outcomes, onward, budget) > chance
}
