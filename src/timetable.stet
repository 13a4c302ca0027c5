// Finds the table that an edge has at each budget, as the budgets rise.

import ./model { table_at }
import ./network { Edge, Outcome, Period, are_in_order }

// An edge has these outcomes for the budgets from `first` to `last`. It has none while it's closed.
internal data Stretch {
  first: Int,
  last: Int,
  // This is a copy, so that the tables in use lie close together in memory.
  outcomes: List<Outcome>,
  // How many of the edge's periods come before it on the clock, which saves a search for the next.
  earlier_periods: Int,
}

internal spec fn Stretch.is_of(self, edge: Edge, deadline: Int) -> Bool {
  every budget: Int {
    if @first <= budget <= @last { table_at(edge, deadline - budget) == @outcomes }
  }
}

// Returns the stretch that starts at `budget`. `guess` is the previous one's `earlier_periods`, and
// only affects the speed.
internal fn stretch_from(edge: Edge, deadline: Int, budget: Int, guess: Int = 0) -> Stretch {
  proved require are_in_order(edge.periods)
  claim result.is_of(edge, deadline) and result.first == budget <= result.last

  // The clock can read less than the smallest Int, and a period can last longer than any budget.
  tick = i128(deadline) - budget
  begun = count_begun(edge.periods, tick, guess)
  ordinary = if edge.is_closed { edge.outcomes[..0] } else { edge.outcomes[..] }
  if begun == 0 {
    return Stretch { first: budget, last: Int.max_value(), outcomes: ordinary, earlier_periods: 0 }
  }

  period = edge.periods[begun - 1]
  if tick > period.last {
    last = Int(min(i128(deadline) - period.last - 1, Int.max_value()))
    return Stretch { first: budget, last, outcomes: ordinary, earlier_periods: begun }
  }

  last = Int(min(i128(deadline) - period.first, Int.max_value()))
  outcomes: [Outcome] = if period.status is :open(table) { table } else { [] }
  Stretch { first: budget, last, outcomes, earlier_periods: begun - 1 }
}

// Returns how many of the periods start at or before `tick`.
fn count_begun(periods: [Period], tick: i128, guess: Int) -> Int {
  claim 0 <= result <= periods.size
  claim result == 0 or periods[result - 1].first <= tick
  claim result == periods.size or tick < periods[result].first

  is_right = 0 <= guess <= periods.size
    and (guess == 0 or periods[guess - 1].first <= tick)
    and (guess == periods.size or tick < periods[guess].first)
  if is_right { guess } else { periods.partition_point(period => period.first <= tick) }
}
