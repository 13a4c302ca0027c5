// Lemmas about the rounded average over an edge's outcomes, of a value that depends on the ticks.

import ./model { certain, rounded }
import ./network { Outcome, is_valid_table, is_well_formed, total_weight }

pub spec fn average(outcomes: [Outcome], value: fn(Int) -> Int) -> Int {
  rounded(weighted_sum(outcomes, value), total_weight(outcomes))
}

pub spec fn weighted_sum(outcomes: [Outcome], value: fn(Int) -> Int) -> Int {
  outcomes.sum(outcome => outcome.weight * value(outcome.ticks))
}

pub proof fn average_grows(outcomes: [Outcome], low: fn(Int) -> Int, high: fn(Int) -> Int) {
  require outcomes.size == 0 or is_valid_table(outcomes)
  require every outcome in outcomes {
    outcome.weight == 0 or low(outcome.ticks) <= high(outcome.ticks)
  }

  claim average(outcomes, low) <= average(outcomes, high)

  sum_grows(outcomes, low, high)
}

proof fn sum_grows(outcomes: [Outcome], low: fn(Int) -> Int, high: fn(Int) -> Int) {
  require is_well_formed(outcomes)
  require every outcome in outcomes {
    outcome.weight == 0 or low(outcome.ticks) <= high(outcome.ticks)
  }

  claim weighted_sum(outcomes, low) <= weighted_sum(outcomes, high)
  decreases outcomes.size

  last = outcomes.last() else return
  sum_grows(outcomes[..outcomes.size - 1], low, high)
  if last.weight > 0 {
    product_grows(last.weight, low(last.ticks), high(last.ticks))
  }
}

// An average stays within its values' limit, and is 0 or certain only if every possible outcome is.
pub proof fn average_within(outcomes: [Outcome], value: fn(Int) -> Int, limit: Int) {
  require outcomes.size == 0 or is_valid_table(outcomes)
  require every outcome in outcomes { 0 <= value(outcome.ticks) <= limit }
  require limit >= 0

  spec mean = average(outcomes, value)

  claim 0 <= mean <= limit
  claim (mean > 0) == any outcome in outcomes { outcome.weight > 0 and value(outcome.ticks) > 0 }
  claim if limit == certain {
    (mean == limit)
      == (outcomes.size > 0
        and every outcome in outcomes { outcome.weight == 0 or value(outcome.ticks) == limit })
  }

  sum_within(outcomes, value, limit)
}

proof fn sum_within(outcomes: [Outcome], value: fn(Int) -> Int, limit: Int) {
  require is_well_formed(outcomes)
  require every outcome in outcomes { 0 <= value(outcome.ticks) <= limit }

  spec sum = weighted_sum(outcomes, value)

  claim 0 <= sum <= total_weight(outcomes) * limit
  claim (sum > 0) == any outcome in outcomes { outcome.weight > 0 and value(outcome.ticks) > 0 }
  claim (sum == total_weight(outcomes) * limit)
    == every outcome in outcomes { outcome.weight == 0 or value(outcome.ticks) == limit }

  decreases outcomes.size

  last = outcomes.last() else return
  sum_within(outcomes[..outcomes.size - 1], value, limit)
  product_grows(last.weight, 0, value(last.ticks))
  product_grows(last.weight, value(last.ticks), limit)
}

proof fn product_grows(weight: Int, low: Int, high: Int) {
  require weight >= 0 and low <= high
  claim weight * low <= weight * high
  claim (weight * low == weight * high) == (weight == 0 or low == high)
}
