// The chance of arriving on time by way of one edge.

import ./averages { average, average_grows, average_within, weighted_sum }
import ./chance { Chance }
import ./curve { Curve }
import ./model { rounded }
import ./network { Outcome, is_valid_table, total_weight }

// model.stet has its own `certain`, in units, since it shares nothing with the code that it checks.
const certain: Chance = 1

// Returns the chance of arriving within `budget` after first taking an edge with these outcomes.
// `onward` has the chances from the edge's far end. Every outcome takes at least a tick, so it only
// has to cover the smaller budgets. A closed edge has no outcomes, and so no chance.
internal inline fn chance_by_edge(outcomes: [Outcome], onward: Curve, budget: Int) -> Chance {
  proved require (outcomes.size == 0 or is_valid_table(outcomes)) and budget >= 0
  claim result.units == average(outcomes, ticks => onward.units_at(budget - ticks))

  (weighted, total) = add_up(outcomes, onward, budget)
  divide(weighted, total)
}

// Returns the same chance if it's above `rival`, or else none. That saves most of the work for an
// edge that loses.
internal inline fn better_chance_by_edge(
  outcomes: [Outcome],
  onward: Curve,
  budget: Int,
  rival: Chance,
) -> Chance? {
  proved require (outcomes.size == 0 or is_valid_table(outcomes)) and budget >= 0

  spec mean = average(outcomes, ticks => onward.units_at(budget - ticks))

  claim if result is some(better) {
    rival.units < better.units == mean
  } else {
    mean <= rival.units
  }

  if rival > 0 and is_too_slow(outcomes, onward, budget, rival) { return none }
  (weighted, total) = add_up(outcomes, onward, budget)
  if weighted <= i128(total) * rival.units { return none }
  chance = divide(weighted, total)
  if chance > rival { chance } else { none }
}

// Returns the sum of each outcome's onward chance times its weight, in units, and the total weight.
inline fn add_up(outcomes: [Outcome], onward: Curve, budget: Int) -> (i128, Int) {
  proved require (outcomes.size == 0 or is_valid_table(outcomes)) and budget >= 0
  claim result.0 == weighted_sum(outcomes, ticks => onward.units_at(budget - ticks))
  claim result.1 == total_weight(outcomes) and 0 <= result.0 <= result.1 * certain.units

  var weighted: i128 = 0, total = 0
  for at, outcome in outcomes {
    invariant total == total_weight(outcomes[..at]) and 0 <= weighted <= total * certain.units
    invariant weighted == weighted_sum(outcomes[..at], ticks => onward.units_at(budget - ticks))

    prove total_weight(outcomes[..at + 1]) <= total_weight(outcomes)
    weighted += i128(outcome.weight) * onward.at(budget - outcome.ticks).units
    total += outcome.weight
  }

  (weighted, total)
}

// This is the package's only rounding. It rounds up, so that a confidence that's truly met is never
// missed, but stops short of 1, so that a risk never turns into certainty.
inline fn divide(weighted: i128, total: Int) -> Chance {
  proved require 0 <= weighted <= total * certain.units
  claim result.units == rounded(weighted, total)

  // Testing both signs lets the compiler use a quicker division.
  if weighted <= 0 or total <= 0 { return 0 }
  if weighted == i128(total) * certain.units { return certain }
  Chance.units(Int(min((weighted - 1) / total + 1, certain.units - 1)))
}

// Whether even the quickest outcome leads to no more than `chance`.
inline fn is_too_slow(outcomes: [Outcome], onward: Curve, budget: Int, chance: Chance) -> Bool {
  proved require (outcomes.size == 0 or is_valid_table(outcomes)) and budget >= 0
  claim if result {
    average(outcomes, ticks => onward.units_at(budget - ticks)) <= chance.units
  }

  var quickest = Int.max_value()
  for at, outcome in outcomes {
    invariant quickest >= 1 and every earlier in outcomes[..at] { quickest <= earlier.ticks }

    quickest = min(quickest, outcome.ticks)
  }

  if onward.at(budget - quickest) > chance { return false }
  proof average_within(outcomes, ticks => onward.units_at(budget - ticks), chance.units)
  true
}

// Returns a budget, up to `limit`, as far as which `chance_by_edge` stays what it is at `budget`.
// It can only change when one of the outcomes reaches a rise in `onward`.
internal fn same_chance_until(outcomes: [Outcome], onward: Curve, budget: Int, limit: Int) -> Int {
  proved require (outcomes.size == 0 or is_valid_table(outcomes)) and 0 <= budget <= limit
  claim budget <= result <= limit
  claim every later in budget..result + 1 {
    average(outcomes, ticks => onward.units_at(later - ticks))
      <= average(outcomes, ticks => onward.units_at(budget - ticks))
  } by {
    average_grows(
      outcomes,
      ticks => onward.units_at(later - ticks),
      ticks => onward.units_at(budget - ticks),
    )
  }

  var last = limit
  for outcome in outcomes {
    invariant budget <= last <= limit

    if outcome.weight == 0 { continue }
    held = onward.held_until(budget - outcome.ticks)
    if held < last - outcome.ticks { last = held + outcome.ticks }
  }

  last
}
