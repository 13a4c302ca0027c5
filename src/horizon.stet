// Finds how far above the largest budget a chance is sure to stay as it is, without working through
// those budgets. That's a curve's `horizon`. An edge *allows* a horizon if it can't raise its
// node's chance by then.
//
// rests.stet asks the same of an edge, but its answers are quick and provisional. A horizon is
// found once the curves are finished, and one that ends too soon refuses a traveler. So it looks
// through all of the edge's tables, and ends only where the edge gives more, or leads past the
// horizon at its far end, where the chance isn't known.

import ./averages { average, average_grows, average_within }
import ./best { are_best_curves, is_best_curve }
import ./chance { Chance }
import ./curve { Curve }
import ./laws
import ./model { Goal, best_chance, certain, chance_via, table_of }
import ./network { Network, Outcome, is_valid_table }
import ./step { chance_by_edge }
import ./timetable { stretch_from }

// A node's horizon has come down to this, and the edges into it have yet to be looked at again.
data Lowered { node: Int, horizon: Int }

fn is_sooner(a: Lowered, b: Lowered) -> Bool { a.horizon < b.horizon }

// Gives each node's curve the furthest horizon that all its edges allow. This is Dijkstra's search,
// working back from the edges that would be the first to raise a chance.
internal fn set_horizons(network: Network, goal: Goal, max_budget: Int, edit curves: [Curve]) {
  proved require max_budget >= 0 and are_best_curves(network, goal, curves, max_budget)
  claim horizons_admit_certain_and_hopeless(network, goal, curves, max_budget)
  claim edges_allow_horizons(network, goal, curves, max_budget)

  for edit curve in curves { curve.set_horizon(Int.max_value()) }
  var queue = Heap<Lowered>()

  // This is proved never to cut the search short. It lets an importer see that the search ends,
  // which they have to do without this package's claims.
  var passes_left = i128(curves.size) * Int.max_value()
  for number in 0..network.edges.size {
    invariant work_left(curves, queue.items()) <= passes_left

    // An edge that's been looked at only needs another look if its far end's horizon comes down.
    invariant every earlier in 0..number {
      edge_allows_horizon_or_is_queued(network, goal, curves, queue.items(), earlier)
    }

    lower_horizon(network, goal, max_budget, number, edit curves, edit queue)
  }

  if queue.is_empty() { return }
  entrances = network.entrances()
  while passes_left > 0 and queue.pop(is_sooner) is some(lowered) {
    invariant every number in 0..network.edges.size {
      edge_allows_horizon_or_is_queued(network, goal, curves, queue.items(), number)
    }

    invariant work_left(curves, queue.items()) <= passes_left
    decreases passes_left

    passes_left -= 1
    if lowered.horizon != curves[lowered.node].horizon { continue }
    numbers = entrances[lowered.node]
    for at, number in numbers {
      invariant every other in 0..network.edges.size {
        edge_allows_horizon_or_is_queued(network, goal, curves, queue.items(), other)
          or numbers[at..].has(other)
      }

      lower_horizon(network, goal, max_budget, number, edit curves, edit queue)
    }
  }
}

// Brings the horizon at the start of edge `number` down to what that edge allows.
fn lower_horizon(
  network: Network,
  goal: Goal,
  max_budget: Int,
  number: Int,
  edit curves: [Curve],
  edit queue: Heap<Lowered>,
) {
  proved require 0 <= number < network.edges.size
    and horizons_admit_certain_and_hopeless(network, goal, curves, max_budget)
  proved require every waiting in queue.items() { 0 <= waiting.node < curves.size }
  claim horizons_admit_certain_and_hopeless(network, goal, curves, max_budget)
  claim every waiting in queue.items() { 0 <= waiting.node < curves.size }
  claim work_left(curves, queue.items()) <= work_left(old curves, (old queue).items())
  claim every other in 0..network.edges.size {
    if other == number
        or edge_allows_horizon_or_is_queued(network, goal, old curves, (old queue).items(), other) {
      edge_allows_horizon_or_is_queued(network, goal, curves, queue.items(), other)
    }
  }

  edge = network.edges[number]
  limit = curves[edge.from].horizon
  chance = curves[edge.from].latest()
  horizon = horizon_allowed_by_edge(network, goal.deadline, number, curves[edge.to], chance, limit)
  proof edge_allows_what_its_tables_do(network, goal, number, curves[edge.to], horizon)
  if horizon == limit { return }
  proof end_of_horizon_gives_hope(network, goal, number, curves[edge.to], chance.units, horizon + 1)
  curves[edge.from].set_horizon(horizon)
  queue.push(Lowered { node: edge.from, horizon }, is_sooner)
}

// Returns the last budget, up to `limit`, before edge `number` may give more than `chance`.
// `onward` has the chances from its far end.
internal fn horizon_allowed_by_edge(
  network: Network,
  deadline: Int,
  number: Int,
  onward: Curve,
  chance: Chance,
  limit: Int,
) -> Int {
  proved require 0 <= number < network.edges.size
  proved require 0 <= onward.max_budget <= limit
  claim onward.max_budget <= result <= limit
  claim chance == 1
    or every_table_allows_horizon(network, deadline, number, onward, chance.units, result)
  claim if result < limit {
    chance < 1
      and not table_allows_horizon(
        table_of(network, deadline, number, result + 1),
        onward,
        chance.units,
        result + 1,
      )
  }

  if chance == 1 { return limit }

  // An edge is never better than its far end.
  var last = if onward.latest() <= chance { min(onward.horizon, limit) } else { onward.max_budget }
  prove every budget in onward.max_budget + 1..last + 1 {
    table_allows_horizon(table_of(network, deadline, number, budget), onward, chance.units, budget)
  } by {
    outcomes = table_of(network, deadline, number, budget)
    average_within(outcomes, ticks => onward.units_at(budget - ticks), chance.units)
  }

  var guess = 0
  while last < limit {
    // Each pass clears one more of the edge's tables.
    invariant every_table_allows_horizon(network, deadline, number, onward, chance.units, last)
    decreases limit - last

    stretch = stretch_from(network.edges[number], deadline, last + 1, guess)
    end = min(stretch.last, limit)
    prove every budget in last + 1..end + 1 {
      table_of(network, deadline, number, budget) == stretch.outcomes
    }

    last = horizon_allowed_by_table(stretch.outcomes, onward, chance, last, end)
    if last < end { return last }
    guess = stretch.earlier_periods
  }

  last
}

// Returns the last budget, from `start` to `end`, before the table may beat `chance`. If that isn't
// `end` it's usually near `start`, so the steps double before they halve.
fn horizon_allowed_by_table(
  outcomes: [Outcome],
  onward: Curve,
  chance: Chance,
  start: Int,
  end: Int,
) -> Int {
  proved require (outcomes.size == 0 or is_valid_table(outcomes)) and 0 <= start < end
  claim start <= result <= end
  claim result == end or not table_allows_horizon(outcomes, onward, chance.units, result + 1)
  claim every budget in start + 1..result + 1 {
    table_allows_horizon(outcomes, onward, chance.units, budget)
  } by {
    table_allows_nearer_horizon(outcomes, onward, chance.units, budget, result)
  }

  if not table_ends_horizon(outcomes, onward, chance, end) { return end }
  var low = start, high = end
  while high - low > 1 {
    invariant start <= low < high <= end
      and not table_allows_horizon(outcomes, onward, chance.units, high)
    decreases high - low

    probe = low + min(low - start + 1, (high - low) / 2)
    if table_ends_horizon(outcomes, onward, chance, probe) { high = probe } else { low = probe }
  }

  low
}

// Whether the table gives more than `chance`, or may lead to a budget whose chance isn't known.
fn table_ends_horizon(outcomes: [Outcome], onward: Curve, chance: Chance, budget: Int) -> Bool {
  proved require (outcomes.size == 0 or is_valid_table(outcomes)) and budget >= 0
  claim result == not table_allows_horizon(outcomes, onward, chance.units, budget)

  outcomes.any(outcome => outcome.weight > 0 and budget - outcome.ticks > onward.horizon)
    or chance_by_edge(outcomes, onward, budget) > chance
}

// No outcome that can happen leaves more than `horizon` of the budget.
pub spec fn ends_within(outcomes: [Outcome], budget: Int, horizon: Int) -> Bool {
  every outcome in outcomes { outcome.weight == 0 or budget - outcome.ticks <= horizon }
}

// At this budget the table gives no more than `chance`, and leads only to chances that are known.
spec fn table_allows_horizon(outcomes: [Outcome], onward: Curve, chance: Int, budget: Int) -> Bool {
  ends_within(outcomes, budget, onward.horizon)
    and average(outcomes, ticks => onward.units_at(budget - ticks)) <= chance
}

// That goes for each table that edge `number` has, from the largest budget up to `last`.
pub spec fn every_table_allows_horizon(
  network: Network,
  deadline: Int,
  number: Int,
  onward: Curve,
  chance: Int,
  last: Int,
) -> Bool {
  require 0 <= number < network.edges.size

  every budget in onward.max_budget + 1..last + 1 {
    table_allows_horizon(table_of(network, deadline, number, budget), onward, chance, budget)
  }
}

// The edge can't raise its node's chance from `max_budget` up to `horizon`, so long as the chance
// at its far end doesn't rise up to `onward_horizon`.
spec fn edge_allows_horizon(
  network: Network,
  goal: Goal,
  number: Int,
  max_budget: Int,
  horizon: Int,
  onward_horizon: Int,
) -> Bool {
  require 0 <= number < network.edges.size

  next = network.edges[number].to
  chance = best_chance(network, goal, network.edges[number].from, max_budget)
  chance == certain or every budget in max_budget + 1..horizon + 1 {
    outcomes = table_of(network, goal.deadline, number, budget)
    ends_within(outcomes, budget, onward_horizon)
      and average(
        outcomes,
        ticks => best_chance(network, goal, next, min(budget - ticks, max_budget)),
      ) <= chance
  }
}

// The edge allows the horizons at its ends, or else its far end is in the queue.
spec fn edge_allows_horizon_or_is_queued(
  network: Network,
  goal: Goal,
  curves: [Curve],
  queue: [Lowered],
  number: Int,
) -> Bool {
  require 0 <= number < network.edges.size and curves.size == network.exits.size

  edge = network.edges[number]
  curve = curves[edge.from]
  horizon = curves[edge.to].horizon
  edge_allows_horizon(network, goal, number, curve.max_budget, curve.horizon, horizon)
    or queue.has(Lowered { node: edge.to, horizon })
}

spec fn work_left(curves: [Curve], queue: [Lowered]) -> Int {
  curves.sum(curve => max(curve.horizon, 0)) + queue.size
}

// The horizon shuts out nobody who is certain at the largest budget, or who has no hope.
pub spec fn horizon_admits_certain_and_hopeless(
  network: Network,
  goal: Goal,
  node: Int,
  curve: Curve,
) -> Bool {
  curve.horizon == Int.max_value()
    or (best_chance(network, goal, node, curve.max_budget) < certain
      and best_chance(network, goal, node, curve.horizon + 1) > 0)
}

pub spec fn horizons_admit_certain_and_hopeless(
  network: Network,
  goal: Goal,
  curves: [Curve],
  max_budget: Int,
) -> Bool {
  max_budget >= 0
    and are_best_curves(network, goal, curves, max_budget)
    and every node, curve in curves {
      horizon_admits_certain_and_hopeless(network, goal, node, curve)
    }
}

// Every edge allows the horizons at its ends, and so no chance rises before its horizon.
pub spec fn edges_allow_horizons(
  network: Network,
  goal: Goal,
  curves: [Curve],
  max_budget: Int,
) -> Bool {
  curves.size == network.exits.size and every number, edge in network.edges {
    edge_allows_horizon(
      network,
      goal,
      number,
      max_budget,
      curves[edge.from].horizon,
      curves[edge.to].horizon,
    )
  }
}

internal proof fn chance_stays(
  network: Network,
  goal: Goal,
  curves: [Curve],
  max_budget: Int,
  node: Int,
  budget: Int,
) {
  require edges_allow_horizons(network, goal, curves, max_budget) and 0 <= node < curves.size
  require 0 <= max_budget
  claim if max_budget <= budget <= curves[node].horizon {
    best_chance(network, goal, node, budget) == best_chance(network, goal, node, max_budget)
  }

  decreases max(budget, 0)

  if not max_budget < budget <= curves[node].horizon { return }
  chance = best_chance(network, goal, node, max_budget)
  chance_stays(network, goal, curves, max_budget, node, budget - 1)
  laws.chance_is_in_range(network, goal, node, budget)
  laws.best_of_first_is_largest(network, goal, node, budget, network.edges.size)
  if chance == certain { return }
  prove every number in network.exits[node] {
    chance_via(network, goal, number, budget) <= chance
  } by {
    next = network.edges[number].to
    outcomes = table_of(network, goal.deadline, number, budget)
    prove every outcome in outcomes {
      left = budget - outcome.ticks
      outcome.weight == 0
        or best_chance(network, goal, next, left)
          == best_chance(network, goal, next, min(left, max_budget))
    } by {
      chance_stays(network, goal, curves, max_budget, next, budget - outcome.ticks)
    }

    laws.chance_via_is_average(network, goal, number, next, budget)
    average_grows(
      outcomes,
      ticks => best_chance(network, goal, next, budget - ticks),
      ticks => best_chance(network, goal, next, min(budget - ticks, max_budget)),
    )
  }
}

// An edge's chance can be read from the curve at its far end, if it ends within that one's horizon.
internal proof fn curve_gives_chance_via(
  network: Network,
  goal: Goal,
  curves: [Curve],
  max_budget: Int,
  number: Int,
  onward: Curve,
  budget: Int,
) {
  require horizons_admit_certain_and_hopeless(network, goal, curves, max_budget)
    and edges_allow_horizons(network, goal, curves, max_budget)
  require 0 <= number < network.edges.size and budget >= 0

  spec far_end = curves[network.edges[number].to]
  spec outcomes = table_of(network, goal.deadline, number, budget)

  require identical(onward, far_end) and ends_within(outcomes, budget, onward.horizon)

  claim average(outcomes, ticks => onward.units_at(budget - ticks))
    == chance_via(network, goal, number, budget)

  next = network.edges[number].to
  prove every outcome in outcomes {
    left = budget - outcome.ticks
    outcome.weight == 0 or onward.units_at(left) == best_chance(network, goal, next, left)
  } by {
    chance_stays(network, goal, curves, max_budget, next, budget - outcome.ticks)
  }

  laws.chance_via_is_average(network, goal, number, next, budget)
  average_grows(
    outcomes,
    ticks => onward.units_at(budget - ticks),
    ticks => best_chance(network, goal, next, budget - ticks),
  )
}

proof fn table_allows_nearer_horizon(
  outcomes: [Outcome],
  onward: Curve,
  chance: Int,
  less: Int,
  more: Int,
) {
  require outcomes.size == 0 or is_valid_table(outcomes)
  require less <= more and table_allows_horizon(outcomes, onward, chance, more)
  claim table_allows_horizon(outcomes, onward, chance, less)

  average_grows(
    outcomes,
    ticks => onward.units_at(less - ticks),
    ticks => onward.units_at(more - ticks),
  )
}

proof fn edge_allows_what_its_tables_do(
  network: Network,
  goal: Goal,
  number: Int,
  onward: Curve,
  horizon: Int,
) {
  require 0 <= number < network.edges.size

  spec chance = best_chance(network, goal, network.edges[number].from, onward.max_budget)

  require is_best_curve(network, goal, network.edges[number].to, onward)
  require chance == certain
    or every_table_allows_horizon(network, goal.deadline, number, onward, chance, horizon)

  claim edge_allows_horizon(network, goal, number, onward.max_budget, horizon, onward.horizon)

  next = network.edges[number].to
  max_budget = onward.max_budget
  prove every budget in max_budget + 1..horizon + 1 {
    outcomes = table_of(network, goal.deadline, number, budget)
    average(outcomes, ticks => best_chance(network, goal, next, min(budget - ticks, max_budget)))
      <= average(outcomes, ticks => onward.units_at(budget - ticks))
  } by {
    average_grows(
      table_of(network, goal.deadline, number, budget),
      ticks => best_chance(network, goal, next, min(budget - ticks, max_budget)),
      ticks => onward.units_at(budget - ticks),
    )
  }
}

proof fn end_of_horizon_gives_hope(
  network: Network,
  goal: Goal,
  number: Int,
  onward: Curve,
  chance: Int,
  budget: Int,
) {
  require 0 <= number < network.edges.size and 0 <= budget <= Int.max_value() and chance >= 0

  spec edge = network.edges[number]
  spec outcomes = table_of(network, goal.deadline, number, budget)

  require is_best_curve(network, goal, edge.to, onward)
    and horizon_admits_certain_and_hopeless(network, goal, edge.to, onward)
  require not table_allows_horizon(outcomes, onward, chance, budget)

  claim best_chance(network, goal, edge.from, budget) > 0

  next = edge.to
  prove every outcome in outcomes {
    left = budget - outcome.ticks
    0 <= onward.units_at(left) <= best_chance(network, goal, next, left) <= certain
      and (left <= onward.horizon or best_chance(network, goal, next, left) > 0)
  } by {
    left = budget - outcome.ticks
    laws.chance_is_in_range(network, goal, next, left)
    laws.more_time_never_hurts(network, goal, next, min(left, onward.max_budget), left)
    laws.more_time_never_hurts(network, goal, next, min(left, onward.horizon + 1), left)
  }

  average_within(outcomes, ticks => best_chance(network, goal, next, budget - ticks), certain)
  laws.chance_via_is_average(network, goal, number, next, budget)
  laws.best_of_first_is_largest(network, goal, edge.from, budget, network.edges.size)
}
