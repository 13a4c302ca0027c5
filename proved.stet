// The rules in NOTES.md, stated about the calls that a user makes. This file is only here for its
// proofs, and users can't import it.

import ./odds { Chance, Edge, Outcome, Policy }
import ./src/laws
import ./src/model {
  Goal, advised, best_chance, table_at, can_arrive, is_route, is_safe, route_can_arrive,
  route_is_safe,
}
import ./src/network { are_valid_periods }
import ./src/rounding
import ./src/route { known_route_chance_is_true }
import ./src/ties
import ./src/truth { is_close, true_chance, true_route_chance }

spec fn goal_of(policy: Policy) -> Goal { Goal(policy.destination, policy.deadline) }

// The claims below are about every question that's answered, and this says which are sure to be.
pub proof fn these_are_answered(policy: Policy, node: Int, budget: Int) {
  require budget <= Int.max_value()

  spec is_certain = is_safe(policy.network, goal_of(policy), node, policy.max_budget)
  spec is_hopeless = not can_arrive(policy.network, goal_of(policy), node, budget)

  claim if policy.answers(node, budget) { policy.network.has_node(node) }
  claim if policy.network.has_node(node)
      and (budget <= policy.max_budget or is_certain or is_hopeless) {
    policy.answers(node, budget)
  }

  laws.extremes_are_exact(policy.network, goal_of(policy), node, policy.max_budget)
  laws.extremes_are_exact(policy.network, goal_of(policy), node, budget)
}

// The chance is that of the largest budget, and so is the advice, unless either is to wait.
pub fn being_early_only_changes_the_waits(policy: Policy, node: Int, budget: Int) -> Bool {
  proved require budget > policy.max_budget
  claim if policy.answers(node, budget) { succeeds and result }

  advice = policy.advice(node, budget)
  at_largest = policy.advice(node, policy.max_budget)
  if policy.chance(node, budget) != policy.chance(node, policy.max_budget) { return false }

  proof ties.advised_move_stays(policy.network, goal_of(policy), node, policy.max_budget, budget)
  advice == at_largest or advice == :wait or at_largest == :wait
}

// The two policies differ in nothing but their largest budgets.
pub fn the_largest_budget_changes_no_answer(a: Policy, b: Policy, node: Int, budget: Int) -> Bool {
  proved require identical(a.network, b.network) and goal_of(a) == goal_of(b)
  claim if a.answers(node, budget) and b.answers(node, budget) { succeeds and result }

  a.advice(node, budget) == b.advice(node, budget)
    and a.chance(node, budget) == b.chance(node, budget)
}

pub fn more_time_never_lowers_the_chance(policy: Policy, node: Int, less: Int, more: Int) -> Bool {
  claim if policy.answers(node, more) and less <= more { succeeds and result }

  // This is an induction on the budget.
  proof laws.more_time_never_hurts(policy.network, goal_of(policy), node, min(less, more), more)
  policy.chance(node, less) <= policy.chance(node, more)
}

pub fn no_route_beats_the_policy(policy: Policy, start: Int, route: [Int], budget: Int) -> Bool {
  claim if policy.network.has_node(start)
      and is_route(policy.network, start, route, policy.destination) {
    if budget <= policy.max_budget { succeeds and result }
  }

  claim if succeeds { result }

  both = policy.compare(start, route)
  proof known_route_chance_is_true(
    both.route,
    policy.network,
    goal_of(policy).deadline,
    route,
    budget,
  )
  proof laws.no_route_is_better(policy.network, goal_of(policy), start, route, budget)
  both.route.chance(budget) <= both.policy.chance(budget) == policy.chance(start, budget)
}

pub fn advice_agrees_with_the_ranges(policy: Policy, node: Int, budget: Int) -> Bool {
  claim if policy.network.has_node(node) and 0 <= budget <= policy.max_budget {
    succeeds and result
  }

  advice = policy.advice(node, budget)
  policy.ranges(node).any(range => range.first <= budget <= range.last and range.advice == advice)
}

pub fn is_marked_hopeless(policy: Policy, node: Int, budget: Int) -> Bool {
  claim succeeds == policy.answers(node, budget)
  claim if succeeds {
    result == not can_arrive(policy.network, goal_of(policy), node, budget)
  }

  proof laws.extremes_are_exact(policy.network, goal_of(policy), node, budget)
  policy.advice(node, budget) == :hopeless
}

pub fn quoted_chance(policy: Policy, node: Int, budget: Int) -> Chance {
  claim succeeds == policy.answers(node, budget)
  claim if succeeds {
    (result > 0) == can_arrive(policy.network, goal_of(policy), node, budget)
  }

  claim if succeeds {
    (result == 1) == is_safe(policy.network, goal_of(policy), node, budget)
  }

  // Rounding adds at most a unit for each tick, whether that's measured against what following the
  // advice truly gives, or against the best that any choices could.
  spec slack = max(budget, 0)
  spec followed = true_chance(:obedient, policy.network, goal_of(policy), node, budget)
  spec best = true_chance(:perfect, policy.network, goal_of(policy), node, budget)

  claim if succeeds { is_close(result.units, followed, slack) }
  claim if succeeds { is_close(result.units, best, slack) }

  proof rounding.chance_is_close(:obedient, policy.network, goal_of(policy), node, budget, slack)
  proof rounding.chance_is_close(:perfect, policy.network, goal_of(policy), node, budget, slack)
  proof laws.extremes_are_exact(policy.network, goal_of(policy), node, budget)
  policy.chance(node, budget)
}

pub fn quoted_route_chance(policy: Policy, start: Int, route: [Int], budget: Int) -> Chance {
  spec network = policy.network
  spec deadline = goal_of(policy).deadline
  spec is_valid = network.has_node(start) and is_route(network, start, route, policy.destination)

  claim if succeeds { is_valid }
  claim if is_valid
      and (budget <= policy.max_budget
        or route_is_safe(network, deadline, route, policy.max_budget)) {
    succeeds
  }

  claim if succeeds {
    (result > 0) == route_can_arrive(network, deadline, route, budget)
  }

  claim if succeeds {
    (result == 1) == route_is_safe(network, deadline, route, budget)
  }

  // Rounding adds at most a unit for each edge, and for each tick.
  spec slack = min(route.size, max(budget, 0))
  claim if succeeds {
    is_close(result.units, true_route_chance(network, deadline, route, budget), slack)
  }

  proof rounding.route_is_close(network, deadline, route, budget, slack)
  proof laws.route_extremes_are_exact(network, deadline, route, budget)
  proof laws.route_extremes_are_exact(network, deadline, route, policy.max_budget)
  both = policy.compare(start, route)
  proof known_route_chance_is_true(both.route, network, deadline, route, budget)
  both.route.chance(budget)
}

pub fn the_budget_is_the_least_that_is_enough(
  policy: Policy,
  node: Int,
  confidence: Chance,
  budget: Int,
) -> Bool {
  claim if policy.network.has_node(node) and 0 <= budget <= policy.max_budget {
    succeeds and result
  }

  is_enough = policy.chance(node, budget) >= confidence
  needed = policy.budget_for(node, confidence) else return not is_enough
  0 <= needed <= policy.max_budget and is_enough == (budget >= needed)
}

pub fn is_said_to_be_enough(policy: Policy, node: Int, confidence: Chance, budget: Int) -> Bool {
  require 0 <= budget <= policy.max_budget

  spec followed = true_chance(:obedient, policy.network, goal_of(policy), node, budget)
  spec best = true_chance(:perfect, policy.network, goal_of(policy), node, budget)

  claim succeeds == policy.network.has_node(node)

  // Nobody is told to allow more time than they truly need. This has no allowance for rounding.
  claim if succeeds and not result { best.is_below(confidence.units) }

  // The time that they're told to allow falls short of the confidence by at most a unit a tick.
  claim if succeeds and result { not followed.is_below(confidence.units - budget) }

  proof rounding.chance_is_close(:obedient, policy.network, goal_of(policy), node, budget, budget)
  proof rounding.chance_is_close(:perfect, policy.network, goal_of(policy), node, budget, budget)
  policy.budget_for(node, confidence) is some(needed) and needed <= budget
}

pub fn is_said_to_be_enough_for_a_route(
  policy: Policy,
  start: Int,
  route: [Int],
  confidence: Chance,
  budget: Int,
) -> Bool {
  require 0 <= budget <= policy.max_budget

  spec network = policy.network
  spec deadline = goal_of(policy).deadline
  spec chance = true_route_chance(network, deadline, route, budget)
  spec slack = min(route.size, budget)

  claim succeeds
    == (network.has_node(start) and is_route(network, start, route, policy.destination))
  claim if succeeds and not result { chance.is_below(confidence.units) }
  claim if succeeds and result { not chance.is_below(confidence.units - slack) }

  proof rounding.route_is_close(network, deadline, route, budget, slack)
  policy.compare(start, route).route.budget_for(confidence) is some(needed) and needed <= budget
}

// Whichever outcome the advised edge has, the traveler is still certain, and is at a node that
// needs less time to be certain. So no node is ever visited twice. A wait leaves them certain too.
pub fn a_certain_traveler_gets_closer(
  policy: Policy,
  node: Int,
  budget: Int,
  outcome: Outcome,
) -> Bool {
  spec goal = goal_of(policy)
  spec is_in_table = if advised(policy.network, goal, node, budget) is :follow(taken)
      and policy.network.edges.get(taken) is some(entered) {
    table_at(entered, goal.deadline - budget).has(outcome)
  } else {
    true
  }

  claim if policy.answers(node, budget) and is_in_table { succeeds and result }

  if policy.chance(node, budget) < 1 or node == policy.destination { return true }
  advice = policy.advice(node, budget)
  if advice == :wait { return policy.chance(node, budget - 1) == 1 }
  :follow(number) = advice else return false
  edge = policy.network.edges[number]
  if outcome.weight == 0 { return true }

  proof laws.certain_edge_has_no_risk(policy.network, goal_of(policy), number, budget)
  if policy.chance(edge.to, budget - outcome.ticks) < 1 { return false }

  needed_here = policy.budget_for(node, 1) else return false
  proof ties.advised_gets_closer(policy.network, goal_of(policy), node, budget, needed_here)
  policy.budget_for(edge.to, 1) is some(needed_there) and needed_there < needed_here
}

// This reads the edge's periods for itself, so it doesn't rely on how a table is looked up.
pub fn is_sent_onto_a_closed_edge(policy: Policy, node: Int, budget: Int) -> Bool {
  claim if policy.answers(node, budget) { succeeds and not result }

  :follow(number) = policy.advice(node, budget) else return false
  edge = policy.network.edges[number]
  deadline = policy.deadline else return edge.is_closed or not edge.periods.is_empty()
  tick = i128(deadline) - budget
  is_in_period = edge.periods.any(period => period.first <= tick <= period.last)
  (edge.is_closed and not is_in_period)
    or edge.periods.any(period => period.first <= tick <= period.last and period.status == :closed)
}

pub fn waiting_is_free_and_ends_with_an_edge(policy: Policy, node: Int, budget: Int) -> Bool {
  proved require policy.answers(node, budget)
  claim succeeds and result
  claim terminates

  if policy.advice(node, budget) != :wait { return true }
  var left = budget
  while policy.advice(node, left) == :wait {
    decreases left

    left -= 1
  }

  policy.advice(node, left) is :follow(_)
    and policy.chance(node, left) == policy.chance(node, budget)
}

pub fn is_told_to_wait(policy: Policy, node: Int, budget: Int) -> Bool {
  claim if succeeds and result {
    any edge in policy.network.edges { edge.periods.size > 0 }
  }

  proof ties.only_periods_cause_waits(policy.network, goal_of(policy), node, budget)
  policy.advice(node, budget) == :wait
}

// Checks the model's `table_at`, which all the other claims rest on, against README.md's rule.
pub proof fn only_the_tick_decides_the_table(edge: Edge, tick: Int) {
  require are_valid_periods(edge.periods)
  claim every period in edge.periods {
    if period.first <= tick <= period.last {
      match period.status {
        :open(outcomes) => table_at(edge, tick) == outcomes
        :closed => table_at(edge, tick).size == 0
      }
    }
  }

  claim if every period in edge.periods { tick < period.first or period.last < tick } {
    if edge.is_closed {
      table_at(edge, tick).size == 0
    } else {
      table_at(edge, tick) == edge.outcomes
    }
  }
}
