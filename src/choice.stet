// Chooses what a node advises, both at a budget where its chance may rise and over those where it
// doesn't.

import ./averages { average }
import ./best { latest_move_is_advised }
import ./chance { Chance }
import ./curve { Curve }
import ./laws
import ./model { Goal, advised, best_chance, chance_via, table_of }
import ./network { Network, Outcome, is_valid_table }
import ./progress { Progress, average_is_chance_via }
import ./schedule { Advice }
import ./step { better_chance_by_edge, chance_by_edge, same_chance_until }
import ./ties { wins_ties }

internal data Choice { advice: Advice, chance: Chance }

// The edge that the node last advised wins any tie, and after it waiting does. That keeps the
// ranges few, and stops a traveler with time to spare from being sent around in circles.
internal inline fn choose(edit progress: Progress, node: Int, budget: Int) -> Choice {
  proved require 0 <= node < progress.curves.size and progress.curves[node].max_budget == budget - 1
  proved require budget >= 0 and progress.has_missed_no_rise(budget - 1)
  claim result.chance.units == best_chance(progress.network, progress.goal, node, budget)
  claim wins_ties(progress.network, progress.goal, node, budget, result.advice)

  network = progress.network
  goal = progress.goal
  if node == goal.destination { return Choice { advice: :arrived, chance: 1 } }

  by_waiting = progress.curves[node].latest()
  var best = Choice { advice: if by_waiting > 0 { :wait } else { :hopeless }, chance: by_waiting }
  kept = progress.schedules[node].latest_move()
  proof latest_move_is_advised(network, goal, node, progress.schedules[node])
  proof ties.advised_move_is_sound(network, goal, node, budget - 1)
  if kept is :follow(number) {
    chance = chance_by_number(edit progress, number, budget)
    if chance >= by_waiting { best = Choice { advice: kept, chance } }
  }

  exits = network.exits[node]
  for at, number in exits {
    invariant is_on_offer(network, goal, node, budget, best) and best.chance >= by_waiting
    invariant every i in 0..at {
      chance_via(network, goal, exits[i], budget) <= best.chance.units
    }

    // A choice has only taken the lead by beating all that come before it in the rule for ties.
    invariant if best.advice != kept and kept is :follow(other) {
      chance_via(network, goal, other, budget) < best.chance.units
    }

    invariant if best.advice != kept and best.advice is :follow(leader) {
      by_waiting < best.chance and every other in 0..network.edges.size {
        if network.edges[other].from == node and other < leader {
          chance_via(network, goal, other, budget) < best.chance.units
        }
      }
    }

    if kept == :follow(number) { continue }
    next = network.ends[number]

    // Most edges can't win even if they take no time, and need no arithmetic.
    proof laws.edge_is_no_better_than_its_end(network, goal, number, budget)
    if progress.curves[next].latest() <= best.chance { continue }
    progress.look_up(number, budget)
    outcomes = progress.stretches[number].outcomes
    onward = progress.curves[next]
    proof average_is_chance_via(network, goal, number, outcomes, onward, budget)
    if better_chance_by_edge(outcomes, onward, budget, best.chance) is some(chance) {
      best = Choice { advice: :follow(number), chance }
    }
  }

  proof laws.best_of_first_is_largest(network, goal, node, budget, network.edges.size)
  best
}

inline fn chance_by_number(edit progress: Progress, number: Int, budget: Int) -> Chance {
  proved require 0 <= number < progress.network.edges.size
  proved require budget >= 0 and progress.has_missed_no_rise(budget - 1)
  claim result.units == chance_via(progress.network, progress.goal, number, budget)

  progress.look_up(number, budget)
  outcomes = progress.stretches[number].outcomes
  onward = progress.curves[progress.network.ends[number]]
  proof average_is_chance_via(progress.network, progress.goal, number, outcomes, onward, budget)
  chance_by_edge(outcomes, onward, budget)
}

// Brings a node that has rested up to the budget `last`. Its chance hasn't changed meanwhile, but
// its advice may have.
internal fn catch_up(edit progress: Progress, node: Int, last: Int) {
  proved require 0 <= node < progress.curves.size and 0 <= progress.curves[node].max_budget <= last
  proved require progress.has_missed_no_rise(last)
  claim progress.has_missed_no_rise(last)
  claim every other, curve in progress.curves {
    earlier = (old progress.curves)[other]
    curve.latest() == earlier.latest()
      and curve.max_budget == if other == node { last } else { earlier.max_budget }
  }

  network = progress.network
  spec goal = progress.goal
  var done = progress.curves[node].max_budget
  if done == last { return }
  chance = progress.curves[node].latest()
  kept = progress.schedules[node].latest_move()
  proof laws.more_time_never_hurts(network, goal, node, done, last)
  proof latest_move_is_advised(network, goal, node, progress.schedules[node])
  proof ties.advised_move_is_sound(network, goal, node, done)
  proof ties.advised_stays(network, goal, node, done, last)
  :follow(number) = kept else {
    progress.hold_until(node, last, kept)
    return
  }

  spec start = done
  while done < last {
    invariant start <= done <= last and progress.has_missed_no_rise(last)
    invariant every other, curve in progress.curves {
      earlier = (old progress.curves)[other]
      curve.latest() == earlier.latest()
        and curve.max_budget == if other == node { done } else { earlier.max_budget }
    }

    decreases last - done

    budget = done + 1
    progress.look_up(number, budget)
    stretch = progress.stretches[number]
    onward = progress.curves[network.ends[number]]
    prove stretch.outcomes == table_of(network, goal.deadline, number, budget)
    advice = keep_or_wait(number, stretch.outcomes, onward, budget, chance)

    // An edge that's too slow for now may be quick enough later in the same stretch.
    end = min(stretch.last, last)
    until = if advice == kept {
      end
    } else {
      same_chance_until(stretch.outcomes, onward, budget, end)
    }

    prove every later in budget..until + 1 {
      average(stretch.outcomes, ticks => onward.units_at(later - ticks))
        == chance_via(network, goal, number, later)
    } by {
      laws.more_time_never_hurts(network, goal, network.ends[number], later - 1, last)
      average_is_chance_via(network, goal, number, stretch.outcomes, onward, later)
    }

    prove every later in budget..until + 1 { advice == advised(network, goal, node, later) } by {
      laws.more_time_never_hurts_an_edge(network, goal, number, budget, later)
      laws.best_of_first_is_largest(network, goal, node, later, network.edges.size)
    }

    progress.hold_until(node, until, advice)

    // `until` is proved to be no less than `budget`. The `max` lets an importer see that the loop
    // ends, which they have to do without this package's claims.
    done = max(until, budget)
  }
}

// The rule for ties, at a budget where a node's `chance` hasn't risen. Waiting ties there, and only
// the edge that was last advised comes before that. It's edge `number`, and has these outcomes.
internal inline fn keep_or_wait(
  number: Int,
  outcomes: [Outcome],
  onward: Curve,
  budget: Int,
  chance: Chance,
) -> Advice {
  proved require (outcomes.size == 0 or is_valid_table(outcomes)) and budget >= 0

  spec is_tied = average(outcomes, ticks => onward.units_at(budget - ticks)) == chance.units

  claim result == if is_tied { :follow(number) } else { :wait }

  if chance_by_edge(outcomes, onward, budget) == chance { :follow(number) } else { :wait }
}

// The choice is to wait or take one of the node's exits, with its true chance, or else it promises
// nothing.
spec fn is_on_offer(network: Network, goal: Goal, node: Int, budget: Int, choice: Choice) -> Bool {
  match choice.advice {
    :arrived => false
    :hopeless => choice.chance == 0
    :wait => 0 < choice.chance.units == best_chance(network, goal, node, budget - 1)
    :follow(number) => budget >= 0
      and 0 <= number < network.edges.size
      and network.edges[number].from == node
      and 0 < choice.chance.units == chance_via(network, goal, number, budget)
  }
}
