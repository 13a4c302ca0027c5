// Finds the best next edge at each node, by working upward through the budgets.

import ./averages { average }
import ./curve { Chance, Curve }
import ./laws
import ./model { Goal, advised, best_chance, chance_via, is_best_advice }
import ./network { Network }
import ./schedule { Advice, Schedule }
import ./step { chance_by_edge }
import ./ties { only_advised_wins_ties, wins_ties }
import ./timetable { Timetable }

data Choice { advice: Advice, chance: Chance }

// Returns a curve and a schedule for each node.
internal fn solve(network: Network, goal: Goal, max_budget: Int) -> (List<Curve>, List<Schedule>) {
  proved require max_budget >= 0
  claim is_solved(network, goal, result.0, result.1, max_budget)

  var curves = List.filled(network.node_count(), Curve.empty())
  var schedules = List.filled(network.node_count(), Schedule.empty())
  var timetable = Timetable(network, goal.deadline)
  var done = -1
  while done < max_budget {
    invariant -1 <= done <= max_budget and timetable.is_for(network, goal.deadline)
    invariant is_solved(network, goal, curves, schedules, done)
    decreases max_budget - done

    done += 1
    add_budget(network, goal, done, edit timetable, edit curves, edit schedules)
    last = steady_until(network, goal, edit timetable, curves, done, max_budget)
    if last > done {
      skip_ahead(network, goal, last, edit timetable, edit curves, edit schedules)
      done = last
    }
  }

  skip_ahead(network, goal, max_budget, edit timetable, edit curves, edit schedules)
  (curves, schedules)
}

// Every edge takes at least a tick, so a node's choice depends only on smaller budgets, and the
// nodes can go in any order.
fn add_budget(
  network: Network,
  goal: Goal,
  budget: Int,
  edit timetable: Timetable,
  edit curves: [Curve],
  edit schedules: [Schedule],
) {
  proved require budget >= 0 and is_solved(network, goal, curves, schedules, budget - 1)
  claim is_solved(network, goal, curves, schedules, budget)

  for node in 0..curves.size {
    invariant is_partly_solved(network, goal, curves, schedules, node, budget, budget - 1)

    // A certain node's chance can't rise, so its schedule is left for `skip_ahead` to finish.
    if curves[node].latest() == 1 {
      curves[node].hold_until(budget)
      continue
    }

    proof laws.more_time_never_hurts(network, goal, node, budget - 1, budget)
    choice = choose(network, goal, edit timetable, curves, node, budget, schedules[node])
    proof only_advised_wins_ties(network, goal, node, budget, choice.advice)
    curves[node].push(choice.chance)
    schedules[node].push(choice.advice)
    prove is_best_schedule(network, goal, node, schedules[node])
  }
}

// Returns a budget up to which more time than `done` changes no chance. None can rise while all the
// edges that lead to a better chance are closed.
fn steady_until(
  network: Network,
  goal: Goal,
  edit timetable: Timetable,
  curves: [Curve],
  done: Int,
  max_budget: Int,
) -> Int {
  proved require 0 <= done <= max_budget and curves.size == network.node_count()
  claim done <= result <= max_budget

  if done == max_budget { return done }
  var last = max_budget
  for number, edge in network.edges {
    if curves[edge.from].latest() >= curves[edge.to].latest() { continue }
    stretch = timetable.stretch(number, done + 1)
    if not stretch.is_closed() { return done }
    last = min(last, stretch.last)
  }

  last
}

// Adds the budgets up to `last`, at which no chance changes, and brings every schedule that far.
fn skip_ahead(
  network: Network,
  goal: Goal,
  last: Int,
  edit timetable: Timetable,
  edit curves: [Curve],
  edit schedules: [Schedule],
) {
  for edit curve in curves { curve.hold_until(last) }
  for node, edit schedule in schedules {
    extend_schedule(network, goal, edit timetable, curves, node, edit schedule)
  }
}

// Brings a node's schedule level with its curve, over budgets at which its chance doesn't change.
// Waiting ties at each of those, so the only question is whether the edge that was last advised
// does.
fn extend_schedule(
  network: Network,
  goal: Goal,
  edit timetable: Timetable,
  curves: [Curve],
  node: Int,
  edit schedule: Schedule,
) {
  last = curves[node].max_budget
  :follow(number) = schedule.latest_move() else {
    schedule.hold_until(last)
    return
  }

  onward = curves[network.ends[number]]
  while schedule.max_budget < last {
    decreases last - schedule.max_budget

    budget = schedule.max_budget + 1
    stretch = timetable.stretch(number, budget)
    is_tied = chance_by_edge(stretch.outcomes, onward, budget) == curves[node].latest()
    schedule.push(if is_tied { :follow(number) } else { :wait })

    // An open edge that's too slow for now may be quick enough with another tick.
    if is_tied or stretch.is_closed() { schedule.hold_until(min(stretch.last, last)) }
  }
}

// The edge that the node's `schedule` last advised wins any tie, and after it waiting does. That
// keeps the ranges few, and stops a traveler with time to spare from being sent around in circles.
fn choose(
  network: Network,
  goal: Goal,
  edit timetable: Timetable,
  curves: [Curve],
  node: Int,
  budget: Int,
  schedule: Schedule,
) -> Choice {
  proved require budget >= 0
    and 0 <= node < curves.size
    and know_smaller_budgets(network, goal, curves, budget)
  proved require schedule.max_budget == curves[node].max_budget == budget - 1
  proved require is_best_schedule(network, goal, node, schedule)
  claim result.chance.units == best_chance(network, goal, node, budget)
  claim wins_ties(network, goal, node, budget, result.advice)

  if node == goal.node { return Choice { advice: :arrived, chance: 1 } }

  by_waiting = curves[node].latest()
  var best = Choice { advice: if by_waiting > 0 { :wait } else { :hopeless }, chance: by_waiting }
  kept = schedule.latest_move()
  if kept is :follow(number) {
    outcomes = timetable.stretch(number, budget).outcomes
    chance = chance_by_edge(outcomes, curves[network.ends[number]], budget)
    if chance >= by_waiting { best = Choice { advice: kept, chance } }
  }

  exits = network.exits[node]
  for at, number in exits {
    invariant is_on_offer(network, goal, node, budget, best)
    invariant every i in 0..at {
      chance_via(network, goal, exits[i], budget) <= best.chance.units
    }

    if kept == :follow(number) { continue }
    onward = curves[network.ends[number]]

    // Most edges can't win even if they take no time, and need no arithmetic.
    proof laws.edge_is_no_better_than_its_end(network, goal, number, budget)
    if onward.latest() <= best.chance { continue }
    chance = chance_by_edge(timetable.stretch(number, budget).outcomes, onward, budget)
    if chance > best.chance { best = Choice { advice: :follow(number), chance } }
  }

  proof laws.best_of_first_is_largest(network, goal, node, budget, network.edges.size)
  best
}

// The choice is to wait or take one of the node's exits, with its true chance, or else it promises
// nothing.
spec fn is_on_offer(network: Network, goal: Goal, node: Int, budget: Int, choice: Choice) -> Bool {
  match choice.advice {
    :arrived => false
    :hopeless => choice.chance == 0
    :wait => 0 < choice.chance.units == best_chance(network, goal, node, budget - 1)
    :follow(number) => budget >= 0
      and 0 <= number < network.edges.size
      and network.edges[number].from == node
      and 0 < choice.chance.units == chance_via(network, goal, number, budget)
  }
}

pub spec fn is_best_curve(network: Network, goal: Goal, node: Int, curve: Curve) -> Bool {
  every budget: Int {
    if budget <= curve.max_budget {
      curve.units_at(budget) == best_chance(network, goal, node, budget)
    }
  }
}

pub spec fn is_best_schedule(network: Network, goal: Goal, node: Int, schedule: Schedule) -> Bool {
  every range in schedule.ranges {
    every budget: Int {
      if range.covers(budget) {
        is_best_advice(network, goal, node, budget, range.advice)
          and range.advice == advised(network, goal, node, budget)
      }
    }
  }
}

pub spec fn is_solved(
  network: Network,
  goal: Goal,
  curves: [Curve],
  schedules: [Schedule],
  max_budget: Int,
) -> Bool {
  is_partly_solved(network, goal, curves, schedules, 0, max_budget, max_budget)
}

// The first `count` nodes are solved up to the budget `ahead`, and the rest up to `behind`.
pub spec fn is_partly_solved(
  network: Network,
  goal: Goal,
  curves: [Curve],
  schedules: [Schedule],
  count: Int,
  ahead: Int,
  behind: Int,
) -> Bool {
  curves.size == schedules.size == network.exits.size and every node in 0..curves.size {
    curves[node].max_budget
        == schedules[node].max_budget
        == (if node < count { ahead } else { behind })
      and is_best_curve(network, goal, node, curves[node])
      and is_best_schedule(network, goal, node, schedules[node])
  }
}

spec fn know_smaller_budgets(network: Network, goal: Goal, curves: [Curve], budget: Int) -> Bool {
  curves.size == network.exits.size and every node, curve in curves {
    curve.max_budget >= budget - 1 and is_best_curve(network, goal, node, curve)
  }
}

proof fn latest_is_best(network: Network, goal: Goal, node: Int, schedule: Schedule) {
  require is_best_schedule(network, goal, node, schedule)
  claim is_best_advice(network, goal, node, schedule.max_budget, schedule.latest())
  claim schedule.latest() == advised(network, goal, node, schedule.max_budget)
}

proof fn average_is_chance_via(
  network: Network,
  goal: Goal,
  number: Int,
  onward: Curve,
  budget: Int,
) {
  require budget >= 0 and 0 <= number < network.edges.size and onward.max_budget >= budget - 1
  require budget <= Int.max_value()
    and is_best_curve(network, goal, network.edges[number].to, onward)

  spec outcomes = network.edges[number].outcomes

  claim average(outcomes, ticks => onward.units_at(budget - ticks))
    == chance_via(network, goal, number, budget)

  next = network.edges[number].to
  laws.chance_via_is_average(network, goal, number, next, budget)
}
