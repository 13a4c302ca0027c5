// Finds the best next edge at each node, by working upward through the budgets. A node rests for as
// long as none of its edges can raise its chance, so the work goes by how often the chances rise.

import ./agenda { Agenda }
import ./averages { average }
import ./curve { Chance, Curve }
import ./laws
import ./model {
  Goal, advised, advised_move, best_chance, certain, chance_via, is_best_advice, table_of,
}
import ./network { Network, Outcome }
import ./schedule { Advice, Schedule }
import ./step { chance_by_edge, same_chance_until }
import ./ties { only_advised_wins_ties, wins_ties }
import ./timetable { Timetable }

data Choice { advice: Advice, chance: Chance }

// Returns a curve and a schedule for each node.
internal fn solve(network: Network, goal: Goal, max_budget: Int) -> (List<Curve>, List<Schedule>) {
  proved require max_budget >= 0
  claim is_solved(network, goal, result.0, result.1, max_budget)

  var curves = List.filled(network.node_count(), Curve.empty())
  var schedules = List.filled(network.node_count(), Schedule.empty())
  var timetable = Timetable(network, goal.deadline)
  var agenda = Agenda(network.node_count(), max_budget)
  entrances = network.entrances()
  while agenda.budget < max_budget {
    decreases max_budget - agenda.budget

    // Every edge takes at least a tick, so a node's choice depends only on smaller budgets, and the
    // nodes can go in any order.
    for node in agenda.advance() {
      budget = agenda.budget
      if agenda.rests_until[node] >= budget { continue }
      before = curves[node].latest()
      add_budget(network, goal, node, budget, edit timetable, edit curves, edit schedules[node])
      start_rest(network, goal, node, edit timetable, curves, edit agenda)
      if curves[node].latest() > before {
        shorten_rests(network, goal, entrances[node], edit timetable, curves, edit agenda)
      }
    }
  }

  for node in 0..curves.size {
    curves[node].hold_until(max_budget)
    extend_schedule(network, goal, edit timetable, curves, node, edit schedules[node])
  }

  (curves, schedules)
}

// Brings a node up to `budget`, which is the first since its rest began at which its chance may
// rise.
fn add_budget(
  network: Network,
  goal: Goal,
  node: Int,
  budget: Int,
  edit timetable: Timetable,
  edit curves: [Curve],
  edit schedule: Schedule,
) {
  if curves[node].max_budget < budget - 1 {
    curves[node].hold_until(budget - 1)
    extend_schedule(network, goal, edit timetable, curves, node, edit schedule)
  }

  choice = choose(network, goal, edit timetable, curves, node, budget, schedule)
  curves[node].push(choice.chance)
  schedule.push(choice.advice)
}

// Lets a node that's up to date rest until one of its edges may raise its chance.
fn start_rest(
  network: Network,
  goal: Goal,
  node: Int,
  edit timetable: Timetable,
  curves: [Curve],
  edit agenda: Agenda,
) {
  if curves[node].is_rising() {
    agenda.rest_until(node, agenda.budget)
    return
  }

  var last = agenda.max_budget
  for number in network.exits[node] {
    last = no_help_until(network, goal, number, edit timetable, curves, agenda.budget, last)
  }

  agenda.rest_until(node, last)
}

// The chance at the far end of these edges has just risen, so they may help sooner than was
// thought.
fn shorten_rests(
  network: Network,
  goal: Goal,
  numbers: [Int],
  edit timetable: Timetable,
  curves: [Curve],
  edit agenda: Agenda,
) {
  for number in numbers {
    node = network.starts[number]
    planned = agenda.rests_until[node]
    if planned <= agenda.budget { continue }
    last = no_help_until(network, goal, number, edit timetable, curves, agenda.budget, planned)
    if last < planned { agenda.rest_until(node, last) }
  }
}

// Returns a budget, from `budget` to `limit`, up to which edge `number` can't raise its node's
// chance unless the chance at its far end rises again.
fn no_help_until(
  network: Network,
  goal: Goal,
  number: Int,
  edit timetable: Timetable,
  curves: [Curve],
  budget: Int,
  limit: Int,
) -> Int {
  proved require 0 <= number < network.edges.size and timetable.is_for(network, goal.deadline)

  onward = curves[network.ends[number]]
  if onward.latest() <= curves[network.starts[number]].latest() { return limit }
  timetable.look_up(number, budget)
  stretch = timetable.stretches[number]
  same_chance_until(stretch.outcomes, onward, budget, min(stretch.last, limit))
}

// Brings a node's schedule level with its curve, over budgets at which its chance doesn't change.
// Waiting ties at each of those, so the only question is whether the edge that was last advised
// does.
fn extend_schedule(
  network: Network,
  goal: Goal,
  edit timetable: Timetable,
  curves: [Curve],
  node: Int,
  edit schedule: Schedule,
) {
  proved require 0 <= node < curves.size and timetable.is_for(network, goal.deadline)
  proved require are_best_curves(network, goal, curves, curves[node].max_budget)
  proved require 0 <= schedule.max_budget <= curves[node].max_budget
  proved require is_best_schedule(network, goal, node, schedule)
  proved require best_chance(network, goal, node, schedule.max_budget)
    == curves[node].latest().units
  claim timetable.is_for(network, goal.deadline) and schedule.max_budget == curves[node].max_budget
  claim is_best_schedule(network, goal, node, schedule)

  spec start = schedule.max_budget
  last = curves[node].max_budget
  kept = schedule.latest_move()
  proof latest_move_is_advised(network, goal, node, schedule)
  proof ties.advised_move_is_sound(network, goal, node, start)
  proof ties.advised_stays(network, goal, node, start, last)
  :follow(number) = kept else {
    schedule.hold_until(last)
    return
  }

  onward = curves[network.ends[number]]
  var budget = schedule.max_budget
  while budget < last {
    invariant start <= budget <= last and budget == schedule.max_budget
    invariant is_best_schedule(network, goal, node, schedule)
    decreases last - budget

    budget += 1
    timetable.look_up(number, budget)
    stretch = timetable.stretches[number]
    proof average_is_chance_via(network, goal, number, stretch.outcomes, onward, budget)
    is_tied = chance_by_edge(stretch.outcomes, onward, budget) == curves[node].latest()
    advice = if is_tied { kept } else { :wait }

    // An edge that's too slow for now may be quick enough later in the same stretch.
    end = min(stretch.last, last)
    until = if is_tied { end } else { same_chance_until(stretch.outcomes, onward, budget, end) }
    prove every later in budget..until + 1 {
      is_best_advice(network, goal, node, later, advice)
        and advice == advised(network, goal, node, later)
    } by {
      laws.more_time_never_hurts_an_edge(network, goal, number, budget, later)
      average_is_chance_via(network, goal, number, stretch.outcomes, onward, later)
      laws.best_of_first_is_largest(network, goal, node, later, network.edges.size)
      ties.advised_is_best(network, goal, node, later)
    }

    schedule.push(advice)
    prove is_best_schedule(network, goal, node, schedule)
    if until > budget {
      schedule.hold_until(until)
      budget = until
    }
  }
}

// The edge that the node's `schedule` last advised wins any tie, and after it waiting does. That
// keeps the ranges few, and stops a traveler with time to spare from being sent around in circles.
fn choose(
  network: Network,
  goal: Goal,
  edit timetable: Timetable,
  curves: [Curve],
  node: Int,
  budget: Int,
  schedule: Schedule,
) -> Choice {
  proved require budget >= 0
    and 0 <= node < curves.size
    and know_smaller_budgets(network, goal, curves, budget)
  proved require schedule.max_budget == curves[node].max_budget == budget - 1
  proved require is_best_schedule(network, goal, node, schedule)
  proved require timetable.is_for(network, goal.deadline)
  claim timetable.is_for(network, goal.deadline)
  claim result.chance.units == best_chance(network, goal, node, budget)
  claim wins_ties(network, goal, node, budget, result.advice)

  if node == goal.node { return Choice { advice: :arrived, chance: 1 } }

  by_waiting = curves[node].latest()
  var best = Choice { advice: if by_waiting > 0 { :wait } else { :hopeless }, chance: by_waiting }
  kept = schedule.latest_move()
  proof latest_move_is_advised(network, goal, node, schedule)
  proof ties.advised_move_is_sound(network, goal, node, budget - 1)
  if kept is :follow(number) {
    chance = chance_by_number(network, goal, edit timetable, curves, number, budget)
    if chance >= by_waiting { best = Choice { advice: kept, chance } }
  }

  exits = network.exits[node]
  for at, number in exits {
    invariant is_on_offer(network, goal, node, budget, best) and best.chance >= by_waiting
    invariant every i in 0..at {
      chance_via(network, goal, exits[i], budget) <= best.chance.units
    }

    // A choice has only taken the lead by beating all that come before it in the rule for ties.
    invariant if best.advice != kept and kept is :follow(other) {
      chance_via(network, goal, other, budget) < best.chance.units
    }

    invariant if best.advice != kept and best.advice is :follow(leader) {
      by_waiting < best.chance and every other in 0..network.edges.size {
        if network.edges[other].from == node and other < leader {
          chance_via(network, goal, other, budget) < best.chance.units
        }
      }
    }

    if kept == :follow(number) { continue }
    onward = curves[network.ends[number]]

    // Most edges can't win even if they take no time, and need no arithmetic.
    proof laws.edge_is_no_better_than_its_end(network, goal, number, budget)
    proof laws.more_time_never_hurts(
      network,
      goal,
      network.ends[number],
      budget - 1,
      onward.max_budget,
    )
    if onward.latest() <= best.chance { continue }
    chance = chance_by_number(network, goal, edit timetable, curves, number, budget)
    if chance > best.chance { best = Choice { advice: :follow(number), chance } }
  }

  proof laws.best_of_first_is_largest(network, goal, node, budget, network.edges.size)
  best
}

inline fn chance_by_number(
  network: Network,
  goal: Goal,
  edit timetable: Timetable,
  curves: [Curve],
  number: Int,
  budget: Int,
) -> Chance {
  proved require 0 <= number < network.edges.size and timetable.is_for(network, goal.deadline)
  proved require budget >= 0 and know_smaller_budgets(network, goal, curves, budget)
  claim timetable.is_for(network, goal.deadline)
  claim result.units == chance_via(network, goal, number, budget)

  timetable.look_up(number, budget)
  outcomes = timetable.stretches[number].outcomes
  onward = curves[network.ends[number]]
  proof average_is_chance_via(network, goal, number, outcomes, onward, budget)
  chance_by_edge(outcomes, onward, budget)
}

// The choice is to wait or take one of the node's exits, with its true chance, or else it promises
// nothing.
spec fn is_on_offer(network: Network, goal: Goal, node: Int, budget: Int, choice: Choice) -> Bool {
  match choice.advice {
    :arrived => false
    :hopeless => choice.chance == 0
    :wait => 0 < choice.chance.units == best_chance(network, goal, node, budget - 1)
    :follow(number) => budget >= 0
      and 0 <= number < network.edges.size
      and network.edges[number].from == node
      and 0 < choice.chance.units == chance_via(network, goal, number, budget)
  }
}

pub spec fn is_best_curve(network: Network, goal: Goal, node: Int, curve: Curve) -> Bool {
  every budget: Int {
    if budget <= curve.max_budget {
      curve.units_at(budget) == best_chance(network, goal, node, budget)
    }
  }
}

pub spec fn is_best_schedule(network: Network, goal: Goal, node: Int, schedule: Schedule) -> Bool {
  every range in schedule.ranges {
    every budget: Int {
      if range.covers(budget) {
        is_best_advice(network, goal, node, budget, range.advice)
          and range.advice == advised(network, goal, node, budget)
      }
    }
  }
}

pub spec fn is_solved(
  network: Network,
  goal: Goal,
  curves: [Curve],
  schedules: [Schedule],
  max_budget: Int,
) -> Bool {
  is_partly_solved(network, goal, curves, schedules, 0, max_budget, max_budget)
    and every schedule in schedules { schedule.max_budget == max_budget }
}

// The first `count` nodes are solved up to the budget `ahead`, and the rest up to `behind`.
// A node's schedule may stop short, if the node is certain by then.
pub spec fn is_partly_solved(
  network: Network,
  goal: Goal,
  curves: [Curve],
  schedules: [Schedule],
  count: Int,
  ahead: Int,
  behind: Int,
) -> Bool {
  curves.size == schedules.size == network.exits.size and every node in 0..curves.size {
    solved = if node < count { ahead } else { behind }
    scheduled = schedules[node].max_budget
    scheduled <= solved == curves[node].max_budget
      and (scheduled == solved or best_chance(network, goal, node, scheduled) == certain)
      and is_best_curve(network, goal, node, curves[node])
      and is_best_schedule(network, goal, node, schedules[node])
  }
}

pub spec fn are_best_curves(
  network: Network,
  goal: Goal,
  curves: [Curve],
  max_budget: Int,
) -> Bool {
  curves.size == network.exits.size and every node, curve in curves {
    curve.max_budget == max_budget and is_best_curve(network, goal, node, curve)
  }
}

spec fn know_smaller_budgets(network: Network, goal: Goal, curves: [Curve], budget: Int) -> Bool {
  curves.size == network.exits.size and every node, curve in curves {
    curve.max_budget >= budget - 1 and is_best_curve(network, goal, node, curve)
  }
}

internal proof fn latest_move_is_advised(
  network: Network,
  goal: Goal,
  node: Int,
  schedule: Schedule,
) {
  require is_best_schedule(network, goal, node, schedule)
  claim schedule.latest() == advised(network, goal, node, schedule.max_budget)
  claim schedule.latest_move() == advised_move(network, goal, node, schedule.max_budget)

  last = schedule.ranges.last() else return
  if last.advice != :wait { return }

  ties.waits_are_skipped(network, goal, node, last.first - 1, last.last)
}

proof fn average_is_chance_via(
  network: Network,
  goal: Goal,
  number: Int,
  outcomes: [Outcome],
  onward: Curve,
  budget: Int,
) {
  require budget >= 0 and 0 <= number < network.edges.size and onward.max_budget >= budget - 1
  require budget <= Int.max_value()
    and is_best_curve(network, goal, network.edges[number].to, onward)
  require outcomes == table_of(network, goal.deadline, number, budget)
  claim average(outcomes, ticks => onward.units_at(budget - ticks))
    == chance_via(network, goal, number, budget)

  next = network.edges[number].to
  laws.chance_via_is_average(network, goal, number, next, budget)
}
