// Finds the best next edge at each node, by working upward through the budgets. A node rests for as
// long as none of its edges can raise its chance, so the work goes by how often the chances rise.

import ./agenda { Agenda }
import ./best { are_best_curves, are_best_schedules }
import ./choice { catch_up, choose }
import ./curve { Curve }
import ./model { Goal }
import ./network { Network }
import ./progress { Progress }
import ./rests { edge_allows_rest, plan_rest, rests_miss_no_rise, shorten_rests }
import ./schedule { Schedule }
import ./ties { only_advised_wins_ties }

// Returns a curve and a schedule for each node.
internal fn solve(network: Network, goal: Goal, max_budget: Int) -> (List<Curve>, List<Schedule>) {
  proved require max_budget >= 0
  claim are_best_curves(network, goal, result.0, max_budget)
  claim are_best_schedules(network, goal, result.1, max_budget)

  var progress = Progress(network, goal)
  var agenda = Agenda(network.node_count(), max_budget)
  entrances = network.entrances()
  while agenda.budget < max_budget {
    // Every node that was due has been worked on.
    invariant every last in agenda.rests_until { last >= agenda.budget }
    invariant is_under_way(progress, agenda)
    decreases max_budget - agenda.budget

    // Every edge takes at least a tick, so a node's choice depends only on smaller budgets, and the
    // nodes can go in any order.
    due = agenda.advance()
    for at, node in due {
      invariant every other, last in agenda.rests_until {
        last >= agenda.budget or due[at..].has(other)
      }

      if agenda.rests_until[node] >= agenda.budget { continue }
      work_on(edit progress, edit agenda, node, entrances[node])
    }
  }

  proof rests_miss_no_rise(progress, max_budget)
  for node in 0..network.node_count() {
    invariant progress.is_for(network, goal) and progress.has_missed_no_rise(max_budget)
    invariant every other, curve in progress.curves {
      0 <= curve.max_budget <= max_budget and (other >= node or curve.max_budget == max_budget)
    }

    catch_up(edit progress, node, max_budget)
  }

  progress.finish()
}

// Gives a node that's due its chance and advice at the agenda's budget, and plans what comes next.
// `entrances` has the numbers of the edges that lead to it.
inline fn work_on(edit progress: Progress, edit agenda: Agenda, node: Int, entrances: [Int]) {
  proved require is_under_way(progress, agenda)
  proved require 0 <= node < progress.curves.size and agenda.rests_until[node] < agenda.budget
  proved require every number in entrances { 0 <= number < progress.network.edges.size }
  proved require every number, edge in progress.network.edges {
    edge.to != node or entrances.has(number)
  }

  claim is_under_way(progress, agenda)
  claim agenda.budget == (old agenda).budget and agenda.max_budget == (old agenda).max_budget
  claim every other, last in agenda.rests_until {
    last >= agenda.budget or (other != node and (old agenda).rests_until[other] < agenda.budget)
  }

  budget = agenda.budget
  before = progress.curves[node].latest()
  proof rests_miss_no_rise(progress, budget - 1)
  if progress.curves[node].max_budget < budget - 1 { catch_up(edit progress, node, budget - 1) }

  choice = choose(edit progress, node, budget)
  proof only_advised_wins_ties(progress.network, progress.goal, node, budget, choice.advice)
  progress.push(node, choice.chance, choice.advice)

  agenda.rest_until(node, plan_rest(edit progress, node, budget, agenda.max_budget))
  prove every number, edge in progress.network.edges {
    last = agenda.rests_until[edge.from]
    edge_allows_rest(progress, number, min(last, budget))
      and (edge_allows_rest(progress, number, last) or (edge.to == node and choice.chance > before))
  }

  if choice.chance > before { shorten_rests(edit progress, edit agenda, entrances) }
}

// No node has been left to rest for too long, and only one that's due at 0 has yet to be worked on.
spec fn is_under_way(progress: Progress, agenda: Agenda) -> Bool {
  agenda.rests_until.size == progress.curves.size
    and (every node, last in agenda.rests_until {
      solved = progress.curves[node].max_budget
      last >= agenda.budget - 1 and min(last, 0) <= solved <= min(last, agenda.budget)
    })
    and every number, edge in progress.network.edges {
      edge_allows_rest(progress, number, agenda.rests_until[edge.from])
    }
}
