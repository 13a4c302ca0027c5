// Finds how far above the largest budget a chance is sure to stay as it is, without working through
// those budgets. That's a curve's `horizon`.

import ./curve { Chance, Curve }
import ./network { Edge, Network, Outcome }
import ./step { chance_by_edge }
import ./timetable { stretch_from }

// A node's horizon has come down to this, and the edges into it have yet to be looked at again.
data Lowered { node: Int, horizon: Int }

fn is_sooner(a: Lowered, b: Lowered) -> Bool { a.horizon < b.horizon }

// Gives each node's curve the furthest horizon that all its edges allow. This is Dijkstra's search,
// working back from the edges that would be the first to raise a chance.
internal fn set_horizons(network: Network, deadline: Int, edit curves: [Curve]) {
  for edit curve in curves { curve.set_horizon(Int.max_value()) }
  var queue = Heap<Lowered>()
  for number in 0..network.edges.size {
    lower_horizon(network, deadline, number, edit curves, edit queue)
  }

  if queue.is_empty() { return }
  entrances = entrances_of(network)
  while queue.pop(is_sooner) is some(lowered) {
    if lowered.horizon != curves[lowered.node].horizon { continue }
    for number in entrances[lowered.node] {
      lower_horizon(network, deadline, number, edit curves, edit queue)
    }
  }
}

// Brings the horizon at the start of edge `number` down to what that edge allows.
fn lower_horizon(
  network: Network,
  deadline: Int,
  number: Int,
  edit curves: [Curve],
  edit queue: Heap<Lowered>,
) {
  edge = network.edges[number]
  limit = curves[edge.from].horizon
  horizon = no_better_until(edge, deadline, curves[edge.to], curves[edge.from].latest(), limit)
  if horizon == limit { return }
  curves[edge.from].set_horizon(horizon)
  queue.push(Lowered { node: edge.from, horizon }, is_sooner)
}

// For each node, the numbers of the edges that lead to it.
fn entrances_of(network: Network) -> List<List<Int>> {
  var entrances = List.filled(network.node_count(), List<Int>())
  for number, node in network.ends { entrances[node].push(number) }
  entrances
}

// Returns the last budget, up to `limit`, before the edge may give more than `chance`. `onward` has
// the chances from its far end.
internal fn no_better_until(
  edge: Edge,
  deadline: Int,
  onward: Curve,
  chance: Chance,
  limit: Int,
) -> Int {
  if chance == 1 { return limit }

  // An edge is never better than its far end.
  var last = if onward.latest() <= chance { min(onward.horizon, limit) } else { onward.max_budget }
  var guess = 0
  while last < limit {
    decreases limit - last

    stretch = stretch_from(edge, deadline, last + 1, guess)
    end = min(stretch.last, limit)
    if may_beat(stretch.outcomes, onward, chance, end) {
      return last_unbeaten(stretch.outcomes, onward, chance, last, end)
    }

    last = end
    guess = stretch.earlier_periods
  }

  last
}

// Returns the budget before the first one after `start` at which the table may beat `chance`, given
// that it may at `end`. That's usually near `start`, so the steps double before they halve.
fn last_unbeaten(outcomes: [Outcome], onward: Curve, chance: Chance, start: Int, end: Int) -> Int {
  var low = start, high = end
  while high - low > 1 {
    decreases high - low

    probe = low + min(low - start + 1, (high - low) / 2)
    if may_beat(outcomes, onward, chance, probe) { high = probe } else { low = probe }
  }

  low
}

// Whether the table gives more than `chance`, or may lead to a budget whose chance isn't known.
fn may_beat(outcomes: [Outcome], onward: Curve, chance: Chance, budget: Int) -> Bool {
  outcomes.any(outcome => outcome.weight > 0 and budget - outcome.ticks > onward.horizon)
    or chance_by_edge(outcomes, onward, budget) > chance
}
