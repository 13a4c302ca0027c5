// A slow model in exact fractions, which is written from the spec and calls none of the package's
// code, and small random networks to try it on.

import odds { Chance, Edge, Outcome }

pub const node_count = 4
pub const max_budget = 10

pub type Node = Int where 0 <= it < node_count
type Ticks = Int where 1 <= it <= 5

// A table is up to six equally likely draws. Each may be followed by a row that never happens.
pub data Sketch { from: Node, to: Node, draws: [Draw; 6], draw_count: DrawCount }
pub data Draw { ticks: Ticks, never_takes: Ticks? }
type DrawCount = Int where 1 <= it <= 6

pub fn edges_of(sketches: [Sketch]) -> List<Edge> {
  sketches.map(sketch => {
    var weights = Map<Int, Int>()
    for draw in sketch.draws[..sketch.draw_count] {
      weights.increment(draw.ticks)
      if draw.never_takes is some(ticks) { weights.get_or_insert(ticks, 0) += 0 }
    }

    outcomes = weights.map((ticks, weight) => Outcome { ticks, weight })
    Edge { from: sketch.from, to: sketch.to, outcomes }
  })
}

// The denominator of every chance. Each table's total divides 60, and a trip that's on time has at
// most `max_budget` edges, so no division leaves a remainder.
pub const whole: i128 = 604_661_760_000_000_000

// Averages `onward` over the time that's left after the edge, where being late counts as 0.
pub fn average(edge: Edge, budget: Int, onward: fn(Int) -> i128) -> i128 {
  var sum: i128 = 0
  for outcome in edge.outcomes {
    if outcome.ticks <= budget { sum += onward(budget - outcome.ticks) * outcome.weight }
  }

  total = edge.outcomes.sum(outcome => outcome.weight)
  if sum % total != 0 { panic("the model has to be exact") }
  sum / total
}

// Returns the best chances, by budget and then by node.
pub fn best_chances(edges: [Edge], destination: Int) -> List<List<i128>> {
  var chances = List<List<i128>>()
  for budget in 0..=max_budget {
    var row = List.filled(node_count, i128(0))
    for edge in edges {
      row[edge.from] = max(row[edge.from], average(edge, budget, left => chances[left][edge.to]))
    }

    row[destination] = whole
    chances.push(row)
  }

  chances
}

pub fn fewest_ticks(edge: Edge) -> Int { possible_ticks(edge)[0] }

pub fn most_ticks(edge: Edge) -> Int { possible_ticks(edge).reversed()[0] }

fn possible_ticks(edge: Edge) -> List<Int> {
  edge.outcomes.filter(outcome => outcome.weight > 0).map(outcome => outcome.ticks).sorted()
}

// Returns each node's least time to the destination, if `ticks_of` says how long each edge takes.
pub fn least_times(edges: [Edge], destination: Int, ticks_of: fn(Edge) -> Int) -> List<Int?> {
  var times = List<Int?>.filled(node_count, none)
  times[destination] = 0
  for _ in 0..node_count {
    for edge in edges {
      rest = times[edge.to] else continue
      time = rest + ticks_of(edge)
      times[edge.from] = min(time, times[edge.from] else time)
    }
  }

  times
}

// Rounding may cost one unit in the last place for each tick of the budget.
pub fn is_close(chance: Chance, exact: i128, budget: Int) -> Bool {
  (whole * chance.units - exact * 1_000_000_000_000_000_000).abs() <= whole * budget
}

// Returns the highest confidence that this chance meets.
pub fn confidence_met_by(exact: i128) -> Chance {
  Chance.units(Int(exact * 1_000_000_000_000_000_000 / whole))
}

pub fn meets(exact: i128, confidence: Chance) -> Bool {
  exact * 1_000_000_000_000_000_000 >= whole * confidence.units
}
