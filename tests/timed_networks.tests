// Small random networks with periods, on which no chance is ever rounded. Each table's total is 1
// or 2, and one with two outcomes takes at least 3 ticks. So no trip within `max_budget` halves its
// chance over 18 times, and 18 decimal places hold it exactly.

import odds { Edge, Outcome, Period }
import random

pub const node_count = 5
pub const destination = 4
pub const max_budget = 45

// Every period lies within this many ticks of the deadline.
const reach = 60

fn random_table(edit rng: random.Rng) -> List<Outcome> {
  unused = Outcome { ticks: 1 + rng.below(20), weight: 0 }
  if rng.below(3) == 0 {
    return [Outcome { ticks: 1 + rng.below(6), weight: 1 }, unused]
  }

  slow = 3 + rng.below([4, 12, 60][rng.below(3)])
  [unused, Outcome { ticks: slow, weight: 1 }, Outcome { ticks: 3 + rng.below(2), weight: 1 }]
}

pub fn random_edges(edit rng: random.Rng, deadline: Int) -> List<Edge> {
  var edges = List<Edge>()
  longest = [1, 4, 25][rng.below(3)]
  for _ in 0..3 + rng.below(12) {
    var periods = List<Period>(), tick = i128(deadline) - reach
    while tick < i128(deadline) + 3 and rng.below(30) > 0 {
      length = 1 + rng.below(longest)
      if rng.below(3) > 0
          and Int.of(tick) is some(first)
          and Int.of(tick + length - 1) is some(last) {
        is_open = rng.below(2) == 0
        periods.push(Period {
          first,
          last,
          status: if is_open { :open(random_table(edit rng)) } else { :closed },
        })
      }

      tick += length
    }

    rng.shuffle(edit periods)
    (from, to) = (rng.below(node_count), rng.below(node_count))
    edges.push(Edge {
      from,
      to,
      outcomes: random_table(edit rng),
      is_closed: rng.below(2) == 0,
      periods,
    })
  }

  edges
}
