// The road takes 1 tick, but is closed from 10 to 19, and takes 2 ticks from 20 to 29.
const road = Edge {
  from: 0,
  to: 1,
  outcomes: [Outcome { ticks: 1, weight: 1 }],
  periods: [
    Period { first: 10, last: 19, status: :closed },
    Period { first: 20, last: 29, status: :open([Outcome { ticks: 2, weight: 1 }]) },
  ],
}

test "a stretch ends where the table changes, whatever the guess" {
  (smallest, largest) = (Int.min_value(), Int.max_value())
  cases: List<(Int, Int, Int, Int?)> = [
    // The deadline and the budget, and then the stretch's last budget and its ticks.
    (100, 0, 70, 1),
    (100, 70, 70, 1),
    (100, 71, 80, 2),
    (100, 80, 80, 2),
    (100, 81, 90, none),
    (100, 91, largest, 1),
    (largest, 0, largest - 30, 1),
    (smallest, largest, largest, 1),
  ]

  guess = each(-1..=3)
  for (deadline, budget, last, ticks) in cases {
    stretch = stretch_from(road, deadline, budget, guess)
    expect stretch.last == last and stretch.outcomes.first()?.ticks == ticks
  }
}
