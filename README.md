# odds

A Stet package that finds how to choose among edges with uncertain travel times, so as to have the
best chance of meeting a deadline. The route that's fastest on average may be a poor choice when
lateness is what matters, and the best next edge depends on how much time is left. So the answer is
a *policy*: for each node, ranges of the time left, and the edge to take in each.

Add it to your program with `stet add PATH/TO/THIS/FOLDER routing/odds`.

```stet
import routing/odds { Edge, Network, Outcome, Policy }

fn main() {
  start = Edge {
    from: 0,
    to: 1,
    outcomes: [Outcome { ticks: 1, weight: 50 }, Outcome { ticks: 5, weight: 50 }],
  }

  gamble = Edge {
    from: 1,
    to: 2,
    outcomes: [Outcome { ticks: 2, weight: 60 }, Outcome { ticks: 20, weight: 40 }],
  }

  sure = Edge { from: 1, to: 2, outcomes: [Outcome { ticks: 6, weight: 100 }] }
  network = Network(node_count: 3, edges: [start, gamble, sure])
  policy = Policy(network, destination: 2, max_budget: 30)

  for range in policy.ranges(1) {
    Console.print("{range.first} to {range.last} ticks left: {range.advice}")
  }

  if policy.budget_for(0, 0.95) is some(ticks) { Console.print("allow {ticks} to be 95% sure") }

  both = policy.compare(0, [0, 1])
  Console.print("adapting: {both.policy.chance(7)}, always gambling: {both.route.chance(7)}")
}
```
```text
0 to 1 ticks left: hopeless
2 to 5 ticks left: follow(1)
6 to 30 ticks left: follow(2)
allow 11 to be 95% sure
adapting: 0.800000000000000000, always gambling: 0.600000000000000000
```

[demo/main.stet](demo/main.stet) is a longer example, with named places and roads.

## Rush hours, closures and timetables
An edge may have *periods* on a clock, each of which has its own table or is closed. Outside them it
has its ordinary table, unless it says `is_closed: true`. So a train is a closed edge with a
one-tick period for each departure. A policy for such a network needs a `deadline` on that clock.

```stet
import routing/odds { Edge, Network, Outcome, Period, Policy }

fn main() {
  walk = Edge {
    from: 0,
    to: 1,
    outcomes: [Outcome { ticks: 5, weight: 3 }, Outcome { ticks: 15, weight: 1 }],
  }

  ride: List<Outcome> = [Outcome { ticks: 20, weight: 1 }]
  train = Edge {
    from: 1,
    to: 2,
    is_closed: true,
    periods: [100, 110].map(tick => Period { first: tick, last: tick, status: :open(ride) }),
  }

  network = Network(node_count: 3, edges: [walk, train])
  policy = Policy(network, destination: 2, max_budget: 60, deadline: 130)

  for range in policy.ranges(1) {
    Console.print("{range.first} to {range.last} ticks left: {range.advice}")
  }

  if policy.budget_for(0, 0.95) is some(ticks) { Console.print("leave by {130 - ticks}") }
}
```
```text
0 to 19 ticks left: hopeless
20 to 20 ticks left: follow(1)
21 to 29 ticks left: wait
30 to 30 ticks left: follow(1)
31 to 60 ticks left: wait
leave by 95
```

- A road that's shut for a while has a `Period { first: 480, last: 539, status: :closed }`.
- Periods may be given in any order, include both their ends, and don't repeat. Only the tick at
  which you enter an edge counts. Any Int can be a tick or a deadline.
- Questions are still asked in budgets. With B ticks left, the clock reads the deadline minus B.
- `:wait` means to let one tick pass, and ask again. A fixed route waits too, whenever that helps.
- The rule for ties may let an equally good earlier train on another edge go by, and have you wait
  for the edge that's advised at smaller budgets. That costs none of your chance.

## If you're early
`advice`, `chance` and both sides of a comparison take a budget above `max_budget`, up to the largest
Int. If you're answered, you get the advice and the chance that a solve with a large enough
`max_budget` would give. So in the timetable above, with 75 ticks left, node 0 is advised edge 0 and
node 1 to wait, and each chance is 1. If a train also left at tick 55, node 1 would be told to board.

If the extra time may raise your chance, the call fails with `:beyond_max_budget`. Solve again with a
larger `max_budget`. With one of 7 in the first example, node 0's chance is 0.8 up to 10 ticks, and 11
is refused, since 11 is truly certain.

You're always answered if you're certain at `max_budget`, or if even the luckiest route would be
late. In between, you're answered until more time would raise your chance, or the chance at some node
that you could get to. So a refusal doesn't promise that a larger solve will give you more. A fixed
route goes by its own chance, so it may be refused even where the policy is certain.

## A confidence that someone typed
`Chance.from_text` takes a decimal number exactly. `Chance.from_float` takes the decimal that an F64
prints as, rounded up to 18 places. Both fail, with a `Problem` that says why, for anything that isn't
a number from 0 to 1. So does text with a nonzero digit past 18 places.

```stet
import routing/odds { Chance }

fn main() {
  for typed in ["0.9", "1.5", "95%"] {
    confidence = Chance.from_text(typed.trim()) catch problem {
      Console.print("{typed}: {problem}")
      continue
    }

    Console.print("{typed}: {confidence}")
  }

  slider: F64 = 0.95
  Console.print("from a float: {Chance.from_float(slider)}")
}
```
```text
0.9: 0.900000000000000000
1.5: the confidence isn't from 0 to 1
95%: the confidence isn't a decimal number, such as 0.95
from a float: 0.950000000000000000
```

## The calls
Nodes are numbered from 0, and an edge's number is its position in the list. Edges are one-way, and
each trip along one is independent of every other. A duration is a positive whole number of ticks,
and its chance is its weight out of the edge's total, so percentages and counts of observed trips
both work. A *budget* is the number of ticks left, and arriving with 0 left is on time.

| Call | What it gives |
|-|-|
| `Network(node_count, edges)` | A checked network. It keeps each edge's periods in the order of the clock. |
| `Policy(network, destination, max_budget, deadline)` | The policy for every node, and every budget up to `max_budget`. Without periods, `deadline` can be left out. |
| `policy.ranges(node)` | The node's `TimeRange { first, last, advice }`s, in order. Both ends are included. |
| `policy.advice(node, budget)` | `:follow(edge)`, `:wait`, `:arrived` or `:hopeless`. A negative budget is hopeless. |
| `policy.chance(node, budget)` | The chance of arriving on time, if you follow the advice. |
| `policy.budget_for(node, confidence)` | The least budget with that chance, or none if `max_budget` isn't enough. |
| `policy.compare(start, route)` | `Comparison { policy, route }` for a list of edge numbers. Each side is a `Curve`, with `chance(budget)` and `budget_for(confidence)`. |
| `Chance.from_text(text)`, `Chance.from_float(number)` | A confidence, for `budget_for`. |

A call fails, with a `Problem` that says why, if it's given a node that doesn't exist, a negative
`max_budget`, or a route that doesn't lead from its start to the destination.
So does a table with a duration below 1, a negative weight, or a total that's 0 or overflows an Int.
That goes for a period's table too, and an empty table never means closed. Also refused are a period
whose first tick is after its last, two periods of one edge that share a tick, and a policy with no
deadline for a network that has a period.

A `Chance` is a decimal from 0 to 1 with 18 places, so 70% and 20% make exactly 0.9. Write one as
`0.95`. Convert it with `F64(chance)` before you scale it or add several up, since such a decimal
overflows above 9.22, and `chance * 100` can panic.

Longer fractions are rounded up at each edge, though never to 1. That adds at most 10^-18 an edge,
and means that a confidence that's met with nothing to spare, by way of thirds for example, is never
given a larger budget than it needs.

## Time and memory
Solving works on a node only at the budgets where its chance may rise. Those are where one of its
edges leads to a better chance, and either gets another table, or has an outcome that reaches a rise
at its far end. Each takes time in proportion to the node's outcomes. So the length of a duration or
a period costs nothing in itself, in time or memory, and nor does a large `max_budget`. `compare`
works through each edge of its route in the same way.

What costs is how often the chances rise, which at worst is at every budget for every node. Each rise
takes 8 bytes or so, and up to about 64 if it's far from the last. Many different long durations can
add up in many different ways, and so make many rises. So choose ticks no finer than you need.

Every node takes about 240 bytes while it's solved, even if no edge touches it. Such a node takes no
longer with a large `max_budget` than with one of 0. So seven-digit station codes work as node
numbers, but 8,500,011 nodes take a second or two, and 2 GB.

Solving ends with one search of the network, for how far above `max_budget` each chance stays the
same. That only shows in a short solve of a large network, and is about 7 ms on the middle grid below,
or 35 ms with its periods. A question above `max_budget` then reads at most one table, however large
its budget is.

On one core, with [bench/grid.stet](bench/grid.stet)'s four outcomes a table, on a machine whose
times vary by half:

| Nodes | Edges | `max_budget` | No periods | 96 periods of 15 ticks on every edge |
|-:|-:|-:|-:|-:|
| 900 | 3,480 | 600 | 0.02 s, 6 MB | 0.04 s, 40 MB |
| 10,000 | 39,600 | 2,000 | 1.3 s, 100 MB | 2.2 s, 500 MB |
| 62,500 | 249,000 | 4,500 | 48 s, 1.1 GB | 50 s, 3.6 GB |

[bench/town.stet](bench/town.stet) has 3,600 nodes and a bridge with one rare delay. It takes under a
second and 100 MB, whether the delay is 40 ticks or 10^15.

## What's proved
These hold for every network, whatever its size, weights and periods, and for every deadline. They
all allow for waiting. Above `max_budget` a question may be refused, and they hold for any answer
that's given. [proved.stet](proved.stet) and [src/policy.stet](src/policy.stet) state them. A *quote*
is a chance that the package gives you.

**About the true chances,** which [src/truth.stet](src/truth.stet) defines in exact fractions:
- A traveler who follows the advice to the end gets the quoted chance, apart from rounding. The
  quote is less than 10^-18 too low, and at most 10^-18 too high for each tick of the budget.
- The quote is just as close to the best chance that any choice of edges and waits could give.
- A fixed route's quote is just as close to that route's true chance. It's also at most 10^-18 too
  high for each edge of the route.
- The budget for a confidence is never more than is truly needed, and is none only if `max_budget`
  truly isn't enough. It truly gives that confidence, less at most 10^-18 for each of its ticks. That
  goes for the policy and for a fixed route.

The allowance for each tick grows with the budget that you ask about. It's a billionth at 10^9 ticks,
but rules nothing out from 10^18 up, as when you ask about the largest Int. The rules below don't
weaken in that way.

**Exactly, with no allowance for rounding:**
- Nobody is sent onto an edge while it's closed.
- Waiting, when it's advised, costs none of the quoted chance, and ends with an edge to take. It's
  never advised on a network that has no periods.
- A budget is marked hopeless, and its chance is 0, exactly when even the luckiest route would be
  late. Its chance is 1 exactly when there's a way to be on time whatever happens.
- A fixed route's chance is 0 exactly when it's late with the best luck, and 1 exactly when it's on
  time with the worst.
- A traveler who is certain to arrive, and follows the advice, stays certain whatever happens. Each
  edge leads to a node that needs less time to be certain, so they never go around in a circle.
- A node's ranges cover each budget from 0 to `max_budget` exactly once, in order, and agree with
  `advice`. Neighbors never have the same advice.
- Two policies that differ only in `max_budget` give the same advice and chance wherever both answer.
- An early traveler who is answered gets the chance of `max_budget`, and is never sent to where
  they'd be refused.
- The policy always answers an early traveler who is certain at `max_budget`, or who has no hope even
  with the extra time. A fixed route always answers if that route itself is certain at `max_budget`.
- Up to `max_budget`, a call to a network or a policy fails exactly when its input is bad in one of the
  ways above.
- Every loop ends, no sum overflows, and nothing in the package panics, though it can run out of
  memory. That covers any text or float that's offered as a confidence.

**About the chances as they're rounded,** which [src/model.stet](src/model.stet) defines:
- A node's chance is the best that waiting or one of its edges gives, with the best choices
  afterward, and the advice gives that chance.
- If several choices give it, the advice is the edge that the node last advised at a smaller budget.
  If that isn't among them it's to wait, and if that isn't either, it's the edge with the lowest
  number. Rounding can part two choices that are truly equal, or make a tie of two that aren't, such
  as two long shots below 10^-18. This rule for ties goes on above `max_budget`.
- More time never lowers the chance of arriving.
- No fixed route has a better chance than the policy, even in the last digit.
- The budget for a confidence is the least whose quoted chance reaches it.

## What's only tested
- Which `Problem` a bad input gets, and its words.
- Which texts and floats are accepted as confidences, and the value that each gets.
- Which other early travelers are answered: those whose chance at `max_budget` is between 0 and 1,
  and those on a fixed route with no hope. Any answer that they do get is proved to be true.
- That the work skips long periods, long durations and unused nodes. That it's safe to do so is proved.
- That the examples above print what's shown, from a project that adds this package, and what the
  demo prints.
- The proofs take their definitions as given. So the answers are also compared with separate
  models: in exact fractions on small random networks, with periods and without, and to 60 places on
  random ones with 41 nodes, no periods, budgets up to 120 and weights of every size.

A `node_count` is a `Size` and a confidence is a `Chance`. Where your program can't prove that a
value fits, that's checked at run time, and one that doesn't is a panic and not a `Problem`. So make a
confidence from outside by `from_text` or `from_float`, and not by `Chance.units`. The proof that the
package never panics doesn't carry over to your program, so a release rejects calls to a policy from
code that says `must not panic`.

The times and memory above were measured by hand.
