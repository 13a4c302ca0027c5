# odds

This Stet package finds the way of traveling that gives the best chance of meeting a deadline, when
travel times are uncertain. The route that's fastest on average may be a poor choice when lateness
is what matters, and the best next step depends on how much time is left.

You describe a network of *nodes*, such as junctions, and of *edges* between them, such as roads.
Each edge has a table of how long it may take, in whole *ticks* of any length that you like. The
package gives you a *policy*, which says what to do at each node for each *budget*, or number of
ticks left. It also tells you your chance of arriving on time, how much time to allow, and how a
fixed route compares.

## Getting started
Make a program, and add this package to it:

```sh
stet new trip tool empty
cd trip
stet add PATH/TO/THIS/FOLDER routing/odds
```

Put the example below in src/main.stet, and run it with `stet run src/main.stet`. Its traveler goes
from node 0 to a junction at node 1, and there chooses between a gamble (edge 1) and a slow but sure
road (edge 2).

```stet
import routing/odds { Edge, Network, Outcome, Policy }

fn main() {
  start = Edge {
    from: 0,
    to: 1,
    outcomes: [Outcome { ticks: 1, weight: 50 }, Outcome { ticks: 5, weight: 50 }],
  }

  gamble = Edge {
    from: 1,
    to: 2,
    outcomes: [Outcome { ticks: 2, weight: 60 }, Outcome { ticks: 20, weight: 40 }],
  }

  sure = Edge { from: 1, to: 2, outcomes: [Outcome { ticks: 6, weight: 100 }] }
  network = Network(node_count: 3, edges: [start, gamble, sure])
  policy = Policy(network, destination: 2, max_budget: 30)

  for range in policy.ranges(1) {
    Console.print("{range.first} to {range.last} ticks left: {range.advice}")
  }

  if policy.budget_for(0, 0.95) is some(ticks) { Console.print("allow {ticks} to be 95% sure") }

  both = policy.compare(0, [0, 1])
  Console.print("adapting: {both.policy.chance(7)}, always gambling: {both.route.chance(7)}")
}
```
```text
0 to 1 ticks left: hopeless
2 to 5 ticks left: follow(1)
6 to 30 ticks left: follow(2)
allow 11 to be 95% sure
adapting: 0.800000000000000000, always gambling: 0.600000000000000000
```

So at the junction it's best to gamble only when the sure road would be late. With 7 ticks for the
whole trip, that's on time 80% of the time, against 60% for a traveler who always gambles.

[demo/main.stet](demo/main.stet) is a longer example, a trip to the airport with named places and
roads. To run it, use `stet run demo/main.stet` in this package's folder.

## Rush hours, closures and timetables
An edge may have *periods* on a clock, each of which has its own table or is closed. Outside them it
has its ordinary table, unless it says `is_closed: true`. So a train is a closed edge with a
one-tick period for each departure. A policy for such a network needs a `deadline` on that clock.

```stet
import routing/odds { Edge, Network, Outcome, Period, Policy }

fn main() {
  walk = Edge {
    from: 0,
    to: 1,
    outcomes: [Outcome { ticks: 5, weight: 3 }, Outcome { ticks: 15, weight: 1 }],
  }

  ride: List<Outcome> = [Outcome { ticks: 20, weight: 1 }]
  train = Edge {
    from: 1,
    to: 2,
    is_closed: true,
    periods: [100, 110].map(tick => Period { first: tick, last: tick, status: :open(ride) }),
  }

  network = Network(node_count: 3, edges: [walk, train])
  policy = Policy(network, destination: 2, max_budget: 60, deadline: 130)

  for range in policy.ranges(1) {
    Console.print("{range.first} to {range.last} ticks left: {range.advice}")
  }

  if policy.budget_for(0, 0.95) is some(ticks) { Console.print("leave by {130 - ticks}") }
}
```
```text
0 to 19 ticks left: hopeless
20 to 20 ticks left: follow(1)
21 to 29 ticks left: wait
30 to 30 ticks left: follow(1)
31 to 60 ticks left: wait
leave by 95
```

- A road that's shut for a while has a `Period { first: 480, last: 539, status: :closed }`.
- Periods may be given in any order, include both their ends, and don't repeat. Only the tick at
  which you enter an edge counts. Any Int can be a tick or a deadline.
- Questions are still asked in budgets. With B ticks left, the clock reads the deadline minus B.
- `:wait` means to let one tick pass, and ask again. A fixed route waits too, whenever that helps.

## When choices tie
If several choices give the best chance, you're advised the edge that the node last advised at a
smaller budget. If that isn't among them you're told to wait, and if waiting isn't either, to take
the edge with the lowest number. So you may let an equally good earlier train on another edge go by,
and wait for the edge that's advised at smaller budgets. That costs none of your chance.

Ties go by the chances as they're rounded, to 18 places. Rounding can make a tie of two choices that
aren't truly equal, such as two long shots below 10^-18. It can also part two that are, so on a
regular grid the advice may flip between equal edges, and have more ranges than it needs.

## If you're early
`advice`, `chance` and both sides of a comparison take a budget above `max_budget`, up to the largest
Int. If you're answered, you get the advice and the chance that a solve with a large enough
`max_budget` would give. So in the timetable above, with 75 ticks left, node 0 is advised edge 0 and
node 1 to wait, and each chance is 1. If a train also left at tick 55, node 1 would be told to board.
The rule for ties goes on above `max_budget`. So you're advised the edge that the node last advised,
or to wait if that edge is closed just then, or so slow that it would cost some of your chance.

If the extra time may raise your chance, the call fails with `:beyond_max_budget`. Solve again with a
larger `max_budget`. With one of 7 in the first example, node 0's chance is 0.8 up to 10 ticks, and 11
is refused, since 11 is truly certain.

You're always answered if you're certain at `max_budget`, or if even the luckiest route would be
late. In between, you're answered until more time would raise your chance, or the chance at some node
that you could get to. So a refusal doesn't promise that a larger solve will give you more. A fixed
route goes by its own chance, so it may be refused even where the policy is certain.

## A confidence that someone typed
`Chance.from_text` takes a decimal number exactly. `Chance.from_float` takes the decimal that an F64
prints as, rounded up to 18 places. Both fail, with a `Problem` that says why, for anything that isn't
a number from 0 to 1. So does text with a nonzero digit past 18 places.

```stet
import routing/odds { Chance }

fn main() {
  for typed in ["0.9", "1.5", "95%"] {
    confidence = Chance.from_text(typed.trim()) catch problem {
      Console.print("{typed}: {problem}")
      continue
    }

    Console.print("{typed}: {confidence}")
  }

  slider: F64 = 0.95
  Console.print("from a float: {Chance.from_float(slider)}")
}
```
```text
0.9: 0.900000000000000000
1.5: the confidence isn't from 0 to 1
95%: the confidence isn't a decimal number, such as 0.95
from a float: 0.950000000000000000
```

## The calls
Nodes are numbered from 0, and an edge's number is its position in the list. Edges are one-way, and
each trip along one is independent of every other. A duration is a positive whole number of ticks,
and its chance is its weight out of the edge's total, so percentages and counts of observed trips
both work. Arriving with 0 ticks left is on time.

| Call | What it does |
|-|-|
| `Network(node_count, edges)` | It checks the edges, and keeps each edge's periods in the order of the clock. |
| `Policy(network, destination, max_budget, deadline)` | It solves the network for every node, and every budget up to `max_budget`. Without periods, `deadline` can be left out. |
| `policy.ranges(node)` | It gives the node's `TimeRange { first, last, advice }`s, in order. Both ends are included. |
| `policy.advice(node, budget)` | It gives `:follow(edge)`, `:wait`, `:arrived` or `:hopeless`. A negative budget is hopeless. |
| `policy.chance(node, budget)` | It gives the chance of arriving on time, if you follow the advice. |
| `policy.budget_for(node, confidence)` | It gives the least budget with that chance, or none if `max_budget` isn't enough. |
| `policy.compare(start, route)` | It gives a `Comparison { policy, route }` for a list of edge numbers. Each side is a `Curve`, with `chance(budget)` and `budget_for(confidence)`. |
| `Chance.from_text(text)`, `Chance.from_float(number)` | They make a confidence, for `budget_for`. |

A call fails, with a `Problem` that says why, if it's given a node that doesn't exist, a negative
`max_budget`, or a route that doesn't lead from its start to the destination.
So does a table with a duration below 1, a negative weight, or a total that's 0 or overflows an Int.
That goes for a period's table too, and an empty table never means closed. Also refused are a period
whose first tick is after its last, two periods of one edge that share a tick, and a policy with no
deadline for a network that has a period.

A `Chance` is a decimal from 0 to 1 with 18 places, so 70% and 20% make exactly 0.9. Write one as
`0.95`. Convert it with `F64(chance)` before you scale it or add several up, since such a decimal
overflows above 9.22, and `chance * 100` can panic.

Longer fractions are rounded up at each edge, though never to 1. That adds at most 10^-18 an edge,
and means that a confidence that's met with nothing to spare, by way of thirds for example, is never
given a larger budget than it needs.

A `node_count` is a `Size` and a confidence is a `Chance`. Where your program can't prove that a
value fits, that's checked at run time, and one that doesn't is a panic and not a `Problem`. So make a
confidence from outside by `from_text` or `from_float`, and not by `Chance.units`.

## Time and memory
With trips of up to a few thousand ticks, you can expect a street grid of a thousand nodes to be
solved in about a tenth of a second, one of ten thousand in a few seconds, and one of sixty thousand
in about a minute and a few gigabytes. After that, asking for advice or a chance reads at most one
table, however large the budget is.

- A long duration, a long period or a large `max_budget` costs nothing in itself.
- Finer ticks cost more if they give you more different durations, since those can add up in more
  ways. So choose ticks no finer than you need.
- Periods take memory. If they make the trips longer, solving can also take several times as long.
- Every node takes about 240 bytes while it's solved, even if no edge touches it. So seven-digit
  station codes work as node numbers, but take about 2 GB.

These were measured by hand on one core, on a machine whose times vary by half. A grid has four
outcomes in each table, and its periods are 96 of 15 ticks on every edge.

| Network | `max_budget` | Command | Time | Memory |
|-|-:|-|-:|-:|
| A grid of 900 nodes and 3,480 edges | 600 | `tmp/grid 30 600 0 15` | 0.05 s | 6 MB |
| The same with periods | 600 | `tmp/grid 30 600 96 15` | 0.08 s | 40 MB |
| A grid of 10,000 nodes and 39,600 edges | 2,000 | `tmp/grid 100 2000 0 15` | 2.2 s | 100 MB |
| The same with periods | 2,000 | `tmp/grid 100 2000 96 15` | 2.8 s | 500 MB |
| A grid of 62,500 nodes and 249,000 edges | 4,500 | `tmp/grid 250 4500 0 15` | 56 s | 1.1 GB |
| The same with periods | 4,500 | `tmp/grid 250 4500 96 15` | 60 s | 3.6 GB |
| A town of 3,600 nodes, with a rare delay of 40 ticks | 86,400 | `tmp/town 86400 40` | 0.7 s | 50 MB |
| The same with a delay of 10^15 ticks | 86,400 | `tmp/town 86400 1000000000000000` | 0.9 s | 50 MB |
| 8,500,011 station codes, and one edge | 600 | `tmp/stations 600` | 1.8 s | 2 GB |

To repeat them, build the programs in this package's folder as below. The grid prints how long it
took to solve. The other times, and the memory, come from putting `/usr/bin/time` before a command.

```sh
stet build bench/grid.stet -o tmp/grid
stet build bench/town.stet -o tmp/town
stet build bench/stations.stet -o tmp/stations
```

### Where the time goes
The solver works upward through the budgets, and lets a node rest for as long as none of its edges
can raise its chance. So what costs is how often the chances rise, which at worst is at every budget
for every node. Each time that a node is worked on takes time in proportion to its outcomes. Each
rise takes 8 bytes or so, and up to about 64 if it's far from the last. `compare` works through each
edge of its route in the same way.

Solving ends with one search of the network, for how far above `max_budget` each chance stays the
same. That only shows in a short solve of a large network, such as `tmp/grid 100 60 96 15`, which
takes about 40 ms in all.

## What's proved
The compiler proves these promises to a traveler, for every network and every deadline:

1. **You get the chance that you're quoted** if you follow the advice, apart from rounding.
2. **Nothing else would give you a better chance,** apart from rounding. That goes for any fixed
   route, and for any other way of choosing edges and waits.
3. **More time never lowers your chance.**
4. **The time that you're told to allow is enough,** apart from rounding, and is never more than you
   truly need.
5. **Hopeless and certain mean just that.** You're told that it's hopeless exactly when even the
   luckiest route would be late. Your chance is 1 exactly when you can be on time whatever happens.
6. **You're never sent onto an edge while it's closed.** If you're told to wait, that costs none of
   your quoted chance, and ends with an edge to take.
7. **If you're certain to arrive, you stay certain** by following the advice, and are never sent
   around in a circle.

Above `max_budget` a question may be refused, and the promises hold for any answer that's given.
[proved.stet](proved.stet) and [src/policy.stet](src/policy.stet) state them, and the rest of this
section, which is also proved.

**Rounding is tiny.** A quoted chance is less than 10^-18 below the true one, and at most 10^-18
above it for each tick of the budget. A fixed route's quote is as close to its own true chance, and
is also at most 10^-18 too high for each of its edges. The budget for a confidence truly gives that
confidence, less the same allowance. It's never more than is truly needed, and is none only if
`max_budget` truly isn't enough, for a fixed route as for the policy. The allowance is a billionth at
10^9 ticks, but rules nothing out from 10^18 up, as when you ask about the largest Int.

**The quoted chances agree with each other exactly,** at any budget. A node's chance is the best
that waiting or one of its edges gives, and the advice gives that chance by the rule for ties. No
fixed route is quoted more than the policy, even in the last digit, and the budget for a confidence
is the least whose quote reaches it. A route's chance is 0 exactly when it's late with the best
luck, and 1 exactly when it's on time with the worst.

**The ranges are complete.** A node's ranges cover each budget from 0 to `max_budget` exactly once,
in order, and agree with `advice`. Neighbors never have the same advice. Nobody is told to wait
unless the network has periods.

**`max_budget` changes no answer.** Two policies that differ only in that give the same advice and
chance wherever both answer. An early traveler who is answered gets the chance of `max_budget`, and
is never sent to where they'd be refused. The policy always answers one who is certain at
`max_budget`, or who has no hope even with the extra time. A fixed route always answers if that
route itself is certain at `max_budget`.

**The package doesn't crash or hang.** Every loop ends, no sum overflows and nothing panics, whatever
text or float is offered as a confidence, though it can run out of memory. Up to `max_budget`, a call
to a network or a policy fails exactly when its input is bad in one of the ways under "The calls".
The proof that nothing panics doesn't carry over to your program, so a release rejects calls to a
policy from code that says `must not panic`.

## What's only tested
- Tests check which `Problem` a bad input gets, and its words.
- They check which texts and floats are accepted as confidences, and the value that each gets.
- They check which other early travelers are answered: those whose chance at `max_budget` is between
  0 and 1, and those on a fixed route with no hope. Any answer that they do get is proved to be true.
- They check that long periods, long durations and unused nodes are skipped. That it's safe to skip
  them is proved.
- They run the examples above from a project that adds this package, and the demo, and check what
  each prints.
- The proofs take as given the definitions of the true chances, in [src/truth.stet](src/truth.stet),
  and of the rounded ones, in [src/model.stet](src/model.stet). So tests also compare the answers
  with separate models. Those work in exact fractions on small random networks, with periods and
  without, and to 60 places on random ones with 41 nodes, no periods, budgets up to 120 and weights
  of every size.

To check all of this yourself, run `stet prove --thorough` and then `stet test --thorough --scripts`.
