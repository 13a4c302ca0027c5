# Reviews

## 2027-01-08, at 6340e38
**No bug found.**

### What was tried
All of it went through a separate program that adds the package.
- 20,000 random networks of up to 7 nodes, against a model written for this review, both rounded and
  in exact fractions. They had loops, duplicate edges, weights of 0 and huge ones, durations up to
  the largest Int, shuffled periods, and deadlines and periods at both ends of an Int. Every range,
  advice, chance, budget for a confidence and comparison agreed, including 4 million answers above
  `max_budget`. Following the advice gave the quoted chance, and the policy refused only where the
  README says it may. The model goes up to a budget of 70.
- Large inputs: 400,000 tied edges, 400,000 shuffled departures on an edge, and a route of 400,000
  edges with a `max_budget` of 5. Each took about a second or less, and four or five times as long
  as one a quarter of its size.
- A closure of 10^15 ticks, and a train 10^18 ticks before the deadline that's reached by a loop.
  Both were instant. Asking about the largest Int costs about the same as asking about 31.

### Known gaps, for the owner to decide
README.md or NOTES.md names all but the last. Each was seen, and the likeliest to hurt come first.
The destination is the highest node.

1. **An early traveler can still be refused,** though the ticket says that any whole number may be
   asked about. So a program still needs its catch.
   - The only edge takes 20, and `max_budget` is 10. A budget of 19 is hopeless, and 20 is refused.
   - That happens even if the policy is certain, on the route's side of a comparison. In the README's
     first example with a `max_budget` of 15, `compare(0, [0, 1])` gives the policy a chance of 1 at
     1,000 ticks, but refuses the route from 21 up.
2. **Some refusals aren't needed.** The deadline is 100, and `max_budget` is 60. Edge 0 (0 to 2) is a
   train at tick 80, which takes 10 (weight 9) or 50 (weight 1). Edge 1 (0 to 1) takes 1. Edge 2 (1 to
   2) is a train at tick 30, which takes 10 (weight 1) or 99 (weight 9). Node 0 is refused from 71
   up, yet the ticket's answer, to wait with a chance of 0.9, is true at every such budget. About 1
   in 1,000 of the random networks' refusals were of this kind.
3. **An early traveler lets a good train go by, even on the advised edge.** The only edge is a train
   at ticks 55 and 100, which takes 20, and the deadline is 130. With 75 left, the advice is to board
   if `max_budget` is 75, but to wait 45 ticks for the last train if it's 60. Both chances are 1.
4. **Long durations cost time even after everyone is certain.** The only edge takes 1, but the largest
   Int in the period -10^9 to -10. With a deadline of 0 and the largest `max_budget`, solving takes
   11 s, in proportion to the period's length. An earlier ticket let very long durations stay costly.
5. **A short solve is slower than before the last ticket,** which said that it mustn't be. The
   benchmark with `100 60 96 15` takes 47 ms against 27, and with no periods 31 against 27. With a
   `max_budget` of 2,000 it's no slower.
6. **A program that says `must not panic` can't be released with this package.** If it makes a
   `Policy` or calls `advice`, `chance` or `compare`, `stet prove` reports unproved guards inside the
   package. No panic was seen.

## 2027-01-08, at b4bd314
**No bug found.** This review looked where the one above didn't, and its gaps still stand.

### What was tried
- Longer trips: 120 random networks of 15 to 50 nodes with periods, at budgets up to 1,500, against
  a new model. Every chance and advice agreed. Nothing changed, refusals included, when the clock
  was shifted, ticks were made 60 times finer, periods and outcomes were split, or every edge was
  listed twice. Renumbering the nodes and edges changed no chance.
- A known answer: a chain of 1,000 edges matched the exact binomial chances at every budget, within
  the README's allowance.
- The same 500 networks, with huge weights and extreme deadlines, by `stet run`, a native build,
  JavaScript and Wasm. All printed the same, and so did 500 tasks that shared one policy.
- The importer's side: the words of the problems for bad edges, periods and routes, and eight ways to
  change a policy or reach inside it, none of which compiles. The package and a program that adds it
  both pass `stet release`.
- A hub of 200,000 edges, built to make the last search repeat its work. It took a quarter of a
  second with the edges in either order, and refusals began at exactly the right budget.

### Known gaps, for the owner to decide
Each was seen, and the likeliest to hurt come first. The times in 1 to 3 are in proportion to budgets
times nodes, as README.md says. A grid has edges both ways, and the destination is the highest node.

1. **One rare long duration is paid for at every node that depends on it,** even if it's longer than
   `max_budget`. Take a 60 by 60 grid whose edges take 10, 12, 20 or 40 (weights 5, 3, 1, 1), and a
   `max_budget` of 86,400, a day in seconds. A bridge from its last corner to the destination takes 10
   (weight 999) or 90,000 (weight 1). Solving takes 56 s and 3.6 GB, though no chance changes above
   4,730. With 40 in place of 90,000 it takes 1.3 s and 80 MB. An earlier ticket let very long
   durations stay costly, but the README's example (800 MB for 10^8 ticks) doesn't say that it's for
   one node.
2. **Node numbers that no edge uses are costly,** so a user's own station codes make poor node
   numbers. The only edge (8,500,000 to 8,500,010) takes 55 (weight 9) or 600 (weight 1), and
   `max_budget` is 600. That takes 135 s and 1.6 GB, against under a millisecond as nodes 0 and 1.
3. **Skipping helps a timetable little if its trains leave at many different ticks.** On a 100 by 100
   grid, each edge is a train every 900 ticks, 96 times, which takes 120 (weight 9) or 300 (weight 1).
   The deadline and `max_budget` are 86,400. Solving takes 2 s if each edge's first train leaves at a
   random multiple of 60 below 900, and 25 s if at any random tick below 900.
4. **96 periods can take more than the "about three times" that an earlier ticket allowed,** if they
   make the trips longer. Take the grid in 1 without its bridge, with 96 periods of 900 ticks that end
   at the deadline. If durations are four times as long in the last 24, solving takes 5.0 s against
   1.3 s with no periods. At three times as long it's within the limit.
5. **A confidence that a person typed is awkward to pass, and a bad one panics.** `Chance.read` and
   `Chance.from_float` don't compile, and nor does `Chance.of(d)` for the caller's own `Decimal(18)`.
   `Chance.units(d.units)` works, but stops the program if `d` is 1.5. The README warns of the panic,
   and shows no way to make a `Chance` from text or a float.
6. **Rounding makes the advice flip between edges that are truly equal.** On a 10 by 10 grid, edges
   across take 5 or 9 (weights 2, 1), and edges up and down take 4 or 7 (weights 5, 2). Every direct
   way from node 0 has the same chance, yet with a `max_budget` of 2,000 it gets 10 ranges where 2
   would do. That costs no chance beyond rounding, and an earlier ticket let ties go by rounded chances.
