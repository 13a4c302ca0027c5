# Reviews

## 2027-01-08, at 6340e38
**No bug found.**

### What was tried
All of it went through a separate program that adds the package.
- 20,000 random networks of up to 7 nodes, against a model written for this review, both rounded and
  in exact fractions. They had loops, duplicate edges, weights of 0 and huge ones, durations up to
  the largest Int, shuffled periods, and deadlines and periods at both ends of an Int. Every range,
  advice, chance, budget for a confidence and comparison agreed, including 4 million answers above
  `max_budget`. Following the advice gave the quoted chance, and the policy refused only where the
  README says it may. The model goes up to a budget of 70.
- Large inputs: 400,000 tied edges, 400,000 shuffled departures on an edge, and a route of 400,000
  edges with a `max_budget` of 5. Each took about a second or less, and four or five times as long
  as one a quarter of its size.
- A closure of 10^15 ticks, and a train 10^18 ticks before the deadline that's reached by a loop.
  Both were instant. Asking about the largest Int costs about the same as asking about 31.

### Known gaps, for the owner to decide
README.md or NOTES.md names all but the last. Each was seen, and the likeliest to hurt come first.
The destination is the highest node.

1. **An early traveler can still be refused,** though the ticket says that any whole number may be
   asked about. So a program still needs its catch.
   - The only edge takes 20, and `max_budget` is 10. A budget of 19 is hopeless, and 20 is refused.
   - That happens even if the policy is certain, on the route's side of a comparison. In the README's
     first example with a `max_budget` of 15, `compare(0, [0, 1])` gives the policy a chance of 1 at
     1,000 ticks, but refuses the route from 21 up.
2. **Some refusals aren't needed.** The deadline is 100, and `max_budget` is 60. Edge 0 (0 to 2) is a
   train at tick 80, which takes 10 (weight 9) or 50 (weight 1). Edge 1 (0 to 1) takes 1. Edge 2 (1 to
   2) is a train at tick 30, which takes 10 (weight 1) or 99 (weight 9). Node 0 is refused from 71
   up, yet the ticket's answer, to wait with a chance of 0.9, is true at every such budget. About 1
   in 1,000 of the random networks' refusals were of this kind.
3. **An early traveler lets a good train go by, even on the advised edge.** The only edge is a train
   at ticks 55 and 100, which takes 20, and the deadline is 130. With 75 left, the advice is to board
   if `max_budget` is 75, but to wait 45 ticks for the last train if it's 60. Both chances are 1.
4. **Long durations cost time even after everyone is certain.** The only edge takes 1, but the largest
   Int in the period -10^9 to -10. With a deadline of 0 and the largest `max_budget`, solving takes
   11 s, in proportion to the period's length. An earlier ticket let very long durations stay costly.
5. **A short solve is slower than before the last ticket,** which said that it mustn't be. The
   benchmark with `100 60 96 15` takes 47 ms against 27, and with no periods 31 against 27. With a
   `max_budget` of 2,000 it's no slower.
6. **A program that says `must not panic` can't be released with this package.** If it makes a
   `Policy` or calls `advice`, `chance` or `compare`, `stet prove` reports unproved guards inside the
   package. No panic was seen.
