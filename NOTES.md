# Notes

## Open questions about the spec
None.

## Rules that must always hold
All of these hold with periods, with waiting allowed, and for answers above the largest budget.

1. More time never lowers my chance of arriving.
2. If I follow the advice, I get the chance that I was quoted, and no other edge, wait or fixed route
   would give me more, apart from rounding.
3. A node's time ranges cover every budget up to the largest exactly once.
4. I'm told that it's hopeless exactly when even the luckiest route would be late, and that I'm
   certain to arrive only if no bad luck can make me late.
5. The budget that I'm given for a confidence is enough, apart from rounding, and one tick less
   truly isn't.
6. I'm never sent onto an edge while it's closed.
7. If I'm told to wait, that costs me none of my quoted chance, and the waiting ends with an edge to
   take.
8. If I'm answered at all, my advice and my chance don't depend on which largest budget was chosen.
9. No text and no number that I offer to `Chance.from_text` or `Chance.from_float` stops my program.

## Other rules
- A clock reading below the smallest Int is outside every period.
- An edge that's closed outside its periods may keep an ordinary table, which is checked and never
  used.
- A confidence's text may have a sign or an exponent, as in "+.5" or "5e-1", but no spaces or comma.
  Minus zero is 0. One that's both out of range and too precise is refused for its range.
- A confidence of 0 gets a budget of 0, even from a node that can never arrive.
- A fixed route may repeat edges, use one that's closed, or pass through the destination and come
  back. It's on time only if its last edge ends by the policy's deadline. From the destination
  itself, the route with no edges is allowed.
- A later version may add kinds of `Problem` and fields of `Edge`, but takes no kind of problem away.
