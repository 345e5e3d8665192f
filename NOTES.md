# Notes

## Open questions
None.

## Rules that always hold
1. An ordering that I'm given has every call that returned, once, and replays through my model with
   every recorded result, except that it has no call that was rejected in the events that it orders.
   A call that hasn't returned in those events is in it once or not at all.
2. An ordering never puts a call ahead of one that finished before it began.
3. I'm never told that a history or a prefix fails when it has a legal ordering, if my step treats
   equal values alike.
4. A failing prefix is the shortest: without its last event it has a legal ordering, counting the
   calls that are still open as unfinished.
5. Splitting by independent keys never changes a definite verdict, or where the history fails.
6. The search stops when its budget is spent, and says that it's undecided. It never guesses. All the
   keys share that budget, and I'm only told "undecided" once it has run out.
7. A history whose starts and returns don't pair up is refused. The general check accepts any other.
8. A check ends and doesn't panic, if my functions do the same and treat equal values alike.
9. I can release a program that uses the package without proving anything about it, whatever my types.
10. An id is used for one call. A log that reuses a process's number has to number its calls first.
11. Each key's calls are replayed from the initial state, whether my model describes one key or all.
12. States that are `==` count as one, even if they hold a Map or a Set in another order.
13. The budget doesn't limit memory.

The queue check keeps 1 to 4 and 7 to 10, with a plain queue as its model, and these:

14. It's never undecided. On any trace that it accepts, it agrees with the general check given a plain
    queue and enough budget, on the verdict and on where it fails.
15. A failure's evidence is calls on one queue within the failing prefix, in the order that they
    started. It has an item's push and the pops that returned it together or not at all, and no open pop.
16. The evidence fails by itself, with the pops that are still open. Without any one item's calls, or
    an empty pop, that's legal.
17. It also refuses a second push of an item onto one queue, and a result that doesn't suit its call.
    It names the first event that's wrong in any way.
18. Its time and memory grow about in step with the trace's length, however deep the queue is and
    however many calls overlap or never return.

A model may name some results as rejections, and by default names none. The queue check has none.

19. Given enough budget, a history that pairs up is legal exactly when it's legal with its rejected
    calls deleted, whatever kind of call they are, and with or without splitting by key.
20. A rejected call's start and return still have to pair up, its id can't be used again, and every
    size and position that I'm given counts them.
21. A model that names no rejections pays none of its budget for them.
22. When I ask only whether a history is legal, I get the answer that it gets with its rejected calls
    deleted, on the same budget, with or without splitting by key. The same histories are refused.
23. If that answer is no, I'm told where my log has the first return that nothing explains once they're
    deleted. That place is never given as a prefix or a size.

## Other rules
- If the budget runs out after the history is known to fail, but before the shortest failing prefix
  is known, the verdict is undecided.
- A pattern that takes a `Model` apart needs `..` at its end, unless it lists `is_rejection` too.
- A malformed event is refused even if the history has already failed before it.
- The same history, model and budget always give the same verdict and ordering, and the same queue
  trace always gives the same fault and evidence too.
- A call that returned an error which leaves its effect unknown should be recorded with no return.
- Results are compared by `==`, so one that holds a NaN never matches.
- A hash that differs for equal states costs work, but doesn't change a definite verdict.
- If a queue's event doesn't pair up and is also wrong in another way, it's refused for not pairing up.
- If a failing prefix ends by popping an item that nobody had started to push, or that was already
  popped, that's the fault, even if the prefix shows another too.
