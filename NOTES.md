# Notes

## Open questions
None.

## Rules that always hold

### Both checks
The queue check's model is a plain queue, which rejects nothing.

1. An ordering that I'm given replays through my model with every recorded result. It has each call
   that returned in the events that it orders once, unless that call was rejected, and then not at all.
   A call that hasn't returned in those events is in it once or not at all.
2. An ordering never puts a call ahead of one that finished before it began.
3. I'm never told that a history or a prefix fails when it has a legal ordering, if my step treats
   equal values alike. States that are `==` count as one, even if they hold a Map or a Set in another
   order.
4. A failing prefix is the shortest: without its last event it has a legal ordering, counting the
   calls that are still open as unfinished.
5. A history is refused at its first wrong event, even if it has already failed by then. An event is
   wrong if it starts an id that has been used, or returns a call that isn't open, and rejected calls
   are no exception. The general check accepts any other history, whichever way I ask. The queue check
   also refuses a second push of an item onto one queue, and a result that doesn't suit its call.
6. A check ends and doesn't panic, if my functions do the same and treat equal values alike.
7. I can release a program that uses the package without proving anything about it, whatever my types.

### The general check
8. Splitting by independent keys never changes a definite verdict, or where the history fails. Each
   key's calls are replayed from the initial state, whether my model describes one key or all.
9. The search stops when its budget is spent, and says that it's undecided. It never guesses. All the
   keys share that budget, and I'm only told "undecided" once it has run out.
10. Given enough budget, a history is legal exactly when it's legal with its rejected calls deleted,
    whatever kind of call they are, and with or without splitting by key. Every size and position that
    I'm given still counts their events.
11. When I ask only whether a history is legal, I get the answer that it gets with its rejected calls
    deleted, on the same budget, with or without splitting by key. If that's no, I'm told where my log
    has the first return that nothing then explains. That place is never given as a prefix or a size.

### The queue check
12. It's never undecided. On any trace that it accepts, it agrees with the general check given a plain
    queue and enough budget, on the verdict and on where it fails.
13. A failure's evidence is calls on one queue within the failing prefix, in the order that they
    started. It has an item's push and the pops that returned it together or not at all, and no open
    pop. It fails by itself, with the pops that are still open. Without any one item's calls, or an
    empty pop, that's legal.
14. Its time and memory grow about in step with the trace's length, however deep the queue is and
    however many calls overlap or never return.

## Other rules
- If the budget runs out after the history is known to fail, but before the shortest failing prefix
  is known, the verdict is undecided.
- The same history, model and budget always give the same verdict and ordering.
- Results are compared by `==`, so one that holds a NaN never matches.
- A pattern that takes a `Model` apart needs `..` at its end, unless it lists all four fields.
- If a queue's event doesn't pair up and is also wrong in another way, it's refused for not pairing up.
- If a failing prefix ends by popping an item that nobody had started to push, or that was already
  popped, that's the fault, even if the prefix shows another too.
