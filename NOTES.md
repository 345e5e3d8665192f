# Notes

## Open questions
- SPEC.md doesn't say what a start and its return have in common. Here it's an id that's used for
  only one call. A log that reuses a process's number has to number its calls first.
- It doesn't say whether the model of a split history describes one key or all of them. Here each
  key's calls are replayed from the initial state, which suits both.
- "Comparable" states are taken to be those that have `==`, so a state may be or hold a Map.
  States that are `==` count as one, so a step that depends on a Map's or a Set's order can get a
  false alarm. Telling those apart would make other models with Maps exponentially dearer.
- It doesn't say whether the work budget should limit memory. Here it doesn't, so a hard history with
  large states can run out of memory first. A limit would need a way to ask a state's size.

## Rules that always hold
1. An ordering that I'm given has every call that returned, once, and replays through my model with
   every recorded result. A call that never returned is in it once or not at all.
2. An ordering never puts a call ahead of one that finished before it began.
3. I'm never told that a history fails when it has a legal ordering, if my step treats equal values
   alike.
4. A failing prefix is the shortest: without its last event it has a legal ordering, counting the
   calls that are still open as unfinished.
5. Splitting by independent keys never changes a definite verdict, or where the history fails.
6. The search stops when its budget is spent, and says that it's undecided. It never guesses. All the
   keys share that budget, and I'm only told "undecided" once it has run out.
7. A history whose starts and returns don't pair up is refused, and any other is accepted.
8. A check ends and doesn't panic, if my functions do the same and treat equal values alike.
9. I can release a program that uses the package without proving anything about it, whatever my types.

## Other rules
- If the budget runs out after the history is known to fail, but before the shortest failing prefix
  is known, the verdict is undecided.
- A malformed event is refused even if the history has already failed before it.
- The same history, model and budget always give the same verdict and ordering.
- A call that returned an error which leaves its effect unknown should be recorded with no return.
- Results are compared by `==`, so one that holds a NaN never matches.
- A hash that differs for equal states costs work, but doesn't change a definite verdict.
