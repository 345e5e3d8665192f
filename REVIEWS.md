# Reviews

## 2027-01-07, at 798abaf

One bug, in how much work rejected calls take. I saw no panic, and no wrong verdict for a model that
keeps its contract.

### Bug: 13 equal rejected calls that are open at a bad read leave a 28-event history undecided

**Input.** A counter starts at 0. `add(1)` returns done, `get` returns the total, and the model names
busy as a rejection. It's what a partition leaves: clients hang, and are then told "not the leader".

1. Calls 1 to 13 each start `add(1)`.
2. Call 0 starts a get, and returns 14.
3. Calls 1 to 13 each return busy.

**The right answer** is `illegal(Prefix { size: 15, order: [] })`, on a small budget. README.md says
that such calls "are then tried as calls that never returned would be", and that they "count as
timeouts", of which it takes "hundreds" to leave a failing history undecided. Leave out step 3, so that
they are timeouts, and that answer takes about 120 units.

**What it did.** `check(history, model, 10_000_000)` gave `undecided(14)`. So recording the rejections
loses a verdict that the ticket's "no return" workaround gets. Here are n such calls and a get of -1, with
the total as the model's hash:

| n | Rejected, on ten million units | Rejected, on a budget of 10^13 | With no returns |
|-|-|-|-|
| 12 | illegal, in 0.2 s | | illegal, in under 1 ms |
| 14 | undecided | illegal, in 3 s | illegal, in under 1 ms |
| 16 | undecided | illegal, in 48 s | illegal, in under 1 ms |
| 18 | undecided | stopped after 280 s | illegal, in under 1 ms |
| 300 | undecided | | illegal, in under 1 ms |

It's also undecided if the get sees some of the rejected adds: 14 of them and a get of 7 give
`undecided(15)`. Rejected puts on a register were fine, with up to 1,000 open.

### For the owner to decide

I tried each gap that README.md or NOTES.md names. These could hurt a user:

- **A known failure is reported as undecided.** In the bug above, the history fails at once with its
  rejected calls deleted. NOTES.md says that the verdict waits for the shortest prefix, and the user
  can't tell this from a history that may be legal. Should there be a way to learn that it fails?
- **"What it can decide" promises more than I saw,** on ten million units. It only expects a legal
  history to be undecided if it's a queue's. But a correct register with 1,000 calls from 20 clients
  was undecided on 3 seeds of 3, and so was a correct counter with one client and 20% timeouts. And it
  took 14 timeouts, not hundreds, for a failing one: `add(1)` to `add(14)`, and then a get of -1.
- **A step that depends on a Set's order gets a false alarm, with no warning.** A two-entry cache has
  overlapping adds of 1 and 2, and then an add of 3. It's legal if that evicts 1, and is called illegal
  if it evicts 2.
- **Keys that aren't independent can pass a bad history.** With gets and adds under different keys, an
  `add(1)` and then a get of 0 is legal.
- **The budget doesn't limit memory.** A queue that two clients fill with 1,000 items, and one pop, took
  2.4 GB to spend 200,000 units.
- **A write that's read and then rejected is in the failing prefix's ordering,** as NOTES.md's first
  question says. The failure points at the rejection, and not at the read.

### What else I tried

All of it was from a separate program that had added the package.

- 40,000 random histories of up to 14 calls on registers and counters, with timeouts, rejections, one or
  two keys, and with and without a hash. Each verdict, failing size and ordering was confirmed by a
  brute-force checker of my own.
- 60,000 random traces of up to 14 calls through the queue check, in the same way. The evidence always
  failed by itself, had nothing to spare, and had the shape that NOTES.md gives.
- 20,000 calls by 5 or 10 clients, with one in five rejected and a bad result early or at the end. They
  took about as long as with the rejected calls deleted.
- 300,000 calls or more, with awkward ids, a key each, or all rejected. Also 300,000 failing queues,
  300,000 open pops, and evidence that spans 300,000 items. None took much over a second.
- An empty history, and budgets of 0 and 2^56.

## 2027-01-07, at 6000599

A second look at the same code, where the first didn't go. One more bug, also in how much work rejected
calls take. I saw no panic and no wrong verdict.

### Bug: one stuck write that's read and then rejected takes minutes, and is left undecided

The first review's bug needs many equal calls. This needs only one call, and no two are equal.

**Input.** A log starts empty. `append(x)` returns done, `get` returns the whole log, and the model names
busy as a rejection. Its hash is the one in demo/queue.stet. A request is stuck behind a partition, lands
when that heals, and is then reported as aborted, which is the kind of fault that a test is run to find.

1. Call -1 starts `append(-1)`.
2. Calls 1 to n append 1 to n, one at a time.
3. Call 0 is a get, and returns `[1, …, n, -1]`.
4. Call -1 returns busy.

**The right answer** is that all 2n + 4 events fail, with the ordering 1 to n, -1, 0, on a small budget.
README.md says that such a call is "tried as calls that never returned would be". The package finds the
history legal without step 4, and failing with call -1 deleted, in about n units each. Those two answers
settle it.

**What it did.** With n = 5,000, `check(history, model, 10_000_000)` ran for 105 s, took 6.6 GB, and gave
`undecided(10002)`. These are all on ten million units:

| History | As above | Without step 4 |
|-|-|-|
| n = 1,000 | illegal, in 1.2 s | legal, in 4 ms and 1,003 units |
| n = 2,000 | illegal, in 11 s | legal, in 16 ms and 2,003 units |
| n = 5,000 | undecided, in 105 s | legal, in 61 ms and 5,003 units |
| n = 400, with no hash | undecided, in 2.5 s | legal, in 1 ms and 404 units |
| n = 100, with calls -1 to -4 stuck | stopped at 14 GB, after 7 s | legal, in under 1 ms and 109 units |

In the last row, all four start first and are rejected last, in that order, and the get sees only -1.
It has 210 events, and should fail at the 207th. Reading the log along the way helps with one stuck call,
but not with three: with n = 1,000 and a get after every 100 appends, I stopped that at 14 GB too.

### For the owner to decide

- **One timeout can leave a legal history of one client undecided.** Leave out step 4 above, and have the
  get return `[-1, 1, …, n]`, so that the timed-out append landed at once. With n = 5,000 that's undecided
  after 75 s and over 13 GB, and with no hash, n = 400 is undecided. With step 4, each fails in under 0.1 s.
  So the bug's history and this one are slow in opposite cases, and a cure should be tried on both. I
  don't count this as a bug, since no rule promises a verdict, but "What it can decide" doesn't warn of it.
- **A refusal counts events from 0, and README.md doesn't say so.** The ticket's case 6 is refused "at its
  third event", and the message is `event 2: call 1 has already finished`. Someone who looks that up by
  line number lands one line early, though a failing prefix's size is the line's own number.

### What else I tried

All of it was from separate programs that had added the package.

- The ticket's "answers as before, on the same budget". 5,000 random histories of up to 600 calls, with
  timeouts and paused clients, gave the same verdicts and orderings as at 747eb44, with and without a key
  and a hash. The budgets were small enough that about half were undecided.
- A million traces of 15 to 214 calls through the queue check, from up to 25 threads on queues that lose,
  reorder, repeat or invent items, or wrongly return empty. None panicked. Each failure's evidence, of up
  to 41 calls, had the shape that NOTES.md gives. By the queue check's own verdicts, it failed by itself
  and had nothing to spare.
- Types that the proofs don't cover: optionals and `()` as states, calls, results, keys, queues and items,
  and also trees, Deques, arrays, Frozen values, NaNs, ranged Ints, and a step and an `is_rejection` with
  bound arguments. The answers were right, and the program was released without any proofs of its own.
- 20,000 calls on registers and counters by 5 to 10 clients, some paused for hundreds of calls, and the
  same with timeouts. None took over 4 s on ten million units, though some were undecided.
- 200,000 equal timeouts before a bad read, the least and greatest ids, and a check of 20,000 calls inside
  an importer's `stet test`. All were quick.
