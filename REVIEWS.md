# Reviews

## 2027-01-07, at 798abaf

One bug, in how much work rejected calls take. I saw no panic, and no wrong verdict for a model that
keeps its contract.

### Bug: 13 equal rejected calls that are open at a bad read leave a 28-event history undecided

**Input.** A counter starts at 0. `add(1)` returns done, `get` returns the total, and the model names
busy as a rejection. It's what a partition leaves: clients hang, and are then told "not the leader".

1. Calls 1 to 13 each start `add(1)`.
2. Call 0 starts a get, and returns 14.
3. Calls 1 to 13 each return busy.

**The right answer** is `illegal(Prefix { size: 15, order: [] })`, on a small budget. README.md says
that such calls "are then tried as calls that never returned would be", and that they "count as
timeouts", of which it takes "hundreds" to leave a failing history undecided. Leave out step 3, so that
they are timeouts, and that answer takes about 120 units.

**What it did.** `check(history, model, 10_000_000)` gave `undecided(14)`. So recording the rejections
loses a verdict that the ticket's "no return" workaround gets. Here are n such calls and a get of -1, with
the total as the model's hash:

| n | Rejected, on ten million units | Rejected, on a budget of 10^13 | With no returns |
|-|-|-|-|
| 12 | illegal, in 0.2 s | | illegal, in under 1 ms |
| 14 | undecided | illegal, in 3 s | illegal, in under 1 ms |
| 16 | undecided | illegal, in 48 s | illegal, in under 1 ms |
| 18 | undecided | stopped after 280 s | illegal, in under 1 ms |
| 300 | undecided | | illegal, in under 1 ms |

It's also undecided if the get sees some of the rejected adds: 14 of them and a get of 7 give
`undecided(15)`. Rejected puts on a register were fine, with up to 1,000 open.

### For the owner to decide

I tried each gap that README.md or NOTES.md names. These could hurt a user:

- **A known failure is reported as undecided.** In the bug above, the history fails at once with its
  rejected calls deleted. NOTES.md says that the verdict waits for the shortest prefix, and the user
  can't tell this from a history that may be legal. Should there be a way to learn that it fails?
- **"What it can decide" promises more than I saw,** on ten million units. It only expects a legal
  history to be undecided if it's a queue's. But a correct register with 1,000 calls from 20 clients
  was undecided on 3 seeds of 3, and so was a correct counter with one client and 20% timeouts. And it
  took 14 timeouts, not hundreds, for a failing one: `add(1)` to `add(14)`, and then a get of -1.
- **A step that depends on a Set's order gets a false alarm, with no warning.** A two-entry cache has
  overlapping adds of 1 and 2, and then an add of 3. It's legal if that evicts 1, and is called illegal
  if it evicts 2.
- **Keys that aren't independent can pass a bad history.** With gets and adds under different keys, an
  `add(1)` and then a get of 0 is legal.
- **The budget doesn't limit memory.** A queue that two clients fill with 1,000 items, and one pop, took
  2.4 GB to spend 200,000 units.
- **A write that's read and then rejected is in the failing prefix's ordering,** as NOTES.md's first
  question says. The failure points at the rejection, and not at the read.

### What else I tried

All of it was from a separate program that had added the package.

- 40,000 random histories of up to 14 calls on registers and counters, with timeouts, rejections, one or
  two keys, and with and without a hash. Each verdict, failing size and ordering was confirmed by a
  brute-force checker of my own.
- 60,000 random traces of up to 14 calls through the queue check, in the same way. The evidence always
  failed by itself, had nothing to spare, and had the shape that NOTES.md gives.
- 20,000 calls by 5 or 10 clients, with one in five rejected and a bad result early or at the end. They
  took about as long as with the rejected calls deleted.
- 300,000 calls or more, with awkward ids, a key each, or all rejected. Also 300,000 failing queues,
  300,000 open pops, and evidence that spans 300,000 items. None took much over a second.
- An empty history, and budgets of 0 and 2^56.
