# linearisable

Could these overlapping calls have happened one at a time? This Stet package answers that for a recorded
history, such as the log of a database's fault test or a trace of a concurrent queue. You give it the
calls' starts and returns, and a model of what each call should do. It gives back a legal ordering, which
is one that explains every result and respects real time. If there is none, it gives you the shortest
prefix of the history that has none.

## Which call to choose

The first four calls are the *general check*. It searches for an ordering, which can take exponential
time, so you give it a budget of work, and it may answer that it's undecided. The fifth is the *queue
check*.

| Call | When to choose it |
|-|-|
| `check_by_key(history, model, key, budget)` | Choose this if each call acts on one key, and can't change the result of a call with another. It checks each key separately, which is far quicker. |
| `check(history, model, budget)` | Choose this if there's only one object, or if calls can span keys. |
| `check_legality_by_key(history, model, key, budget)` | Choose this in place of `check_by_key` if your log has rejected calls, and it was undecided or you [only need a pass or a fail](#asking-only-whether-its-legal). |
| `check_legality(history, model, budget)` | Choose this in place of `check`, for the same reasons. |
| `fifo.check(trace)` | Choose this for [first-in, first-out queues](#checking-a-queue) with no capacity. It needs no model or budget, always decides, and names the calls that went wrong. |

## Checking your first history

Start in an empty folder. These commands make a program there and add the package, which needs no
permissions. They suppose that this folder is beside yours, and is named linearisable.

```sh
stet new . tool empty
stet add ../linearisable me/linearisable
```

Replace src/main.stet with this program, which checks a short log from a key-value store.

```stet
import me/linearisable { Event, Model, check_by_key }

type Call = get(Text) | put(Text, Int)
type Reply = value(Int) | done | busy

// The model describes one key. Given its value and a call, this gives the next value and the reply.
fn step(value: Int, call: Call) -> (Int, Reply) {
  match call {
    :get(_) => (value, :value(value))
    :put(_, next) => (next, :done)
  }
}

fn key_of(call: Call) -> Text {
  match call {
    :get(key) | :put(key, _) => key
  }
}

// This reply is a rejection: it promises that its call did nothing.
fn is_busy(reply: Reply) -> Bool { reply is :busy }

fn main() {
  // The events are in the order that they happened, and each call has an id of its own.
  history: List<Event<Call, Reply>> = [
    :start(1, :put("x", 7)),  // This one timed out, so it has no return.
    :start(2, :put("y", 8)),
    :finish(2, :busy),
    :start(3, :get("x")),
    :finish(3, :value(7)),
    :start(4, :get("y")),
    :finish(4, :value(0)),
    :start(5, :get("x")),
    :finish(5, :value(0)),
  ]

  model = Model { initial: 0, step, is_rejection: is_busy }
  match check_by_key(history, model, key_of, 1_000_000) {
    :legal(order) => Console.print("legal, in the order {order}")
    :illegal(prefix) =>
      Console.print("nothing explains {history[prefix.size - 1].text()}, after {prefix.order}")
    :undecided(_) => Console.print("try a larger budget")
  }
}
```

Then run it.

```sh
stet run
```

It prints `nothing explains finish(5, value(0)), after [1, 3, 4]`. Call 3 saw the write that timed out, so
call 5 should have seen it too. Change call 5's reply to `:value(7)`, and the history is legal.

`check` and `check_by_key` give one of three verdicts, which is always about the whole history.

| Verdict | What it means |
|-|-|
| `:legal(order)` | These are the ids of the calls, in an order that they could have happened in. Rejected calls are left out, and a call that never returned may be. |
| `:illegal(prefix)` | The first `prefix.size` events have no legal ordering. Without the last of them, `prefix.order` is one, counting the calls that are still open as unfinished. |
| `:undecided(size)` | The budget ran out. The first `size` events are legal, and the search was stuck on the next. **This isn't a pass.** |

If the starts and returns don't pair up, you get no verdict, and the call fails with `Malformed` at the
first event that's wrong. Before you check a real log, read [the warnings about a model](#writing-a-model).

## How far you can trust an answer

### What is proved

These are proved of the general check. When it splits by key, "legal" means that each key's calls replay
by themselves.

- **An ordering is legal.** It has every call that returned, except the rejected ones, and gives their
  recorded results. It has no call twice, and never puts a call ahead of one that finished before it
  began. In a prefix, a call that returns later counts as unfinished, even if it's then rejected.
- **There are no false alarms.** If a prefix is called illegal, it has no legal ordering, and nor has any
  longer one, including the whole history.
- **A failing prefix is the shortest.** Without its last event, it has a legal ordering. The prefix in an
  undecided verdict has one too.
- **Splitting by independent keys doesn't change whether a history is legal,** or where it fails, if both
  checks decide. The ordering may differ, but is legal for a model of all the keys that names the same
  rejections.
- **Nor does another budget or hash,** if both checks decide.
- **Rejected calls don't change whether a history is legal.** Delete them, and check what's left with no
  rejections named. If both checks decide, both are legal or neither is, and a legal ordering of either
  history is one of the other. They may fail at different calls.
- **Asking only whether a history is legal gets the right answer.** A legal ordering is one of the history
  as you recorded it, and a history that isn't legal has none. The place that you're given is where your
  history has the last event of the shortest failing prefix, once the rejected calls are deleted.
  `check_legality_by_key` gives the very answer that `check_by_key` does with them deleted, on the same
  budget.
- **A check keeps within its budget.** The search's steps and comparisons, for all the keys together, come
  to no more than the budget, and each is charged at [its price](#the-budget). The verdict is undecided
  exactly when a charge was more than what was left. This doesn't limit time or memory.
- **A check ends, and doesn't panic,** unless memory runs out.
- **A history is refused** exactly when its starts and returns don't pair up.

Of the queue check, it's proved that **a trace is refused** exactly when its events don't pair up, an item
is pushed onto a queue twice, or a result doesn't suit its call.

The proofs hold for any step, key, hash and `is_rejection` functions that return. They're done for the
demo's models, and for states, calls, results, keys, queue names and items that are Ints. They show that
a verdict is right, but not that you'll get a definite one, so they would allow a search that wasted its
budget. [Where the proofs stop](#where-the-proofs-stop) has the rest of what they leave out.

### What is checked on every call

The general check's proofs don't cover types whose equal values can differ, such as floats, Maps and
Sets. So it replays each ordering before you get it, and panics rather than return a bad one. Nothing
confirms an illegal verdict, so a step that treats equal values differently can get a false alarm.

The pass that finds the queue check's answer isn't proved. Separate checks confirm each answer before you
get it, and the call panics if they can't. It's proved that any verdict you get has passed them, and that
this means four things.

- **Its ordering is legal,** in the same sense as the general check's.
- **A failing prefix is the shortest.** Neither it nor any longer one has a legal ordering, and without
  its last event it has the one that you're given.
- **The calls that it names as evidence fail by themselves,** with the prefix's open pops.
- **It agrees with the general check,** on the verdict and on where it fails, whenever `check_by_key`
  decides with a plain queue as its model and each call's queue as its key.

### What is only tested

The general check is compared with a slow checker that tries every ordering. That sees all of a register's
three-call histories, and random histories of random models, some padded with dozens of open or
unfinished calls. These things are only tested, by that or by other tests.

- A large enough budget reaches a definite verdict, and a larger one still does, with the same ordering.
- `check_legality` gives the answer that `check` does with the rejected calls deleted, on the same budget.
  The place in an answer is always a return.
- Rejected calls cost nothing unless they're open where a history goes wrong, and a failing prefix's
  ordering leaves out the calls that are rejected later if it can. The work that it takes to find where
  such a history fails is only tested too.
- Small histories cost what the prices say, to the unit, including the charge for open rejected calls.
  Large ones are read quickly, and the histories under "What it can decide" are decided.
- A long history with a large state needs far less memory than a state for each call.
- It works with states that are Maps or Sets, with a hash that differs for equal states, and with NaNs.

The queue check is compared with the general check, on every trace of four calls on one queue and on
random longer ones. These things are only tested.

- It ends, and doesn't panic. So a program that says `must not panic` can't call it.
- It names the right fault. The evidence has nothing to spare, and is on one queue, in order, with whole
  items and no open pop.
- It stays quick and small on a million calls, in several awkward shapes.

For both checks, it's only tested that a refusal names the right event and reason.

## Writing a model

A `Model` has an `initial` state and a `step`, and may have a `hash` and an `is_rejection`. demo/ has
models of a queue and of a key-value database. In this folder,
`stet build demo/main.stet -o tmp/demo && tmp/demo` builds and runs it.

- **`step` needs an answer for every call in every state,** since it's tried on orders that never happened.
- **`step` has to treat equal values alike.** States, calls and results need `==`, which ignores the order
  of a Map or a Set. So if `step` depends on that order, as a cache that evicts its oldest entry does, keep
  the entries in a List, or a legal history may be called illegal.
- **Nothing checks that your keys are independent,** and if they aren't, the verdict may be wrong. They are
  if no call can change the result of one with another key, as in any store whose calls each read and
  change only their own key's state. Each key starts from the initial state.
- **Give it a `hash` if the same calls can lead to many states,** as they do in demo/queue.stet.
- **An error that leaves the effect unknown, such as a timeout, isn't a rejection.** Record that call with
  no return, or a correct system may fail. It may then have taken effect at any point after it started, or
  never.
- **Nor is a result that says something about the state,** such as a compare-and-swap's mismatch. If you
  named that as a rejection, it would go unchecked.

## Finding a line in your log

A size counts events, and a position counts from 0. This table is for a log that has an event on each
line, and whose first line is line 1.

| What you're given | The event that it's about | Its line |
|-|-|-|
| `prefix.size`, or the queue check's `failure.size` | The last of the failing prefix, `history[size - 1]` | `size` |
| The `size` in the verdict `:undecided(size)` | The one that the search was stuck on, `history[size]` | `size + 1` |
| `place.at`, when you ask only whether it's legal | That return, `history[at]` | `at + 1` |
| The `at` of a `Malformed` or of the queue check's `Refusal`, which its message gives as "event 2" | The one that's refused, `history[at]` | `at + 1`, so "event 2" is line 3 |

They all count the events of rejected calls, and of every key or queue. If your log has lines that aren't
events, such as a header or a timeout's error, keep each event's line number in a list as you read it,
and index that as you would `history`. The numbers in an ordering or in evidence are ids, not positions.

Each call needs an id of its own, so if your log reuses a process's number, number its calls first.

A verdict can be printed, and so can an event, by `event.text()`. If its call or result is an optional
or `()`, match on the event, or write `"{event}"`, which works if it holds no string or collection.

## Rejected calls

An error such as "not the leader" or "aborted" promises that its call did nothing. Record the return as
usual, and give the model an `is_rejection` that says which results those are. By default none is.

A rejected call counts as never made: it changes no state, its result isn't compared with the model's, and
it's left out of the ordering. Its start and its return still have to pair up, and every size and position
counts them, so those match your log.

In a prefix that ends before its rejection, a call is still open, and may have taken effect. So if a
write is read and then rejected, the history fails at the rejection, and `prefix.order` has the write.
That ordering only has calls that are rejected later if it can't do without them all.

### Asking only whether it's legal

To find the shortest failing prefix can take far more work than to find that there is one.
`check_legality` and `check_legality_by_key` don't look for it. Give them your log as it is. They answer as
`check` and `check_by_key` would with its rejected calls deleted, on the same budget, and refuse the same
histories. To try it in the first example, import `check_legality_by_key` in place of `check_by_key`, and
replace the last `match` with this one.

```stet
  match check_legality_by_key(history, model, key_of, 1_000_000) {
    :legal(order) => Console.print("legal, in the order {order}")
    :not_legal(place) => Console.print("not legal: see call {place.id}, on line {place.at + 1}")
    :undecided(_) => Console.print("try a larger budget")
  }
```

That prints `not legal: see call 5, on line 9`. The answer is a `Legality`, which can be printed too.

| Answer | What it means |
|-|-|
| `:legal(order)` | This means the same as the verdict. |
| `:not_legal(place)` | The history certainly fails. With its rejected calls deleted, the first return that nothing explains is `history[place.at]`, which is call `place.id`'s. |
| `:undecided(place)` | The budget ran out on the return at that place. **This isn't a pass.** |

**A place isn't a failing prefix.** If a write is read and then rejected, the place is the read, but the
log is legal until the rejection. The shortest failing prefix ends at the place or after it.

## The budget

The budget is a number of units, which all the keys share. On a hard history with small states, a million
units take about 0.3 s and 100 MB. The search goes from one *point* to the next, where a point is an
ordering of some of the calls, and it pays these prices.

| Work | Its price |
|-|-|
| One step of the model from a point | It costs a unit, and one more for every 32 calls that the point keeps track of. Those are the open ones that it has yet to make, and those that it has made which never returned or were rejected. |
| One comparison of two points | It costs as much as a step from the dearer of the two. |
| Rebuilding a state | It costs the steps that rebuild it. To save memory, the search drops most of the states that are more than 128 calls from where it's working. |
| Trying the rejected calls at a point | It costs a unit for every 32 that are open there, as well as the steps and comparisons. |
| Reading the history, and replaying the answer | These are free. They take about as long as sorting the history, however its calls overlap: 800,000 writes that are all open at once are read in 0.2 s. |

Rejected calls cost none of the budget, unless they're open at a result that nothing else explains. The
history isn't legal then, but they have to be tried to find where it fails. Equal ones are counted, as
equal calls that never returned are, and half of the work goes on early places for them and half on late
ones.

## What it can decide

Long histories are cheap, if few calls overlap on a key and few time out. These are from
test/large.stet, on one core, with a budget of fifty million. Its largest history takes 1.2 GB. The keys
are registers.

| History | Legal | Failing at its last event |
|-|-|-|
| 1,000,000 calls on 2,000 keys, 5 clients each, 5% timed out | 5 s | 6 s |
| 100,000 calls on one key, 5 clients | 0.2 s | 1.4 s |
| 100,000 calls on one key, 5 clients, 20% rejected | 0.3 s | 1 s |
| 100,000 calls on a short queue, 4 clients | 0.2 s | 1.4 s |

But the work grows exponentially with the calls that overlap on one key, and with the different calls
that never returned. **So a short history can be undecided, even if it's legal.** A failing one takes
more, since every order has to be ruled out. Here's where ten million units ran out, on one key. The
random histories have 1,000 calls, of which half are reads, and a failing one ends with a bad read.
Each was tried on five seeds, so take these as a guide.

| History | Verdict | Decided with | May be undecided with |
|-|-|-|-|
| A register, with a new value for each write | legal | 14 clients | 16 |
| | failing | 12 clients | 14 |
| The same, with 5 clients | legal | 10% timed out | 20% |
| | failing | 2% timed out | 5% |
| A counter with a hash, one client, adds of 1 to 100 | legal | 5% timed out | 10% |
| | failing | 2% timed out | 5% |
| Timed-out adds of 1 to n, and then a bad get | failing | 13 adds, or 10 with no hash | 14, or 11 |
| Timed-out adds that are all equal, and then a bad get, with no hash | failing | 900 adds | 1,000 |
| A log with no hash and one client, whose first append timed out but landed at once | legal | 350 appends before a read | 400 |

A state that remembers the order of its calls, as a log or a queue does, is the worst case. Each place
that's tried for a timeout costs a pass over the calls up to the read that rules it out. With a hash,
that log is decided with 2,000 appends, but takes 12 s, and 5,000 are undecided after 13 GB. A legal
queue may be undecided with no timeouts at all, if it stays long while its pushes overlap.

Rejected calls that are open where a history goes wrong cost about what timeouts do in a failing
history. So 14 different ones may be too many, and hundreds of equal ones aren't. One write that hung
through 5,000 appends is found in 0.1 s if it landed first or among the last few. Further in, it takes
longer, up to as long as that timeout. A few different ones that hang through 100 appends can fill the
memory.

**If your test meets these limits,** change the test, since a larger budget buys little:

- Spread the calls over many short-lived keys, and use `check_by_key`. Keep to about 5 clients on a key,
  and move to a new key after a few timeouts.
- Have writes repeat a few values, since equal timeouts are only counted. A register with 5 values and 5
  clients is decided either way with 20% timed out, and so is that counter if each add is of 1.
- Read often, and soon after a timeout, so that a wrong order is ruled out early.
- Give the model a `hash`, unless it has only a few states.
- If an error promises that its call did nothing, name it as a rejection, and don't record it as a
  timeout. If such calls hang, [ask only whether the log is legal](#asking-only-whether-its-legal).
- Give a first-in, first-out queue to [the queue check](#checking-a-queue).

**Memory.** The budget doesn't limit it, so choose a smaller one if your states are large. A hard
history can hold a state for each unit: a queue that two clients fill with 1,000 items takes 1.8 GB
to spend 200,000 units. A long, easy one holds far fewer: one client can push and then pop 30,000
items in 0.4 GB. Each key has its own copy of the initial state, even on no budget, and holds a few
hundred later ones. So give `check_by_key` a model of one key, as demo/database.stet does.

## Checking a queue

`fifo.check(trace)` takes no model and no budget, and is never undecided.

```stet
import me/linearisable/fifo { Event }

fn main() {
  // Each call names its queue. A queue's name and an item can be of any type that could be a key.
  trace: List<Event<Text, Text>> = [
    :start(1, :push("rx", "a")),
    :finish(1, :done),
    :start(2, :push("rx", "b")),
    :finish(2, :done),
    :start(3, :push("rx", "c")),
    :finish(3, :done),
    :start(4, :pop("rx")),
    :finish(4, :item("b")),  // A pop returns an item, or :empty.
  ]

  match fifo.check(trace) {
    :legal(order) => Console.print("legal, in the order {order}")
    :illegal(failure) => Console.print("{failure.fault}, as calls {failure.evidence} show")
  }
}
```

That prints `out_of_order, as calls [1, 2, 4] show`. The queues are independent, and each starts
empty. A push or a pop that never returned may have taken effect at any point after it started, or
never, so such a pop may have taken an item that nobody saw.

- **Tag items that repeat.** An item can only be pushed onto a queue once, even if it has been popped.
  Have the test push a pair such as `(value, id)`, with the push's id or another number that's never
  reused, and record the pair that each pop gets. The tag has to go through the real queue: adding tags
  to a trace afterward guesses which push a pop saw, and a wrong guess is a false alarm.
- **A bounded queue still needs the general check,** with a model that has its capacity. Here a queue
  has none, and a push can't be refused or wait for room.

The verdict is about the whole trace. `:legal(order)`, `failure.size` and `failure.order` mean what
they do for the general check. `failure.evidence` is the ids of the calls that show `failure.fault`,
in the order that they started:

| Fault | Its evidence |
|-|-|
| `:never_pushed` | A pop of an item that nobody had started to push onto that queue. |
| `:popped_twice` | An item's push, and both of its pops. |
| `:out_of_order` | An item that came out, and the earlier items that had to leave first. |
| `:wrongly_empty` | A pop that returned empty, and the items that kept the queue from being empty. |

Those calls are on one queue, within the failing prefix. An item's push and the pops that returned it
there are named together, and a pop that's still open never is. Cut the prefix down to the evidence and
its open pops, and it still fails. Take one item's calls or the empty pop out of that, and it's legal.
So if ten pops are open, it may take eleven items to show that one was left behind. The same trace
always gets the same answer.

The check fails with a `Refusal` at the first event that doesn't pair up, that starts a second push of
an item onto a queue (`:pushed_twice`), or whose result doesn't suit its call (`:wrong_result`), even
if the trace has failed before it.

A verdict, a failure, a fault and a refusal can all be printed. So can an event, by `event.text()`, unless
its queue or item is an optional, `()` or a list of bytes.

**Size.** Depth, overlap and calls that never return make little difference. Memory grows in step with
the trace, and time does too, but for a sort and, if a queue fails, a pass over it for each halving of
its length. These are from test/large_fifo.stet, on one core. It takes 0.4 GB.

| Trace | Legal | Failing near its end |
|-|-|-|
| 200,000 calls by 32 threads, 10,000 deep, 1% never return | 0.2 s | 0.3 s |
| 1,000,000 calls by 1,000 threads, 100,000 deep, 10% never return | 1.6 s | 5 s |
| 1,000,000 calls on 200,000 queues | 2 s | 3 s |

## Where the proofs stop

legal.stet and queue/plain.stet define what's legal, and the main claims are in linearisable.stet,
fifo.stet and proved.stet. The proofs take the claims of Stet's own library, such as its sort, as given.
The budget's proof only counts work that goes through `Node.step` and `Node.covers`, as all of the search's
steps and comparisons do.

`stet add` still reports some guards that could panic and a loop that may not end. Some are the queue
check's, and it doesn't read the claims that rule out the rest. A program that says `must not panic`
and `must terminate` proves those again for its own types. That works for a model of Ints, but not for
a state that's a Map, where the prover gives up.

## Working on the package

[AGENTS.md](AGENTS.md) says which files belong to which check, and where to start reading.
[NOTES.md](NOTES.md) has the rules that must always hold.
