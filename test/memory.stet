// Checks that a long history with a large state fits in far less memory than all its states would.

import linearisable { Event, Model, Verdict, check }
import tasks
import /demo/queue

const budget = 10_000_000

data WrongVerdict { name: Text }
data TooLarge { name: Text }

// Runs a check, which should find the history legal, or else failing at this size.
fn check_within<State: Equal + Copy + Owned, Call: Equal + Copy + Owned, Result: Equal + Copy + Owned>(
  megabytes: Int,
  name: Str,
  history: [Event<Call, Result>],
  model: Model<State, Call, Result>,
  failure: Size?,
) {
  limits = tasks.Limits { memory: megabytes << 20 }
  verdict = tasks.isolated(
    limits: limits,
    () => check(history, model, budget),
  ) catch tasks.StopReport(_) {
    fail TooLarge { name }
  }

  is_right = match verdict {
    :legal(_) => failure is none
    :illegal(prefix) => failure == prefix.size
    :undecided(_) => false
  }

  if not is_right { fail WrongVerdict { name } }
}

// No calls overlap. All the states come to over 7 GB, though the largest is 240 KB.
fn check_filled_queue() {
  items = 30_000
  var trace = List<Event<queue.Call, queue.Reply>>()
  for item in 0..items { trace += [:start(item, :push(item)), :finish(item, :pushed)] }
  for item in 0..items {
    trace += [:start(items + item, :pop), :finish(items + item, :popped(item))]
  }

  check_within(500, "a queue that's filled and then emptied", trace, queue.model(), none)
}

fn main() { check_filled_queue() }
