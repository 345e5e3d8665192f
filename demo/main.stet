// Checks a trace of a concurrent queue, and a log from a database's fault test.

import linearisable { Event, Verdict, check, check_by_key }
import ./database { Call }
import ./queue

const budget = 1_000_000

// The pushes overlap, so either item may come out first.
fn queue_trace() -> List<Event<queue.Call, queue.Reply>> {
  [
    :start(1, :push(10)),
    :start(2, :push(20)),
    :finish(1, :pushed),
    :finish(2, :pushed),
    :start(3, :pop),
    :finish(3, :popped(20)),
  ]
}

// Call 1 timed out, so it has no return. Call 3 sees its write, and then call 4 doesn't.
fn fault_log() -> List<Event<Call, database.Reply>> {
  [
    :start(1, Call { key: "x", action: :put(7) }),
    :start(2, Call { key: "y", action: :swap(0, 1) }),
    :start(3, Call { key: "x", action: :get }),
    :finish(2, :done),
    :finish(3, :value(7)),
    :start(4, Call { key: "x", action: :get }),
    :start(5, Call { key: "y", action: :get }),
    :finish(4, :value(0)),
    :finish(5, :value(1)),
  ]
}

fn describe(history: [Event<any Shown, any Shown>], verdict: Verdict) -> Text {
  match verdict {
    :legal(order) => "legal, in the order {order}"
    :illegal(prefix) =>
      "nothing explains {history[prefix.size - 1].text()}, after the calls {prefix.order}"
    :undecided(size) => "undecided, though its first {size} events are legal"
  }
}

fn main() {
  pushes = queue_trace()
  Console.print("queue: {describe(pushes, check(pushes, queue.model(), budget))}")

  log = fault_log()
  verdict = check_by_key(log, database.model(), call => call.key, budget)
  Console.print("database: {describe(log, verdict)}")
}
