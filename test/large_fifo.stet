// Checks queue traces of the largest sizes and the most awkward shapes, and prints how long each
// took.

import random { Rng }
import tasks
import linearisable/fifo { Event, Fault, Verdict }
import ./support/outcomes { TooLarge, TooSlow, WrongVerdict }
import ./support/queue_calls { pop, push }
import ./support/threads { Workload }

type Trace = List<Event<Int, Int>>

const million = 1_000_000

// The limits are several times what a check needs, and a tiny part of what quadratic work would.
fn measure(name: Str, trace: Trace, is_right: fn(Verdict) -> Bool) {
  start = Clock.monotonic()
  limits = tasks.Limits { memory: (trace.size + 10_000) * 1_000 }
  verdict = tasks.isolated(limits: limits, () => fifo.check(trace)) catch tasks.StopReport(_) {
    fail TooLarge { name }
  }

  taken = Clock.monotonic() - start
  if not is_right(verdict) { fail WrongVerdict { name } }
  if taken > 25us * trace.size { fail TooSlow { name } }
  Console.print("{name}: {taken.ms()} ms")
}

fn expect_legal(name: Str, trace: Trace) {
  measure("{name}, legal", trace, verdict => verdict is :legal(_))
}

// The trace should fail at its last event, with this many calls as the evidence.
fn expect_failure(name: Str, trace: Trace, fault: Fault, calls: Size) {
  measure("{name}, {fault}", trace, verdict => {
    verdict is :illegal(failure)
      and failure.size == trace.size
      and failure.fault == fault
      and failure.evidence.size == calls
  })
}

// Checks a recorded trace, and then the same with a pop near its end of an item that nobody pushed.
fn check_late_bad_pop(edit rng: Rng) {
  name = "200,000 calls by 32 threads, 10,000 deep"
  var trace = threads.record(
    Workload { calls: 200_000, threads: 32, depth: 10_000, timeouts: 0.01 },
    edit rng,
  )
  expect_legal(name, trace)

  at = trace[..trace.size - 1_000].find_last_where(event => event is :finish(_, :item(_)))
    else panic("it has pops")
  :finish(id, _) = trace[at] else panic("that's a return")
  trace[at] = :finish(id, :item(-1))
  measure("{name}, never_pushed", trace, verdict => {
    verdict is :illegal(failure)
      and failure.size == at + 1
      and failure.fault == :never_pushed
      and failure.evidence == [id]
  })
}

// Checks a recorded trace, and then the same with two last items that come out in the wrong order.
fn check_recorded(name: Str, load: Workload, edit rng: Rng) {
  var trace = threads.record(load, edit rng)
  expect_legal(name, trace)

  trace += push(-1, 0, -1) + push(-2, 0, -2) + pop(-3, 0, :item(-2)) + pop(-4, 0, :item(-1))
  measure("{name}, out_of_order", trace, verdict => {
    verdict is :illegal(failure)
      and failure.size >= trace.size - 2
      and failure.fault == :out_of_order
  })
}

// One pop is open while each item is pushed before the last is popped, so it needs them all to
// fail.
fn check_relay() {
  items = million / 2
  var trace = push(0, 0, 0) + [:start(-1, :pop(0))]
  for id in 1..items { trace += push(id, 0, id) + pop(items + id, 0, :item(id - 1)) }
  expect_failure(
    "a relay of 500,000 items",
    trace + [:finish(-1, :empty)],
    :wrongly_empty,
    2 * items,
  )
}

// The open pops could have taken all the items but one, so every item is needed.
fn check_open_pops() {
  items = million / 2
  var trace = Trace()
  for id in 0..items { trace += push(id, 0, id) }
  for id in 1..items { trace.push(:start(items + id, :pop(0))) }
  name = "500,000 pops that never return"
  expect_failure(name, trace + pop(-1, 0, :empty), :wrongly_empty, items + 1)
  expect_failure(name, trace + push(-1, 0, -1) + pop(-2, 0, :item(-1)), :out_of_order, items + 2)
  expect_legal(name, trace + [:start(-1, :pop(0))] + pop(-2, 0, :empty))
}

// Every call is open at once, and they return in any order.
fn check_overlap(edit rng: Rng) {
  var trace = Trace(), returns = Trace()
  for id in 0..million {
    trace.push(:start(id, if id % 3 == 0 { :push(0, id) } else { :pop(0) }))
    returns.push(:finish(id, match id % 3 {
      0 => :done
      1 => :item(id - 1)
      else => :empty
    }))
  }

  rng.shuffle(edit returns)
  expect_legal("1,000,000 calls that all overlap", trace + returns)
}

// Each queue fails sooner than the one that was first used before it.
fn check_many_failures() {
  queues = million / 2
  var trace = Trace()
  for queue in 0..queues { trace += push(queue, queue, queue) }
  for queue in reverse 0..queues { trace += pop(queues + queue, queue, :empty) }
  measure("500,000 queues that all fail", trace, verdict => {
    verdict is :illegal(failure)
      and failure.size == 2 * queues + 2
      and failure.evidence == [queues - 1, 2 * queues - 1]
  })
}

fn main() {
  var rng = random.new(1)
  for _ in 0..10 {
    for (count, depth) in [(4, 16), (8, 8)] {
      if fifo.check(threads.record(Workload { calls: 1_000, threads: count, depth }, edit rng))
          is not :legal(_) {
        fail WrongVerdict { name: "1,000 calls by {count} threads" }
      }
    }
  }

  check_late_bad_pop(edit rng)
  check_recorded(
    "1,000,000 calls by 1,000 threads, 100,000 deep",
    Workload { calls: million, threads: 1_000, depth: 100_000, timeouts: 0.1 },
    edit rng,
  )
  check_recorded(
    "1,000,000 calls on 200,000 queues",
    Workload { calls: million, threads: 32, depth: 2, queues: 200_000, timeouts: 0.01 },
    edit rng,
  )
  check_relay()
  check_open_pops()
  check_overlap(edit rng)
  check_many_failures()
}
