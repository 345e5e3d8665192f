// Compares the queue check with the general check of a plain queue. That model is written here, and
// shares no code with the package.

import random { Rng }
import ../../fifo { Call, Event, Reply }
import ../../linearisable { Model, check_by_key }
import ../../test/support/hashes { hash_list }
import ../../test/support/reference
import ../../test/support/threads { Workload }

type Trace = List<Event<Int, Int>>

// The items of all the queues, oldest first, each with its queue's name.
fn step(items: List<(Int, Int)>, call: Call<Int, Int>) -> (List<(Int, Int)>, Reply<Int>) {
  match call {
    :push(queue, item) => (items + [(queue, item)], :done)
    :pop(queue) => match items.find_where(each_item => each_item.0 == queue) {
      some(at) => (items[..at] + items[at + 1..], :item(items[at].1))
      none => (items, :empty)
    }
  }
}

fn hash(items: List<(Int, Int)>) -> u64 { hash_list(items.map(((_, item)) => item)) }

fn plain() -> Model<List<(Int, Int)>, Call<Int, Int>, Reply<Int>> {
  Model { initial: [], step, hash }
}

// The size of the shortest failing prefix, by the general check.
fn general_failure(trace: [Event<Int, Int>]) -> Size? {
  match check_by_key(trace, plain(), call => call.queue(), 100_000_000) {
    :legal(_) => none
    :illegal(prefix) => prefix.size
    :undecided(_) => panic("the budget should be enough")
  }
}

// A call in a prefix. Its item is the one that it pushed or returned.
data Named { id: Int, queue: Int, is_push: Bool, item: Int?, is_open: Bool }

fn calls_in(prefix: [Event<Int, Int>]) -> List<Named> {
  var calls = Map<Int, Named>()
  for event in prefix {
    match event {
      :start(id, :push(queue, item)) => calls[id] = Named {
        id,
        queue,
        is_push: true,
        item,
        is_open: true,
      }
      :start(id, :pop(queue)) => calls[id] = Named {
        id,
        queue,
        is_push: false,
        item: none,
        is_open: true,
      }
      :finish(id, reply) => {
        calls[id].is_open = false
        if reply is :item(item) { calls[id].item = item }
      }
    }
  }

  calls.values()
}

// Whether the prefix fails once it's cut down to these calls and its open pops.
fn fails_with(prefix: [Event<Int, Int>], calls: [Named]) -> Bool {
  kept = calls_in(prefix).filter(call => calls.has(call) or (call.is_open and not call.is_push))
  cut = prefix.filter(event => match event {
    :start(id, _) | :finish(id, _) => kept.any(call => call.id == id)
  })

  general_failure(cut) is not none
}

fn expect_good_evidence(prefix: [Event<Int, Int>], failure: fifo.Failure) {
  calls = calls_in(prefix)
  named = calls.filter(call => failure.evidence.has(call.id))
  expect named.map(call => call.id) == failure.evidence
  expect fails_with(prefix, named)

  for call in named {
    expect call.queue == named[0].queue and (call.is_push or not call.is_open)
    together = calls.filter(other => {
      other == call
        or (call.item is not none and other.item == call.item and other.queue == call.queue)
    })

    expect together.all(other => named.has(other))
    expect not fails_with(prefix, named.filter(other => not together.has(other)))
  }

  pushes = named.count(call => call.is_push)
  empty_pops = named.count(call => call.item is none)
  expect match failure.fault {
    :never_pushed => pushes == 0 and empty_pops == 0 and named.size == 1
    :popped_twice => pushes == 1 and empty_pops == 0 and named.size == 3
    :out_of_order => pushes >= 2 and empty_pops == 0
    :wrongly_empty => pushes >= 1 and empty_pops == 1
  }
}

fn expect_agreement(trace: Trace) -> fifo.Verdict {
  verdict = fifo.check(trace)
  match verdict {
    :legal(order) => {
      expect general_failure(trace) is none
      expect reference.is_legal(trace, plain(), order)
    }
    :illegal(failure) => {
      expect general_failure(trace) == failure.size
      expect reference.is_legal(trace[..failure.size - 1], plain(), failure.order)
      expect_good_evidence(trace[..failure.size], failure)
    }
  }

  verdict
}

// Tries every way to go on from `trace` with up to `calls_left` more calls, which have the next
// ids. A pop may return the item of any push, or of the next call, which may never push it.
fn try_every_continuation(trace: Trace, open: List<(Int, Bool)>, id: Int, calls_left: Int) {
  _ = expect_agreement(trace)
  if calls_left > 0 {
    for call in [Call<Int, Int>.push(0, id), :pop(0)] {
      is_push = call is :push(_, _)
      try_every_continuation(
        trace + [:start(id, call)],
        open + [(id, is_push)],
        id + 1,
        calls_left - 1,
      )
    }
  }

  var pop_replies: List<Reply<Int>> = [:empty, :item(id)]
  for event in trace {
    if event is :start(_, :push(_, item)) { pop_replies.push(:item(item)) }
  }

  for at, (own, is_push) in open {
    for reply in if is_push { List.filled(1, Reply<Int>.done) } else { pop_replies } {
      try_every_continuation(
        trace + [:finish(own, reply)],
        open[..at] + open[at + 1..],
        id,
        calls_left,
      )
    }
  }
}

test "every trace of four calls gets the general check's verdict, and good evidence" {
  set_time_limit(120s)
  try_every_continuation([], [], 0, 4)
}

// A legal trace, in which a few pops have then swapped, repeated, lost or changed their results.
fn damaged_trace(edit rng: Rng) -> Trace {
  load = Workload {
    calls: 4 + rng.below(14),
    threads: 1 + rng.below(4),
    depth: rng.below(4),
    queues: 1 + rng.below(4) / 3,
    timeouts: rng.float() * 0.5,
  }

  var trace = threads.record(load, edit rng), returns = List<(Size, Int, Reply<Int>)>()
  for at, event in trace {
    if event is :finish(id, reply) and reply is not :done { returns.push((at, id, reply)) }
  }

  for _ in 0..min(rng.below(4), returns.size) {
    (at, id, reply) = returns.swap_remove(rng.below(returns.size))
    if rng.chance(0.7) and not returns.is_empty() {
      edit other = returns[rng.below(returns.size)]
      trace[at] = :finish(id, other.2)
      if rng.chance(0.5) {
        trace[other.0] = :finish(other.1, reply)
        other.2 = reply
      }
    } else {
      trace[at] = :finish(id, if rng.chance(0.6) { :empty } else { :item(rng.below(load.calls)) })
    }
  }

  trace
}

// A trace that's grown by random events. One that makes it fail is mostly dropped, and otherwise
// ends it. So it does what a real queue seldom would, and it often only just fails.
fn grown_trace(edit rng: Rng) -> Trace {
  var trace = Trace(), open = List<(Int, Bool)>(), unseen = List<Int>()
  width = 2 + rng.below(4)
  for id in 0..50 {
    if rng.below(width) >= open.size {
      is_push = rng.chance(0.5)
      trace.push(:start(id, if is_push { :push(0, id) } else { :pop(0) }))
      if is_push { unseen.push(id) }
      if rng.chance(0.85) { open.push((id, is_push)) }
      continue
    }

    at = rng.below(open.size)
    (own, is_push) = open[at]
    item = if is_push or rng.chance(0.3) { none } else { rng.choice(unseen) }
    trace.push(
      :finish(own, if is_push { :done } else if item is some(seen) { :item(seen) } else { :empty })
    )
    if fifo.check(trace) is :legal(_) {
      open.remove(at)
      unseen.retain(other => other != item)
    } else if rng.below(150) < id {
      break
    } else {
      trace.pop()
    }
  }

  trace
}

fn random_trace(edit rng: Rng) -> Trace {
  if rng.chance(0.5) { damaged_trace(edit rng) } else { grown_trace(edit rng) }
}

test "random traces get the general check's verdict, and good evidence" (seed: Int) {
  set_time_limit(120s)
  var rng = random.new(seed)
  for _ in 0..10 { _ = expect_agreement(random_trace(edit rng)) }
}

test "the random traces are often legal, and often have each fault" {
  var rng = random.new(1)
  verdicts = List.filled_by(1_000, _ => fifo.check(random_trace(edit rng)))
  expect 200 <= verdicts.count(verdict => verdict is :legal(_)) <= 800
  for fault in fifo.Fault.all {
    expect verdicts.count(verdict => verdict is :illegal(failure) and failure.fault == fault) >= 20
  }
}
