// Small traces, written by hand. A call returns before the next one starts, unless its events are
// written out.

import ./test/support/queue_calls { pop, push }

type Trace = List<Event<Text, Text>>

fn failure(trace: Trace) -> Failure {
  :illegal(found) = check(trace) else panic("the trace should fail")
  found
}

expect check(Trace()) == :legal([])

test "pushes that overlap go in the order that their items came out" {
  pushes: Trace = [
    :start(1, :push("q", "a")),
    :start(2, :push("q", "b")),
    :finish(1, :done),
    :finish(2, :done),
  ]
  expect check(pushes + pop(3, "q", :item("b")) + pop(4, "q", :item("a")) + pop(5, "q", :empty))
    == :legal([2, 1, 3, 4, 5])
}

test "an item that overtakes another fails at its pop's return" {
  trace: Trace = push(1, "q", "a")
    + push(2, "q", "b")
    + push(3, "q", "c")
    + pop(4, "q", :item("b"))
    + pop(5, "q", :item("a"))
  expect failure(trace)
    == Failure { size: 8, order: [1, 2, 3, 4], fault: :out_of_order, evidence: [1, 2, 4] }
}

test "an open pop may have taken an item, until another pop returns it" {
  trace: Trace =
    push(1, "q", "a") + push(2, "q", "b") + [:start(3, :pop("q"))] + pop(4, "q", :item("b"))
  expect check(trace) == :legal([1, 2, 3, 4])
  expect failure(trace + pop(5, "q", :item("a")))
    == Failure { size: 9, order: [1, 2, 3, 4], fault: :out_of_order, evidence: [1, 2, 4, 5] }
}

test "a pop is wrongly empty if the queue held one item or another throughout" {
  trace: Trace = push(1, "q", "a")
    + [:start(2, :pop("q"))]
    + push(3, "q", "b")
    + pop(4, "q", :item("a"))
    + [:finish(2, :empty)]
  expect failure(trace)
    == Failure { size: 8, order: [1, 3, 4, 2], fault: :wrongly_empty, evidence: [1, 2, 3, 4] }
}

test "an item can't be popped before its push starts" {
  expect failure(pop(1, "q", :item("a")) + push(2, "q", "a"))
    == Failure { size: 2, order: [], fault: :never_pushed, evidence: [1] }
}

test "an item can't be popped twice, even if its push never returned" {
  trace: Trace = [:start(1, :push("q", "a"))] + pop(2, "q", :item("a")) + pop(3, "q", :item("a"))
  expect failure(trace)
    == Failure { size: 5, order: [1, 2], fault: :popped_twice, evidence: [1, 2, 3] }
}

test "of several queues, the one that fails first decides" {
  trace: Trace = push(1, "rx", "a")
    + push(2, "tx", "a")
    + push(3, "tx", "b")
    + pop(4, "tx", :item("b"))
    + pop(5, "rx", :empty)
  expect failure(trace)
    == Failure { size: 8, order: [1, 2, 3, 4], fault: :out_of_order, evidence: [2, 3, 4] }
}

test "a second push is refused, even if the trace has already failed" {
  trace: Trace = pop(1, "q", :item("a"))
    + push(2, "q", "b")
    + pop(3, "q", :item("b"))
    + [:start(4, :push("q", "b"))]
  expect check(trace) fails Refusal { at: 6, id: 4, reason: :pushed_twice }
}

test "the evidence has just one more unseen item than the open pops could have taken" {
  start: Trace = push(1, "q", "a")
    + push(2, "q", "b")
    + push(3, "q", "c")
    + push(4, "q", "d")
    + [:start(5, :pop("q"))]
  expect failure(start + pop(6, "q", :item("d"))).evidence == [1, 2, 4, 6]
  expect failure(start + pop(6, "q", :empty)).evidence == [1, 2, 6]
}

test "the pop that ends a failing prefix isn't named if its return only exposes other calls" {
  trace: Trace = push(1, "q", "a")
    + push(2, "q", "b")
    + [:start(3, :pop("q"))]
    + pop(4, "q", :item("b"))
    + [:finish(3, :empty)]
  expect failure(trace)
    == Failure { size: 8, order: [1, 2, 3, 4], fault: :out_of_order, evidence: [1, 2, 4] }
}

test "a pop of an impossible item is the fault, even if its return exposes another" {
  trace: Trace =
    push(1, "q", "a") + push(2, "q", "b") + [:start(3, :pop("q"))] + pop(4, "q", :item("b"))
  unpushed = failure(trace + [:finish(3, :item("z"))])
  expect unpushed.fault == :never_pushed and unpushed.evidence == [3]
  repeated = failure(trace + [:finish(3, :item("b"))])
  expect repeated.fault == :popped_twice and repeated.evidence == [2, 3, 4]
}

test "an item that was pushed onto another queue wasn't pushed onto this one" {
  expect failure(push(1, "rx", "a") + pop(2, "tx", :item("a")))
    == Failure { size: 4, order: [1], fault: :never_pushed, evidence: [2] }
}

test "the evidence is in the order that its calls started, and not that of their ids or returns" {
  trace: Trace =
    [:start(9, :pop("q"))] + push(5, "q", "a") + pop(7, "q", :item("a")) + [:finish(9, :item("a"))]
  expect failure(trace)
    == Failure { size: 6, order: [5, 7], fault: :popped_twice, evidence: [9, 5, 7] }
}

test "an open pop can only have taken an item from its own queue" {
  other: Trace = push(1, "rx", "a") + [:start(2, :pop("tx"))] + pop(3, "rx", :empty)
  expect failure(other) is Failure { size: 5, fault: :wrongly_empty, evidence: [1, 3], .. }
  same: Trace = push(1, "rx", "a") + [:start(2, :pop("rx"))] + pop(3, "rx", :empty)
  expect check(same) == :legal([1, 2, 3])
}
