// The ticket's cases. A call returns before the next one starts, unless its events are written out.

type Trace = List<Event<Text, Text>>

fn push(id: Int, item: Str, queue: Str = "q") -> Trace {
  [:start(id, :push(queue, item)), :finish(id, :done)]
}

fn pop(id: Int, item: Str, queue: Str = "q") -> Trace {
  [:start(id, :pop(queue)), :finish(id, :item(item))]
}

fn pop_empty(id: Int, queue: Str = "q") -> Trace { [:start(id, :pop(queue)), :finish(id, :empty)] }

fn failure(trace: Trace) -> Failure {
  :illegal(found) = check(trace) else panic("the trace should fail")
  found
}

expect check(Trace()) == :legal([])

test "pushes that overlap go in the order that their items came out" {
  pushes: Trace = [
    :start(1, :push("q", "a")),
    :start(2, :push("q", "b")),
    :finish(1, :done),
    :finish(2, :done),
  ]
  expect check(pushes + pop(3, "b") + pop(4, "a") + pop_empty(5)) == :legal([2, 1, 3, 4, 5])
}

test "an item that overtakes another fails at its pop's return" {
  trace = push(1, "a") + push(2, "b") + push(3, "c") + pop(4, "b") + pop(5, "a")
  expect failure(trace)
    == Failure { size: 8, order: [1, 2, 3, 4], fault: :out_of_order, evidence: [1, 2, 4] }
}

test "an open pop may have taken an item, until another pop returns it" {
  trace = push(1, "a") + push(2, "b") + [:start(3, :pop("q"))] + pop(4, "b")
  expect check(trace) == :legal([1, 2, 3, 4])
  expect failure(trace + pop(5, "a"))
    == Failure { size: 9, order: [1, 2, 3, 4], fault: :out_of_order, evidence: [1, 2, 4, 5] }
}

test "a pop is wrongly empty if the queue held one item or another throughout" {
  trace = push(1, "a") + [:start(2, :pop("q"))] + push(3, "b") + pop(4, "a") + [:finish(2, :empty)]
  expect failure(trace)
    == Failure { size: 8, order: [1, 3, 4, 2], fault: :wrongly_empty, evidence: [1, 2, 3, 4] }
}

test "an item can't be popped before its push starts" {
  expect failure(pop(1, "a") + push(2, "a"))
    == Failure { size: 2, order: [], fault: :never_pushed, evidence: [1] }
}

test "an item can't be popped twice, even if its push never returned" {
  trace = [:start(1, :push("q", "a"))] + pop(2, "a") + pop(3, "a")
  expect failure(trace)
    == Failure { size: 5, order: [1, 2], fault: :popped_twice, evidence: [1, 2, 3] }
}

test "of several queues, the one that fails first decides" {
  trace = push(1, "a", "rx")
    + push(2, "a", "tx")
    + push(3, "b", "tx")
    + pop(4, "b", "tx")
    + pop_empty(5, "rx")
  expect failure(trace)
    == Failure { size: 8, order: [1, 2, 3, 4], fault: :out_of_order, evidence: [2, 3, 4] }
}

test "a second push is refused, even if the trace has already failed" {
  trace = pop(1, "a") + push(2, "b") + pop(3, "b") + [:start(4, :push("q", "b"))]
  expect check(trace) fails Refusal { at: 6, id: 4, reason: :pushed_twice }
}

// The rest aren't from the ticket.

test "the evidence has just one more unseen item than the open pops could have taken" {
  start = push(1, "a") + push(2, "b") + push(3, "c") + push(4, "d") + [:start(5, :pop("q"))]
  expect failure(start + pop(6, "d")).evidence == [1, 2, 4, 6]
  expect failure(start + pop_empty(6)).evidence == [1, 2, 6]
}

test "the pop that ends a failing prefix isn't named if its return only exposes other calls" {
  trace = push(1, "a") + push(2, "b") + [:start(3, :pop("q"))] + pop(4, "b") + [:finish(3, :empty)]
  expect failure(trace)
    == Failure { size: 8, order: [1, 2, 3, 4], fault: :out_of_order, evidence: [1, 2, 4] }
}

test "a pop of an impossible item is the fault, even if its return exposes another" {
  trace = push(1, "a") + push(2, "b") + [:start(3, :pop("q"))] + pop(4, "b")
  unpushed = failure(trace + [:finish(3, :item("z"))])
  expect unpushed.fault == :never_pushed and unpushed.evidence == [3]
  repeated = failure(trace + [:finish(3, :item("b"))])
  expect repeated.fault == :popped_twice and repeated.evidence == [2, 3, 4]
}

test "an item that was pushed onto another queue wasn't pushed onto this one" {
  expect failure(push(1, "a", "rx") + pop(2, "a", "tx"))
    == Failure { size: 4, order: [1], fault: :never_pushed, evidence: [2] }
}

test "the evidence is in the order that its calls started, and not that of their ids or returns" {
  trace = [:start(9, :pop("q"))] + push(5, "a") + pop(7, "a") + [:finish(9, :item("a"))]
  expect failure(trace)
    == Failure { size: 6, order: [5, 7], fault: :popped_twice, evidence: [9, 5, 7] }
}

test "an open pop can only have taken an item from its own queue" {
  other = push(1, "a", "rx") + [:start(2, :pop("tx"))] + pop_empty(3, "rx")
  expect failure(other) is Failure { size: 5, fault: :wrongly_empty, evidence: [1, 3], .. }
  same = push(1, "a", "rx") + [:start(2, :pop("rx"))] + pop_empty(3, "rx")
  expect check(same) == :legal([1, 2, 3])
}
