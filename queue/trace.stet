// A recorded trace of first-in, first-out queues, and which traces are refused.

import ../history { Span, are_spans_of, find_spans, is_well_formed, refusal_message }

pub type Event<Queue, Item> = history.Event<Call<Queue, Item>, Reply<Item>>

// Each call names its queue. If there's only one, any name will do.
pub type Call<Queue, Item> = push(Queue, Item) | pop(Queue)

pub fn Call.queue(self) -> read Queue {
  match self {
    :push(queue, _) | :pop(queue) => queue
  }
}

// A push returns `done`, and a pop returns one of the others.
pub type Reply<Item> = done | item(Item) | empty

// Without these lines, another package couldn't print an event whose queue or item holds a string.
Call<Queue: Shown, Item: Shown> is Shown {
  fn text(self) -> Text {
    match self {
      :push(queue, item) => "push({queue}, {item})"
      :pop(queue) => "pop({queue})"
    }
  }
}

Reply<Item: Shown> is Shown {
  fn text(self) -> Text {
    match self {
      :done => "done"
      :item(item) => "item({item})"
      :empty => "empty"
    }
  }
}

// The event at position `at` can't follow the ones before it.
pub data Refusal { at: Size, id: Int, reason: Reason }
pub type Reason = started_twice | never_started | finished_twice | pushed_twice | wrong_result

Refusal is Shown {
  fn text(self) -> Text {
    problem = match @reason {
      :started_twice => history.Reason.started_twice.problem()
      :never_started => history.Reason.never_started.problem()
      :finished_twice => history.Reason.finished_twice.problem()
      :pushed_twice => "pushes an item that has already been pushed onto its queue"
      :wrong_result => "has a result that doesn't suit it"
    }

    refusal_message(@at, @id, problem)
  }
}

// Returns each call's span by its id, or refuses the first event that's wrong in any way.
pub fn accept<Queue: Key + Copy, Item: Key + Copy>(trace: [Event<Queue, Item>]) -> Map<Int, Span>
    fails Refusal {
  claim succeeds == is_accepted(trace)
  claim if succeeds { are_spans_of(trace, result) }

  spans = find_spans(trace) catch malformed {
    refuse_misuse(trace[..malformed.at])
    reason: Reason = match malformed.reason {
      :started_twice => :started_twice
      :never_started => :never_started
      :finished_twice => :finished_twice
    }

    fail Refusal { at: malformed.at, id: malformed.id, reason }
  }

  refuse_misuse(trace)
  spans
}

// Refuses the first second push or unsuitable result, in a trace whose events pair up.
fn refuse_misuse<Queue: Key + Copy, Item: Key + Copy>(trace: [Event<Queue, Item>]) fails Refusal {
  claim if is_well_formed(trace) { succeeds == (pushes_differ(trace) and results_suit(trace)) }

  var pushes = Set<Call<Queue, Item>>(), push_ids = Set<Int>()
  for at, event in trace {
    invariant if is_well_formed(trace) { pushes_differ(trace[..at]) and results_suit(trace[..at]) }
    invariant every before in 0..at {
      if trace[before] is :start(id, call) and call is :push(_, _) {
        pushes.has(call) and push_ids.has(id)
      }
    }

    invariant every call in pushes {
      any before in 0..at { trace[before] is :start(_, own) and own == call }
    }

    invariant every id in push_ids {
      any before in 0..at { trace[before] is :start(own, :push(_, _)) and own == id }
    }

    match event {
      :start(id, call) => if call is :push(_, _) {
        if not pushes.add(call) { fail Refusal { at, id, reason: :pushed_twice } }
        push_ids.add(id)
      }
      :finish(id, reply) => if (reply is :done) != push_ids.has(id) {
        fail Refusal { at, id, reason: :wrong_result }
      }
    }
  }
}

pub spec fn is_accepted<Queue: Key, Item: Key>(trace: [Event<Queue, Item>]) -> Bool {
  is_well_formed(trace) and pushes_differ(trace) and results_suit(trace)
}

// No item is pushed onto the same queue twice.
pub spec fn pushes_differ<Queue: Key, Item: Key>(trace: [Event<Queue, Item>]) -> Bool {
  every at, event in trace {
    if event is :start(_, call) and call is :push(_, _) {
      every before in 0..at { not (trace[before] is :start(_, other) and other == call) }
    }
  }
}

// A call returns `done` exactly when it's a push.
pub spec fn results_suit<Queue, Item>(trace: [Event<Queue, Item>]) -> Bool {
  every at, event in trace {
    if event is :finish(id, reply) {
      every before in 0..at {
        if trace[before] is :start(own, call) and own == id {
          (reply is :done) == (call is :push(_, _))
        }
      }
    }
  }
}
