// What makes an ordering legal, and a check of that which shares nothing with the search.
//
// An ordering is a list of call ids. Calls with different keys act on separate states, and a
// history that isn't split has the same key for every call.

import ./history { Event, Span, are_spans_of, find_spans, is_well_formed }
import ./model { Model }

pub fn same_key<Call>(_call: Call) -> Int { 0 }

pub spec fn is_legal<State: Copy, Call: Copy, Result: Equal + Copy, Part: Key>(
  history: [Event<Call, Result>],
  model: Model<State, Call, Result>,
  key: fn(Call) -> Part,
  order: [Int],
) -> Bool {
  opaque
  has_the_calls(history, model, order)
    and respects_real_time(history, order)
    and replays(history, model, key, order)
}

// Of the calls that finished, it has just those that weren't rejected.
pub spec fn has_the_calls<State, Call, Result>(
  history: [Event<Call, Result>],
  model: Model<State, Call, Result>,
  order: [Int],
) -> Bool {
  are_distinct_calls(history, order) and every event in history {
    if event is :finish(id, recorded) {
      if model.is_rejection(recorded) { not order.has(id) } else { order.has(id) }
    }
  }
}

// It has only calls that started, and none of them twice.
pub spec fn are_distinct_calls<Call, Result>(history: [Event<Call, Result>], order: [Int]) -> Bool {
  (every id in order {
    any event in history { event.starts(id) }
  })
    and every later in 0..order.size {
      every earlier in 0..later { order[earlier] != order[later] }
    }
}

// No call is ahead of one that finished before it began.
pub spec fn respects_real_time<Call, Result>(history: [Event<Call, Result>], order: [Int]) -> Bool {
  every behind in 0..order.size {
    every ahead in 0..behind {
      every start in 0..history.size {
        every finish in 0..start {
          not (history[finish].finishes(order[behind]) and history[start].starts(order[ahead]))
        }
      }
    }
  }
}

// Each recorded result is the one that the model gives after the calls that are ahead of it.
pub spec fn replays<State: Copy, Call: Copy, Result: Equal + Copy, Part: Key>(
  history: [Event<Call, Result>],
  model: Model<State, Call, Result>,
  key: fn(Call) -> Part,
  order: [Int],
) -> Bool {
  every place, id in order {
    every event in history {
      if event is :finish(own, recorded) and own == id {
        call_of(history, id) is some(call)
          and model.step(state_after(history, model, key, order[..place], key(call)), call).1
            == recorded
      }
    }
  }
}

// The state of one part, once those of the calls that have its key have been made in order.
pub spec fn state_after<State: Copy, Call: Copy, Result, Part: Key>(
  history: [Event<Call, Result>],
  model: Model<State, Call, Result>,
  key: fn(Call) -> Part,
  order: [Int],
  part: Part,
) -> State {
  last = order.last() else return model.initial
  state = state_after(history, model, key, order[..order.size - 1], part)
  if call_of(history, last) is some(call) and key(call) == part {
    model.step(state, call).0
  } else {
    state
  }
}

pub spec fn call_of<Call: Copy, Result>(history: [Event<Call, Result>], id: Int) -> Call? {
  at = try history.find_where(event => event.starts(id))
  if history[at] is :start(_, call) { call } else { none }
}

pub spec fn is_rejected<State, Call, Result>(
  history: [Event<Call, Result>],
  model: Model<State, Call, Result>,
  id: Int,
) -> Bool {
  any event in history {
    event is :finish(own, recorded) and own == id and model.is_rejection(recorded)
  }
}

// Takes time in proportion to the history's size.
pub fn verify<State: Copy + Owned, Call: Copy, Result: Equal + Copy, Part: Key + Copy + Owned>(
  history: [Event<Call, Result>],
  model: Model<State, Call, Result>,
  key: fn(Call) -> Part,
  order: [Int],
) -> Bool {
  claim result == (is_well_formed(history) and is_legal(history, model, key, order))
  claim never panics

  spans = find_spans(history) catch _ { return false }
  verify_calls(history, spans, order, recorded => model.is_rejection(recorded))
    and verify_real_time(history, spans, order)
    and verify_replay(history, spans, model, key, order)
}

internal fn verify_calls<Call, Result>(
  history: [Event<Call, Result>],
  spans: Map<Int, Span>,
  order: [Int],
  is_rejection: fn(Result) -> Bool,
) -> Bool {
  proved require are_spans_of(history, spans)
  claim result
    == (are_distinct_calls(history, order) and every event in history {
      if event is :finish(id, recorded) { order.has(id) != is_rejection(recorded) }
    })

  var listed = Set<Int>()
  for place, id in order {
    invariant are_distinct_calls(history, order[..place])
    invariant every other: Int { listed.has(other) == order[..place].has(other) }

    if not spans.has(id) or not listed.add(id) { return false }
  }

  history.all(event => {
    if event is :finish(id, recorded) { listed.has(id) != is_rejection(recorded) } else { true }
  })
}

internal fn verify_real_time<Call, Result>(
  history: [Event<Call, Result>],
  spans: Map<Int, Span>,
  order: [Int],
) -> Bool {
  proved require are_spans_of(history, spans), every id in order { spans.has(id) }
  claim result == respects_real_time(history, order)

  var latest_start: Size = 0
  for place, id in order {
    invariant every ahead in 0..place { spans[order[ahead]].start <= latest_start }
    invariant latest_start == 0
      or any ahead in 0..place { spans[order[ahead]].start == latest_start }

    span = spans[id]
    if span.finish is some(finish) and finish < latest_start { return false }
    latest_start = max(latest_start, span.start)
  }

  true
}

fn verify_replay<State: Copy + Owned, Call: Copy, Result: Equal + Copy, Part: Key + Copy + Owned>(
  history: [Event<Call, Result>],
  spans: Map<Int, Span>,
  model: Model<State, Call, Result>,
  key: fn(Call) -> Part,
  order: [Int],
) -> Bool {
  proved require are_spans_of(history, spans), every id in order { spans.has(id) }
  claim result == replays(history, model, key, order)

  var states = Map<Part, State>()
  for place, id in order {
    invariant every part: Part {
      identical(
        states.get(part) else model.initial,
        state_after(history, model, key, order[..place], part),
      )
    }

    invariant replays(history, model, key, order[..place])

    span = spans[id]
    :start(_, call) = history[span.start] else panic("a span begins at a start")
    prove identical(call_of(history, id), some(call))
    part = key(call)
    (next, outcome) = model.step(states.get(part) else model.initial, call)
    if span.finish is some(at) and history[at] is :finish(_, recorded) and outcome != recorded {
      return false
    }

    states[part] = next
  }

  true
}
