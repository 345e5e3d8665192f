// A recorded history, and how its starts and returns pair up into calls.

// One line of a history, which lists its events in the order that they happened. The Int is the
// call's id, which ties a return to its start.
pub type Event<Call, Result> = start(Int, Call) | finish(Int, Result)

// Another package can't interpolate an event that holds a string or a collection. This isn't a line
// for Shown, which would stop it from interpolating one whose call or result is an optional.
pub fn Event.text<Call: Shown, Result: Shown>(self) -> Text { "{self}" }

internal fn Event.id(self) -> Int {
  match self {
    :start(id, _) | :finish(id, _) => id
  }
}

// Where a call's events are in its history.
pub data Span { start: Size, finish: Size? }

// The event at position `at` can't follow the ones before it.
pub data Malformed { at: Size, id: Int, reason: Reason }
pub type Reason = started_twice | never_started | finished_twice

Malformed is Shown {
  fn text(self) -> Text { refusal_message(@at, @id, @reason.problem()) }
}

internal fn Reason.problem(self) -> Str {
  match self {
    :started_twice => "has already started"
    :never_started => "finishes, but hasn't started"
    :finished_twice => "has already finished"
  }
}

// How either check words a refusal.
internal fn refusal_message(at: Size, id: Int, problem: Str) -> Text {
  "event {at}: call {id} {problem}"
}

// Returns each call's span by its id, in the order that the calls started.
pub fn find_spans<Call, Result>(history: [Event<Call, Result>]) -> Map<Int, Span> fails Malformed {
  // A history is refused exactly when its starts and returns don't pair up.
  claim succeeds == is_well_formed(history)
  claim if succeeds { are_spans_of(history, result) }

  var spans = Map<Int, Span>()
  for at, event in history {
    invariant is_well_formed(history[..at]) and are_spans_of(history[..at], spans)

    match event {
      :start(id, _) => {
        if spans.has(id) { fail Malformed { at, id, reason: :started_twice } }
        spans[id] = Span { start: at, finish: none }
      }
      :finish(id, _) => {
        edit span = spans.get(id) else fail Malformed { at, id, reason: :never_started }
        if span.finish is not none { fail Malformed { at, id, reason: :finished_twice } }
        span.finish = at
      }
    }
  }

  spans
}

pub spec fn Event.starts(self, id: Int) -> Bool { self is :start(own, _) and own == id }
pub spec fn Event.finishes(self, id: Int) -> Bool { self is :finish(own, _) and own == id }

// No call starts twice, and a call finishes at most once, after it has started.
pub spec fn is_well_formed<Call, Result>(history: [Event<Call, Result>]) -> Bool {
  every at, event in history {
    match event {
      :start(id, _) => every before in 0..at { not history[before].starts(id) }
      :finish(id, _) => (any before in 0..at { history[before].starts(id) })
        and every before in 0..at { not history[before].finishes(id) }
    }
  }
}

// Each span points at its own call's events, and each event is pointed at.
pub spec fn are_spans_of<Call, Result>(
  history: [Event<Call, Result>],
  spans: Map<Int, Span>,
) -> Bool {
  (every id, span in spans {
    span.start < history.size
      and history[span.start].starts(id)
      and if span.finish is some(at) { span.start < at < history.size and history[at].finishes(id) }
  })
    and every at, event in history {
      match event {
        :start(id, _) => spans.get(id) is some(span) and span.start == at
        :finish(id, _) => spans.get(id) is some(span) and span.finish == at
      }
    }
}
