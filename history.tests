fn spans_of(history: [Event<Text, Int>]) -> Map<Int, Span> { find_spans(history) }

test "a return is paired with its start, whatever comes between them" {
  spans = spans_of([:start(7, "a"), :start(-3, "b"), :start(0, "c"), :finish(-3, 1), :finish(7, 2)])
  expect spans.keys() == [7, -3, 0]
  expect spans[7] == Span { start: 0, finish: 4 }
  expect spans[-3] == Span { start: 1, finish: 3 }
  expect spans[0] == Span { start: 2, finish: none }
}

expect spans_of([]).is_empty()

test "the first event that doesn't pair up is named" {
  expect spans_of([:start(1, "a"), :start(1, "a"), :finish(2, 0)]) fails Malformed {
    at: 1,
    id: 1,
    reason: :started_twice,
  }

  expect spans_of([:start(1, "a"), :finish(1, 0), :start(1, "a")]) fails Malformed {
    at: 2,
    id: 1,
    reason: :started_twice,
  }

  expect spans_of([:finish(1, 0), :start(1, "a")]) fails Malformed {
    at: 0,
    id: 1,
    reason: :never_started,
  }

  expect spans_of([:start(1, "a"), :finish(1, 0), :finish(1, 0)]) fails Malformed {
    at: 2,
    id: 1,
    reason: :finished_twice,
  }
}

test "a refusal says what's wrong, and where" {
  expect "{Malformed { at: 4, id: 9, reason: :started_twice }}"
    == "event 4: call 9 has already started"
  expect "{Malformed { at: 4, id: 9, reason: :never_started }}"
    == "event 4: call 9 finishes, but hasn't started"
  expect "{Malformed { at: 4, id: 9, reason: :finished_twice }}"
    == "event 4: call 9 has already finished"
}
