fn refusal(trace: [Event<Text, Text>]) -> Refusal? {
  _ = accept(trace) catch refused { return refused }
  none
}

test "an item can't be pushed onto one queue twice, even after it was popped" {
  trace: List<Event<Text, Text>> = [
    :start(1, :push("rx", "a")),
    :start(2, :pop("rx")),
    :finish(2, :item("a")),
  ]
  expect refusal(trace + [:start(3, :push("tx", "a")), :start(4, :push("rx", "b"))]) is none
  expect refusal(trace + [:start(3, :push("rx", "a"))])
    == Refusal { at: 3, id: 3, reason: :pushed_twice }
}

test "a push returns done, and a pop doesn't" {
  call = each(Call<Text, Text>.push("rx", "a"), :pop("rx"))
  reply = each(Reply<Text>.done, :item("a"), :empty)
  refused = refusal([:start(7, call), :finish(7, reply)])
  match (call, reply) {
    (:push(_, _), :done) | (:pop(_), :item(_)) | (:pop(_), :empty) => expect refused is none
    else => expect refused == Refusal { at: 1, id: 7, reason: :wrong_result }
  }
}

// Some of these are wrong in two ways, and are refused for not pairing up.
fn wrong_events() -> List<(Event<Text, Text>, Int, Reason)> {
  [
    (:start(1, :pop("rx")), 1, :started_twice),
    (:start(2, :push("rx", "a")), 2, :started_twice),
    (:finish(9, :empty), 9, :never_started),
    (:finish(9, :done), 9, :never_started),
    (:finish(1, :done), 1, :finished_twice),
    (:finish(1, :empty), 1, :finished_twice),
    (:start(3, :push("rx", "a")), 3, :pushed_twice),
    (:finish(2, :done), 2, :wrong_result),
  ]
}

test "the first wrong event is named, whatever kind of wrong event follows it" {
  (first, id, reason) = each(wrong_events())
  (second, _, _) = each(wrong_events())
  expect refusal([
    :start(1, :push("rx", "a")),
    :finish(1, :done),
    :start(2, :pop("rx")),
    first,
    second,
  ]) == Refusal { at: 3, id, reason }
}

test "a refusal says what's wrong, and where" {
  expect Reason.all.map(reason => "{Refusal { at: 4, id: 9, reason }}") == [
    "event 4: call 9 has already started",
    "event 4: call 9 finishes, but hasn't started",
    "event 4: call 9 has already finished",
    "event 4: call 9 pushes an item that has already been pushed onto its queue",
    "event 4: call 9 has a result that doesn't suit it",
  ]
}
