// Asking only whether a history is legal. agreement.tests has the random histories.

import ./linearisable {
  Event, Legality, Malformed, Model, Place, Prefix, check, check_by_key, check_legality,
  check_legality_by_key,
}
import ./test/support/append_log { stuck_write, stuck_writes }
import ./test/support/counter { stuck_adds }

const budget = 10_000

test "a bad read isn't legal, however many different rejected calls are open at it" {
  history = stuck_adds(List.filled_by(30, at => at + 1), 999)
  expect history.size == 62
  expect check_legality(history, counter.model(), budget) == :not_legal(Place { at: 31, id: 0 })
}

test "a read of one of four stuck writes isn't legal, and the place is the read" {
  history = stuck_writes(4, 100)
  expect history.size == 210
  expect check_legality(history, append_log.model(), budget) == :not_legal(Place { at: 205, id: 0 })
}

data Keyed { name: Text, call: counter.Call }

fn keyed_step(total: Int, keyed: Keyed) -> (Int, counter.Reply) {
  counter.model().step(total, keyed.call)
}

fn name_of(keyed: Keyed) -> Text { keyed.name }

fn two_counters(seen: Int) -> List<Event<Keyed, counter.Reply>> {
  [
    :start(1, Keyed { name: "x", call: :add(5) }),
    :start(2, Keyed { name: "y", call: :add(3) }),
    :finish(2, :done),
    :start(3, Keyed { name: "x", call: :get }),
    :finish(3, :total(seen)),
    :start(4, Keyed { name: "y", call: :get }),
    :finish(4, :total(3)),
    :finish(1, :busy),
  ]
}

test "split by key, the place is the read of a rejected add, and the failing prefix is longer" {
  model = Model { initial: 0, step: keyed_step, is_rejection: counter.model().is_rejection }
  expect check_legality_by_key(two_counters(0), model, name_of, budget) == :legal([2, 3, 4])
  expect check_legality_by_key(two_counters(5), model, name_of, budget)
    == :not_legal(Place { at: 4, id: 3 })
  expect check_by_key(two_counters(5), model, name_of, budget) is :illegal(Prefix { size: 8, .. })
}

test "an undecided answer has the place of the return that the budget didn't reach" {
  expect check_legality(stuck_write(3, 3), append_log.model(), 2)
    == :undecided(Place { at: 6, id: 3 })
}

test "a history with nothing left is legal, on no budget" {
  history: counter.History = each([], [:start(1, :add(1)), :finish(1, :busy)])
  expect check_legality(history, counter.model(), 0) == :legal([])
}

fn refusal_of<T>(run: fn() -> T fails Malformed) -> Text {
  _ = run() catch refusal { return "{refusal}" }
  "accepted"
}

test "a rejected call that returns again is refused, whichever way it's asked" {
  history: counter.History = [:start(1, :add(1)), :finish(1, :busy), :finish(1, :done)]
  model = counter.model()
  message = "event 2: call 1 has already finished"
  expect refusal_of(() => check(history, model, budget)) == message
  expect refusal_of(() => check_by_key(history, model, _ => 0, budget)) == message
  expect refusal_of(() => check_legality(history, model, budget)) == message
  expect refusal_of(() => check_legality_by_key(history, model, _ => 0, budget)) == message
}

test "any events at all are refused just as the full check refuses them" (
  events: List<(Bool, u8, Bool)>,
) {
  history: counter.History = events.map(((is_start, id, is_busy)) => {
    if is_start {
      :start(id % 4, :add(1))
    } else {
      :finish(id % 4, if is_busy { :busy } else { :done })
    }
  })

  expect refusal_of(() => check_legality(history, counter.model(), budget))
    == refusal_of(() => check(history, counter.model(), budget))
}
