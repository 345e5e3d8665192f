// Asking only whether a history is legal. agreement.tests has the random histories.

import ../../linearisable {
  Event, Legality, Malformed, Place, Prefix, check, check_by_key, check_legality,
  check_legality_by_key,
}
import ../../test/support/append_log { stuck_write, stuck_writes }
import ../../test/support/counter { Keyed, stuck_adds }

const budget = 10_000

test "a bad read isn't legal, however many different rejected calls are open at it" {
  history = stuck_adds(List.filled_by(30, at => at + 1), 999)
  expect history.size == 62
  expect check_legality(history, counter.model(), budget) == :not_legal(Place { at: 31, id: 0 })
}

test "a read of one of four stuck writes isn't legal, and the place is the read" {
  history = stuck_writes(4, 100)
  expect history.size == 210
  expect check_legality(history, append_log.model(), budget) == :not_legal(Place { at: 205, id: 0 })
}

fn two_counters(seen: Int) -> List<Event<Keyed, counter.Reply>> {
  [
    :start(1, Keyed { name: "x", call: :add(5) }),
    :start(2, Keyed { name: "y", call: :add(3) }),
    :finish(2, :done),
    :start(3, Keyed { name: "x", call: :get }),
    :finish(3, :total(seen)),
    :start(4, Keyed { name: "y", call: :get }),
    :finish(4, :total(3)),
    :finish(1, :busy),
  ]
}

test "split by key, the place is the read of a rejected add, and the failing prefix is longer" {
  model = counter.keyed_model()
  expect check_legality_by_key(two_counters(0), model, counter.key, budget) == :legal([2, 3, 4])
  expect check_legality_by_key(two_counters(5), model, counter.key, budget)
    == :not_legal(Place { at: 4, id: 3 })
  expect check_by_key(two_counters(5), model, counter.key, budget)
    is :illegal(Prefix { size: 8, .. })
}

// The model only has one counter, so to split its calls by this key changes nothing.
fn one_key(_call: counter.Call) -> Int { 0 }

fn expect_legal_every_way(history: counter.History, units: Size, order: List<Int>) {
  model = counter.model()
  expect check(history, model, units) == :legal(order)
  expect check_by_key(history, model, one_key, units) == :legal(order)
  expect check_legality(history, model, units) == :legal(order)
  expect check_legality_by_key(history, model, one_key, units) == :legal(order)
}

fn a_lost_and_a_rejected_add(seen: Int) -> counter.History {
  [
    :start(1, :add(5)),
    :start(2, :add(5)),
    :start(3, :get),
    :finish(3, :total(seen)),
    :finish(2, :busy),
  ]
}

test "of two equal adds, the one that never returned explains a read, and not the rejected one" {
  expect_legal_every_way(a_lost_and_a_rejected_add(5), 1_000, [1, 3])
}

test "a read that needs both of those adds fails at the rejection, and the place is the read" {
  history = a_lost_and_a_rejected_add(10)
  expect check(history, counter.model(), 1_000) is :illegal(Prefix { size: 5, order })
    and (order == [1, 2, 3] or order == [2, 1, 3])
  expect check_legality(history, counter.model(), 1_000) == :not_legal(Place { at: 3, id: 3 })
}

test "calls that never return are legal on no budget, whichever way it's asked" {
  expect_legal_every_way([:start(1, :add(1)), :start(2, :get)], 0, [])
}

test "the place may be on one key, and the end of the failing prefix on another" {
  history: List<Event<Keyed, counter.Reply>> = [
    :start(1, Keyed { name: "x", call: :add(7) }),
    :start(2, Keyed { name: "x", call: :get }),
    :finish(2, :total(7)),
    :start(3, Keyed { name: "y", call: :get }),
    :finish(3, :total(9)),
    :finish(1, :busy),
  ]
  expect check_by_key(history, counter.keyed_model(), counter.key, 1_000)
    == :illegal(Prefix { size: 5, order: [1, 2] })
  expect check_legality_by_key(history, counter.keyed_model(), counter.key, 1_000)
    == :not_legal(Place { at: 2, id: 2 })
}

test "split by key, each unit gets past one more return that wasn't rejected" {
  history: List<Event<Keyed, counter.Reply>> = [
    :start(1, Keyed { name: "x", call: :add(1) }),
    :finish(1, :busy),
    :start(2, Keyed { name: "y", call: :add(1) }),
    :finish(2, :done),
    :start(3, Keyed { name: "x", call: :get }),
    :finish(3, :total(0)),
  ]
  model = counter.keyed_model()
  expect check_legality_by_key(history, model, counter.key, 0) == :undecided(Place { at: 3, id: 2 })
  expect check_legality_by_key(history, model, counter.key, 1) == :undecided(Place { at: 5, id: 3 })
  expect check_legality_by_key(history, model, counter.key, 2) == :legal([2, 3])
}

test "a result that the model doesn't name as a rejection isn't deleted" {
  history: counter.History = [:start(1, :add(1)), :finish(1, :busy)]
  model = counter.model_with_no_rejections()
  expect check(history, model, 1_000) == :illegal(Prefix { size: 2, order: [] })
  expect check_legality(history, model, 1_000) == :not_legal(Place { at: 1, id: 1 })
}

test "an undecided answer has the place of the return that the budget didn't reach" {
  expect check_legality(stuck_write(3, 3), append_log.model(), 2)
    == :undecided(Place { at: 6, id: 3 })
}

test "a history with nothing left is legal, on no budget" {
  history: counter.History = each([], [:start(1, :add(1)), :finish(1, :busy)])
  expect check_legality(history, counter.model(), 0) == :legal([])
}

fn refusal_of<T>(run: fn() -> T fails Malformed) -> Text {
  _ = run() catch refusal { return "{refusal}" }
  "accepted"
}

fn expect_refused_every_way(history: counter.History, units: Size, message: Str) {
  model = counter.model()
  expect refusal_of(() => check(history, model, units)) == message
  expect refusal_of(() => check_by_key(history, model, one_key, units)) == message
  expect refusal_of(() => check_legality(history, model, units)) == message
  expect refusal_of(() => check_legality_by_key(history, model, one_key, units)) == message
}

test "a rejected call that returns again is refused, whichever way it's asked" {
  history: counter.History = [:start(1, :add(1)), :finish(1, :busy), :finish(1, :done)]
  expect_refused_every_way(history, budget, "event 2: call 1 has already finished")
}

test "a rejection of a call that never started is refused on any budget, even after a bad read" {
  history: counter.History = [:start(1, :get), :finish(1, :total(9)), :finish(2, :busy)]
  expect_refused_every_way(history, each(0, 1_000), "event 2: call 2 finishes, but hasn't started")
}

test "any events at all are refused just as the full check refuses them" (
  events: List<(Bool, u8, Bool)>,
) {
  history: counter.History = events.map(((is_start, id, is_busy)) => {
    if is_start {
      :start(id % 4, :add(1))
    } else {
      :finish(id % 4, if is_busy { :busy } else { :done })
    }
  })

  expect refusal_of(() => check_legality(history, counter.model(), budget))
    == refusal_of(() => check(history, counter.model(), budget))
}
