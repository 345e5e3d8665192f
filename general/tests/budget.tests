// What a check is charged. The prices here are worked out by hand, from README.md.

import random
import ../../linearisable { Model, check, check_by_key }
import ../../test/support/cost { least_budget }
import ../../test/support/counter { History, stalled_read, stuck_adds }
import ../../test/support/reference
import ../../test/support/register
import ../../test/support/simulation { Load, Rejection }
import ../../test/support/store

type Counter = Model<Int, counter.Call, counter.Reply>

// With this model's hash, the search never compares two different totals.
fn hashed() -> Counter { counter.model_with_no_rejections() }

// `lost` calls that never return, and then `open` that overlap and show that all of those were
// made.
fn increments(lost: Int, open: Int) -> History {
  var history = History()
  for id in 1..=lost + open { history.push(:start(id, :add_and_get(1))) }
  for id in lost + 1..=lost + open { history.push(:finish(id, :total(id))) }
  history
}

fn cost_of(history: History, model: Counter) -> Size {
  least_budget(budget => check(history, model, budget))
}

test "a step costs a unit, and one more for every 32 calls that are open" {
  expect cost_of(increments(0, 31), hashed()) == 31
  expect cost_of(increments(0, 32), hashed()) == 31 + 2
  expect cost_of(increments(0, 64), hashed()) == 31 + 32 * 2 + 3
}

test "the step of a call that never returned costs as much as any other" {
  // The 40 open calls are each tried first, and then the lost one is made. They go in order after
  // that, with 41 calls counting toward the price of the first, and 2 toward that of the last.
  expect cost_of(increments(1, 40), hashed()) == 40 * 2 + 2 + (10 * 2 + 30)
}

test "calls that never returned count toward the price, once they have been made" {
  // The one open call is tried before each lost call is made, and once more at the end.
  expect cost_of(increments(30, 1), hashed()) == 30 * 2 + 1
  expect cost_of(increments(40, 1), hashed()) == 31 * 2 + 9 * 4 + 2
}

test "a comparison costs as much as a step from the dearer of its two points" {
  // Without the hash, the point after the lost call is compared with the one before it.
  unhashed = Model { initial: 0, step: hashed().step }
  for (open, price) in [(30, 1), (31, 2), (62, 2), (63, 3)] {
    history = increments(1, open)
    expect cost_of(history, unhashed) == cost_of(history, hashed()) + price
  }
}

test "going back a long way costs a step for each state that has to be rebuilt" {
  // The read says that it came before all the adds.
  // Each add is made without the read, then the read is tried at each point, and then each add is
  // made after it. Further back than 128 calls, the state may have to be rebuilt too.
  expect cost_of(stalled_read(128, 0, 0), hashed()) == 3 * 128 + 1
  expect 3 * 1_000 + 1 + 600 < cost_of(stalled_read(1_000, 0, 0), hashed()) < 3 * 1_000 + 1 + 1_000
}

fn events_on(name: Str, history: store.History) -> store.History {
  ids = history.filter_map(event => match event {
    :start(id, call) if call.name == name => some(id)
    else => none
  })

  history.filter(event => event is :start(id, _) | :finish(id, _) and ids.has(id))
}

test "the keys share one budget, so a legal history costs what its keys do by themselves" (
  seed: Int,
) {
  var rng = random.new(seed)
  model = store.model()
  load = Load { calls: 20, clients: 4, timeouts: 0.1 }
  history =
    simulation.record(model, load, edit rng, (edit dice, _, _) => store.random_call(edit dice))

  var total = 0
  for key in 0..3 {
    part = events_on("key {key}", history)
    total += least_budget(budget => check(part, model, budget))
  }

  expect least_budget(budget => check_by_key(history, model, store.key, budget)) == total
}

test "a split history is undecided at the first return that the budget doesn't reach" {
  var history = store.History()
  for id in 0..9 {
    history += [:start(id, store.on("key {id % 3}", :set(id))), :finish(id, :done)]
  }

  for budget in 0..9 {
    expect check_by_key(history, store.model(), store.key, budget) == :undecided(2 * budget + 1)
  }

  expect check_by_key(history, store.model(), store.key, 9) is :legal(_)
}

test "rejected calls cost nothing, unless they're open where the history fails" (seed: Int) {
  var rng = random.new(seed)
  model = register.busy_model()
  legal = simulation.record(
    model,
    Load { calls: 12, clients: 4, timeouts: 0.1 },
    edit rng,
    (edit dice, _, _) => store.random_call(edit dice).action,
    Rejection<register.Reply> { chance: 0.3, result: :busy },
  )

  for history in [legal, legal + [:start(-1, :get), :finish(-1, :value(-1))]] {
    deleted = reference.without_rejected(history, model)
    expect least_budget(budget => check(history, model, budget))
      == least_budget(budget => check(deleted, register.model(), budget))
  }
}

test "a rejected call that's open where the history fails costs a step wherever it could go" {
  // The read is tried, then the rejected add is made, and then the read is tried again.
  expect cost_of(stuck_adds([1], 9), counter.model()) == 3
}

test "equal rejected calls cost one step at a point, and a unit for every 32 that are open" {
  // A read is tried at each point. Each rejected add leads to a new one, which costs a unit more to
  // leave once it has the read waiting and 31 adds made.
  for (adds, price) in [(30, 31 + 30), (31, 33 + 31), (32, 35 + 33 + 33)] {
    expect cost_of(stuck_adds(List.filled(adds, 1), 99), counter.model()) == price
  }
}
