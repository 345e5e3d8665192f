// Compares the package with the slow checker, on histories small enough for that.

import random { Rng }
import ../../linearisable {
  Event, Legality, Model, Place, Verdict, check, check_by_key, check_legality,
  check_legality_by_key,
}
import ../../test/support/reference
import ../../test/support/register { History, Reply }
import ../../test/support/simulation { Load, Rejection }
import ../../test/support/store

const plenty = 10_000_000

// Returns whether the history is legal.
fn expect_agreement<State: Equal + Copy + Owned, Call: Equal + Copy + Owned, Result: Equal + Copy + Owned>(
  history: [Event<Call, Result>],
  model: Model<State, Call, Result>,
  verdict: Verdict,
) -> Bool {
  failure = reference.shortest_failure(history, model)
  match verdict {
    :undecided(_) => panic("the budget should be enough")
    :legal(order) => expect failure is none and reference.is_legal(history, model, order)
    :illegal(prefix) => {
      expect failure == prefix.size
      expect reference.is_legal(history[..prefix.size - 1], model, prefix.order)
    }
  }

  failure is none
}

// Tries every way to go on from `history` with up to `calls_left` more calls.
fn try_every_continuation(history: History, open: List<(Int, register.Call)>, calls_left: Int) {
  is_any_busy = history.any(event => event is :finish(_, :busy))
  model = if is_any_busy { register.busy_model() } else { register.model() }
  _ = expect_agreement(history, model, check(history, model, plenty))
  if calls_left > 0 {
    for call in [register.Call.get, :set(1), :swap(0, 1), :swap(1, 0)] {
      id = history.size
      try_every_continuation(history + [:start(id, call)], open + [(id, call)], calls_left - 1)
    }
  }

  for at, (id, call) in open {
    replies: List<Reply> = match call {
      :get => [:value(0), :value(1)]
      :set(_) => [:done]
      :swap(_, _) => [:done, :refused]
    }

    for reply in replies + [:busy] {
      try_every_continuation(
        history + [:finish(id, reply)],
        open[..at] + open[at + 1..],
        calls_left,
      )
    }
  }
}

test "every history of three calls on a register gets the slow checker's verdict" {
  try_every_continuation([], [], 3)
}

// A random machine, whose table has the next state and the result for each state and call.
const states = 4
const calls = 3
const results = 3

fn look_up(moves: List<(Int, Int)>, state: Int, call: Int) -> (Int, Int) {
  moves[state * calls + call]
}

fn parity(state: Int) -> u64 { u64(state % 2) }

fn random_machine(edit rng: Rng) -> Model<Int, Int, Int> {
  moves = List.filled_by(states * calls, _ => (rng.below(states), rng.below(results)))
  Model { initial: 0, step: look_up(moves, _, _), hash: parity }
}

// A legal history, in which some results have then been changed.
fn random_history(
  model: Model<Int, Int, Int>,
  edit rng: Rng,
  rejection: Rejection<Int>? = none,
) -> List<Event<Int, Int>> {
  load = Load { calls: 1 + rng.below(9), clients: 1 + rng.below(4), timeouts: rng.float() * 0.6 }
  var history =
    simulation.record(model, load, edit rng, (edit dice, _, _) => dice.below(calls), rejection)
  for edit event in history {
    if event is :finish(id, _) and rng.chance(0.4) { event = :finish(id, rng.below(results)) }
  }

  history
}

test "random histories of random machines get the slow checker's verdict" (seed: Int) {
  var rng = random.new(seed), legal = 0
  for _ in 0..100 {
    model = random_machine(edit rng)
    history = random_history(model, edit rng)
    legal += Int(expect_agreement(history, model, check(history, model, plenty)))
  }

  expect 10 <= legal <= 90  // Both verdicts are being tried.
}

// The machine may give this result too. So some calls that return it did nothing, and some didn't.
fn is_zero(result: Int) -> Bool { result == 0 }

test "random histories with rejections get the slow checker's verdict" (seed: Int) {
  var rng = random.new(seed), legal = 0
  for _ in 0..100 {
    model = Model { ..random_machine(edit rng), is_rejection: is_zero }
    history = random_history(model, edit rng, Rejection { chance: 0.1, result: 0 })
    verdict = check(history, model, plenty)
    legal += Int(expect_agreement(history, model, verdict))

    // A call that's rejected later is only in a prefix's ordering if some such call has to be.
    if verdict is :illegal(prefix) {
      kept = reference.without_rejected(history, model)
      cut = history[..prefix.size - 1].filter(event => kept.has(event))
      expect reference.is_legal(cut, model, prefix.order)
        or reference.shortest_failure(cut, model) is not none
    }
  }

  expect 10 <= legal <= 90
}

fn maybe_rejecting(model: Model<Int, Int, Int>) -> Model<Int, Int, Int> {
  if each(false, true) { Model { ..model, is_rejection: is_zero } } else { model }
}

test "a larger budget gets further, and never changes a definite verdict" (seed: Int) {
  var rng = random.new(seed)
  model = maybe_rejecting(random_machine(edit rng))
  history = random_history(model, edit rng)
  failure = reference.shortest_failure(history, model) else history.size + 1
  var budget = 0, reached = 0
  while check(history, model, budget) is :undecided(size) {
    expect reached <= size < min(failure, history.size)
    reached = size
    budget += 1 + budget / 10
  }

  expect check(history, model, budget) == check(history, model, plenty)
}

// Compares an answer with the verdict on the history with its rejected calls deleted, and with the
// slow checker's. No two events of a history are equal, so each can be found in the other.
fn expect_as_if_deleted<State: Equal + Copy + Owned, Call: Equal + Copy + Owned, Result: Equal + Copy + Owned>(
  history: [Event<Call, Result>],
  model: Model<State, Call, Result>,
  answer: Legality,
  deleted: Verdict,
) {
  kept = reference.without_rejected(history, model)
  match (answer, deleted) {
    (:legal(order), :legal(expected)) =>
      expect order == expected and reference.is_legal(history, model, order)
    (:not_legal(place), :illegal(prefix)) => {
      expect is_return_at(place, history, kept[prefix.size - 1])
      expect reference.shortest_failure(kept, model) == prefix.size
    }
    (:undecided(place), :undecided(size)) => expect is_return_at(place, history, kept[size])
    else => panic("deleting the rejected calls gives another answer")
  }
}

fn is_return_at<Call: Equal, Result: Equal>(
  place: Place,
  history: [Event<Call, Result>],
  event: Event<Call, Result>,
) -> Bool {
  history[place.at] == event and event is :finish(id, _) and id == place.id
}

test "asking only about legality is checking without the rejected calls, on any budget" (
  seed: Int,
) {
  var rng = random.new(seed)
  plain = random_machine(edit rng)
  model = Model { ..plain, is_rejection: is_zero }
  history = random_history(model, edit rng, Rejection { chance: 0.1, result: 0 })
  kept = reference.without_rejected(history, model)
  for budget in range_of_budgets() {
    answer = check_legality(history, model, budget)
    expect_as_if_deleted(history, model, answer, check(kept, plain, budget))
  }
}

fn range_of_budgets() -> List<Size> { List.filled_by(30, budget => budget) + [plenty] }

// The slow checker can't try a wide history. So a small one is padded with calls that are always
// legal and leave its machine alone, which can't change the event that it fails at.
type Padded = machine(Int) | count | idle(Int)

fn padded_step(
  machine: Model<Int, Int, Int>,
  state: (Int, Int),
  call: Padded,
) -> ((Int, Int), Int) {
  (inner, count) = state
  match call {
    :machine(own) => {
      (next, result) = machine.step(inner, own)
      ((next, count), result)
    }
    :count => ((inner, count + 1), count)
    :idle(_) => (state, 0)
  }
}

fn as_padded(event: Event<Int, Int>) -> Event<Padded, Int> {
  match event {
    :start(id, call) => :start(id, :machine(call))
    :finish(id, result) => :finish(id, result)
  }
}

// Calls that overlap and have only one legal order, which begins with all that never returned.
fn burst(lost: Int, open: Int, edit rng: Rng) -> List<Event<Padded, Int>> {
  var starts = List.filled_by(lost + open, count => Event<Padded, Int>.start(100 + count, :count))
  var returns = List.filled_by(open, at => Event<Padded, Int>.finish(100 + lost + at, lost + at))
  rng.shuffle(edit starts)
  rng.shuffle(edit returns)
  starts + returns
}

// Equal calls that never returned aren't grouped if 64 or more of these come between them.
fn idle_calls(count: Int) -> List<Event<Padded, Int>> {
  List.filled_by(count, at => Event<Padded, Int>.start(1_000 + at, :idle(at)))
}

test "a history with dozens of open or unfinished calls fails where its small core does" (
  seed: Int,
) {
  var rng = random.new(seed)
  machine = random_machine(edit rng)
  core = random_history(machine, edit rng)
  failure = reference.shortest_failure(core, machine)
  events = core.map(as_padded)
  model = Model { initial: (machine.initial, 0), step: padded_step(machine, _, _) }
  paddings = [
    burst(0, 30 + rng.below(6), edit rng),
    burst(30 + rng.below(6), 2, edit rng),
    idle_calls(62 + rng.below(6)),
  ]
  for padding in paddings {
    at = rng.below(failure else core.size + 1)
    history = events[..at] + padding + events[at..]
    match check(history, model, plenty) {
      :undecided(_) => panic("the budget should be enough")
      :legal(order) => expect failure is none and reference.is_legal(history, model, order)
      :illegal(prefix) => {
        expect failure == prefix.size - padding.size
        expect reference.is_legal(history[..prefix.size - 1], model, prefix.order)
      }
    }
  }
}

// The search drops the states that are more than 128 calls behind it, so it has to rebuild them if
// it comes back.
test "a history that's stretched by hundreds of calls fails where its small core does" (seed: Int) {
  var rng = random.new(seed)
  machine = random_machine(edit rng)
  core = random_history(machine, edit rng)
  failure = reference.shortest_failure(core, machine)
  gaps = [rng.below(core.size), rng.below(core.size)]
  var history = List<Event<Padded, Int>>(), ends = List<Size>(), count = 0
  for at, event in core {
    history.push(as_padded(event))
    ends.push(history.size)
    for _ in 0..if gaps.has(at) { 300 + rng.below(100) } else { 0 } {
      history += [:start(100 + count, :count), :finish(100 + count, count)]
      count += 1
    }
  }

  model = Model { initial: (machine.initial, 0), step: padded_step(machine, _, _) }
  match check(history, model, plenty) {
    :undecided(_) => panic("the budget should be enough")
    :legal(_) => expect failure is none
    :illegal(prefix) => expect failure is some(size) and prefix.size == ends[size - 1]
  }
}

fn random_store_history(edit rng: Rng) -> store.History {
  load = Load { calls: 8, clients: 3, timeouts: 0.2 }
  var history = simulation.record(
    store.model(),
    load,
    edit rng,
    (edit dice, _, _) => store.random_call(edit dice),
  )
  for edit event in history {
    if event is :finish(id, :value(_)) and rng.chance(0.4) {
      event = :finish(id, :value(rng.below(3)))
    }
  }

  history
}

// The slow checker knows nothing of keys, so this also replays the merged ordering as a whole.
test "splitting by independent keys changes neither the verdict nor the failing prefix" (
  seed: Int,
) {
  var rng = random.new(seed)
  model = store.model()
  for _ in 0..20 {
    history = random_store_history(edit rng)
    _ = expect_agreement(history, model, check(history, model, plenty))
    _ = expect_agreement(history, model, check_by_key(history, model, store.key, plenty))
  }
}

test "a split history with rejections, true or false, gets the slow checker's verdict" (seed: Int) {
  var rng = random.new(seed)
  model = store.busy_model()
  for _ in 0..20 {
    var history = random_store_history(edit rng)
    for edit event in history {
      if event is :finish(id, _) and rng.chance(0.3) { event = :finish(id, :busy) }
    }

    _ = expect_agreement(history, model, check(history, model, plenty))
    _ = expect_agreement(history, model, check_by_key(history, model, store.key, plenty))
  }
}

test "asking only about a split history is checking it without the rejected calls" (seed: Int) {
  var rng = random.new(seed)
  model = store.busy_model()
  var history = random_store_history(edit rng)
  for edit event in history {
    if event is :finish(id, _) and rng.chance(0.3) { event = :finish(id, :busy) }
  }

  kept = reference.without_rejected(history, model)
  for budget in range_of_budgets() {
    answer = check_legality_by_key(history, model, store.key, budget)
    expect_as_if_deleted(
      history,
      model,
      answer,
      check_by_key(kept, store.model(), store.key, budget),
    )
  }
}

// Equal Maps may have had their keys added in different orders.
fn hash_of_first_name(values: Map<Text, Int>) -> u64 {
  name = values.keys().first() else return 0
  u64.wrap(name.bytes.sum(byte => Int(byte)))
}

test "a hash that differs for equal states still gets the slow checker's verdict" (seed: Int) {
  var rng = random.new(seed)
  model = Model { ..store.model(), hash: hash_of_first_name }
  for _ in 0..10 {
    history = random_store_history(edit rng)
    _ = expect_agreement(history, model, check(history, model, plenty))
  }
}
