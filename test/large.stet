// Checks histories of a realistic size, and prints how long each took.

import linearisable { Event, Verdict, check, check_by_key, check_legality }
import random { Rng }
import /demo/database { Call, Reply }
import /demo/queue
import ./support/outcomes { TooSlow, WrongVerdict, is_expected }
import ./support/simulation { Load, Rejection }

const budget = 50_000_000

// Runs a check, which should find the history legal, or else failing at this size.
fn measure<E>(name: Str, failure: Size?, run: fn() -> Verdict fails E) {
  start = Clock.monotonic()
  if not is_expected(run(), failure) { fail WrongVerdict { name } }
  Console.print("{name}: {(Clock.monotonic() - start).ms()} ms")
}

// The keys share one register as they're recorded, so each key's log is recorded by itself, and the
// logs are then shuffled together.
fn database_log(keys: Size, load: Load, edit rng: Rng) -> List<Event<Call, Reply>> {
  var logs = List<List<Event<Call, Reply>>>(), turns = List<Size>()
  for key in 0..keys {
    log = simulation.record(database.model(), load, edit rng, (edit dice, _, _) => {
      actions = [database.Action.get, :put(dice.below(5)), :swap(dice.below(5), dice.below(5))]
      Call { key: "key {key}", action: actions[dice.below(actions.size)] }
    })

    turns.grow_by(log.size, key)
    logs.push(log.reversed())
  }

  rng.shuffle(edit turns)
  turns.map(key => match logs[key].pop() else panic("a key has a turn for each event") {
    :start(id, call) => Event<Call, Reply>.start(id * keys + key, call)
    :finish(id, reply) => :finish(id * keys + key, reply)
  })
}

// Checks a log, and then the same with a last read of a value that nobody wrote.
fn check_database(name: Str, keys: Size, load: Load, edit rng: Rng) {
  var log = database_log(keys, load, edit rng)
  measure(
    "{name}, legal",
    none,
    () => check_by_key(log, database.model(), call => call.key, budget),
  )

  log += [:start(-1, Call { key: "key 0", action: :get }), :finish(-1, :value(-1))]
  measure(
    "{name}, failing",
    log.size,
    () => check_by_key(log, database.model(), call => call.key, budget),
  )
}

fn check_one_key(name: Str, log: [Event<Call, Reply>], failure: Size?) {
  measure(name, failure, () => check(log, database.model(), budget))
}

fn read_of(value: Int) -> List<Event<Call, Reply>> {
  [:start(-1, Call { key: "", action: :get }), :finish(-1, :value(value))]
}

fn write_of(id: Int, value: Int) -> List<Event<Call, Reply>> {
  [:start(id, Call { key: "", action: :put(value) }), :finish(id, :done)]
}

// A legal log of 5 clients on one key, in which one call in five is rejected.
fn busy_log(calls: Size, edit rng: Rng) -> List<Event<Call, Reply>> {
  simulation.record(
    database.model(),
    Load { calls, clients: 5 },
    edit rng,
    (edit dice, id, _) => {
      Call { key: "", action: if dice.chance(0.5) { :get } else { :put(id) } }
    },
    Rejection<Reply> { chance: 0.2, result: :busy },
  )
}

// Checks that log, and then the same with a last read of a value that nobody wrote.
fn check_busy_log(name: Str, log: [Event<Call, Reply>]) {
  check_one_key("{name}, legal", log, none)
  check_one_key("{name}, failing", log + read_of(-1), log.size + 2)
}

// A write that's open throughout explains a read until the very last event.
fn check_read_of_a_rejected_write(name: Str, log: [Event<Call, Reply>]) {
  for (place, middle) in [
    ("first", read_of(-1) + write_of(-3, 0) + log),
    ("last", log + read_of(-1)),
  ] {
    dirty = write_of(-2, -1)[..1] + middle + [:finish(-2, :busy)]
    check_one_key("{name}, whose {place} read is of a rejected write", dirty, dirty.size)
    if not (check_legality(dirty, database.model(), budget) is :not_legal(read) and read.id == -1) {
      fail WrongVerdict { name: "{name}, asked only whether it's legal" }
    }
  }
}

// A write of each value starts, a read sees `seen`, and then the writes are rejected in turn.
fn hung_writes(values: [Int], seen: Int) -> List<Event<Call, Reply>> {
  var log = List<Event<Call, Reply>>()
  for id, value in values { log.push(:start(id, Call { key: "", action: :put(value) })) }
  log += read_of(seen)
  for id in 0..values.size { log.push(:finish(id, :busy)) }
  log
}

fn check_different_hung_writes(calls: Size) {
  log = hung_writes(List.filled_by(calls, id => Int(id)), 0)
  check_one_key("{calls.with_commas()} rejected writes, all open at once", log, none)
}

// It only takes one of these to explain the read, and the last to return does so for longest.
fn check_equal_hung_writes(calls: Size) {
  log = hung_writes(List.filled(calls, 1), 1)
  check_one_key("{calls.with_commas()} equal rejected writes, of which one is read", log, log.size)
}

// The four scenarios with rejected calls share one time limit.
fn check_rejections(calls: Size, edit rng: Rng) {
  start = Clock.monotonic()
  name = "{calls.with_commas()} calls on one key, 20% rejected"
  log = busy_log(calls, edit rng)
  check_busy_log(name, log)
  check_read_of_a_rejected_write(name, log)
  check_different_hung_writes(calls)
  check_equal_hung_writes(calls)
  if Clock.monotonic() - start > 10s * calls / 20_000 { fail TooSlow { name } }
}

fn check_queue(name: Str, load: Load, edit rng: Rng) {
  var trace = simulation.record(queue.model(), load, edit rng, (edit dice, id, items) => {
    if dice.below(4) < items.size { :pop } else { :push(id) }
  })

  measure("{name}, legal", none, () => check(trace, queue.model(), budget))

  trace += [:start(-1, :pop), :finish(-1, :popped(-1))]
  measure("{name}, failing", trace.size, () => check(trace, queue.model(), budget))
}

// How long a check takes with next to no budget, which is the time that no budget limits.
fn time_to_read(name: Str, log: [Event<Call, Reply>], units: Size) -> Duration {
  start = Clock.monotonic()
  if check(log, database.model(), units) is not :undecided(_) { fail WrongVerdict { name } }
  taken = Clock.monotonic() - start
  Console.print("{name}, on a budget of {units}: {taken.ms()} ms")
  taken
}

// However the calls overlap, reading them takes about as long as if they didn't. The margin is
// wide, since quadratic work on this many takes hundreds of times as long.
fn check_reading(calls: Size, edit rng: Rng) {
  starts =
    List.filled_by(calls, id => Event<Call, Reply>.start(id, Call { key: "", action: :put(id) }))
  var returns = List.filled_by(calls, id => Event<Call, Reply>.finish(id, :done))
  var in_turn = List<Event<Call, Reply>>()
  for id in 0..calls { in_turn += [starts[id], returns[id]] }
  name = "{calls.with_commas()} writes"
  limit = time_to_read("{name} in turn", in_turn, 0) * 20 + 2s

  returns.reverse()
  nested = starts + returns
  rng.shuffle(edit returns)
  read = read_of(0)
  for (shape, log, units) in [
    ("that return in reverse", nested, 0),
    ("that return at random, after a read", read + starts + returns, 1),
    ("that never return", starts + read, 0),
  ] {
    if time_to_read("{name} {shape}", log, units) > limit {
      fail TooSlow { name: "{name} {shape}" }
    }
  }
}

fn main() {
  var rng = random.new(1)
  check_database(
    "1,000,000 calls on 2,000 keys, 5% timed out",
    2_000,
    Load { calls: 500, clients: 5, timeouts: 0.05 },
    edit rng,
  )
  check_database("100,000 calls on one key", 1, Load { calls: 100_000, clients: 5 }, edit rng)
  check_queue("100,000 calls on a short queue", Load { calls: 100_000, clients: 4 }, edit rng)
  check_reading(800_000, edit rng)
  for calls in [20_000, 100_000] { check_rejections(calls, edit rng) }
}
