// Checks that a long history with a large state fits in far less memory than all its states would.

import linearisable { Event, Model, check, check_legality }
import random { Rng }
import tasks
import /demo/queue
import ./support/append_log
import ./support/outcomes { TooLarge, WrongVerdict, is_expected }
import ./support/simulation { Load }

const budget = 10_000_000

// Runs a check, which should find the history legal, or else failing at this size.
fn check_within<State: Equal + Copy + Owned, Call: Equal + Copy + Owned, Result: Equal + Copy + Owned>(
  megabytes: Int,
  name: Str,
  history: [Event<Call, Result>],
  model: Model<State, Call, Result>,
  failure: Size?,
) {
  limits = tasks.Limits { memory: megabytes << 20 }
  verdict = tasks.isolated(
    limits: limits,
    () => check(history, model, budget),
  ) catch tasks.StopReport(_) {
    fail TooLarge { name }
  }

  if not is_expected(verdict, failure) { fail WrongVerdict { name } }
}

// No calls overlap. All the states come to over 7 GB, though the largest is 240 KB.
fn check_filled_queue() {
  items = 30_000
  var trace = List<Event<queue.Call, queue.Reply>>()
  for item in 0..items { trace += [:start(item, :push(item)), :finish(item, :pushed)] }
  for item in 0..items {
    trace += [:start(items + item, :pop), :finish(items + item, :popped(item))]
  }

  check_within(500, "a queue that's filled and then emptied", trace, queue.model(), none)
}

// Every place for the write gives other states, of up to 40 KB.
fn check_stuck_write() {
  for ahead in [5_000, 4_990, 0] {
    log = append_log.stuck_write(5_000, ahead)
    check_within(200, "a stuck write after {ahead} others", log, append_log.model(), log.size)
  }
}

// To find the failing prefix would take gigabytes, since the other three may have gone anywhere.
fn check_four_stuck_writes() {
  name = "four stuck writes"
  log = append_log.stuck_writes(4, 100)
  limits = tasks.Limits { memory: 10 << 20 }
  answer = tasks.isolated(
    limits: limits,
    () => check_legality(log, append_log.model(), budget),
  ) catch tasks.StopReport(_) {
    fail TooLarge { name }
  }

  if answer is not :not_legal(_) { fail WrongVerdict { name } }
}

// A disk of 64 KB. A call returns what a word held, and may write to it. Past the end, it reads 0.
data Access { word: Size, write: Int? }

fn access(words: List<Int>, call: Access) -> (List<Int>, Int) {
  before = words.get(call.word) else return (words, 0)
  var next = copy words
  next[call.word] = call.write else before
  (next, before)
}

// However a history's calls overlap, and whether or not it fails, a check needs less than a fifth
// of the memory that a state for each call would.
fn check_disk(load: Load, is_failing: Bool, edit rng: Rng) {
  model = Model { initial: List.filled(8_192, 0), step: access }
  var log = simulation.record(model, load, edit rng, (edit dice, _, _) => {
    Access { word: dice.below(4), write: if dice.chance(0.5) { dice.below(5) } else { none } }
  })

  if is_failing {
    log += [:start(-1, Access { word: 0, write: none }), :finish(-1, -1)]
  }

  failure = if is_failing { some(log.size) } else { none }
  check_within(load.calls / 16 / 5, "a disk, with {load}", log, model, failure)
}

fn main() {
  check_filled_queue()
  check_stuck_write()
  check_four_stuck_writes()

  var rng = random.new(1)
  for clients in 1..=3 {
    calls = 20_000 + rng.below(5_000)
    check_disk(Load { calls, clients }, false, edit rng)
    check_disk(Load { calls, clients }, true, edit rng)
    check_disk(Load { calls, clients, timeouts: 0.001 }, false, edit rng)
  }
}
