// A model of a counter, on a server that may turn a call away.

import ../../history { Event }
import ../../model { Model }

pub type Call = add(Int) | get | add_and_get(Int)
pub type Reply = done | total(Int) | busy
pub type History = List<Event<Call, Reply>>

pub fn model() -> Model<Int, Call, Reply> { Model { ..unhashed_model(), hash } }

pub fn unhashed_model() -> Model<Int, Call, Reply> {
  Model { initial: 0, step, is_rejection: is_busy }
}

// The same counter, for a user who hasn't said that busy is a rejection.
pub fn model_with_no_rejections() -> Model<Int, Call, Reply> { Model { initial: 0, step, hash } }

fn is_busy(reply: Reply) -> Bool { reply is :busy }

fn step(total: Int, call: Call) -> (Int, Reply) {
  match call {
    :add(amount) => (total + amount, :done)
    :get => (total, :total(total))
    :add_and_get(amount) => (total + amount, :total(total + amount))
  }
}

fn hash(total: Int) -> u64 { u64.wrap(total) }

// A call on one of several counters. Their model describes just one, so split them by `key`.
pub data Keyed { name: Text, call: Call }

pub fn keyed_model() -> Model<Int, Keyed, Reply> {
  Model { initial: 0, step: keyed_step, is_rejection: is_busy }
}

pub fn key(keyed: Keyed) -> Text { keyed.name }

fn keyed_step(total: Int, keyed: Keyed) -> (Int, Reply) { step(total, keyed.call) }

// Call 0 starts a get, and stays open while calls 1 and up each add 1 in turn. They see the total
// go up from `base`, and call 0 then returns `seen`.
pub fn stalled_read(adds: Int, base: Int, seen: Int) -> History {
  var history: History = [:start(0, :get)]
  for id in 1..=adds {
    history += [:start(id, :add_and_get(1)), :finish(id, :total(base + id))]
  }

  history + [:finish(0, :total(seen))]
}

// Calls 1 and up start to add these amounts. Call 0 gets `seen`, and they're rejected in turn.
pub fn stuck_adds(amounts: [Int], seen: Int) -> History {
  var history = History()
  for at, amount in amounts { history.push(:start(at + 1, :add(amount))) }
  history += [:start(0, :get), :finish(0, :total(seen))]
  for id in 1..=amounts.size { history.push(:finish(id, :busy)) }
  history
}
