// A model of a key-value database. Its keys are checked separately, so the state is one key's
// value.

import linearisable { Model }

pub data Call { key: Text, action: Action }
pub type Action = get | put(Int) | swap(Int, Int)
pub type Reply = value(Int) | done | refused | busy

pub fn model() -> Model<Int, Call, Reply> { Model { initial: 0, step, is_rejection } }

// A refused swap did nothing either, but it says something of the value, so it has to be checked.
fn is_rejection(reply: Reply) -> Bool { reply is :busy }

fn step(value: Int, call: Call) -> (Int, Reply) {
  match call.action {
    :get => (value, :value(value))
    :put(next) => (next, :done)
    :swap(expected, next) => if value == expected { (next, :done) } else { (value, :refused) }
  }
}
