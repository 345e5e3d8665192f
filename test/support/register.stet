// A model of a register with compare-and-swap.

import ../../history { Event }
import ../../model { Model }

pub type Call = get | set(Int) | swap(Int, Int)
pub type Reply = value(Int) | done | refused | busy
pub type History = List<Event<Call, Reply>>

pub fn model() -> Model<Int, Call, Reply> { Model { initial: 0, step } }

// The same register, on a server that may turn a call away.
pub fn busy_model() -> Model<Int, Call, Reply> { Model { initial: 0, step, is_rejection: is_busy } }

pub fn is_busy(reply: Reply) -> Bool { reply is :busy }

fn step(value: Int, call: Call) -> (Int, Reply) {
  match call {
    :get => (value, :value(value))
    :set(next) => (next, :done)
    :swap(expected, next) => if value == expected { (next, :done) } else { (value, :refused) }
  }
}
