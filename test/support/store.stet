// A model of a store of registers, which are independent of each other.

import random { Rng }
import ../../history { Event }
import ../../model { Model }
import ./register { Reply }

pub data Call { name: Text, action: register.Call }
pub type History = List<Event<Call, Reply>>

pub fn model() -> Model<Map<Text, Int>, Call, Reply> { Model { initial: Map(), step } }

// The same store, on a server that may turn a call away.
pub fn busy_model() -> Model<Map<Text, Int>, Call, Reply> {
  Model { ..model(), is_rejection: register.is_busy }
}

pub fn key(call: Call) -> Text { call.name }

pub fn on(name: Str, action: register.Call) -> Call { Call { name, action } }

// A call on "key 0", "key 1" or "key 2".
pub fn random_call(edit rng: Rng) -> Call {
  actions = [register.Call.get, :get, :set(rng.below(3)), :swap(rng.below(3), rng.below(3))]
  on("key {rng.below(3)}", actions[rng.below(actions.size)])
}

fn step(values: Map<Text, Int>, call: Call) -> (Map<Text, Int>, Reply) {
  (value, reply) = register.model().step(values.get(call.name) else 0, call.action)
  var next = copy values
  next[call.name] = value
  (next, reply)
}
