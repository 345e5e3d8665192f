// A model for the tests: a store of registers, which are independent of each other.

import ./history { Event }
import ./model { Model }
import ./register { Reply }

pub data Call { name: Text, action: register.Call }
pub type History = List<Event<Call, Reply>>

pub fn model() -> Model<Map<Text, Int>, Call, Reply> { Model { initial: Map(), step } }

pub fn key(call: Call) -> Text { call.name }

fn step(values: Map<Text, Int>, call: Call) -> (Map<Text, Int>, Reply) {
  (value, reply) = register.model().step(values.get(call.name) else 0, call.action)
  var next = copy values
  next[call.name] = value
  (next, reply)
}
