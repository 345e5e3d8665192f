// A model of a first-in, first-out queue.

import linearisable { Model }

pub type Call = push(Int) | pop
pub type Reply = pushed | popped(Int) | empty

pub fn model() -> Model<List<Int>, Call, Reply> { Model { initial: [], step, hash } }

fn step(items: List<Int>, call: Call) -> (List<Int>, Reply) {
  match call {
    :push(item) => (items + [item], :pushed)
    :pop => match items.first() {
      some(first) => (copy items[1..], :popped(first))
      none => ([], :empty)
    }
  }
}

// Overlapping pushes can leave the items in many orders, so the search needs a hash.
fn hash(items: List<Int>) -> u64 {
  var mixed: u64 = 0
  for item in items { mixed = mixed *% 1_000_003 +% u64.wrap(item) }
  mixed
}
