// A model of a log that's only appended to, on a server that may turn a call away. Its state
// remembers the order of its calls, so no two places for a write lead to the same one.

import ../../history { Event }
import ../../model { Model }
import ./hashes { hash_list }

pub type Call = append(Int) | get
pub type Reply = done | items(List<Int>) | busy
pub type History = List<Event<Call, Reply>>

pub fn model() -> Model<List<Int>, Call, Reply> { Model { ..unhashed_model(), hash: hash_list } }

pub fn unhashed_model() -> Model<List<Int>, Call, Reply> {
  Model { initial: [], step, is_rejection: is_busy }
}

fn is_busy(reply: Reply) -> Bool { reply is :busy }

fn step(items: List<Int>, call: Call) -> (List<Int>, Reply) {
  match call {
    :append(item) => (items + [item], :done)
    :get => (items, :items(items))
  }
}

// The numbers from 1 to `appends`, with -1 after the first `ahead` of them.
pub fn items_with_stuck(appends: Size, ahead: Size) -> List<Int> {
  var items = List.filled_by(appends, at => Int(at + 1))
  items.insert(ahead, -1)
  items
}

// Each call appends its own id. Call -1 hangs while `appends` others go by, one at a time, and
// lands after `ahead` of them. Call 0 then reads the log, and -1 is rejected.
pub fn stuck_write(appends: Size, ahead: Size) -> History {
  var history: History = [:start(-1, :append(-1))]
  for id in 1..=appends { history += [:start(id, :append(id)), :finish(id, :done)] }
  history
    + [:start(0, :get), :finish(0, :items(items_with_stuck(appends, ahead))), :finish(-1, :busy)]
}

// The same, but calls -1 to `-stuck` all hang and are rejected in turn. Only -1 lands, and last.
pub fn stuck_writes(stuck: Size, appends: Size) -> History {
  var history = stuck_write(appends, appends)
  for others in 1..stuck {
    id = -1 - others
    history.insert(others, :start(id, :append(id)))
    history.push(:finish(id, :busy))
  }

  history
}
