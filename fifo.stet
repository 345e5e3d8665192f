// Checks a trace of first-in, first-out queues. It needs no model or budget, and always decides.

pub module

import ./lanes { Lane }
import ./linearisable
import ./sweep { Effect }
import ./trace as traces { accept, is_accepted }

pub type Event<Queue, Item> = linearisable.Event<Call<Queue, Item>, Reply<Item>>

pub type Call<Queue, Item> = traces.Call<Queue, Item>
pub type Reply<Item> = traces.Reply<Item>
pub type Refusal = traces.Refusal
pub type Reason = traces.Reason

// A legal trace comes with the ids of its calls, in an order that they could have happened in.
pub type Verdict = legal(List<Int>) | illegal(Failure)

// The first `size` events have no legal ordering. Without the last of them, `order` is one.
pub data Failure { size: Size, order: List<Int> }

// Each queue starts empty, and has no capacity.
pub fn check<Queue: Key + Copy + Owned, Item: Key + Copy + Owned>(
  trace: [Event<Queue, Item>],
) -> Verdict fails Refusal {
  claim succeeds == is_accepted(trace)

  _ = accept(trace)
  (queues, bad_pop) = lanes.split(trace)
  var size = bad_pop?.at else trace.size
  for lane in queues { size = legal_size(lane, size) }

  order = merged_order(queues, size)
  if size == trace.size { :legal(order) } else { :illegal(Failure { size: size + 1, order }) }
}

// The most events, up to `limit`, within which the lane is legal. A longer prefix can explain calls
// differently, so where a sweep stops isn't where the lane fails. But what follows can't mend a
// failure.
fn legal_size(lane: Lane, limit: Size) -> Size {
  if has_order(lane, limit) { return limit }
  marks = lane.marks_within(limit)
  marks[marks.partition_point(mark => has_order(lane, mark.at + 1))].at
}

fn has_order(lane: Lane, size: Size) -> Bool {
  _ = sweep.order(lane, size) catch _ { return false }
  true
}

// An event belongs to one lane, so a stable sort by time keeps each lane's order.
fn merged_order(queues: [Lane], size: Size) -> List<Int> {
  var effects = List<Effect>()
  for lane in queues {
    effects += sweep.order(lane, size) catch _ { panic("a legal prefix has an ordering") }
  }

  effects.sort_by_int(effect => effect.at)
  effects.map(effect => effect.id)
}
