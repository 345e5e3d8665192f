// Orders one queue's calls in a single pass over a prefix, or finds why they have no ordering.
//
// No search is needed, since each item is pushed once. A push is made as late as it can be, and a
// pop as early as it can be, which keeps the queue as short as any ordering could. When a push
// can't wait any longer, the only items that go in ahead of it are those that were out before its
// pop began.
//
// An unseen item, which no pop returned, can only leave by an open pop. The earlier that its push
// returned, the sooner it's in the way, so those items get the open pops in the order that the pops
// started.

import ../effect { Effect }
import ./lanes { Lane }

// A pop's result is impossible, since items were still in the queue. If it returned a later item,
// these are their pushes: one whose item was popped too late, or else those of the unseen items so
// far. There's one more of those than the open pops could take, or the sweep would have stopped
// sooner.
pub type Violation = overtook(Size, List<Size>) | not_empty(Size)

type Sweep {
  size: Size,
  is_made: List<Bool>,
  effects: List<Effect> = [],

  // For each item in the queue, the pop that will take it, if any will.
  takers: Deque<Size?> = Deque(),

  // The empty pops that have started, and are waiting for the queue to be empty.
  waiting: Deque<Size> = Deque(),

  // The pops that returned an item, in the order that they did. Those that are dealt with are
  // dropped.
  due: Deque<Due> = Deque(),

  // The open pops that haven't been given an item, and the pushes so far of the unseen items.
  spare: Deque<Size> = Deque(),
  unseen: List<Size> = [],
}

data Due { at: Size, pop: Size, push: Size }

// An ordering of the lane's calls within the first `size` events of the trace.
pub fn order(lane: Lane, size: Size) -> List<Effect> fails Violation {
  marks = lane.marks_within(size)
  var sweep = Sweep { size, is_made: List.filled(lane.calls.size, false) }
  for mark in marks {
    match lane.role_within(mark.call, size) {
      :open_pop => sweep.spare.push_back(mark.call)
      :took(push) if lane.is_return(mark) =>
        sweep.due.push_back(Due { at: mark.at, pop: mark.call, push })
      else => {}
    }
  }

  for mark in marks {
    role = lane.role_within(mark.call, size)
    if not lane.is_return(mark) {
      if role is :found_empty { sweep.waiting.push_back(mark.call) }
    } else if not sweep.is_made[mark.call] {
      match role {
        :push(_) => sweep.force(lane, mark.call, mark.at)
        // The queue is empty, or this push would have gone in ahead of what's there.
        :took(push) => sweep.force(lane, push, mark.at)
        :found_empty => fail Violation.not_empty(mark.call)
        :open_pop => panic("an open pop has no return")
      }
    }

    sweep.make_pops(lane, mark.at)
  }

  take sweep.effects
}

// Makes a push that can't wait any longer, after those that have to be ahead of it.
fn Sweep.force(edit self, lane: Lane, push: Size, now: Size) fails Violation {
  :push(seen) = lane.role_within(push, @size) else panic("only a push is forced")
  if seen is none { @unseen.push(push) }
  taker = seen else @spare.pop_front()

  held_until = if taker is some(pop) { lane.calls[pop].start } else { @size }
  while @due.first() is some(first) and first.at < held_until {
    ahead = first
    @due.pop_front()
    if @is_made[ahead.push] { continue }
    if lane.calls[ahead.push].start > now {
      fail Violation.overtook(ahead.pop, if seen is none { @unseen } else { [push] })
    }

    @make(lane, ahead.push, now)
    @takers.push_back(ahead.pop)
  }

  @make(lane, push, now)
  @takers.push_back(taker)
}

// Makes every pop that can be made now.
fn Sweep.make_pops(edit self, lane: Lane, now: Size) {
  while @takers.first() is some(some(pop)) and lane.calls[pop].start <= now {
    @make(lane, pop, now)
    @takers.pop_front()
  }

  if @takers.is_empty() {
    while @waiting.pop_front() is some(pop) { @make(lane, pop, now) }
  }
}

fn Sweep.make(edit self, lane: Lane, call: Size, now: Size) {
  @is_made[call] = true
  @effects.push(Effect { id: lane.calls[call].id, at: now })
}
