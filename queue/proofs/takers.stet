// Which pop takes which push's item, in any ordering of a queue's calls. A call is known by its
// place in the ordering.

import ../plain { is_pop, item_of, items_after }
import ../trace { Event }

// The pushes whose items are in the queue after this many calls, oldest first.
pub spec fn held<Queue: Key + Copy, Item: Key + Copy>(
  trace: [Event<Queue, Item>],
  order: [Int],
  queue: Queue,
  count: Int,
) -> [Int] {
  claim every push in result {
    0 <= push < count and push < order.size and item_of(trace, order[push], queue) is not none
  }

  claim every later in 0..result.size {
    every earlier in 0..later { result[earlier] < result[later] }
  }

  if count <= 0 or count > order.size { return [] }
  before = held(trace, order, queue, count - 1)
  if item_of(trace, order[count - 1], queue) is not none { return before + [count - 1] }
  if is_pop(trace, order[count - 1], queue) and before.size > 0 { before[1..] } else { before }
}

pub spec fn takes<Queue: Key + Copy, Item: Key + Copy>(
  trace: [Event<Queue, Item>],
  order: [Int],
  queue: Queue,
  pop: Int,
  push: Int,
) -> Bool {
  0 <= pop < order.size
    and is_pop(trace, order[pop], queue)
    and held(trace, order, queue, pop).first() == push
}

pub proof fn held_has_the_items<Queue: Key + Copy, Item: Key + Copy>(
  trace: [Event<Queue, Item>],
  order: [Int],
  queue: Queue,
  count: Int,
) {
  require 0 <= count <= order.size

  spec items = items_after(trace, order[..count], queue)
  spec pushes = held(trace, order, queue, count)
  claim items.size == pushes.size
  claim every at in 0..pushes.size {
    identical(item_of(trace, order[pushes[at]], queue), some(items[at]))
  }

  if count > 0 { held_has_the_items(trace, order, queue, count - 1) }
}

// An item stays until a pop takes it.
pub proof fn is_held_or_taken<Queue: Key + Copy, Item: Key + Copy>(
  trace: [Event<Queue, Item>],
  order: [Int],
  queue: Queue,
  push: Int,
  count: Int,
) {
  require 0 <= push < count <= order.size, item_of(trace, order[push], queue) is not none
  claim held(trace, order, queue, count).has(push)
    or any pop in 0..count { takes(trace, order, queue, pop, push) }

  if push < count - 1 { is_held_or_taken(trace, order, queue, push, count - 1) }
}

// Then it's gone for good.
pub proof fn is_gone<Queue: Key + Copy, Item: Key + Copy>(
  trace: [Event<Queue, Item>],
  order: [Int],
  queue: Queue,
  pop: Int,
  push: Int,
  count: Int,
) {
  require takes(trace, order, queue, pop, push), pop < count <= order.size
  claim every other in held(trace, order, queue, count) { other > push }

  if pop < count - 1 { is_gone(trace, order, queue, pop, push, count - 1) }
}
