// The two events of a call on a queue, for a call that returns before the next one starts.

import ../../queue/trace { Event, Reply }

pub fn push<Queue, Item>(id: Int, take queue: Queue, take item: Item) -> List<Event<Queue, Item>> {
  [:start(id, :push(queue, item)), :finish(id, :done)]
}

pub fn pop<Queue, Item>(
  id: Int,
  take queue: Queue,
  take reply: Reply<Item>,
) -> List<Event<Queue, Item>> {
  [:start(id, :pop(queue)), :finish(id, reply)]
}
