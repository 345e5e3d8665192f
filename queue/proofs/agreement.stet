// Ties what's legal for the queue check to what's legal for the general check, given a plain queue.

import ../../history { is_well_formed }
import ../../legal { call_of, is_legal, replays, respects_real_time, state_after }
import ../../model { Model }
import ../plain { gives_the_results, has_every_call, is_fifo, items_after }
import ../trace { Call, Event, Reply }

pub fn plain_queue<Queue: Key + Copy + Owned, Item: Key + Copy + Owned>() -> Model<List<Item>, Call<Queue, Item>, Reply<Item>> {
  Model { initial: [], step }
}

fn step<Queue: Key + Copy + Owned, Item: Key + Copy + Owned>(
  items: List<Item>,
  call: Call<Queue, Item>,
) -> (List<Item>, Reply<Item>) {
  match call {
    :push(_, item) => (items + [item], :done)
    :pop(_) => match items.first() {
      some(first) => (copy items[1..], :item(first))
      none => ([], :empty)
    }
  }
}

pub fn queue_of<Queue: Copy, Item>(call: Call<Queue, Item>) -> Queue { call.queue() }

pub proof fn fifo_is_legal<Queue: Key + Copy + Owned, Item: Key + Copy + Owned>(
  trace: [Event<Queue, Item>],
  order: List<Int>,
) {
  require order.size <= 1 << 48
  claim is_fifo(trace, order) == is_legal(trace, plain_queue<Queue, Item>(), queue_of, order)

  prove every place in 0..order.size {
    every queue: Queue {
      state_after(trace, plain_queue<Queue, Item>(), queue_of, order[..place], queue)
        == items_after(trace, order[..place], queue)
    }
  }
}

// What follows a prefix can't mend it. The calls ahead of the first that starts after it order it.
pub proof fn failure_lasts<Queue: Key + Copy, Item: Key + Copy>(
  trace: [Event<Queue, Item>],
  size: Int,
  order: List<Int>,
) {
  require is_well_formed(trace), 0 <= size <= trace.size, is_fifo(trace, order)
  claim any shorter: List<Int> { is_fifo(trace[..size], shorter) }

  prefix = trace[..size]
  count = order.find_where(id => call_of(prefix, id) is none) else order.size
  shorter = order[..count]
  prove every place in 0..=count {
    every queue: Queue {
      items_after(prefix, shorter[..place], queue) == items_after(trace, order[..place], queue)
    }
  }

  prove has_every_call(prefix, shorter)
  prove gives_the_results(prefix, shorter)
}
