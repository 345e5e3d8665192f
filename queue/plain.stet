// What makes an ordering of a queue trace legal, and a check of that which shares nothing with the
// sweep. The general one in legal.stet would copy the whole queue for each call.

import ../history { Span, are_spans_of, find_spans, is_well_formed }
import ../legal { are_distinct_calls, call_of, respects_real_time, verify_calls, verify_real_time }
import ../model { no_rejections }
import ./trace { Call, Event, Reply }

pub spec fn is_fifo<Queue: Key + Copy, Item: Key + Copy>(
  trace: [Event<Queue, Item>],
  order: [Int],
) -> Bool {
  opaque
  has_every_call(trace, order)
    and respects_real_time(trace, order)
    and gives_the_results(trace, order)
}

// It has every call that finished, since a queue rejects none.
pub spec fn has_every_call<Queue, Item>(trace: [Event<Queue, Item>], order: [Int]) -> Bool {
  (every event in trace {
    if event is :finish(id, _) { order.has(id) }
  }) and are_distinct_calls(trace, order)
}

// Each recorded result is the one that its queue gives after the calls that are ahead of it.
pub spec fn gives_the_results<Queue: Key + Copy, Item: Key + Copy>(
  trace: [Event<Queue, Item>],
  order: [Int],
) -> Bool {
  every place, id in order {
    every event in trace {
      if event is :finish(own, recorded) and own == id {
        match call_of(trace, id) {
          some(:push(_, _)) => recorded is :done
          some(:pop(queue)) => match items_after(trace, order[..place], queue).first() {
            some(first) => recorded is :item(item) and item == first
            none => recorded is :empty
          }
          none => false
        }
      }
    }
  }
}

// What a queue holds, oldest first, once these calls have been made in order.
pub spec fn items_after<Queue: Key + Copy, Item: Key + Copy>(
  trace: [Event<Queue, Item>],
  order: [Int],
  queue: Queue,
) -> [Item] {
  claim result.size <= order.size

  last = order.last() else return []
  items = items_after(trace, order[..order.size - 1], queue)
  match call_of(trace, last) {
    some(:push(own, item)) if own == queue => items + [item]
    some(:pop(own)) if own == queue and items.size > 0 => items[1..]
    else => items
  }
}

// The item that a call pushes onto this queue, if it does.
pub spec fn item_of<Queue: Key + Copy, Item: Key + Copy>(
  trace: [Event<Queue, Item>],
  id: Int,
  queue: Queue,
) -> Item? {
  if call_of(trace, id) is some(:push(own, item)) and own == queue { item } else { none }
}

pub spec fn is_pop<Queue: Key + Copy, Item: Key + Copy>(
  trace: [Event<Queue, Item>],
  id: Int,
  queue: Queue,
) -> Bool {
  call_of(trace, id) is some(:pop(own)) and own == queue
}

// Takes time in proportion to the trace's size.
pub fn verify<Queue: Key + Copy, Item: Key + Copy>(
  trace: [Event<Queue, Item>],
  order: [Int],
) -> Bool {
  claim result == (is_well_formed(trace) and is_fifo(trace, order))

  spans = find_spans(trace) catch _ { return false }
  verify_calls(trace, spans, order, no_rejections)
    and verify_real_time(trace, spans, order)
    and verify_results(trace, spans, order)
}

fn verify_results<Queue: Key + Copy, Item: Key + Copy>(
  trace: [Event<Queue, Item>],
  spans: Map<Int, Span>,
  order: [Int],
) -> Bool {
  proved require are_spans_of(trace, spans), every id in order { spans.has(id) }
  claim result == gives_the_results(trace, order)

  var queues = Map<Queue, Deque<Item>>()
  for place, id in order {
    invariant every queue: Queue {
      items_after(trace, order[..place], queue)
        == if queues.get(queue) is some(items) { items.items() } else { [] }
    }

    invariant gives_the_results(trace, order[..place])

    span = spans[id]
    :start(_, call) = trace[span.start] else panic("a span begins at a start")
    prove identical(call_of(trace, id), some(call))
    edit items = queues.get_or_insert(call.queue(), Deque())
    outcome: Reply<Item> = match call {
      :push(_, item) => {
        items.push_back(item)
        :done
      }
      :pop(_) => if items.pop_front() is some(item) { :item(item) } else { :empty }
    }

    if span.finish is some(at) and trace[at] is :finish(_, recorded) and outcome != recorded {
      return false
    }
  }

  true
}
