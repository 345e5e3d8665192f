// Why a trace with a faulty pop has no legal ordering. Each lemma supposes that it has one.

import ../../history { Span, are_spans_of }
import ../../legal { call_of, respects_real_time }
import ../plain { gives_the_results, is_fifo, is_pop, item_of }
import ../refute { is_blocked, is_faulty, is_open_pop, is_unseen, pops, pushed_by }
import ../trace { Event, is_accepted, pushes_differ }
import ./takers { held, held_has_the_items, is_gone, is_held_or_taken, takes }

spec fn is_run<Queue: Key + Copy, Item: Key + Copy>(
  trace: [Event<Queue, Item>],
  spans: Map<Int, Span>,
  order: [Int],
) -> Bool {
  opaque
  pushes_differ(trace) and are_spans_of(trace, spans) and is_fifo(trace, order)
}

pub proof fn has_no_order<Queue: Key + Copy, Item: Key + Copy>(
  trace: [Event<Queue, Item>],
  spans: Map<Int, Span>,
  order: [Int],
  queue: Queue,
  id: Int,
  finish: Int,
) {
  require pushes_differ(trace),
    are_spans_of(trace, spans),
    spans.has(id),
    spans[id].finish is some(at) and at == finish
  require trace[spans[id].start] is :start(_, :pop(own)) and own == queue
  require is_faulty(trace, queue, spans[id].start, finish)
  claim not is_fifo(trace, order)

  if is_fifo(trace, order) {
    pop = place_of(order, id)
    match trace[finish] {
      :finish(_, :empty) => empty_is_not_faulty(trace, spans, order, queue, pop, finish)
      :finish(_, :item(item)) => item_is_not_faulty(trace, spans, order, queue, pop, finish, item)
      else => {}
    }
  }
}

spec fn place_of(order: [Int], id: Int) -> Int { order.find(id) else order.size }

proof fn has_a_place<Queue: Key + Copy, Item: Key + Copy>(
  trace: [Event<Queue, Item>],
  spans: Map<Int, Span>,
  order: [Int],
  finish: Int,
  id: Int,
) {
  require is_run(trace, spans, order), 0 <= finish < trace.size, trace[finish].finishes(id)
  claim 0 <= place_of(order, id) < order.size and order[place_of(order, id)] == id
  claim spans.has(id) and spans[id].finish is some(at) and at == finish
}

proof fn starts_as<Queue: Key + Copy, Item: Key + Copy>(
  trace: [Event<Queue, Item>],
  spans: Map<Int, Span>,
  order: [Int],
  place: Int,
) {
  require is_run(trace, spans, order), 0 <= place < order.size

  spec id = order[place]
  claim spans.has(id) and spans[id].start < trace.size
  claim trace[spans[id].start] is :start(own, call)
    and own == id
    and identical(call_of(trace, id), some(call))
  claim place_of(order, id) == place
}

// A call starts before it, or any that's behind it, finishes.
proof fn starts_in_time<Queue: Key + Copy, Item: Key + Copy>(
  trace: [Event<Queue, Item>],
  spans: Map<Int, Span>,
  order: [Int],
  ahead: Int,
  behind: Int,
  finish: Int,
) {
  require is_run(trace, spans, order),
    0 <= ahead <= behind < order.size,
    0 <= finish < trace.size,
    trace[finish].finishes(order[behind])
  claim spans.has(order[ahead]) and spans[order[ahead]].start < finish
}

// A pop returns the item that it takes.
proof fn returns_the_first<Queue: Key + Copy, Item: Key + Copy>(
  trace: [Event<Queue, Item>],
  spans: Map<Int, Span>,
  order: [Int],
  queue: Queue,
  pop: Int,
  finish: Int,
) {
  require is_run(trace, spans, order), 0 <= pop < order.size, is_pop(trace, order[pop], queue)
  require 0 <= finish < trace.size, trace[finish].finishes(order[pop])
  claim match held(trace, order, queue, pop).first() {
    some(push) =>
      trace[finish] is :finish(_, :item(item)) and item_of(trace, order[push], queue) == item
    none => trace[finish] is :finish(_, :empty)
  }

  held_has_the_items(trace, order, queue, pop)
}

// The pop that starts at this position and returns a push's item is the only one that takes it.
proof fn is_the_taker<Queue: Key + Copy, Item: Key + Copy>(
  trace: [Event<Queue, Item>],
  spans: Map<Int, Span>,
  order: [Int],
  queue: Queue,
  pop: Int,
  push: Int,
  start: Int,
  item: Item,
) {
  require is_run(trace, spans, order), takes(trace, order, queue, pop, push)
  require item_of(trace, order[push], queue) == item, pops(trace, queue, start, item)
  claim spans.has(order[pop]) and spans[order[pop]].start == start

  if trace[start] is :start(id, _)
      and trace.find_where(
        event => event is :finish(own, :item(popped)) and own == id and popped == item
      ) is some(finish) {
    other = place_of(order, id)
    has_a_place(trace, spans, order, finish, id)
    returns_the_first(trace, spans, order, queue, other, finish)
    same = held(trace, order, queue, other)[0]
    is_pushed_once(trace, spans, order, queue, push, same)
    if pop < other { is_gone(trace, order, queue, pop, push, other) }
    if other < pop { is_gone(trace, order, queue, other, push, pop) }
  }
}

proof fn is_pushed_once<Queue: Key + Copy, Item: Key + Copy>(
  trace: [Event<Queue, Item>],
  spans: Map<Int, Span>,
  order: [Int],
  queue: Queue,
  push: Int,
  other: Int,
) {
  require is_run(trace, spans, order), 0 <= push < order.size, 0 <= other < order.size
  require item_of(trace, order[push], queue) is some(item)
    and item_of(trace, order[other], queue) == item
  claim push == other
}

// The place of the pop that takes the item whose push returns at this position, or else
// `order.size`.
spec fn taker_of<Queue: Key + Copy, Item: Key + Copy>(
  trace: [Event<Queue, Item>],
  order: [Int],
  queue: Queue,
  at: Int,
) -> Int {
  opaque

  claim 0 <= result <= order.size
  claim if trace.get(at) is some(:finish(id, _)) {
    (result == order.size or takes(trace, order, queue, result, place_of(order, id)))
      and every pop in 0..result { not takes(trace, order, queue, pop, place_of(order, id)) }
  }

  some(:finish(id, _)) = trace.get(at) else return order.size
  range_list(0, order.size).find_where(pop => takes(trace, order, queue, pop, place_of(order, id)))
    else order.size
}

spec fn start_of(spans: Map<Int, Span>, order: [Int], place: Int) -> Int {
  if order.get(place) is some(id) and spans.get(id) is some(span) { span.start } else { -1 }
}

// Each item whose push returns before `since` is taken by a pop that starts before `until`.
spec fn is_cleared<Queue: Key + Copy, Item: Key + Copy>(
  trace: [Event<Queue, Item>],
  spans: Map<Int, Span>,
  order: [Int],
  queue: Queue,
  since: Int,
  until: Int,
) -> Bool {
  every at in 0..since {
    if pushed_by(trace, queue, at) is not none {
      0 <= start_of(spans, order, taker_of(trace, order, queue, at)) < until
    }
  }
}

proof fn cleared_is_not_blocked<Queue: Key + Copy, Item: Key + Copy>(
  trace: [Event<Queue, Item>],
  spans: Map<Int, Span>,
  order: [Int],
  queue: Queue,
  since: Int,
  until: Int,
) {
  require is_run(trace, spans, order),
    0 <= since,
    0 <= until,
    is_cleared(trace, spans, order, queue, since, until)
  claim not is_blocked(trace, queue, since, until)

  prove every at in 0..since {
    if pushed_by(trace, queue, at) is some(item) {
      every start in until..trace.size { not pops(trace, queue, start, item) }
    }
  } by {
    if trace[at] is :finish(id, _) and pushed_by(trace, queue, at) is some(item) {
      prove every start in until..trace.size { not pops(trace, queue, start, item) } by {
        if pops(trace, queue, start, item) {
          is_the_taker(
            trace,
            spans,
            order,
            queue,
            taker_of(trace, order, queue, at),
            place_of(order, id),
            start,
            item,
          )
        }
      }
    }
  }

  open_pops_suffice(trace, spans, order, queue, since, until)
}

// Each unseen item is taken by an open pop of its own.
proof fn open_pops_suffice<Queue: Key + Copy, Item: Key + Copy>(
  trace: [Event<Queue, Item>],
  spans: Map<Int, Span>,
  order: [Int],
  queue: Queue,
  since: Int,
  until: Int,
) {
  require is_run(trace, spans, order),
    0 <= since,
    0 <= until,
    is_cleared(trace, spans, order, queue, since, until)
  claim range_list(0, since).count(at => is_unseen(trace, queue, at))
    <= range_list(0, until).count(at => is_open_pop(trace, queue, at))

  unseen = range_list(0, since).filter(at => is_unseen(trace, queue, at))
  open = range_list(0, until).filter(at => is_open_pop(trace, queue, at))
  prove every at in unseen {
    open.has(start_of(spans, order, taker_of(trace, order, queue, at)))
  } by {
    taker_is_open(trace, spans, order, queue, at)
    start = start_of(spans, order, taker_of(trace, order, queue, at))
    prove range_list(0, until)[start] == start
  }

  prove every later in 0..unseen.size {
    every earlier in 0..later {
      start_of(spans, order, taker_of(trace, order, queue, unseen[earlier]))
        != start_of(spans, order, taker_of(trace, order, queue, unseen[later]))
    }
  } by {
    prove unseen[earlier] < unseen[later]
    takers_differ(trace, spans, order, queue, unseen[earlier], unseen[later])
  }

  pigeonhole(unseen, at => start_of(spans, order, taker_of(trace, order, queue, at)), open)
}

proof fn taker_is_open<Queue: Key + Copy, Item: Key + Copy>(
  trace: [Event<Queue, Item>],
  spans: Map<Int, Span>,
  order: [Int],
  queue: Queue,
  at: Int,
) {
  require is_run(trace, spans, order),
    is_unseen(trace, queue, at),
    taker_of(trace, order, queue, at) < order.size
  claim is_open_pop(trace, queue, start_of(spans, order, taker_of(trace, order, queue, at)))

  pop = taker_of(trace, order, queue, at)
  if trace.find_where(event => event.finishes(order[pop])) is some(finish) {
    returns_the_first(trace, spans, order, queue, pop, finish)
  }
}

proof fn takers_differ<Queue: Key + Copy, Item: Key + Copy>(
  trace: [Event<Queue, Item>],
  spans: Map<Int, Span>,
  order: [Int],
  queue: Queue,
  at: Int,
  other: Int,
) {
  require is_run(trace, spans, order),
    at != other,
    pushed_by(trace, queue, at) is not none,
    pushed_by(trace, queue, other) is not none
  require taker_of(trace, order, queue, at) < order.size,
    taker_of(trace, order, queue, other) < order.size
  claim start_of(spans, order, taker_of(trace, order, queue, at))
    != start_of(spans, order, taker_of(trace, order, queue, other))

  starts_as(trace, spans, order, taker_of(trace, order, queue, at))
  starts_as(trace, spans, order, taker_of(trace, order, queue, other))
  if trace[at] is :finish(id, _) { has_a_place(trace, spans, order, at, id) }
}

// When the pop at place `pop` is made, the queue has nothing from ahead of `last`. That call, or
// one ahead of it, starts no sooner than `since`, and all that are ahead of the pop start before
// `until`.
proof fn earlier_items_have_left<Queue: Key + Copy, Item: Key + Copy>(
  trace: [Event<Queue, Item>],
  spans: Map<Int, Span>,
  order: [Int],
  queue: Queue,
  pop: Int,
  last: Int,
  since: Int,
  until: Int,
) {
  require is_run(trace, spans, order),
    0 <= last <= pop < order.size,
    since <= start_of(spans, order, last) + 1
  require every push in held(trace, order, queue, pop) { push >= last }
  require every place in 0..pop { start_of(spans, order, place) < until }
  claim is_cleared(trace, spans, order, queue, since, until)

  prove every at in 0..since {
    if pushed_by(trace, queue, at) is not none {
      0 <= start_of(spans, order, taker_of(trace, order, queue, at)) < until
    }
  } by {
    if trace[at] is :finish(id, _) {
      has_a_place(trace, spans, order, at, id)
      push = place_of(order, id)
      if push >= last { starts_in_time(trace, spans, order, last, push, at) }

      // The push returned before `last` started, so it's ahead of it, and its item is no longer
      // held.
      prove push < last
      is_held_or_taken(trace, order, queue, push, pop)
    }
  }
}

proof fn item_is_not_faulty<Queue: Key + Copy, Item: Key + Copy>(
  trace: [Event<Queue, Item>],
  spans: Map<Int, Span>,
  order: [Int],
  queue: Queue,
  pop: Int,
  finish: Int,
  item: Item,
) {
  require is_run(trace, spans, order), 0 <= pop < order.size, is_pop(trace, order[pop], queue)
  require 0 <= finish < trace.size,
    trace[finish] is :finish(id, :item(popped)) and id == order[pop] and popped == item
  claim not is_faulty(trace, queue, start_of(spans, order, pop), finish)

  returns_the_first(trace, spans, order, queue, pop, finish)
  push = held(trace, order, queue, pop)[0]
  prove every other in 0..trace.size {
    if pops(trace, queue, other, item) { other == start_of(spans, order, pop) }
  } by {
    is_the_taker(trace, spans, order, queue, pop, push, other, item)
  }

  prove every place in 0..pop { 0 <= start_of(spans, order, place) < finish } by {
    starts_in_time(trace, spans, order, place, pop, finish)
  }

  since = start_of(spans, order, push)
  earlier_items_have_left(trace, spans, order, queue, pop, push, since, finish)
  cleared_is_not_blocked(trace, spans, order, queue, since, finish)
}

// Of the calls up to this place, the one that starts last.
spec fn latest(spans: Map<Int, Span>, order: [Int], place: Int) -> Int {
  claim if place >= 0 { 0 <= result <= place }
  claim every other in 0..=place {
    start_of(spans, order, other) <= start_of(spans, order, result)
  }

  if place <= 0 { return 0 }
  before = latest(spans, order, place - 1)
  if start_of(spans, order, before) < start_of(spans, order, place) { place } else { before }
}

// The queue can be empty just after the latest start of the pop and the calls ahead of it.
proof fn empty_is_not_faulty<Queue: Key + Copy, Item: Key + Copy>(
  trace: [Event<Queue, Item>],
  spans: Map<Int, Span>,
  order: [Int],
  queue: Queue,
  pop: Int,
  finish: Int,
) {
  require is_run(trace, spans, order), 0 <= pop < order.size, is_pop(trace, order[pop], queue)
  require 0 <= finish < trace.size, trace[finish] is :finish(id, :empty) and id == order[pop]
  claim not is_faulty(trace, queue, start_of(spans, order, pop), finish)

  returns_the_first(trace, spans, order, queue, pop, finish)
  last = latest(spans, order, pop)
  starts_in_time(trace, spans, order, last, pop, finish)
  at = start_of(spans, order, last) + 1
  earlier_items_have_left(trace, spans, order, queue, pop, last, at, at)
  cleared_is_not_blocked(trace, spans, order, queue, at, at)
}
