// Confirms that a pop's result rules out every ordering of a trace. It shares nothing with the
// sweep that suspected the pop.

import ../history { Span, are_spans_of, find_spans }
import ../legal { call_of }
import ./plain { is_fifo, is_pop, item_of }
import ./proofs/impossible { has_no_order }
import ./trace { Event, accept }

// Takes time in proportion to the trace's size.
pub fn is_impossible<Queue: Key + Copy, Item: Key + Copy>(
  trace: [Event<Queue, Item>],
  pop: Int,
) -> Bool {
  claim if result {
    every order: List<Int> { not is_fifo(trace, order) }
  }

  spans = accept(trace) catch _ { return false }
  span = spans.get(pop) else return false
  finish = span.finish else return false
  :start(_, :pop(queue)) = trace[span.start] else return false
  is_shown = shows_a_fault(trace, spans, queue, span.start, finish)
  prove if is_shown {
    every order: List<Int> { not is_fifo(trace, order) }
  } by {
    prove every order: List<Int> { not is_fifo(trace, order) } by {
      has_no_order(trace, spans, order, queue, pop, finish)
    }
  }

  is_shown
}

// The same, of the trace once it's cut down to these calls and its open pops.
pub fn is_impossible_within<Queue: Key + Copy, Item: Key + Copy>(
  trace: [Event<Queue, Item>],
  calls: [Int],
  pop: Int,
) -> Bool {
  claim if result {
    every order: List<Int> { not is_fifo(cut_down(trace, calls), order) }
  }

  spans = find_spans(trace) catch _ { return false }
  named = Set.of(calls)
  var cut = List<Event<Queue, Item>>()
  for at, event in trace {
    invariant identical(cut, trace[..at].filter(other => is_kept(trace, calls, other.id())))

    id = event.id()
    span = spans[id]
    :start(_, call) = trace[span.start] else panic("a span begins at a start")
    prove identical(call_of(trace, id), some(call))
    if (span.finish is none and call is :pop(_)) or named.has(id) { cut.push(event) }
  }

  is_impossible(cut, pop)
}

pub spec fn cut_down<Queue: Key + Copy, Item: Key + Copy>(
  trace: [Event<Queue, Item>],
  calls: [Int],
) -> [Event<Queue, Item>] {
  trace.filter(event => is_kept(trace, calls, event.id()))
}

spec fn is_kept<Queue: Key + Copy, Item: Key + Copy>(
  trace: [Event<Queue, Item>],
  calls: [Int],
  id: Int,
) -> Bool {
  calls.has(id)
    or (call_of(trace, id) is some(:pop(_)) and every event in trace { not event.finishes(id) })
}

// The pop on this queue that starts and finishes at these positions can't have had its result.
pub spec fn is_faulty<Queue: Key + Copy, Item: Key + Copy>(
  trace: [Event<Queue, Item>],
  queue: Queue,
  start: Int,
  finish: Int,
) -> Bool {
  0 <= finish < trace.size and match trace[finish] {
    :finish(_, :empty) => every at in start + 1..=finish { is_blocked(trace, queue, at, at) }
    :finish(_, :item(item)) => (any other in 0..trace.size {
      other != start and pops(trace, queue, other, item)
    })
      or every at in 0..finish {
        if trace[at] is :start(_, :push(own, pushed)) and own == queue and pushed == item {
          is_blocked(trace, queue, at, finish)
        }
      }
    else => false
  }
}

// The pops that start before `until` can't take all the items whose pushes return before `since`.
// Either a later pop returns one, or no pop returns more of them than the open pops could take.
pub spec fn is_blocked<Queue: Key + Copy, Item: Key + Copy>(
  trace: [Event<Queue, Item>],
  queue: Queue,
  since: Int,
  until: Int,
) -> Bool {
  (any at in 0..since {
    pushed_by(trace, queue, at) is some(item)
      and any start in until..trace.size { pops(trace, queue, start, item) }
  })
    or range_list(0, since).count(at => is_unseen(trace, queue, at))
      > range_list(0, until).count(at => is_open_pop(trace, queue, at))
}

// The item whose push returns at this position.
pub spec fn pushed_by<Queue: Key + Copy, Item: Key + Copy>(
  trace: [Event<Queue, Item>],
  queue: Queue,
  at: Int,
) -> Item? {
  if trace.get(at) is some(:finish(id, _)) { item_of(trace, id, queue) } else { none }
}

// A pop starts at this position, and goes on to return the item.
pub spec fn pops<Queue: Key + Copy, Item: Key + Copy>(
  trace: [Event<Queue, Item>],
  queue: Queue,
  start: Int,
  item: Item,
) -> Bool {
  trace.get(start) is some(:start(id, :pop(own))) and own == queue and any event in trace {
    event is :finish(other, :item(popped)) and other == id and popped == item
  }
}

pub spec fn is_unseen<Queue: Key + Copy, Item: Key + Copy>(
  trace: [Event<Queue, Item>],
  queue: Queue,
  at: Int,
) -> Bool {
  pushed_by(trace, queue, at) is some(item)
    and every start in 0..trace.size { not pops(trace, queue, start, item) }
}

pub spec fn is_open_pop<Queue: Key + Copy, Item: Key + Copy>(
  trace: [Event<Queue, Item>],
  queue: Queue,
  at: Int,
) -> Bool {
  trace.get(at) is some(:start(id, :pop(own)))
    and own == queue
    and every event in trace { not event.finishes(id) }
}

fn shows_a_fault<Queue: Key + Copy, Item: Key + Copy>(
  trace: [Event<Queue, Item>],
  spans: Map<Int, Span>,
  queue: Queue,
  start: Size,
  finish: Size,
) -> Bool {
  proved require are_spans_of(trace, spans), finish < trace.size
  claim if result { is_faulty(trace, queue, start, finish) }

  takers = find_takers(trace, spans, queue)
  tallies = tally(trace, spans, queue, takers)
  match trace[finish] {
    :finish(_, :empty) => {
      for at in start + 1..finish + 1 {
        if not blocks(tallies, at, at) { return false }
      }

      true
    }
    :finish(_, :item(item)) => {
      if takers.get(item) is some(other) and other != start { return true }
      for at in 0..finish {
        if trace[at] is :start(_, :push(own, pushed))
            and own == queue
            and pushed == item
            and not blocks(tallies, at, finish) {
          return false
        }
      }

      true
    }
    else => false
  }
}

// For each item, where the first pop to return it started.
fn find_takers<Queue: Key + Copy, Item: Key + Copy>(
  trace: [Event<Queue, Item>],
  spans: Map<Int, Span>,
  queue: Queue,
) -> Map<Item, Size> {
  proved require are_spans_of(trace, spans)
  claim are_takers(trace, queue, result)

  var takers = Map<Item, Size>()
  for at, event in trace {
    invariant every item, start in takers { pops(trace, queue, start, item) }
    invariant every done in 0..at {
      if trace[done] is :finish(id, :item(item))
          and trace[spans[id].start] is :start(_, :pop(own))
          and own == queue {
        takers.has(item)
      }
    }

    :finish(id, :item(item)) = event else continue
    start = spans[id].start
    if trace[start] is :start(_, :pop(own)) and own == queue and not takers.has(item) {
      takers[item] = start
    }
  }

  takers
}

spec fn are_takers<Queue: Key + Copy, Item: Key + Copy>(
  trace: [Event<Queue, Item>],
  queue: Queue,
  takers: Map<Item, Size>,
) -> Bool {
  (every item, start in takers { pops(trace, queue, start, item) }) and every item: Item {
    every start in 0..trace.size {
      if pops(trace, queue, start, item) { takers.has(item) }
    }
  }
}

// What the events before some position come to. Of the items whose pushes have returned, `unseen`
// are never returned, and the last pop of the others starts at `last_pop`.
data Tally { unseen: Int, open_pops: Int, last_pop: Size? }

fn blocks(tallies: [Tally], since: Size, until: Size) -> Bool {
  (tallies[since].last_pop is some(start) and start >= until)
    or tallies[since].unseen > tallies[until].open_pops
}

// The tally at each position.
fn tally<Queue: Key + Copy, Item: Key + Copy>(
  trace: [Event<Queue, Item>],
  spans: Map<Int, Span>,
  queue: Queue,
  takers: Map<Item, Size>,
) -> List<Tally> {
  proved require are_spans_of(trace, spans), are_takers(trace, queue, takers)
  claim result.size == trace.size
    and every at, each_tally in result { is_tally(trace, queue, at, each_tally) }

  var tallies = List<Tally>(), total = Tally { unseen: 0, open_pops: 0, last_pop: none }
  for at, event in trace {
    invariant tallies.size == at
      and every done, each_tally in tallies { is_tally(trace, queue, done, each_tally) }
    invariant is_tally(trace, queue, at, total)

    tallies.push(total)
    match event {
      :start(id, :pop(own)) => if own == queue and spans[id].finish is none { total.open_pops += 1 }
      :start(_, :push(_, _)) => {}
      :finish(id, _) => {
        :start(_, call) = trace[spans[id].start] else panic("a span begins at a start")
        prove identical(call_of(trace, id), some(call))
        if call is :push(own, item) and own == queue {
          match takers.get(item) {
            some(start) => total.last_pop = max(start, total.last_pop else start)
            none => total.unseen += 1
          }
        }
      }
    }
  }

  tallies
}

spec fn is_tally<Queue: Key + Copy, Item: Key + Copy>(
  trace: [Event<Queue, Item>],
  queue: Queue,
  size: Int,
  total: Tally,
) -> Bool {
  total.unseen == range_list(0, size).count(at => is_unseen(trace, queue, at))
    and total.open_pops == range_list(0, size).count(at => is_open_pop(trace, queue, at))
    and if total.last_pop is some(start) {
      any at in 0..size {
        pushed_by(trace, queue, at) is some(item) and pops(trace, queue, start, item)
      }
    }
}
