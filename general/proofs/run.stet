// A legal ordering of a history, as one key's timeline sees it.

import ../../history { Event, is_well_formed }
import ../../legal { call_of, has_the_calls, is_legal, respects_real_time, state_after }
import ../../model { Model }
import ../timeline { Timeline, is_start }

// An ordering for the first `size` events, with the key's state before each call and at the end.
pub spec data Run<State> { size: Int, order: List<Int>, states: List<State> }

// Whether a call is among the first `count`.
pub spec fn Run.has_made(self, count: Int, id: Int) -> Bool {
  any place in 0..min(count, @order.size) { @order[place] == id }
}

pub spec fn Run.follows<State, Call, Result: Equal>(
  self,
  timeline: Timeline<Call, Result>,
  model: Model<State, Call, Result>,
) -> Bool {
  @states.size == @order.size + 1
    and identical(@states[0], model.initial)
    and (every j in 0..timeline.finished.size {
      every i in 0..j { timeline.finished[i].id != timeline.finished[j].id }
    })
    and (every operation in timeline.finished {
      if operation.finish < @size { @has_made(@order.size, operation.id) }
    })
    and every place in 0..@order.size { @follows_at(place, timeline, model) }
}

// The call at `place` is new. It's one of the timeline's, or else leaves the state alone.
pub spec fn Run.follows_at<State, Call, Result: Equal>(
  self,
  place: Int,
  timeline: Timeline<Call, Result>,
  model: Model<State, Call, Result>,
) -> Bool {
  opaque
  if not (0 <= place < @order.size and place + 1 < @states.size) { return false }
  (id, before, after) = (@order[place], @states[place], @states[place + 1])
  not @has_made(place, id)
    and (every operation in timeline.finished {
      if operation.id == id {
        @is_in_time(place, operation.start, timeline)
          and identical(after, model.step(before, operation.call).0)
          and (operation.finish >= @size
            or model.step(before, operation.call).1 == operation.result)
      }
    })
    and (every operation in timeline.rejected {
      if operation.id == id {
        @is_in_time(place, operation.start, timeline)
          and identical(after, model.step(before, operation.call).0)
          and operation.finish >= @size
      }
    })
    and (every group in timeline.groups {
      every member in group.members {
        if member.id == id {
          @is_in_time(place, member.start, timeline)
            and identical(after, model.step(before, group.call).0)
        }
      }
    })
    and (identical(after, before)
      or (any operation in timeline.finished { operation.id == id })
      or (any operation in timeline.rejected { operation.id == id })
      or any group in timeline.groups {
        any member in group.members { member.id == id }
      })
}

// Every call that finished before position `start` is ahead of `place`.
pub spec fn Run.is_in_time<State, Call, Result>(
  self,
  place: Int,
  start: Int,
  timeline: Timeline<Call, Result>,
) -> Bool {
  every operation in timeline.finished {
    if operation.finish < start { @has_made(place, operation.id) }
  }
}

pub spec fn run_of<State: Copy, Call: Copy, Result, Part: Key>(
  prefix: [Event<Call, Result>],
  model: Model<State, Call, Result>,
  key: fn(Call) -> Part,
  order: [Int],
  part: Part,
) -> Run<State> {
  claim result.size == prefix.size
    and result.order == order
    and result.states.size == order.size + 1
  claim every count in 0..order.size + 1 {
    identical(result.states[count], state_after(prefix, model, key, order[..count], part))
  }

  state = state_after(prefix, model, key, order, part)
  if order.size == 0 { return Run { size: prefix.size, order, states: [state] } }
  shorter = run_of(prefix, model, key, order[..order.size - 1], part)
  Run { size: prefix.size, order, states: shorter.states + [state] }
}

pub proof fn legal_order_is_a_run<State: Copy, Call: Copy, Result: Equal + Copy, Part: Key>(
  history: [Event<Call, Result>],
  size: Size,
  model: Model<State, Call, Result>,
  key: fn(Call) -> Part,
  order: [Int],
  part: Part,
  timeline: Timeline<Call, Result>,
) {
  require is_well_formed(history), timeline.lays_out(history, model, key, part)
  require size <= history.size, is_legal(history[..size], model, key, order)
  claim run_of(history[..size], model, key, order, part).follows(timeline, model)

  run = run_of(history[..size], model, key, order, part)
  prove has_the_calls(history[..size], model, order)
  prove every place in 0..order.size { run.follows_at(place, timeline, model) } by {
    if history[..size].find_where(event => event.starts(order[place])) is some(start) {
      call_follows(history, size, model, key, order, part, timeline, place, start)
    }
  }
}

proof fn has_the_timeline_returns<State: Copy, Call: Copy, Result: Equal + Copy, Part: Key>(
  history: [Event<Call, Result>],
  size: Size,
  model: Model<State, Call, Result>,
  key: fn(Call) -> Part,
  order: [Int],
  part: Part,
  timeline: Timeline<Call, Result>,
) {
  require timeline.lays_out(history, model, key, part)
  require size <= history.size, is_legal(history[..size], model, key, order)
  claim every operation in timeline.finished { operation.finish >= size or order.has(operation.id) }
  claim every operation in timeline.rejected {
    operation.finish >= size or not order.has(operation.id)
  }
}

proof fn call_follows<State: Copy, Call: Copy, Result: Equal + Copy, Part: Key>(
  history: [Event<Call, Result>],
  size: Size,
  model: Model<State, Call, Result>,
  key: fn(Call) -> Part,
  order: [Int],
  part: Part,
  timeline: Timeline<Call, Result>,
  place: Int,
  start: Int,
) {
  require is_well_formed(history), timeline.lays_out(history, model, key, part)
  require size <= history.size, is_legal(history[..size], model, key, order)
  require 0 <= place < order.size, 0 <= start < size, history[start].starts(order[place])
  claim run_of(history[..size], model, key, order, part).follows_at(place, timeline, model)

  run = run_of(history[..size], model, key, order, part)
  prove every at in 0..history.size {
    if history[at].starts(order[place]) { at == start }
  }

  has_the_timeline_returns(history, size, model, key, order, part, timeline)
  prove has_the_calls(history[..size], model, order) and respects_real_time(history[..size], order)
  prove not run.has_made(place, order[place])
  prove run.is_in_time(place, start, timeline)
  if history[start] is :start(_, call) {
    prove identical(call_of(history[..size], order[place]), some(call))
    prove order[..place + 1][..place] == order[..place]
    prove identical(
      run.states[place + 1],
      if key(call) == part { model.step(run.states[place], call).0 } else { run.states[place] },
    )
    prove timeline.has_start(start) == (key(call) == part)
  }
}
