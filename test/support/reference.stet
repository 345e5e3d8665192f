// A slow checker, written from the words of SPEC.md. It tries every ordering of every prefix, and
// shares no code with the package. It deletes the calls that were rejected within a prefix first.

import ../../history { Event }
import ../../model { Model }

// The size of the shortest prefix that has no legal ordering, if there's one.
pub fn shortest_failure<State: Copy + Owned, Call: Copy, Result: Equal + Copy>(
  history: [Event<Call, Result>],
  model: Model<State, Call, Result>,
) -> Int? {
  for size in 0..=history.size {
    if not can_complete(without_rejected(history[..size], model), model, model.initial, []) {
      return size
    }
  }

  none
}

pub fn is_legal<State: Copy + Owned, Call: Copy, Result: Equal + Copy>(
  history: [Event<Call, Result>],
  model: Model<State, Call, Result>,
  order: [Int],
) -> Bool {
  kept = without_rejected(history, model)
  var state = copy model.initial
  for place, id in order {
    state = make_next(kept, model, state, order[..place], id) else return false
  }

  has_all_returns(kept, order)
}

pub fn without_rejected<State, Call: Copy, Result: Copy>(
  history: [Event<Call, Result>],
  model: Model<State, Call, Result>,
) -> List<Event<Call, Result>> {
  var rejected = Set<Int>()
  for event in history {
    if event is :finish(id, result) and model.is_rejection(result) { rejected.add(id) }
  }

  history.filter(event => match event {
    :start(id, _) | :finish(id, _) => not rejected.has(id)
  })
}

fn can_complete<State: Copy + Owned, Call: Copy, Result: Equal + Copy>(
  history: [Event<Call, Result>],
  model: Model<State, Call, Result>,
  state: State,
  order: [Int],
) -> Bool {
  has_all_returns(history, order) or history.any(event => {
    event is :start(id, _)
      and make_next(history, model, state, order, id) is some(next)
      and can_complete(history, model, next, order + [id])
  })
}

// The state after the call, if it may follow those in `order` and then gives its recorded result.
fn make_next<State: Copy + Owned, Call: Copy, Result: Equal + Copy>(
  history: [Event<Call, Result>],
  model: Model<State, Call, Result>,
  state: State,
  order: [Int],
  id: Int,
) -> State? {
  if order.has(id) { return none }
  for at, event in history {
    if event is :start(own, call) and own == id and has_all_returns(history[..at], order) {
      (next, result) = model.step(state, call)
      if history.any(
        later => later is :finish(other, recorded) and other == id and recorded != result
      ) {
        return none
      }

      return next
    }
  }

  none
}

fn has_all_returns<Call, Result>(history: [Event<Call, Result>], order: [Int]) -> Bool {
  history.all(event => if event is :finish(id, _) { order.has(id) } else { true })
}
