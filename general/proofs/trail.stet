// What one key's search has to find: when each of its calls took effect, and in which order.

import ../../effect { Effect }
import ../../history { Event }
import ../../legal { call_of, is_rejected }
import ../../model { Model }

// The effects are of calls that have the key `part`, and weren't rejected.
pub spec fn is_trail<State: Copy, Call: Copy, Result: Equal + Copy, Part: Key>(
  effects: [Effect],
  history: [Event<Call, Result>],
  model: Model<State, Call, Result>,
  key: fn(Call) -> Part,
  part: Part,
) -> Bool {
  (every effect in effects {
    is_timely(effect, history)
      and has_key(history, effect.id, key, part)
      and not is_rejected(history, model, effect.id)
  })
    and (every j in 0..effects.size {
      every i in 0..j {
        effects[i].id != effects[j].id and effects[i].at <= effects[j].at
      }
    })
    and gives_results(effects, history, model)
}

// The call is open when it takes effect.
pub spec fn is_timely<Call, Result>(effect: Effect, history: [Event<Call, Result>]) -> Bool {
  (any at, event in history { at <= effect.at and event.starts(effect.id) })
    and every at, event in history {
      if event.finishes(effect.id) { effect.at <= at }
    }
}

pub spec fn has_key<Call: Copy, Result, Part: Key>(
  history: [Event<Call, Result>],
  id: Int,
  key: fn(Call) -> Part,
  part: Part,
) -> Bool {
  call_of(history, id) is some(call) and key(call) == part
}

pub spec fn has_call(effects: [Effect], id: Int) -> Bool {
  any effect in effects { effect.id == id }
}

// Made in this order on one state, the calls give their recorded results.
pub spec fn gives_results<State: Copy, Call: Copy, Result: Equal + Copy>(
  effects: [Effect],
  history: [Event<Call, Result>],
  model: Model<State, Call, Result>,
) -> Bool {
  last = effects.last() else return true
  earlier = effects[..effects.size - 1]
  call = call_of(history, last.id) else return false
  gives_results(earlier, history, model) and every event in history {
    if event is :finish(id, recorded) and id == last.id {
      model.step(final_state(earlier, history, model), call).1 == recorded
    }
  }
}

pub spec fn final_state<State: Copy, Call: Copy, Result>(
  effects: [Effect],
  history: [Event<Call, Result>],
  model: Model<State, Call, Result>,
) -> State {
  last = effects.last() else return model.initial
  state = final_state(effects[..effects.size - 1], history, model)
  if call_of(history, last.id) is some(call) { model.step(state, call).0 } else { state }
}
