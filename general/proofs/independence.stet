// What it means for keys to be independent, and why that makes it safe to check each by itself.

import ../../history { Event }
import ../../legal { call_of, is_legal, same_key, state_after }
import ../../model { Model }

// Whatever calls have been made, `whole` gives the next one the result that `model` gives it after
// just those that have its key. They may be the same model, or `model` may describe only one key.
// Both name the same rejections.
pub spec fn are_independent<Whole: Copy, State: Copy, Call: Copy, Result, Part: Key>(
  whole: Model<Whole, Call, Result>,
  model: Model<State, Call, Result>,
  key: fn(Call) -> Part,
) -> Bool {
  reject_alike(whole, model) and every calls: List<Call> {
    every call: Call {
      identical(
        whole.step(state_of(whole, calls), call).1,
        model.step(state_of(model, calls.filter(other => key(other) == key(call))), call).1,
      )
    }
  }
}

spec fn reject_alike<Whole, State, Call, Result>(
  whole: Model<Whole, Call, Result>,
  model: Model<State, Call, Result>,
) -> Bool {
  every outcome: Result { whole.is_rejection(outcome) == model.is_rejection(outcome) }
}

pub spec fn state_of<State: Copy, Call: Copy, Result>(
  model: Model<State, Call, Result>,
  calls: [Call],
) -> State {
  last = calls.last() else return model.initial
  model.step(state_of(model, calls[..calls.size - 1]), last).0
}

pub proof fn same_orderings_are_legal<Whole: Copy, State: Copy, Call: Copy, Result: Equal + Copy, Part: Key>(
  history: [Event<Call, Result>],
  whole: Model<Whole, Call, Result>,
  model: Model<State, Call, Result>,
  key: fn(Call) -> Part,
  order: List<Int>,
) {
  require are_independent(whole, model, key), order.size <= 1 << 48
  claim is_legal(history, model, key, order) == is_legal(history, whole, same_key, order)

  prove every place in 0..order.size {
    if call_of(history, order[place]) is some(call) {
      identical(
        whole.step(state_after(history, whole, same_key, order[..place], 0), call).1,
        model.step(state_after(history, model, key, order[..place], key(call)), call).1,
      )
    }
  } by {
    if call_of(history, order[place]) is some(call) {
      states_follow_the_calls(history, whole, model, key, order[..place], key(call))
    }
  }
}

spec fn calls_of<Call: Copy, Result>(history: [Event<Call, Result>], order: [Int]) -> List<Call> {
  claim result.size <= order.size

  last = order.last() else return []
  earlier = calls_of(history, order[..order.size - 1])
  if call_of(history, last) is some(call) { earlier + [call] } else { earlier }
}

proof fn states_follow_the_calls<Whole: Copy, State: Copy, Call: Copy, Result, Part: Key>(
  history: [Event<Call, Result>],
  whole: Model<Whole, Call, Result>,
  model: Model<State, Call, Result>,
  key: fn(Call) -> Part,
  order: [Int],
  part: Part,
) {
  claim identical(
    state_after(history, whole, same_key, order, 0),
    state_of(whole, calls_of(history, order)),
  )

  claim identical(
    state_after(history, model, key, order, part),
    state_of(model, calls_of(history, order).filter(other => key(other) == part)),
  )

  if order.size > 0 {
    states_follow_the_calls(history, whole, model, key, order[..order.size - 1], part)
  }
}

// Independence isn't too much to ask. It holds of any store that keeps a state for each key.
pub proof fn a_store_has_independent_keys<Store: Copy, State: Copy, Call: Copy, Result, Part: Key>(
  store: Model<Store, Call, Result>,
  model: Model<State, Call, Result>,
  key: fn(Call) -> Part,
  get: fn(Store, Part) -> State,
) {
  require is_a_store(store, model, key, get), reject_alike(store, model)
  claim are_independent(store, model, key)

  prove every calls: List<Call> {
    every part: Part {
      identical(
        get(state_of(store, calls), part),
        state_of(model, calls.filter(call => key(call) == part)),
      )
    }
  } by {
    store_follows_its_keys(store, model, key, get, calls, part)
  }
}

// `get` finds a key's state. A call acts on its own key's as `model` would, and on no other.
spec fn is_a_store<Store: Copy, State: Copy, Call: Copy, Result, Part: Key>(
  store: Model<Store, Call, Result>,
  model: Model<State, Call, Result>,
  key: fn(Call) -> Part,
  get: fn(Store, Part) -> State,
) -> Bool {
  (every part: Part { identical(get(store.initial, part), model.initial) })
    and every before: Store {
      every call: Call {
        (after, outcome) = store.step(before, call)
        identical((get(after, key(call)), outcome), model.step(get(before, key(call)), call))
          and every other: Part {
            other == key(call) or identical(get(after, other), get(before, other))
          }
      }
    }
}

proof fn store_follows_its_keys<Store: Copy, State: Copy, Call: Copy, Result, Part: Key>(
  store: Model<Store, Call, Result>,
  model: Model<State, Call, Result>,
  key: fn(Call) -> Part,
  get: fn(Store, Part) -> State,
  calls: [Call],
  part: Part,
) {
  require is_a_store(store, model, key, get)
  claim identical(
    get(state_of(store, calls), part),
    state_of(model, calls.filter(call => key(call) == part)),
  )

  if calls.size > 0 {
    store_follows_its_keys(store, model, key, get, calls[..calls.size - 1], part)
  }
}
