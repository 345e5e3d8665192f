// Deleting a history's rejected calls doesn't change which orderings are legal.

import /history { Event, is_well_formed }
import /legal { call_of, has_the_calls, is_legal, is_rejected, replays, respects_real_time }
import /model { Model }
import ../deleted { without_rejected }

// `plain` is `model`, but names no rejections.
pub spec fn is_plain_version<State: Copy, Call, Result>(
  plain: Model<State, Call, Result>,
  model: Model<State, Call, Result>,
) -> Bool {
  identical(plain, Model { ..model, is_rejection: plain.is_rejection })
    and every outcome: Result { not plain.is_rejection(outcome) }
}

pub proof fn deletion_keeps_the_orderings<State: Copy, Call: Copy, Result: Equal + Copy, Part: Key>(
  history: [Event<Call, Result>],
  kept: [Event<Call, Result>],
  model: Model<State, Call, Result>,
  plain: Model<State, Call, Result>,
  key: fn(Call) -> Part,
  order: List<Int>,
) {
  require is_well_formed(history), identical(kept, without_rejected(history, model))
  require is_plain_version(plain, model), order.size <= 1 << 48
  claim is_legal(history, model, key, order) == is_legal(kept, plain, key, order)

  origins = origins_of(history, model, history.size)
  origins_are_right(history, model, history.size)

  // Each of the three rules for an ordering holds of both histories, or of neither.
  same_calls(history, kept, model, plain, origins, order)
  if has_the_calls(history, model, order) {
    // The ordering has no rejected call, so the other two rules don't look at the deleted events.
    same_real_time(history, kept, model, origins, order)
    same_replay(history, kept, model, plain, key, origins, order)
  }
}

// Where the events that are kept were, among the history's first `size`.
spec fn origins_of<State, Call, Result>(
  history: [Event<Call, Result>],
  model: Model<State, Call, Result>,
  size: Int,
) -> List<Int> {
  decreases max(size, 0)

  last = history.get(size - 1) else return []
  earlier = origins_of(history, model, size - 1)
  if is_rejected(history, model, last.id()) { earlier } else { earlier + [size - 1] }
}

spec fn are_origins<State, Call, Result>(
  origins: [Int],
  kept: [Event<Call, Result>],
  history: [Event<Call, Result>],
  model: Model<State, Call, Result>,
  size: Int,
) -> Bool {
  size <= history.size
    and origins.size == kept.size
    and (every index, at in origins {
      0 <= at < size
        and identical(kept[index], history[at])
        and not is_rejected(history, model, history[at].id())
    })
    and (every j in 0..origins.size {
      every i in 0..j { origins[i] < origins[j] }
    })
    and every at in 0..size {
      origins.has(at) or is_rejected(history, model, history[at].id())
    }
}

proof fn origins_are_right<State, Call: Copy, Result: Copy>(
  history: [Event<Call, Result>],
  model: Model<State, Call, Result>,
  size: Int,
) {
  require 0 <= size <= history.size
  decreases size

  spec kept = history[..size].filter(event => not is_rejected(history, model, event.id()))
  claim are_origins(origins_of(history, model, size), kept, history, model, size)

  if size > 0 { origins_are_right(history, model, size - 1) }
}

proof fn same_calls<State: Copy, Call: Copy, Result: Copy>(
  history: [Event<Call, Result>],
  kept: [Event<Call, Result>],
  model: Model<State, Call, Result>,
  plain: Model<State, Call, Result>,
  origins: [Int],
  order: [Int],
) {
  require is_well_formed(history), are_origins(origins, kept, history, model, history.size)
  require is_plain_version(plain, model)
  claim has_the_calls(history, model, order) == has_the_calls(kept, plain, order)
}

proof fn same_real_time<State, Call: Copy, Result: Copy>(
  history: [Event<Call, Result>],
  kept: [Event<Call, Result>],
  model: Model<State, Call, Result>,
  origins: [Int],
  order: [Int],
) {
  require are_origins(origins, kept, history, model, history.size)
  require every id in order { not is_rejected(history, model, id) }
  claim respects_real_time(history, order) == respects_real_time(kept, order)
}

proof fn same_replay<State: Copy, Call: Copy, Result: Equal + Copy, Part: Key>(
  history: [Event<Call, Result>],
  kept: [Event<Call, Result>],
  model: Model<State, Call, Result>,
  plain: Model<State, Call, Result>,
  key: fn(Call) -> Part,
  origins: [Int],
  order: [Int],
) {
  require is_well_formed(history), are_origins(origins, kept, history, model, history.size)
  require is_plain_version(plain, model), every id in order { not is_rejected(history, model, id) }
  claim replays(history, model, key, order) == replays(kept, plain, key, order)

  prove every id in order { identical(call_of(history, id), call_of(kept, id)) }
}
