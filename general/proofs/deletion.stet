// Deleting a history's rejected calls doesn't change which orderings are legal.

import ../../history { Event, is_well_formed }
import ../../legal { call_of, has_the_calls, is_legal, is_rejected, replays, respects_real_time }
import ../../model { Model }
import ../deleted { are_origins, without_rejected }

// `plain` is `model`, but names no rejections.
pub spec fn is_plain_version<State: Copy, Call, Result>(
  plain: Model<State, Call, Result>,
  model: Model<State, Call, Result>,
) -> Bool {
  identical(plain, Model { ..model, is_rejection: plain.is_rejection })
    and every outcome: Result { not plain.is_rejection(outcome) }
}

pub proof fn deletion_keeps_the_orderings<State: Copy, Call: Copy, Result: Equal + Copy, Part: Key>(
  history: [Event<Call, Result>],
  kept: [Event<Call, Result>],
  model: Model<State, Call, Result>,
  plain: Model<State, Call, Result>,
  key: fn(Call) -> Part,
  order: List<Int>,
) {
  require is_well_formed(history), identical(kept, without_rejected(history, model))
  require is_plain_version(plain, model), order.size <= 1 << 48
  claim is_legal(history, model, key, order) == is_legal(kept, plain, key, order)

  origins = origins_of(history, model, history.size)
  origins_are_right(history, model, history.size)

  // Each of the three rules for an ordering holds of both histories, or of neither.
  same_calls(history, kept, model, plain, origins, order)
  if has_the_calls(history, model, order) {
    // The ordering has no rejected call, so the other two rules don't look at the deleted events.
    same_real_time(history, kept, model, origins, order)
    same_replay(history, kept, model, plain, key, origins, order)
  }
}

// A list that meets `are_origins`. The proof can't call `find_origins` for one, since that isn't
// known to return for every model.
spec fn origins_of<State, Call, Result>(
  history: [Event<Call, Result>],
  model: Model<State, Call, Result>,
  size: Size,
) -> List<Size> {
  decreases size

  last = history.get(size - 1) else return []
  earlier = origins_of(history, model, size - 1)
  if is_rejected(history, model, last.id()) { earlier } else { earlier + [size - 1] }
}

proof fn origins_are_right<State, Call: Copy, Result: Copy>(
  history: [Event<Call, Result>],
  model: Model<State, Call, Result>,
  size: Size,
) {
  require size <= history.size
  decreases size
  claim are_origins(origins_of(history, model, size), history, model, size)

  if size > 0 { origins_are_right(history, model, size - 1) }
}

proof fn same_calls<State: Copy, Call: Copy, Result: Copy>(
  history: [Event<Call, Result>],
  kept: [Event<Call, Result>],
  model: Model<State, Call, Result>,
  plain: Model<State, Call, Result>,
  origins: [Size],
  order: [Int],
) {
  require is_well_formed(history), are_origins(origins, history, model, history.size)
  require identical(kept, without_rejected(history, model))
  require is_plain_version(plain, model)
  claim has_the_calls(history, model, order) == has_the_calls(kept, plain, order)
}

proof fn same_real_time<State, Call: Copy, Result: Copy>(
  history: [Event<Call, Result>],
  kept: [Event<Call, Result>],
  model: Model<State, Call, Result>,
  origins: [Size],
  order: [Int],
) {
  require are_origins(origins, history, model, history.size)
  require identical(kept, without_rejected(history, model))
  require every id in order { not is_rejected(history, model, id) }
  claim respects_real_time(history, order) == respects_real_time(kept, order)
}

proof fn same_replay<State: Copy, Call: Copy, Result: Equal + Copy, Part: Key>(
  history: [Event<Call, Result>],
  kept: [Event<Call, Result>],
  model: Model<State, Call, Result>,
  plain: Model<State, Call, Result>,
  key: fn(Call) -> Part,
  origins: [Size],
  order: [Int],
) {
  require is_well_formed(history), are_origins(origins, history, model, history.size)
  require identical(kept, without_rejected(history, model))
  require is_plain_version(plain, model), every id in order { not is_rejected(history, model, id) }
  claim replays(history, model, key, order) == replays(kept, plain, key, order)

  prove every id in order { identical(call_of(history, id), call_of(kept, id)) }
}
