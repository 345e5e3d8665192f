// What's left of a history once its rejected calls are deleted.

import ../history { Event, Malformed, find_spans, is_well_formed }
import ../legal { is_rejected }
import ../model { Model }

// The positions of the events that are left. The deleted ones have to pair up too.
pub fn find_origins<State, Call: Copy, Result: Copy>(
  history: [Event<Call, Result>],
  model: Model<State, Call, Result>,
) -> List<Size> fails Malformed {
  claim never panics
  claim succeeds == is_well_formed(history)
  claim if succeeds { are_origins(result, history, model, history.size) }

  spans = find_spans(history)
  var origins = List<Size>()
  for at, event in history {
    invariant are_origins(origins, history, model, at)

    is_deleted = spans[event.id()].finish is some(finish)
      and history[finish] is :finish(_, recorded)
      and model.is_rejection(recorded)
    prove is_deleted == is_rejected(history, model, event.id())
    if not is_deleted { origins.push(at) }
  }

  origins
}

pub spec fn without_rejected<State, Call: Copy, Result: Copy>(
  history: [Event<Call, Result>],
  model: Model<State, Call, Result>,
) -> List<Event<Call, Result>> {
  history.filter(event => not is_rejected(history, model, event.id()))
}

pub proof fn deletion_keeps_the_pairs<State, Call: Copy, Result: Copy>(
  history: [Event<Call, Result>],
  kept: [Event<Call, Result>],
  model: Model<State, Call, Result>,
) {
  require is_well_formed(history), identical(kept, without_rejected(history, model))
  claim is_well_formed(kept)
}

// They're the positions of all the events that are kept, out of the history's first `size`, in
// order.
pub spec fn are_origins<State, Call: Copy, Result: Copy>(
  origins: [Size],
  history: [Event<Call, Result>],
  model: Model<State, Call, Result>,
  size: Size,
) -> Bool {
  size <= history.size
    and origins.size == kept_before(history, model, size).size
    and (every index, at in origins {
      at < size
        and is_kept_at(history, model, at, index)
        and identical(history[at], kept_before(history, model, size)[index])
    })
    and (every j in 0..origins.size {
      every i in 0..j { origins[i] < origins[j] }
    })
    and every at in 0..size {
      origins.has(at) or is_rejected(history, model, history[at].id())
    }
}

// The event at position `at` isn't deleted, and is at `index` once the others are.
pub spec fn is_kept_at<State, Call: Copy, Result: Copy>(
  history: [Event<Call, Result>],
  model: Model<State, Call, Result>,
  at: Size,
  index: Int,
) -> Bool {
  at < history.size
    and not is_rejected(history, model, history[at].id())
    and kept_before(history, model, at).size == index
}

spec fn kept_before<State, Call: Copy, Result: Copy>(
  history: [Event<Call, Result>],
  model: Model<State, Call, Result>,
  size: Size,
) -> List<Event<Call, Result>> {
  history[..min(size, history.size)].filter(event => not is_rejected(history, model, event.id()))
}
