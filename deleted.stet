// What's left of a history once its rejected calls are deleted.

import ./history { Event, Malformed, find_spans }
import ./model { Model }

// The positions of the events that are left. The deleted ones have to pair up too.
pub fn find_kept<State, Call, Result>(
  history: [Event<Call, Result>],
  model: Model<State, Call, Result>,
) -> List<Size> fails Malformed {
  spans = find_spans(history)
  var origins = List<Size>()
  for at, event in history {
    is_deleted = spans[event.id()].finish is some(finish)
      and history[finish] is :finish(_, recorded)
      and model.is_rejection(recorded)
    if not is_deleted { origins.push(at) }
  }

  origins
}
