// Checks whether a recorded history of overlapping calls could have happened one at a time.

pub module

import ./budget { Budget }
import ./history as events { Span, find_spans, is_well_formed }
import ./legal { verify }
import ./model as models
import ./search { Search }
import ./timeline { Operation, Timeline, Unfinished }

pub type Event<Call, Result> = events.Event<Call, Result>
pub type Malformed = events.Malformed
pub type Reason = events.Reason
pub type Model<State, Call, Result> = models.Model<State, Call, Result>

// A legal history comes with the ids of its calls, in an order that they could have happened in.
// An undecided one comes with the size of a prefix that was found legal before the budget ran out.
pub type Verdict = legal(List<Int>) | illegal(Prefix) | undecided(Size)

// The first `size` events have no legal ordering. Without the last of them, `order` is one.
pub data Prefix { size: Size, order: List<Int> }

pub fn check<State: Equal + Copy + Owned, Call: Equal + Copy + Owned, Result: Equal + Copy + Owned>(
  history: [Event<Call, Result>],
  model: Model<State, Call, Result>,
  budget: Size,
) -> Verdict fails Malformed {
  claim succeeds == is_well_formed(history)

  var search = Search.new(model, timeline_of(history, find_spans(history)))
  var size: Size = 0, work = Budget(budget), is_exhausted = false
  while size < history.size {
    is_legal = search.extend_to(size + 1, edit work) catch _ {
      is_exhausted = true
      break
    }

    if not is_legal { break }
    size += 1
  }

  order = search.effects(size).map(effect => effect.id)
  if not verify(history[..size], model, _ => (), order) {
    panic("the search gave an ordering that isn't legal")
  }

  if is_exhausted { return :undecided(size) }
  if size == history.size { :legal(order) } else { :illegal(Prefix { size: size + 1, order }) }
}

fn timeline_of<Call: Copy + Owned, Result: Copy + Owned>(
  history: [Event<Call, Result>],
  spans: Map<Int, Span>,
) -> Timeline<Call, Result> {
  var timeline = Timeline<Call, Result> { end: history.size }
  for start, event in history {
    :start(id, call) = event else continue
    if spans[id].finish is some(finish) {
      :finish(_, result) = history[finish] else panic("a span ends at a return")
      timeline.finished.push(Operation { id, call, start, finish, result })
    } else {
      timeline.unfinished.push(Unfinished { id, call, start })
    }
  }

  timeline
}
