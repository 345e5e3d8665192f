// A history that's split by key, with a search for each part.

import ./budget { Budget }
import ./history { Event, Span, are_spans_of }
import ./model { Model }
import ./search { Search }
import ./timeline { Operation, Timeline, Unfinished }

pub type Parts<State: Equal + Copy + Owned, Call: Equal + Copy + Owned, Result: Equal + Copy + Owned> {
  searches: List<Search<State, Call, Result>>,
  owners: List<Size?>,  // For each event that's a return, the search that has to account for it.
}

pub type Stop = end_of_history | no_ordering | out_of_budget

pub fn Parts.new<State, Call, Result, Part: Key + Copy + Owned>(
  history: [Event<Call, Result>],
  spans: Map<Int, Span>,
  model: Model<State, Call, Result>,
  key: fn(Call) -> Part,
) -> Parts<State, Call, Result> {
  claim result.owners.size == history.size

  timelines = split(history, spans, key)
  var searches = List<Search<State, Call, Result>>()
  var owners = List<Size?>.filled(history.size, none)
  for (_, timeline) in timelines.into_list() {
    for operation in timeline.finished { owners[operation.finish] = searches.size }
    searches.push(Search.new(model, timeline))
  }

  Parts { searches, owners }
}

fn split<Call: Equal + Copy + Owned, Result: Copy + Owned, Part: Key + Copy + Owned>(
  history: [Event<Call, Result>],
  spans: Map<Int, Span>,
  key: fn(Call) -> Part,
) -> Map<Part, Timeline<Call, Result>> {
  spec is_paired = are_spans_of(history, spans)
  claim if is_paired {
    every part, timeline in result { timeline.lays_out(history, key, part) }
  }

  var timelines = Map<Part, Timeline<Call, Result>>()
  for start, event in history {
    invariant if is_paired {
      every _, timeline in timelines { timeline.is_drawn_from(history, start) }
    }

    invariant every at in 0..start {
      if history[at] is :start(_, call) { timelines.has(key(call)) }
    }

    invariant every part, timeline in timelines {
      every at in 0..history.size {
        timeline.has_start(at)
          == (at < start and history[at] is :start(_, call) and key(call) == part)
      }
    }

    :start(id, call) = event else continue
    edit timeline = timelines.get_or_insert(key(call), Timeline { end: history.size })
    if spans[id].finish is some(finish) {
      :finish(_, recorded) = history[finish] else panic("a span ends at a return")
      timeline.finished.push(Operation { id, call, start, finish, result: recorded })
    } else {
      timeline.add_unfinished(call, Unfinished { id, start })
    }
  }

  timelines
}

// Returns the size of the longest prefix that was found legal, and why the next one wasn't.
//
// The parts take turns, in the order of their returns. So the first failure is the earliest one,
// and no budget goes on a hard stretch of one key while another has a failure ahead of it.
pub fn Parts.search(edit self, model: Model<State, Call, Result>, units: Size) -> (Size, Stop) {
  claim if result.1 is :end_of_history {
    result.0 == old @owners.size
  } else {
    result.0 < old @owners.size
  }

  var budget = Budget(units)
  for at, event_owner in @owners {
    owner = event_owner else continue
    is_legal = @searches[owner].extend_to(at + 1, model, edit budget) catch _ {
      return (at, :out_of_budget)
    }

    if not is_legal { return (at, :no_ordering) }
  }

  (@owners.size, :end_of_history)
}

// One ordering of all the parts, for a prefix that was found legal. Each call takes effect while
// it's open, so sorting by that moment respects real time, and a stable sort keeps each part's
// order.
pub fn Parts.order(self, size: Size) -> List<Int> {
  var effects = @searches.flat_map(search => search.effects(size))
  effects.sort_by_int(effect => effect.at)
  effects.map(effect => effect.id)
}
