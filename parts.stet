// A history that's split by key, with a search for each part.

import ./budget { Budget }
import ./history { Event, Span }
import ./model { Model }
import ./search { Search }
import ./timeline { Operation, Timeline, Unfinished }

pub type Parts<State: Equal + Copy + Owned, Call: Equal + Copy + Owned, Result: Equal + Copy + Owned> {
  searches: List<Search<State, Call, Result>>,
  owners: List<Size?>,  // For each event that's a return, the search that has to account for it.
}

pub type Stop = end_of_history | no_ordering | out_of_budget

pub fn Parts.new<State, Call, Result, Part: Key + Copy + Owned>(
  history: [Event<Call, Result>],
  spans: Map<Int, Span>,
  model: Model<State, Call, Result>,
  key: fn(Call) -> Part,
) -> Parts<State, Call, Result> {
  claim result.owners.size == history.size

  var timelines = Map<Part, Timeline<Call, Result>>()
  var owners = List<Size?>.filled(history.size, none)
  for start, event in history {
    :start(id, call) = event else continue
    owner = timelines.position_or_insert(key(call), Timeline { end: history.size })
    edit timeline = timelines.value_at(owner)
    if spans[id].finish is some(finish) {
      :finish(_, result) = history[finish] else panic("a span ends at a return")
      timeline.finished.push(Operation { id, call, start, finish, result })
      owners[finish] = owner
    } else {
      timeline.add_unfinished(call, Unfinished { id, start })
    }
  }

  var searches = List<Search<State, Call, Result>>()
  for (_, timeline) in timelines.into_list() { searches.push(Search.new(model, timeline)) }
  Parts { searches, owners }
}

// Returns the size of the longest prefix that was found legal, and why the next one wasn't.
//
// The parts take turns, in the order of their returns. So the first failure is the earliest one,
// and no budget goes on a hard stretch of one key while another has a failure ahead of it.
pub fn Parts.search(edit self, model: Model<State, Call, Result>, units: Size) -> (Size, Stop) {
  claim if result.1 is :end_of_history {
    result.0 == old @owners.size
  } else {
    result.0 < old @owners.size
  }

  var budget = Budget(units)
  for at, event_owner in @owners {
    owner = event_owner else continue
    is_legal = @searches[owner].extend_to(at + 1, model, edit budget) catch _ {
      return (at, :out_of_budget)
    }

    if not is_legal { return (at, :no_ordering) }
  }

  (@owners.size, :end_of_history)
}

// One ordering of all the parts, for a prefix that was found legal. Each call takes effect while
// it's open, so sorting by that moment respects real time, and a stable sort keeps each part's
// order.
pub fn Parts.order(self, size: Size) -> List<Int> {
  var effects = @searches.flat_map(search => search.effects(size))
  effects.sort_by_int(effect => effect.at)
  effects.map(effect => effect.id)
}
