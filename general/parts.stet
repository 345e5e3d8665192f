// A history that's split by key, with a search for each part.

part proofs/whole

import ../effect { Effect, ids_of, is_stable_sort, in_order }
import ../history { Event, Malformed, Span, are_spans_of, find_spans, is_well_formed }
import ../legal { call_of, is_legal }
import ../model { Model }
import ./budget { Budget }
import ./proofs/merge { another_trail_mixes, is_mixture, sorted_mixture_is_legal }
import ./proofs/trail { has_call, has_key, is_trail }
import ./search { Search, has_run_out, has_worked_within, is_what_is_left }
import ./timeline { Operation, Timeline, Unfinished }

pub type Parts<State: Equal + Copy + Owned, Call: Equal + Copy + Owned, Result: Equal + Copy + Owned> {
  searches: List<Search<State, Call, Result>>,
  owners: List<Size?>,  // For each event that's a return, the search that has to account for it.
}
  claim every owner in @owners {
    if owner is some(index) { index < @searches.size }
  }

pub type Stop = end_of_history | no_ordering | out_of_budget

pub fn Parts.new<State, Call, Result, Part: Key + Copy + Owned>(
  history: [Event<Call, Result>],
  model: Model<State, Call, Result>,
  key: fn(Call) -> Part,
) -> Parts<State, Call, Result> fails Malformed {
  claim never panics
  claim succeeds == is_well_formed(history)
  claim if succeeds { result.owners.size == history.size }
  claim if succeeds {
    result.is_split_of(history, model, key) and result.shares_out(history)
  }

  claim if succeeds { result.is_exhaustive(model) and result.is_sound(model) }

  timelines = split(history, find_spans(history), model, key)
  spec entries = timelines.entry_list()
  var searches = List<Search<State, Call, Result>>()
  var owners = List<Size?>.filled(history.size, none)
  for index, (_, timeline) in timelines.into_list() {
    invariant searches.size == index
    invariant every earlier, search in searches {
      identical(search.timeline, entries[earlier].value)
    }

    invariant every search in searches { search.is_exhaustive(model) and search.is_sound(model) }
    invariant every owner in owners {
      if owner is some(earlier) { earlier < searches.size }
    }

    invariant owners.size == history.size and are_owners_of(owners, searches)

    prove every earlier in 0..index { have_other_returns(entries[earlier].value, timeline) } by {
      returns_are_apart(history, model, key, entries[earlier], entries[index])
    }

    assign_returns(edit owners, timeline, searches.size)
    searches.push(Search.new(model, timeline))
  }

  Parts { searches, owners }
}

fn assign_returns<Call, Result>(
  edit owners: List<Size?>,
  timeline: Timeline<Call, Result>,
  owner: Size,
) {
  proved require every operation in timeline.finished { operation.finish < owners.size }
  proved require every operation in timeline.rejected { operation.finish < owners.size }
  claim never panics
  claim owners.size == old owners.size
  claim every at in 0..owners.size {
    owners[at] == if timeline.has_finish(at) { some(owner) } else { (old owners)[at] }
  }

  for operation in timeline.finished { owners[operation.finish] = owner }
  for operation in timeline.rejected { owners[operation.finish] = owner }
}

fn split<State, Call: Equal + Copy + Owned, Result: Copy + Owned, Part: Key + Copy + Owned>(
  history: [Event<Call, Result>],
  spans: Map<Int, Span>,
  model: Model<State, Call, Result>,
  key: fn(Call) -> Part,
) -> Map<Part, Timeline<Call, Result>> {
  proved require are_spans_of(history, spans)
  claim never panics
  claim every part, timeline in result { timeline.lays_out(history, model, key, part) }
  claim every event in history {
    if event is :start(_, call) { result.has(key(call)) }
  }

  var timelines = Map<Part, Timeline<Call, Result>>()
  for start, event in history {
    invariant every _, timeline in timelines { timeline.is_drawn_from(history, start) }
    invariant every _, timeline in timelines { timeline.sets_rejections_apart(model) }
    invariant every at in 0..start {
      if history[at] is :start(_, call) { timelines.has(key(call)) }
    }

    invariant every part, timeline in timelines {
      every at in 0..history.size {
        timeline.has_start(at)
          == (at < start and history[at] is :start(_, call) and key(call) == part)
      }
    }

    :start(id, call) = event else continue
    edit timeline = timelines.get_or_insert(key(call), Timeline { end: history.size })
    if spans[id].finish is some(finish) {
      :finish(_, recorded) = history[finish] else panic("a span ends at a return")
      operation = Operation { id, call, start, finish, result: recorded }
      if model.is_rejection(recorded) {
        timeline.rejected.push(operation)
      } else {
        timeline.finished.push(operation)
      }
    } else {
      timeline.add_unfinished(call, Unfinished { id, start })
    }
  }

  timelines
}

// Returns the size of the longest prefix that was found legal, and why the next one wasn't.
//
// The parts take turns, in the order of their returns. So the first failure is the earliest one,
// and no budget goes on a hard stretch of one key while another has a failure ahead of it.
pub fn Parts.search(edit self, model: Model<State, Call, Result>, units: Size) -> (Size, Stop) {
  claim never panics
  claim if result.1 is :end_of_history {
    result.0 == old @owners.size
  } else {
    result.0 < old @owners.size
  }

  spec was_exhaustive = (old self).is_exhaustive(model)
  spec was_sound = (old self).is_sound(model)
  claim have_same_timelines(@searches, old @searches) and @owners == old @owners
  claim if was_sound { @is_sound(model) and @has_reached(result.0) }
  claim if was_exhaustive and result.1 is :no_ordering { @has_failed_within(result.0 + 1, model) }
  claim if succeeds { has_worked_within(units) }
  claim (result.1 is :out_of_budget) == has_run_out()
  claim before Budget.spend(purse, _) { is_what_is_left(purse, units) }

  var budget = Budget(units)
  for at, event_owner in @owners {
    invariant has_worked_within(units - budget.left) and not has_run_out()

    // No search has missed a move.
    invariant if was_exhaustive { @is_exhaustive(model) }

    // Each has accounted for all of its returns so far.
    invariant if was_sound { @is_sound(model) and @has_reached(at) }

    owner = event_owner else continue
    is_reached = @searches[owner].extend_to(at + 1, model, edit budget) catch _ {
      return (at, :out_of_budget)
    }

    if not is_reached { return (at, :no_ordering) }
  }

  (@owners.size, :end_of_history)
}

// One ordering of all the parts, for a prefix that was found legal.
pub fn Parts.order(self, size: Size) -> List<Int> {
  require every index in 0..@searches.size { size <= @searches[index].reach }
  claim never panics
  claim any sorted: List<Effect> {
    is_stable_sort(sorted, paths_of(@searches, size)) and result == ids_of(sorted)
  }

  in_order(@searches.flat_map(search => search.effects(size)))
}

// One part that has no ordering is enough to rule out a prefix, and each that's longer.
pub proof fn Parts.has_missed_nothing<State, Call, Result, Part: Key>(
  self,
  history: [Event<Call, Result>],
  failure: Size,
  size: Size,
  model: Model<State, Call, Result>,
  key: fn(Call) -> Part,
  order: [Int],
) {
  require is_well_formed(history),
    @is_split_of(history, model, key),
    @has_failed_within(failure, model)
  require failure <= size <= history.size
  claim not is_legal(history[..size], model, key, order)

  if is_legal(history[..size], model, key, order) {
    prove every search in @searches { not search.has_failed_within(failure, model) } by {
      prove every part: Part { not search.timeline.lays_out(history, model, key, part) } by {
        search.has_missed_nothing(history, size, model, key, order, part)
      }
    }
  }
}

pub spec fn Parts.is_split_of<State, Call, Result, Part: Key>(
  self,
  history: [Event<Call, Result>],
  model: Model<State, Call, Result>,
  key: fn(Call) -> Part,
) -> Bool {
  every search in @searches { is_a_part(search.timeline, history, model, key) }
}

spec fn is_a_part<State, Call, Result, Part: Key>(
  timeline: Timeline<Call, Result>,
  history: [Event<Call, Result>],
  model: Model<State, Call, Result>,
  key: fn(Call) -> Part,
) -> Bool {
  any part: Part { timeline.lays_out(history, model, key, part) }
}

pub spec fn Parts.is_exhaustive(self, model: Model<State, Call, Result>) -> Bool {
  every search in @searches { search.is_exhaustive(model) }
}

pub spec fn Parts.has_failed_within(self, size: Int, model: Model<State, Call, Result>) -> Bool {
  any search in @searches { search.has_failed_within(size, model) }
}

spec fn have_same_timelines<State: Equal + Copy + Owned, Call: Equal + Copy + Owned, Result: Equal + Copy + Owned>(
  a: [Search<State, Call, Result>],
  b: [Search<State, Call, Result>],
) -> Bool {
  a.size == b.size and every index in 0..a.size { identical(a[index].timeline, b[index].timeline) }
}
