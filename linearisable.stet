// Checks whether a recorded history of overlapping calls could have happened one at a time.

pub module

import ./general/budget { Budget }
import ./general/deleted { deletion_keeps_the_pairs, find_origins, is_kept_at, without_rejected }
import ./general/parts { Parts }
import ./general/search { has_run_out, has_worked_within, is_what_is_left }
import ./history as events { is_well_formed }
import ./legal { is_legal, same_key, verify }
import ./model as models { no_rejections }

pub type Event<Call, Result> = events.Event<Call, Result>
pub type Malformed = events.Malformed
pub type Reason = events.Reason
pub type Model<State, Call, Result> = models.Model<State, Call, Result>

// A legal history comes with the ids of its calls, in an order that they could have happened in.
// An undecided one comes with the size of a prefix that was found legal before the budget ran out.
pub type Verdict = legal(List<Int>) | illegal(Prefix) | undecided(Size)

// The first `size` events have no legal ordering. Without the last of them, `order` is one.
pub data Prefix { size: Size, order: List<Int> }

// Whether a history is legal, and no more. With its rejected calls deleted, the place is the first
// return that nothing explains, or the one that the budget ran out on. The events up to a place may
// well be legal as they were recorded, so it isn't a failing prefix.
pub type Legality = legal(List<Int>) | not_legal(Place) | undecided(Place)

// The return of the call `id`, which is `history[at]`.
pub data Place { at: Size, id: Int }

// Without these lines, another package couldn't print these types, since they hold a list.
Verdict is Shown {
  fn text(self) -> Text {
    match self {
      :legal(order) => "legal({order})"
      :illegal(prefix) => "illegal({prefix})"
      :undecided(size) => "undecided({size})"
    }
  }
}

Prefix is Shown {
  fn text(self) -> Text { "Prefix \{ size: {@size}, order: {@order} }" }
}

Legality is Shown {
  fn text(self) -> Text {
    match self {
      :legal(order) => "legal({order})"
      :not_legal(place) => "not_legal({place})"
      :undecided(place) => "undecided({place})"
    }
  }
}

// Searches for a legal ordering, doing at most `budget` units of work.
pub fn check<State: Equal + Copy + Owned, Call: Equal + Copy + Owned, Result: Equal + Copy + Owned>(
  history: [Event<Call, Result>],
  model: Model<State, Call, Result>,
  budget: Size,
) -> Verdict fails Malformed {
  claim terminates
  claim never panics
  claim succeeds == is_well_formed(history)
  claim if succeeds { is_right(result, history, model, same_key) }
  claim if succeeds {
    has_worked_within(budget) and (result is :undecided(_)) == has_run_out()
  }

  claim before Budget.spend(purse, _) { is_what_is_left(purse, budget) }

  check_by_key(history, model, same_key, budget)
}

// The same, but the calls with each key are checked separately, from the model's initial state.
// That's far quicker, and is right if no call can change the result of one with another key.
// The verdict is still about the whole history, and the keys share the budget.
pub fn check_by_key<State: Equal + Copy + Owned, Call: Equal + Copy + Owned, Result: Equal + Copy + Owned, Part: Key + Copy + Owned>(
  history: [Event<Call, Result>],
  model: Model<State, Call, Result>,
  key: fn(Call) -> Part,
  budget: Size,
) -> Verdict fails Malformed {
  claim terminates
  claim never panics
  claim succeeds == is_well_formed(history)
  claim if succeeds { is_right(result, history, model, key) }
  claim if succeeds {
    has_worked_within(budget) and (result is :undecided(_)) == has_run_out()
  }

  claim before Budget.spend(purse, _) { is_what_is_left(purse, budget) }

  var parts = Parts.new(history, model, key)
  (size, stop) = parts.search(model, budget)
  proof if stop is :no_ordering {
    prove every longer in size + 1..=history.size {
      every other: List<Int> { not is_legal(history[..longer], model, key, other) }
    } by {
      parts.has_missed_nothing(history, size + 1, longer, model, key, other)
    }
  }

  order = parts.order(size)
  proof parts.has_found_a_legal_order(history, size, model, key, order)

  // That proof supposes that the model treats equal calls alike, and this doesn't.
  if not verify(history[..size], model, key, order) {
    panic("the search gave an ordering that isn't legal")
  }

  match stop {
    :end_of_history => :legal(order)
    :no_ordering => :illegal(Prefix { size: size + 1, order })
    :out_of_budget => :undecided(size)
  }
}

// Asks only whether a history is legal, which takes the work that `check` does with its rejected
// calls deleted. Finding the shortest failing prefix can take far more.
pub fn check_legality<State: Equal + Copy + Owned, Call: Equal + Copy + Owned, Result: Equal + Copy + Owned>(
  history: [Event<Call, Result>],
  model: Model<State, Call, Result>,
  budget: Size,
) -> Legality fails Malformed {
  claim terminates
  claim never panics
  claim succeeds == is_well_formed(history)
  claim if succeeds { is_right_once_deleted(result, history, model, same_key) }
  claim if succeeds {
    has_worked_within(budget) and (result is :undecided(_)) == has_run_out()
  }

  check_legality_by_key(history, model, same_key, budget)
}

// The same, but split by key as in `check_by_key`.
pub fn check_legality_by_key<State: Equal + Copy + Owned, Call: Equal + Copy + Owned, Result: Equal + Copy + Owned, Part: Key + Copy + Owned>(
  history: [Event<Call, Result>],
  model: Model<State, Call, Result>,
  key: fn(Call) -> Part,
  budget: Size,
) -> Legality fails Malformed {
  claim terminates
  claim never panics
  claim succeeds == is_well_formed(history)
  claim if succeeds { is_right_once_deleted(result, history, model, key) }

  // It's the very answer that the history gets with those calls deleted, on this budget.
  claim if succeeds
      and check_by_key(
        without_rejected(history, model),
        rejecting_nothing(model),
        key,
        budget,
      ) returns verdict {
    is_same_answer(result, verdict, history, model)
  }

  claim if succeeds {
    has_worked_within(budget) and (result is :undecided(_)) == has_run_out()
  }

  origins = find_origins(history, model)
  kept = origins.map(at => history[at])
  prove identical(kept, without_rejected(history, model))
  proof deletion_keeps_the_pairs(history, kept, model)
  verdict = check_by_key(kept, rejecting_nothing(model), key, budget)
  match verdict {
    :legal(order) => :legal(order)
    :illegal(prefix) => :not_legal(place_of(history, origins[prefix.size - 1]))
    :undecided(size) => :undecided(place_of(history, origins[size]))
  }
}

// The same model, but no result is a rejection.
internal fn rejecting_nothing<State: Copy, Call, Result>(
  model: Model<State, Call, Result>,
) -> Model<State, Call, Result> {
  Model { ..model, is_rejection: no_rejections }
}

fn place_of<Call, Result>(history: [Event<Call, Result>], at: Size) -> Place {
  require at < history.size

  Place { at, id: history[at].id() }
}

// What a verdict calls legal is legal, and a failing prefix isn't, nor any that's longer.
internal spec fn is_right<State: Copy, Call: Copy, Result: Equal + Copy, Part: Key>(
  verdict: Verdict,
  history: [Event<Call, Result>],
  model: Model<State, Call, Result>,
  key: fn(Call) -> Part,
) -> Bool {
  match verdict {
    :legal(order) => is_legal(history, model, key, order)
    :illegal(prefix) => 1 <= prefix.size <= history.size
      and is_legal(history[..prefix.size - 1], model, key, prefix.order)
      and every size in prefix.size..=history.size {
        every order: List<Int> { not is_legal(history[..size], model, key, order) }
      }
    :undecided(size) => size < history.size
      and any order: List<Int> { is_legal(history[..size], model, key, order) }
  }
}

internal spec fn is_right_once_deleted<State: Copy, Call: Copy, Result: Equal + Copy, Part: Key>(
  answer: Legality,
  history: [Event<Call, Result>],
  model: Model<State, Call, Result>,
  key: fn(Call) -> Part,
) -> Bool {
  any verdict: Verdict {
    is_right(verdict, without_rejected(history, model), rejecting_nothing(model), key)
      and is_same_answer(answer, verdict, history, model)
  }
}

// `verdict` is about the history with its rejected calls deleted. The answer has the same ordering,
// or else the place in the whole history of the event that the verdict stops at.
spec fn is_same_answer<State, Call: Copy, Result: Copy>(
  answer: Legality,
  verdict: Verdict,
  history: [Event<Call, Result>],
  model: Model<State, Call, Result>,
) -> Bool {
  match (answer, verdict) {
    (:legal(order), :legal(same)) => order == same
    (:not_legal(place), :illegal(prefix)) =>
      is_kept_at(history, model, place.at, prefix.size - 1) and history[place.at].id() == place.id
    (:undecided(place), :undecided(size)) =>
      is_kept_at(history, model, place.at, size) and history[place.at].id() == place.id
    else => false
  }
}
