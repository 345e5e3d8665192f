// The rules that compare one check with another. Nothing here is built.

import ./fifo
import ./general/deleted { deletion_keeps_the_pairs, without_rejected }
import ./general/proofs/deletion { deletion_keeps_the_orderings, is_plain_version }
import ./general/proofs/independence { are_independent, same_orderings_are_legal }
import ./history { Event, is_well_formed }
import ./legal { is_legal, same_key }
import ./linearisable {
  Legality, Prefix, Verdict, check, check_by_key, check_legality, check_legality_by_key, is_right,
  is_right_once_deleted, rejecting_nothing,
}
import ./model { Model }
import ./queue/plain { is_fifo }
import ./queue/proofs/agreement { failure_lasts, fifo_is_legal, plain_queue, queue_of }

// Both are legal, or both fail at the same event, unless one is undecided. Even then, the other
// doesn't fail within the prefix that it found legal.
spec fn agree(a: Verdict, b: Verdict) -> Bool {
  match (a, b) {
    (:legal(_), :illegal(_)) | (:illegal(_), :legal(_)) => false
    (:illegal(first), :illegal(second)) => first.size == second.size
    (:illegal(prefix), :undecided(size)) | (:undecided(size), :illegal(prefix)) =>
      size < prefix.size
    else => true
  }
}

pub proof fn splitting_keeps_the_verdict<Whole: Equal + Copy + Owned, State: Equal + Copy + Owned, Call: Equal + Copy + Owned, Result: Equal + Copy + Owned, Part: Key + Copy + Owned>(
  history: [Event<Call, Result>],
  whole: Model<Whole, Call, Result>,
  model: Model<State, Call, Result>,
  key: fn(Call) -> Part,
  budget: Size,
  other_budget: Size,
) {
  require are_independent(whole, model, key)

  // The verdict and its ordering are right for the model of all the keys.
  claim if check_by_key(history, model, key, budget) returns split {
    is_right(split, history, whole, same_key)
  }

  claim if check_by_key(history, model, key, budget) returns split
      and check(history, whole, other_budget) returns unsplit {
    agree(split, unsplit)
  }

  prove every size in 0..=history.size {
    every order: List<Int> {
      is_legal(history[..size], model, key, order)
        == is_legal(history[..size], whole, same_key, order)
    }
  } by {
    same_orderings_are_legal(history[..size], whole, model, key, order)
  }
}

pub proof fn budget_and_hash_keep_the_verdict<State: Equal + Copy + Owned, Call: Equal + Copy + Owned, Result: Equal + Copy + Owned, Part: Key + Copy + Owned>(
  history: [Event<Call, Result>],
  model: Model<State, Call, Result>,
  rehashed: Model<State, Call, Result>,
  key: fn(Call) -> Part,
  budget: Size,
  other_budget: Size,
) {
  require identical(rehashed, Model { ..model, hash: rehashed.hash })
  claim if check_by_key(history, model, key, budget) returns first
      and check_by_key(history, rehashed, key, other_budget) returns second {
    agree(first, second)
  }

  prove every size in 0..=history.size {
    every order: List<Int> {
      is_legal(history[..size], model, key, order)
        == is_legal(history[..size], rehashed, key, order)
    }
  }
}

// A history is legal exactly when it's legal with its rejected calls deleted, for a model that
// knows nothing of rejections. An ordering of either is one of the other.
pub proof fn rejected_calls_were_never_made<State: Equal + Copy + Owned, Call: Equal + Copy + Owned, Result: Equal + Copy + Owned, Part: Key + Copy + Owned>(
  history: [Event<Call, Result>],
  kept: [Event<Call, Result>],
  model: Model<State, Call, Result>,
  plain_model: Model<State, Call, Result>,
  key: fn(Call) -> Part,
  budget: Size,
  other_budget: Size,
) {
  require is_well_formed(history), identical(kept, without_rejected(history, model))
  require is_plain_version(plain_model, model)
  claim is_well_formed(kept)
  claim if check_by_key(history, model, key, budget) returns whole
      and check_by_key(kept, plain_model, key, other_budget) returns cut {
    (if whole is :legal(order) {
      is_legal(kept, plain_model, key, order) and cut is not :illegal(_)
    })
      and if cut is :legal(order) {
        is_legal(history, model, key, order) and whole is not :illegal(_)
      }
  }

  deletion_keeps_the_pairs(history, kept, model)
  prove every order: List<Int> {
    is_legal(history, model, key, order) == is_legal(kept, plain_model, key, order)
  } by {
    deletion_keeps_the_orderings(history, kept, model, plain_model, key, order)
  }

  if check_by_key(history, model, key, budget) returns whole {
    failure_rules_out_the_history(whole, history, model, key)
  }

  if check_by_key(kept, plain_model, key, other_budget) returns cut {
    failure_rules_out_the_history(cut, kept, plain_model, key)
  }
}

// To ask only whether a history is legal gets the truth about the history as it was recorded.
pub proof fn legality_is_right<State: Equal + Copy + Owned, Call: Equal + Copy + Owned, Result: Equal + Copy + Owned, Part: Key + Copy + Owned>(
  history: [Event<Call, Result>],
  kept: [Event<Call, Result>],
  model: Model<State, Call, Result>,
  key: fn(Call) -> Part,
  budget: Size,
) {
  require is_well_formed(history), identical(kept, without_rejected(history, model))
  claim if check_legality_by_key(history, model, key, budget) returns answer {
    is_true_of(answer, history, model, key)
  }

  claim if check_legality(history, model, budget) returns answer {
    is_true_of(answer, history, model, same_key)
  }

  if check_legality_by_key(history, model, key, budget) returns answer {
    deletion_keeps_the_answer(answer, history, kept, model, key)
  }

  if check_legality(history, model, budget) returns answer {
    deletion_keeps_the_answer(answer, history, kept, model, same_key)
  }
}

spec fn is_true_of<State: Copy, Call: Copy, Result: Equal + Copy, Part: Key>(
  answer: Legality,
  history: [Event<Call, Result>],
  model: Model<State, Call, Result>,
  key: fn(Call) -> Part,
) -> Bool {
  match answer {
    :legal(order) => is_legal(history, model, key, order)
    :not_legal(_) => every order: List<Int> { not is_legal(history, model, key, order) }
    :undecided(_) => true
  }
}

proof fn deletion_keeps_the_answer<State: Copy, Call: Copy, Result: Equal + Copy, Part: Key>(
  answer: Legality,
  history: [Event<Call, Result>],
  kept: [Event<Call, Result>],
  model: Model<State, Call, Result>,
  key: fn(Call) -> Part,
) {
  require is_well_formed(history), identical(kept, without_rejected(history, model))
  require is_right_once_deleted(answer, history, model, key)
  claim is_true_of(answer, history, model, key)

  plain_model = rejecting_nothing(model)
  prove every order: List<Int> {
    is_legal(history, model, key, order) == is_legal(kept, plain_model, key, order)
  } by {
    deletion_keeps_the_orderings(history, kept, model, plain_model, key, order)
  }

  prove every verdict: Verdict {
    if is_right(verdict, kept, plain_model, key) and verdict is :illegal(_) {
      every order: List<Int> { not is_legal(kept, plain_model, key, order) }
    }
  } by {
    failure_rules_out_the_history(verdict, kept, plain_model, key)
  }
}

proof fn failure_rules_out_the_history<State: Copy, Call: Copy, Result: Equal + Copy, Part: Key>(
  verdict: Verdict,
  history: [Event<Call, Result>],
  model: Model<State, Call, Result>,
  key: fn(Call) -> Part,
) {
  require is_right(verdict, history, model, key)
  claim if verdict is :illegal(_) {
    every order: List<Int> { not is_legal(history, model, key, order) }
  }
}

// The queue check's verdict is one that the general check could give, with a plain queue as its
// model. So where that decides, they agree.
pub proof fn queue_check_agrees<Queue: Key + Copy + Owned, Item: Key + Copy + Owned>(
  trace: [fifo.Event<Queue, Item>],
  budget: Size,
) {
  spec model = plain_queue<Queue, Item>()
  claim if fifo.check(trace) returns verdict {
    is_right(as_general(verdict), trace, model, queue_of)
  }

  claim if fifo.check(trace) returns verdict
      and check_by_key(trace, model, queue_of, budget) returns general {
    agree(as_general(verdict), general)
  }

  prove every size in 0..=trace.size {
    every order: List<Int> {
      is_fifo(trace[..size], order) == is_legal(trace[..size], model, queue_of, order)
    }
  } by {
    fifo_is_legal(trace[..size], order)
  }

  if fifo.check(trace) returns verdict and verdict is :illegal(failure) {
    prove every size in failure.size..=trace.size {
      every order: List<Int> { not is_fifo(trace[..size], order) }
    } by {
      if is_fifo(trace[..size], order) { failure_lasts(trace[..size], failure.size, order) }
    }
  }
}

spec fn as_general(verdict: fifo.Verdict) -> Verdict {
  match verdict {
    :legal(order) => :legal(order)
    :illegal(failure) => :illegal(Prefix { size: failure.size, order: failure.order })
  }
}
