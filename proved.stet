// The rules that compare one check with another. Nothing here is built.

import ./fifo
import ./history { Event }
import ./legal { is_legal, same_key }
import ./linearisable { Prefix, Verdict, check, check_by_key, is_right }
import ./model { Model }
import ./plain { is_fifo }
import ./proofs/general { failure_lasts, fifo_is_legal, plain_queue, queue_of }
import ./proofs/independence { are_independent, same_orderings_are_legal }

// Both are legal, or both fail at the same event, unless one is undecided. Even then, the other
// doesn't fail within the prefix that it found legal.
spec fn agree(a: Verdict, b: Verdict) -> Bool {
  match (a, b) {
    (:legal(_), :illegal(_)) | (:illegal(_), :legal(_)) => false
    (:illegal(first), :illegal(second)) => first.size == second.size
    (:illegal(prefix), :undecided(size)) | (:undecided(size), :illegal(prefix)) =>
      size < prefix.size
    else => true
  }
}

pub proof fn splitting_keeps_the_verdict<Whole: Equal + Copy + Owned, State: Equal + Copy + Owned, Call: Equal + Copy + Owned, Result: Equal + Copy + Owned, Part: Key + Copy + Owned>(
  history: [Event<Call, Result>],
  whole: Model<Whole, Call, Result>,
  model: Model<State, Call, Result>,
  key: fn(Call) -> Part,
  budget: Size,
  other_budget: Size,
) {
  require are_independent(whole, model, key)

  // The verdict and its ordering are right for the model of all the keys.
  claim if check_by_key(history, model, key, budget) returns split {
    is_right(split, history, whole, same_key)
  }

  claim if check_by_key(history, model, key, budget) returns split
      and check(history, whole, other_budget) returns unsplit {
    agree(split, unsplit)
  }

  prove every size in 0..=history.size {
    every order: List<Int> {
      is_legal(history[..size], model, key, order)
        == is_legal(history[..size], whole, same_key, order)
    }
  } by {
    same_orderings_are_legal(history[..size], whole, model, key, order)
  }
}

pub proof fn budget_and_hash_keep_the_verdict<State: Equal + Copy + Owned, Call: Equal + Copy + Owned, Result: Equal + Copy + Owned, Part: Key + Copy + Owned>(
  history: [Event<Call, Result>],
  model: Model<State, Call, Result>,
  rehashed: Model<State, Call, Result>,
  key: fn(Call) -> Part,
  budget: Size,
  other_budget: Size,
) {
  require identical(rehashed, Model { ..model, hash: rehashed.hash })
  claim if check_by_key(history, model, key, budget) returns first
      and check_by_key(history, rehashed, key, other_budget) returns second {
    agree(first, second)
  }

  prove every size in 0..=history.size {
    every order: List<Int> {
      is_legal(history[..size], model, key, order)
        == is_legal(history[..size], rehashed, key, order)
    }
  }
}

// The queue check's verdict is one that the general check could give, with a plain queue as its
// model. So where that decides, they agree.
pub proof fn queue_check_agrees<Queue: Key + Copy + Owned, Item: Key + Copy + Owned>(
  trace: [fifo.Event<Queue, Item>],
  budget: Size,
) {
  spec model = plain_queue<Queue, Item>()
  claim if fifo.check(trace) returns verdict {
    is_right(as_general(verdict), trace, model, queue_of)
  }

  claim if fifo.check(trace) returns verdict
      and check_by_key(trace, model, queue_of, budget) returns general {
    agree(as_general(verdict), general)
  }

  prove every size in 0..=trace.size {
    every order: List<Int> {
      is_fifo(trace[..size], order) == is_legal(trace[..size], model, queue_of, order)
    }
  } by {
    fifo_is_legal(trace[..size], order)
  }

  if fifo.check(trace) returns verdict and verdict is :illegal(failure) {
    prove every size in failure.size..=trace.size {
      every order: List<Int> { not is_fifo(trace[..size], order) }
    } by {
      if is_fifo(trace[..size], order) { failure_lasts(trace[..size], failure.size, order) }
    }
  }
}

spec fn as_general(verdict: fifo.Verdict) -> Verdict {
  match verdict {
    :legal(order) => :legal(order)
    :illegal(failure) => :illegal(Prefix { size: failure.size, order: failure.order })
  }
}
