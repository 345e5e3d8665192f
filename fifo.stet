// Checks a trace of first-in, first-out queues. It needs no model or budget, and always decides.

pub module

import ./effect { Effect, in_order }
import ./linearisable
import ./queue/evidence
import ./queue/lanes { Lane }
import ./queue/plain { is_fifo }
import ./queue/refute { cut_down, is_impossible, is_impossible_within }
import ./queue/sweep { Violation }
import ./queue/trace as traces { accept, is_accepted }

pub type Event<Queue, Item> = linearisable.Event<Call<Queue, Item>, Reply<Item>>

pub type Call<Queue, Item> = traces.Call<Queue, Item>
pub type Reply<Item> = traces.Reply<Item>
pub type Fault = evidence.Fault
pub type Refusal = traces.Refusal
pub type Reason = traces.Reason

// A legal trace comes with the ids of its calls, in an order that they could have happened in.
pub type Verdict = legal(List<Int>) | illegal(Failure)

// The first `size` events have no legal ordering. Without the last of them, `order` is one.
//
// `evidence` has the ids of the calls that show the fault, in the order that they started. Those
// calls and the prefix's open pops fail by themselves, and don't without any one item's calls or an
// empty pop.
pub data Failure { size: Size, order: List<Int>, fault: Fault, evidence: List<Int> }

// Without these lines, another package couldn't print either, since they hold a list.
Verdict is Shown {
  fn text(self) -> Text {
    match self {
      :legal(order) => "legal({order})"
      :illegal(failure) => "illegal({failure})"
    }
  }
}

Failure is Shown {
  fn text(self) -> Text {
    "Failure \{ size: {@size}, order: {@order}, fault: {@fault}, evidence: {@evidence} }"
  }
}

// Each queue starts empty, and has no capacity.
pub fn check<Queue: Key + Copy, Item: Key + Copy>(trace: [Event<Queue, Item>]) -> Verdict
    fails Refusal {
  claim succeeds == is_accepted(trace)
  claim if succeeds { is_right(result, trace) }

  spans = accept(trace)
  (queues, bad_pop) = lanes.split(trace)

  // The first `size` events are legal for the queues so far, and `finding` is about the next.
  var size = bad_pop?.at else trace.size
  var finding = bad_pop.map(pop => evidence.of_bad_pop(pop, spans))
  for lane in queues {
    if first_failure(lane, size) is some((at, violation)) {
      size = at
      finding = evidence.of_violation(lane, at + 1, violation)
    }
  }

  order = merged_order(queues, size)

  // The sweep isn't proved, so its answers are confirmed by checks that are.
  if not plain.verify(trace[..size], order) { panic("the sweep gave an ordering that isn't legal") }
  if size == trace.size { return :legal(order) }

  found = finding else panic("a failure has a finding")
  prefix = trace[..size + 1]
  if not (is_impossible(prefix, found.pop)
      and is_impossible_within(prefix, found.evidence, found.pop)) {
    panic("the sweep found a fault that isn't one")
  }

  :illegal(Failure { size: size + 1, order, fault: found.fault, evidence: found.evidence })
}

// The position of the event at which the lane first fails, if that's among the first `size`. A
// longer prefix can explain calls differently, so it isn't where a sweep stops. But what follows
// can't mend a failure, so it can be found by halving.
fn first_failure(lane: Lane, size: Size) -> (Size, Violation)? {
  if violation_within(lane, size) is none { return none }
  marks = lane.marks_within(size)
  at = marks[marks.partition_point(mark => violation_within(lane, mark.at + 1) is none)].at
  (at, violation_within(lane, at + 1) else panic("halving ends at a prefix that fails"))
}

fn violation_within(lane: Lane, size: Size) -> Violation? {
  _ = sweep.order(lane, size) catch violation { return violation }
  none
}

// One ordering of all the queues, for a prefix that was found legal.
fn merged_order(queues: [Lane], size: Size) -> List<Int> {
  var effects = List<Effect>()
  for lane in queues {
    effects += sweep.order(lane, size) catch _ { panic("a legal prefix has an ordering") }
  }

  in_order(effects)
}

// What a verdict calls legal is legal. A failing prefix isn't, and nor is its evidence.
internal spec fn is_right<Queue: Key + Copy, Item: Key + Copy>(
  verdict: Verdict,
  trace: [Event<Queue, Item>],
) -> Bool {
  match verdict {
    :legal(order) => is_fifo(trace, order)
    :illegal(failure) => 1 <= failure.size <= trace.size
      and is_fifo(trace[..failure.size - 1], failure.order)
      and every order: List<Int> {
        not is_fifo(trace[..failure.size], order)
          and not is_fifo(cut_down(trace[..failure.size], failure.evidence), order)
      }
  }
}
