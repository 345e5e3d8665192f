// Picks out the few calls that show why a prefix fails.

import ../history { Span }
import ./lanes { BadPop, Lane }
import ./sweep { Violation }

pub type Fault = never_pushed | popped_twice | out_of_order | wrongly_empty

// `evidence` has the ids of the calls that show the fault, in the order that they started. `pop` is
// the one whose result the others rule out.
pub data Finding { fault: Fault, evidence: List<Int>, pop: Int }

pub fn of_bad_pop(pop: BadPop, spans: Map<Int, Span>) -> Finding {
  (push, first) = pop.earlier
    else return Finding { fault: :never_pushed, evidence: [pop.id], pop: pop.id }
  Finding {
    fault: :popped_twice,
    evidence: [push, first, pop.id].sorted_by(id => spans[id].start),
    pop: pop.id,
  }
}

// A sweep stops at the first thing that's wrong. So if it stops at an empty pop, the items in that
// pop's way aren't out of order among themselves, and don't fail without it.
pub fn of_violation(lane: Lane, size: Size, violation: Violation) -> Finding {
  match violation {
    :overtook(pop, pushes) => {
      :took(push) = lane.calls[pop].role else panic("only an item can overtake another")
      Finding {
        fault: :out_of_order,
        evidence: ids_of(lane, size, pushes + [push]),
        pop: lane.calls[pop].id,
      }
    }
    :not_empty(pop) => {
      calls = fewest_in_the_way(lane, size, pop) + [pop]
      Finding {
        fault: :wrongly_empty,
        evidence: ids_of(lane, size, calls),
        pop: lane.calls[pop].id,
      }
    }
  }
}

// The ids of these calls, and of the pops that returned their items.
fn ids_of(lane: Lane, size: Size, calls: List<Size>) -> List<Int> {
  var named = copy calls
  for call in calls {
    if lane.role_within(call, size) is :push(some(pop)) { named.push(pop) }
  }

  named.sort()
  named.map(call => lane.calls[call].id)
}

// The pushes of items that keep the queue from being empty while a pop is open, with none to spare.
//
// Just after an event, the queue has to hold something in two cases. An item's push has returned,
// and the pop that returns it hasn't started. Or more pushes of unseen items, which no pop returns,
// have returned than open pops have started.
fn fewest_in_the_way(lane: Lane, size: Size, pop: Size) -> List<Size> {
  gaps = gaps_during(lane, size, pop)

  // The unseen items are only needed where no other is in the way. The earliest do the most good.
  unseen = if gaps.last_where(gap => gap.holder is none) is some(gap) {
    gap.open_pops + 1
  } else {
    0
  }

  var pushes = List<Size>()
  for mark in lane.marks_within(size) {
    if pushes.size < unseen
        and lane.is_return(mark)
        and lane.role_within(mark.call, size) is :push(none) {
      pushes.push(mark.call)
    }
  }

  // Each gap that those leave open gets the item that stays longest, unless the last one still
  // does.
  var held_until: Size = 0
  for gap in gaps {
    if gap.at < held_until or min(gap.unseen, unseen) > gap.open_pops { continue }
    holder = gap.holder else panic("the queue holds something in every gap")
    pushes.push(holder.push)
    held_until = holder.until
  }

  pushes
}

// The time just after the event at position `at`. By then, this many pushes of unseen items have
// returned, and this many open pops have started. Of the other items that have to be in the queue,
// `holder` is the one whose pop starts last.
data Gap { at: Size, unseen: Size, open_pops: Size, holder: Holder? }
data Holder { push: Size, until: Size }

// The gaps from a pop's start to its return.
fn gaps_during(lane: Lane, size: Size, pop: Size) -> List<Gap> {
  finish = lane.calls[pop].finish else panic("an empty pop has returned")
  var gaps = List<Gap>(), gap = Gap { at: 0, unseen: 0, open_pops: 0, holder: none }
  for mark in lane.marks_within(finish) {
    gap.at = mark.at
    if gap.holder?.until == mark.at { gap.holder = none }
    match lane.role_within(mark.call, size) {
      :open_pop => gap.open_pops += 1
      :push(none) if lane.is_return(mark) => gap.unseen += 1
      :push(some(taker)) if lane.is_return(mark) => {
        until = lane.calls[taker].start
        if until > (gap.holder?.until else mark.at) {
          gap.holder = Holder { push: mark.call, until }
        }
      }
      else => {}
    }

    if mark.at >= lane.calls[pop].start { gaps.push(gap) }
  }

  gaps
}
