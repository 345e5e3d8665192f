// The calls that an ordering may make, but never has to.
//
// An unfinished call never returned, so it may have taken effect at any point after it started. A
// rejected call may have too, but only in a prefix that ends before its return.

import ../model { Model }
import ./timeline { Timeline }

// A group of equal unfinished calls, or a single rejected call.
//
// Rejected calls count up from 0, and groups down from -1. No other module knows that.
// A variant would be plainer, but made some searches take nearly twice as long. To number them the
// other way round is slower too, since `Kinds.of` then takes two tests.
pub type Spare { number: Number }
Spare is Ordered

type Number = Int where -1 - (1 << 56) <= it <= 1 << 56

pub fn Spare.group(index: Size) -> Spare { Spare { number: -1 - index } }
pub fn Spare.rejected(index: Size) -> Spare { Spare { number: index } }
pub fn Spare.is_rejected(self) -> Bool { @number >= 0 }

// Where it is in the timeline's groups, or in its rejected calls.
pub fn Spare.index(self) -> Size {
  if @number < 0 { -1 - @number } else { @number }
}

// One of a spare's calls. An ordering that makes it is good for at most the first `until` events.
pub data SpareCall { id: Int, start: Size, until: Size }

// The call that comes next, once an ordering has made this many of the spare's.
pub fn Spare.next_call<Call, Result>(
  self,
  made: Int,
  timeline: Timeline<Call, Result>,
) -> SpareCall? {
  if @is_rejected() {
    if made > 0 { return none }
    operation = try timeline.rejected.get(@index())
    SpareCall { id: operation.id, start: operation.start, until: operation.finish }
  } else {
    group = try timeline.groups.get(@index())
    member = try group.members.get(made)
    SpareCall { id: member.id, start: member.start, until: timeline.end }
  }
}

// The groups that have a call which has started by position `now`.
pub fn started_groups<Call, Result>(timeline: Timeline<Call, Result>, now: Size) -> List<Spare> {
  claim never panics
  claim every spare in result { spare.is_in(timeline) }
  claim if timeline.is_in_order() {
    every index, group in timeline.groups {
      group.members[0].start > now or result.has(Spare.group(index))
    }
  }

  started = timeline.groups.partition_point(group => group.members[0].start <= now)
  List.filled_by(started, index => Spare.group(index))
}

// A `proved require` uses this, so it mustn't call `index` or any other code. An importer wouldn't
// take that to return, and could no longer prove that a check doesn't panic.
pub spec fn Spare.is_in<Call, Result>(self, timeline: Timeline<Call, Result>) -> Bool {
  -timeline.groups.size <= @number < timeline.rejected.size
}

pub spec fn Spare.has_call<Call, Result>(
  self,
  call: Call,
  timeline: Timeline<Call, Result>,
) -> Bool {
  if @is_rejected() {
    timeline.rejected.get(@index()) is some(operation) and identical(operation.call, call)
  } else {
    timeline.groups.get(@index()) is some(group) and identical(group.call, call)
  }
}

// Its call takes the model from one of these states to the other.
pub spec fn Spare.leads<State, Call, Result>(
  self,
  from: State,
  to: State,
  timeline: Timeline<Call, Result>,
  model: Model<State, Call, Result>,
) -> Bool {
  if @is_rejected() {
    timeline.rejected.get(@index()) is some(operation)
      and identical(to, model.step(from, operation.call).0)
  } else {
    timeline.groups.get(@index()) is some(group) and identical(to, model.step(from, group.call).0)
  }
}
