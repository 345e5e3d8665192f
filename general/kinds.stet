// Which spares have equal calls.
//
// Until it returns, a rejected call is as good as any equal call that has started. So what matters
// of an ordering is how many calls of a kind it has used, and not which.

import ./spares { Spare }
import ./timeline { Operation, Timeline, groups_compared }

// Spares whose calls are equal. It's known by one of them, which is its group if it has one.
pub data Kind { named_for: Spare }
Kind is Ordered

// Each group is a kind, so only the rejected calls' kinds are stored.
pub type Kinds { of_rejected: List<Kind> }

// A call is only compared with a few others, as in `Timeline.add_unfinished`.
pub fn Kinds.new<Call: Equal, Result>(timeline: Timeline<Call, Result>) -> Kinds {
  claim never panics
  claim result.fit(timeline)

  rejected = timeline.rejected

  // Of each kind that's open, `open` has the call that returns last.
  var of_rejected = List<Kind>(), open = List<Size>()
  for index, operation in rejected {
    invariant of_rejected.size == index and every other in open { other < index }
    invariant every earlier, kind in of_rejected {
      kind.named_for.has_call(rejected[earlier].call, timeline)
    }

    open.retain(other => rejected[other].finish > operation.start)
    if equal_group(timeline, index) is some(group) {
      of_rejected.push(Kind { named_for: group })
    } else if open.find_where(other => rejected[other].call == operation.call) is some(at) {
      of_rejected.push(of_rejected[open[at]])
      if operation.finish > rejected[open[at]].finish { open[at] = index }
    } else {
      of_rejected.push(Kind { named_for: Spare.rejected(index) })
      if open.size == groups_compared { open.remove(0) }
      open.push(index)
    }
  }

  Kinds { of_rejected }
}

// Looks among the last groups to start before the rejected call returns.
fn equal_group<Call: Equal, Result>(timeline: Timeline<Call, Result>, index: Size) -> Spare? {
  require index < timeline.rejected.size
  claim if result is some(group) { group.has_call(timeline.rejected[index].call, timeline) }

  operation = timeline.rejected[index]
  started = timeline.groups.partition_point(group => group.members[0].start < operation.finish)
  for group in max(0, started - groups_compared)..started {
    if timeline.groups[group].call == operation.call { return Spare.group(group) }
  }

  none
}

pub fn Kinds.of(self, spare: Spare) -> Kind {
  if spare.is_rejected() and @of_rejected.get(spare.index()) is some(kind) { return kind }
  Kind { named_for: spare }
}

// Of each kind, the open rejected call that isn't `used` and returns last. An ordering that has
// another could swap it for that one, and be good for at least as long.
pub fn Kinds.last_to_return<Call, Result>(
  self,
  open: [Size],
  used: [Spare],
  rejected: [Operation<Call, Result>],
) -> List<Spare> {
  require every index in open { index < rejected.size }
  claim never panics
  claim every spare in result {
    spare.is_rejected() and open.has(spare.index()) and not used.has(spare)
  }

  claim every index in open {
    used.has(Spare.rejected(index)) or any spare in result { @can_stand_in(spare, index, rejected) }
  }

  made = Set.of(used)
  var last = Map<Kind, Size>()
  for at, index in open {
    invariant every kind, best in last {
      open.has(best) and not used.has(Spare.rejected(best)) and @of(Spare.rejected(best)) == kind
    }

    invariant every done in open[..at] {
      used.has(Spare.rejected(done))
        or (last.get(@of(Spare.rejected(done))) is some(best)
          and @can_stand_in(Spare.rejected(best), done, rejected))
    }

    if made.has(Spare.rejected(index)) { continue }
    edit best = last.get_or_insert(@of(Spare.rejected(index)), index)
    if rejected[index].finish > rejected[best].finish { best = index }
  }

  last.map((_, best) => Spare.rejected(best))
}

// How many of these spares are of a kind.
pub spec fn Kinds.count(self, used: [Spare], kind: Kind) -> Int {
  used.count(spare => @of(spare) == kind)
}

// The spare is a rejected call of the same kind as the one at `other`, and returns no sooner.
pub spec fn Kinds.can_stand_in<Call, Result>(
  self,
  spare: Spare,
  other: Size,
  rejected: [Operation<Call, Result>],
) -> Bool {
  spare.is_rejected()
    and spare.index() < rejected.size
    and other < rejected.size
    and @of(spare) == @of(Spare.rejected(other))
    and rejected[spare.index()].finish >= rejected[other].finish
}

// Each rejected call is the same as the call of the spare that its kind is named for.
pub spec fn Kinds.fit<Call, Result>(self, timeline: Timeline<Call, Result>) -> Bool {
  every index, operation in timeline.rejected {
    @of(Spare.rejected(index)).named_for.has_call(operation.call, timeline)
  }
}
