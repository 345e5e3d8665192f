// Which rejected calls are equal to each other, or to a group of unfinished ones.
//
// Until it returns, a rejected call is as good as any equal call that has started. So what matters
// of an ordering is how many of a kind it has used, and not which.

import ./timeline { Operation, Timeline, groups_compared }

// A rejected call counts as a group by itself, and those are numbered after the timeline's groups.
// A kind has the number of one of its groups.
pub type Kinds { pub readonly groups: Size, of_rejected: List<Size> }
  claim @groups <= 1 << 48  // No list is longer, so a group's number fits in a Size.

// A call is only compared with a few others, as in `Timeline.add_unfinished`.
pub fn Kinds.new<Call: Equal, Result>(timeline: Timeline<Call, Result>) -> Kinds {
  claim never panics
  claim result.fit(timeline)

  rejected = timeline.rejected

  // Of each kind that's open, `open` has the call that returns last.
  var of_rejected = List<Size>(), open = List<Size>()
  for index, operation in rejected {
    invariant of_rejected.size == index and every other in open { other < index }
    invariant every earlier, kind in of_rejected {
      is_call_of(timeline, kind, rejected[earlier].call)
    }

    open.retain(other => rejected[other].finish > operation.start)
    if equal_group(timeline, index) is some(group) {
      of_rejected.push(group)
    } else if open.find_where(other => rejected[other].call == operation.call) is some(at) {
      of_rejected.push(of_rejected[open[at]])
      if operation.finish > rejected[open[at]].finish { open[at] = index }
    } else {
      of_rejected.push(timeline.groups.size + index)
      if open.size == groups_compared { open.remove(0) }
      open.push(index)
    }
  }

  Kinds { groups: timeline.groups.size, of_rejected }
}

// Looks among the last groups to start before the rejected call returns.
fn equal_group<Call: Equal, Result>(timeline: Timeline<Call, Result>, index: Size) -> Size? {
  require index < timeline.rejected.size
  claim if result is some(group) { is_call_of(timeline, group, timeline.rejected[index].call) }

  operation = timeline.rejected[index]
  started = timeline.groups.partition_point(group => group.members[0].start < operation.finish)
  for group in max(0, started - groups_compared)..started {
    if timeline.groups[group].call == operation.call { return group }
  }

  none
}

// Each of the timeline's own groups is a kind.
pub fn Kinds.of(self, group: Size) -> Size { @of_rejected.get(group - @groups) else group }

// Of each kind, the open call that isn't `used` and returns last. An ordering that has another
// could swap it for that one, and be good for at least as long.
pub fn Kinds.last_to_return<Call, Result>(
  self,
  open: [Size],
  used: [Size],
  rejected: [Operation<Call, Result>],
) -> List<Size> {
  require every index in open { index < rejected.size }
  claim never panics
  claim every best in result { open.has(best) and not used.has(@groups + best) }
  claim every index in open {
    used.has(@groups + index) or any best in result { @can_stand_in(best, index, rejected) }
  }

  made = Set.of(used)
  var last = Map<Size, Size>()
  for at, index in open {
    invariant every kind, best in last {
      open.has(best) and not used.has(@groups + best) and @of(@groups + best) == kind
    }

    invariant every done in open[..at] {
      used.has(@groups + done)
        or (last.get(@of(@groups + done)) is some(best) and @can_stand_in(best, done, rejected))
    }

    if made.has(@groups + index) { continue }
    edit best = last.get_or_insert(@of(@groups + index), index)
    if rejected[index].finish > rejected[best].finish { best = index }
  }

  last.values()
}

// The kind of the rejected call at `index`, with an answer for any index.
pub spec fn Kinds.of_call(self, index: Int) -> Int { @of_rejected.get(index) else @groups + index }

// How many of these groups are of a kind.
pub spec fn Kinds.count(self, used: [Size], kind: Int) -> Int {
  used.count(group => @of(group) == kind)
}

pub spec fn Kinds.can_stand_in<Call, Result>(
  self,
  best: Int,
  other: Int,
  rejected: [Operation<Call, Result>],
) -> Bool {
  0 <= best < rejected.size
    and 0 <= other < rejected.size
    and @of_call(best) == @of_call(other)
    and rejected[best].finish >= rejected[other].finish
}

// Each rejected call is the same as the call of the group that its kind is named for.
pub spec fn Kinds.fit<Call, Result>(self, timeline: Timeline<Call, Result>) -> Bool {
  @groups == timeline.groups.size and every index, operation in timeline.rejected {
    is_call_of(timeline, @of_call(index), operation.call)
  }
}

spec fn is_call_of<Call, Result>(timeline: Timeline<Call, Result>, group: Int, call: Call) -> Bool {
  (timeline.groups.get(group) is some(unfinished) and identical(unfinished.call, call))
    or (timeline.rejected.get(group - timeline.groups.size) is some(operation)
      and identical(operation.call, call))
}
