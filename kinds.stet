// Which rejected calls are equal to each other, or to a group of unfinished ones.
//
// Until it returns, a rejected call is as good as any equal call that has started. So what matters
// of an ordering is how many of a kind it has used, and not which.

import ./timeline { Operation, Timeline, groups_compared }

// A rejected call counts as a group by itself, and those are numbered after the timeline's groups.
// A kind has the number of one of its groups.
pub type Kinds { groups: Size, of_rejected: List<Size> }

// A call is only compared with a few others, as in `Timeline.add_unfinished`.
pub fn Kinds.new<Call: Equal, Result>(timeline: Timeline<Call, Result>) -> Kinds {
  rejected = timeline.rejected

  // Of each kind that's open, `open` has the call that returns last.
  var of_rejected = List<Size>(), open = List<Size>()
  for index, operation in rejected {
    open.retain(other => rejected[other].finish > operation.start)
    if equal_group(timeline, index) is some(group) {
      of_rejected.push(group)
    } else if open.find_where(other => rejected[other].call == operation.call) is some(at) {
      of_rejected.push(of_rejected[open[at]])
      if operation.finish > rejected[open[at]].finish { open[at] = index }
    } else {
      of_rejected.push(timeline.groups.size + index)
      if open.size == groups_compared { open.remove(0) }
      open.push(index)
    }
  }

  Kinds { groups: timeline.groups.size, of_rejected }
}

// Looks among the last groups to start before the rejected call returns.
fn equal_group<Call: Equal, Result>(timeline: Timeline<Call, Result>, index: Size) -> Size? {
  require index < timeline.rejected.size

  operation = timeline.rejected[index]
  started = timeline.groups.partition_point(group => group.members[0].start < operation.finish)
  for group in max(0, started - groups_compared)..started {
    if timeline.groups[group].call == operation.call { return group }
  }

  none
}

// Each of the timeline's own groups is a kind.
pub fn Kinds.of(self, group: Size) -> Size { @of_rejected.get(group - @groups) else group }

// Of each kind, the open call that isn't `used` and returns last. An ordering that has another
// could swap it for that one, and be good for at least as long.
pub fn Kinds.last_to_return<Call, Result>(
  self,
  open: [Size],
  used: [Size],
  rejected: [Operation<Call, Result>],
) -> List<Size> {
  require every index in open { index < rejected.size }

  made = Set.of(used)
  var last = Map<Size, Size>()
  for index in open {
    if made.has(@groups + index) { continue }
    edit best = last.get_or_insert(@of(@groups + index), index)
    if rejected[index].finish > rejected[best].finish { best = index }
  }

  last.values()
}
