// The calls that one search has to order, and which of them real time allows to go next.

// A call, with the positions of its events in the history.
pub data Operation<Call, Result> { id: Int, call: Call, start: Size, finish: Size, result: Result }

// Equal calls that never returned, in the order that they started. Once they have started, one is
// as good as another, so the search only tries the earliest that it hasn't used.
pub data Group<Call> { call: Call, members: List<Unfinished> }
pub data Unfinished { id: Int, start: Size }

// A call is only compared with this many groups, so that grouping takes linear time. A match that's
// missed costs the search some work, and doesn't change its answer.
const groups_compared = 64

// Both lists are in the order that their calls started. `end` is the size of the history.
pub data Timeline<Call, Result> {
  finished: List<Operation<Call, Result>> = [],
  groups: List<Group<Call>> = [],
  end: Size,
}

pub fn Timeline.add_unfinished<Call: Equal + Copy + Owned, Result>(
  edit self,
  call: Call,
  member: Unfinished,
) {
  for edit group in @groups[max(0, @groups.size - groups_compared)..] {
    if group.call == call {
      group.members.push(member)
      return
    }
  }

  @groups.push(Group { call, members: [member] })
}

// How far an ordering has got through the finished calls. It has all of the first `started` of
// them, apart from those that are `waiting`, which are listed by when they finish. The waiting
// calls are the ones that may go next, since any later call began after the first of them finished.
pub data Frontier { started: Size, waiting: List<Size> }

// The position of the first return that the ordering doesn't account for, or else the end.
pub fn Timeline.now(self, frontier: Frontier) -> Size {
  if frontier.waiting.first() is some(first) { @finished[first].finish } else { @end }
}

pub fn Timeline.first_frontier(self) -> Frontier { @admit(Frontier { started: 0, waiting: [] }) }

// The frontier once the waiting call at `place` has gone next.
pub fn Timeline.after(self, frontier: Frontier, place: Size) -> Frontier {
  var rest = copy frontier
  rest.waiting.remove(place)
  @admit(rest)
}

// Adds the calls that start before any waiting call finishes.
fn Timeline.admit(self, take from: Frontier) -> Frontier {
  var frontier = take from
  while @finished.get(frontier.started) is some(next) and next.start <= @now(frontier) {
    decreases @finished.size - frontier.started

    place = frontier.waiting.partition_point(other => @finished[other].finish < next.finish)
    frontier.waiting.insert(place, frontier.started)
    frontier.started += 1
  }

  frontier
}
