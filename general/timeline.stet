// The calls that one search has to order, and which of them real time allows to go next.

import ../history { Event }
import ../model { Model }

// A call, with the positions of its events in the history.
pub data Operation<Call, Result> { id: Int, call: Call, start: Size, finish: Size, result: Result }

// Equal calls that never returned, in the order that they started. Once they have started, one is
// as good as another, so the search only tries the earliest that it hasn't used.
pub data Group<Call> { call: Call, members: List<Unfinished> } where members.size > 0
pub data Unfinished { id: Int, start: Size }

// A call is only compared with this many groups, so that grouping takes linear time. A match that's
// missed costs the search some work, and doesn't change its answer.
pub const groups_compared = 64

// Each list is in the order that its calls started, and a call is in just one of them. `end` is the
// size of the history.
pub data Timeline<Call, Result> {
  finished: List<Operation<Call, Result>> = [],
  groups: List<Group<Call>> = [],
  rejected: List<Operation<Call, Result>> = [],
  end: Size,
}

pub fn Timeline.add_unfinished<Call: Equal + Copy + Owned, Result>(
  edit self,
  call: Call,
  member: Unfinished,
) {
  claim every history: List<Event<Call, Result>> {
    if (old self).is_drawn_from(history, member.start)
        and is_start(history, member.start, member.id, call)
        and never_returns(history, member.id) {
      @is_drawn_from(history, member.start + 1)
    }
  }

  claim every at: Size {
    @has_start(at) == ((old self).has_start(at) or at == member.start)
  }

  for index in max(0, @groups.size - groups_compared)..@groups.size {
    if @groups[index].call == call {
      @groups[index].members.push(member)
      return
    }
  }

  @groups.push(Group { call, members: [member] })
}

// How far an ordering has got through the finished calls. It has all of the first `started` of
// them, apart from those that are `waiting`, which are listed by when they finish. The waiting
// calls are the ones that may go next, since any later call began after the first of them finished.
pub type Frontier { pub readonly started: Size, pub readonly waiting: List<Size> }
  claim @waiting.size <= @started
  claim every index in @waiting { index < @started }
  claim every j in 0..@waiting.size {
    every i in 0..j { @waiting[i] != @waiting[j] }
  }

pub spec fn Frontier.has_made(self, index: Int) -> Bool {
  index < @started and not @waiting.has(index)
}

// The position of the first return that the ordering doesn't account for, or else the end.
pub fn Timeline.now(self, frontier: Frontier) -> Size {
  require frontier.started <= @finished.size

  if frontier.waiting.first() is some(first) { @finished[first].finish } else { @end }
}

pub fn Timeline.first_frontier(self) -> Frontier {
  claim result.started <= @finished.size
  claim if @is_in_order() { @is_frontier(result) and @is_on_time(result) }
  claim every index: Size { not result.has_made(index) }

  @admit(Frontier { started: 0, waiting: [] })
}

// The frontier once the waiting call at `place` has gone next.
pub fn Timeline.after(self, frontier: Frontier, place: Size) -> Frontier {
  require frontier.started <= @finished.size, place < frontier.waiting.size
  claim result.started <= @finished.size
  claim if @is_in_order() and @is_frontier(frontier) { @is_frontier(result) }
  claim if @is_in_order() and @is_frontier(frontier) and @is_on_time(frontier) {
    @is_on_time(result) and @now(frontier) <= @now(result)
  }

  claim every index: Size {
    result.has_made(index) == (frontier.has_made(index) or index == frontier.waiting[place])
  }

  var rest = copy frontier
  rest.waiting.remove(place)
  @admit(rest)
}

// Adds the calls that start before any waiting call finishes. There may be any number, and the
// budget doesn't pay for each, so they're sorted once: inserting each in turn takes quadratic time.
fn Timeline.admit(self, take from: Frontier) -> Frontier {
  require from.started <= @finished.size
  spec was_on_time = @is_in_order() and @is_on_time(old from)
  claim result.started <= @finished.size
  claim if @is_in_order() { @is_frontier(result) }
  claim if was_on_time { @is_on_time(result) }
  claim every index: Size { result.has_made(index) == (old from).has_made(index) }

  var frontier = take from, now = @now(frontier)
  before = frontier.started
  while @finished.get(frontier.started) is some(next) and next.start <= now {
    invariant if frontier.started == before { now == @now(frontier) }
    invariant if frontier.started > before and @is_in_order() {
      any index in frontier.waiting { index < @finished.size and @finished[index].finish == now }
    }

    invariant if was_on_time {
      frontier.started <= @finished.size
        and (every index in frontier.waiting { now <= @finished[index].finish })
        and every index in 0..frontier.started { @finished[index].start <= now }
    }

    decreases @finished.size - frontier.started

    frontier.waiting.push(frontier.started)
    frontier.started += 1
    now = min(now, next.finish)
  }

  if frontier.started > before {
    frontier.waiting.sort_by_int(index => @finished[index].finish)
  }

  frontier
}

// Every call that real time allows to go next has been admitted.
pub spec fn Timeline.is_frontier(self, frontier: Frontier) -> Bool {
  frontier.started <= @finished.size
    and (frontier.started == @finished.size or @finished[frontier.started].start > @now(frontier))
}

// No call has been admitted before it started, and none is waiting past its return.
pub spec fn Timeline.is_on_time(self, frontier: Frontier) -> Bool {
  frontier.started <= @finished.size
    and (every index in 0..frontier.started { @finished[index].start <= @now(frontier) })
    and every j in 0..frontier.waiting.size {
      every i in 0..j {
        @finished[frontier.waiting[i]].finish <= @finished[frontier.waiting[j]].finish
      }
    }
}

// It has exactly the calls of the history whose key is `part`.
pub spec fn Timeline.lays_out<Call, Result, State, Part: Key>(
  self,
  history: [Event<Call, Result>],
  model: Model<State, Call, Result>,
  key: fn(Call) -> Part,
  part: Part,
) -> Bool {
  @is_drawn_from(history, history.size)
    and @sets_rejections_apart(model)
    and every at, event in history {
      @has_start(at) == (event is :start(_, call) and key(call) == part)
    }
}

pub spec fn Timeline.sets_rejections_apart<Call, Result, State>(
  self,
  model: Model<State, Call, Result>,
) -> Bool {
  (every operation in @finished { not model.is_rejection(operation.result) })
    and every operation in @rejected { model.is_rejection(operation.result) }
}

pub spec fn Timeline.has_start(self, at: Int) -> Bool {
  (any operation in @finished { operation.start == at })
    or (any operation in @rejected { operation.start == at })
    or any group in @groups {
      any member in group.members { member.start == at }
    }
}

pub spec fn Timeline.has_finish(self, at: Int) -> Bool {
  (any operation in @finished { operation.finish == at })
    or any operation in @rejected { operation.finish == at }
}

// Its calls are as the history recorded them, and started before position `limit`.
pub spec fn Timeline.is_drawn_from(self, history: [Event<Call, Result>], limit: Int) -> Bool {
  @end == history.size
    and @is_in_order()
    and @has_separate_groups()
    and (every operation in @finished { operation.is_in(history) and operation.start < limit })
    and (every operation in @rejected { operation.is_in(history) and operation.start < limit })
    and every group in @groups {
      every member in group.members {
        is_start(history, member.start, member.id, group.call)
          and never_returns(history, member.id)
          and member.start < limit
      }
    }
}

spec fn Timeline.has_separate_groups(self) -> Bool {
  every j in 0..@groups.size {
    every i in 0..j {
      every member in @groups[i].members {
        every other in @groups[j].members { member.start != other.start }
      }
    }
  }
}

pub spec fn Timeline.is_in_order(self) -> Bool {
  (every j in 0..@finished.size {
    every i in 0..j { @finished[i].start < @finished[j].start }
  })
    and (every operation in @finished { operation.start < operation.finish < @end })
    and (every j in 0..@rejected.size {
      every i in 0..j { @rejected[i].start < @rejected[j].start }
    })
    and (every group in @groups { group.is_in_order() })
    and every j in 0..@groups.size {
      every i in 0..j { @groups[i].members[0].start < @groups[j].members[0].start }
    }
}

pub spec fn Group.is_in_order(self) -> Bool {
  every j in 0..@members.size {
    every i in 0..j { @members[i].start < @members[j].start }
  }
}

pub spec fn Operation.is_in(self, history: [Event<Call, Result>]) -> Bool {
  is_start(history, @start, @id, @call)
    and @start < @finish < history.size
    and history[@finish] is :finish(id, result)
    and id == @id
    and identical(result, @result)
}

pub spec fn is_start<Call, Result>(
  history: [Event<Call, Result>],
  at: Int,
  id: Int,
  call: Call,
) -> Bool {
  0 <= at < history.size
    and history[at] is :start(own, made)
    and own == id
    and identical(made, call)
}

spec fn never_returns<Call, Result>(history: [Event<Call, Result>], id: Int) -> Bool {
  every event in history { not event.finishes(id) }
}
