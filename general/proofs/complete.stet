// A search that has run out of moves has missed no ordering.
//
// Suppose that there were one. The root keeps pace with its first 0 calls, and if some node keeps
// pace with its first n, then some node does with n + 1. The last of those nodes would account for
// a longer prefix than the search has reached.

part of search

pub proof fn Search.has_missed_nothing<State, Call, Result, Part: Key>(
  self,
  history: [Event<Call, Result>],
  size: Size,
  model: Model<State, Call, Result>,
  key: fn(Call) -> Part,
  order: [Int],
  part: Part,
) {
  require is_well_formed(history), @timeline.lays_out(history, model, key, part)
  require @has_failed_within(size, model), size <= history.size
  claim not is_legal(history[..size], model, key, order)

  if is_legal(history[..size], model, key, order) {
    run = run_of(history[..size], model, key, order, part)
    legal_order_is_a_run(history, size, model, key, order, part, @timeline)
    no_node_keeps_pace(self, model, run, 0, 0)
  }
}

// It has no moves left, and hasn't accounted for the first `size` events.
pub spec fn Search.has_failed_within(self, size: Int, model: Model<State, Call, Result>) -> Bool {
  @is_exhaustive(model) and @agenda.size == 0 and @revisits.is_done(@nodes.size) and @reach < size
}

// The node can do all that the run can, once that has made `count` calls.
spec fn Search.keeps_pace(self, node: Node<State>, run: Run<State>, count: Int) -> Bool {
  0 <= count < run.states.size
    and identical(node.known.state, run.states[count])
    and node.refuted_at > @reach
    and (every index, operation in @timeline.finished {
      node.frontier.has_made(index) == run.has_made(count, operation.id)
    })
    and every kind: Kind {
      @kinds.count(node.used, kind) <= @kind_made(kind, run, count)
    }
}

// How many calls of a kind are among the run's first `count`.
spec fn Search.kind_made(self, kind: Kind, run: Run<State>, count: Int) -> Int {
  @group_made(kind, run, count) + @rejected_made(kind, run, count)
}

spec fn Search.group_made(self, kind: Kind, run: Run<State>, count: Int) -> Int {
  if kind.named_for.is_rejected() { return 0 }
  group = @timeline.groups.get(kind.named_for.index()) else return 0
  members_made(group.members, run, count)
}

spec fn Search.rejected_made(self, kind: Kind, run: Run<State>, count: Int) -> Int {
  range_list(0, @timeline.rejected.size).count(index => @is_made(index, kind, run, count))
}

spec fn Search.is_made(self, index: Int, kind: Kind, run: Run<State>, count: Int) -> Bool {
  @timeline.rejected.get(index) is some(operation)
    and @kinds.of(Spare.rejected(index)) == kind
    and run.has_made(count, operation.id)
}

spec fn members_made<State>(members: [Unfinished], run: Run<State>, count: Int) -> Int {
  members.count(member => run.has_made(count, member.id))
}

proof fn no_node_keeps_pace<State: Equal + Copy + Owned, Call: Equal + Copy + Owned, Result: Equal + Copy + Owned>(
  search: Search<State, Call, Result>,
  model: Model<State, Call, Result>,
  run: Run<State>,
  count: Int,
  index: Int,
) {
  require search.has_failed_within(run.size, model),
    run.follows(search.timeline, model),
    run.size <= search.timeline.end
  require 0 <= count <= run.order.size, 0 <= index < search.nodes.size
  decreases (run.order.size - count, search.nodes.size - index)
  claim not search.keeps_pace(search.nodes[index], run, count)

  node = search.nodes[index]
  if search.keeps_pace(node, run, count) {
    // The node stops at a return that the run accounts for, so the run has more calls to make.
    prove search.timeline.now(node.frontier) <= search.reach and count < run.order.size
    if search.is_superseded(index) {
      prove every later in index + 1..search.nodes.size {
        not search.nodes[later].is_as_good_as(node, search.kinds)
      } by {
        no_node_keeps_pace(search, model, run, count, later)
      }
    } else {
      prove every next in 0..search.nodes.size {
        not search.keeps_pace(search.nodes[next], run, count + 1)
      } by {
        no_node_keeps_pace(search, model, run, count + 1, next)
      }

      prove search.has_tried(node, node.frontier.waiting.size, model)
      prove search.has_revisited(index, model)
      prove every kind: Kind {
        search.kind_made(kind, run, count) <= search.kind_made(kind, run, count + 1)
      } by {
        made_only_grows(search, kind, run, count)
      }

      if search.timeline.finished.find_where(operation => operation.id == run.order[count])
          is some(made) {
        finished_keeps_pace(search, model, run, count, node, made)
      } else if search.timeline.rejected.find_where(operation => operation.id == run.order[count])
          is some(made) {
        rejected_is_a_kind(search, model, run, count, node, made)
        kind_keeps_pace(search, model, run, count, node, search.kinds.of(Spare.rejected(made)))
      } else {
        if search.timeline.groups.find_where(
          group => group.members.any(member => member.id == run.order[count])
        ) is some(used) {
          unfinished_is_a_kind(search, model, run, count, node, used)
          kind_keeps_pace(search, model, run, count, node, search.kinds.of(Spare.group(used)))
        } else {
          // The run's next call has another key, so the node stays where it is.
          prove search.keeps_pace(node, run, count + 1)
        }
      }
    }
  }
}

// The node keeps pace with a run that has another call to make, and stops short of the run's end.
spec fn Search.is_midway(
  self,
  node: Node<State>,
  run: Run<State>,
  count: Int,
  model: Model<State, Call, Result>,
) -> Bool {
  run.follows(@timeline, model)
    and @keeps_pace(node, run, count)
    and count < run.order.size
    and @timeline.is_in_order()
    and @timeline.is_frontier(node.frontier)
    and node.frontier.waiting.size > 0
    and @reach < run.size <= @timeline.end
    and @kinds.fit(@timeline)
    and every kind: Kind {
      @kind_made(kind, run, count) <= @kind_made(kind, run, count + 1)
    }
}

proof fn finished_keeps_pace<State: Equal + Copy + Owned, Call: Equal + Copy + Owned, Result: Equal + Copy + Owned>(
  search: Search<State, Call, Result>,
  model: Model<State, Call, Result>,
  run: Run<State>,
  count: Int,
  node: Node<State>,
  made: Int,
) {
  require search.is_midway(node, run, count, model)
  require 0 <= made < search.timeline.finished.size,
    search.timeline.finished[made].id == run.order[count]
  require every move in 0..=node.frontier.waiting.size { search.has_tried(node, move, model) }
  claim any next in search.nodes { search.keeps_pace(next, run, count + 1) }

  operation = search.timeline.finished[made]

  // Real time lets the run make this call next, so it's one of those that the node has tried.
  prove operation.start <= search.timeline.now(node.frontier)
  prove node.frontier.waiting.has(made)
  if node.frontier.waiting.find(made) is some(move) { prove search.has_tried(node, move, model) }
}

// The run's next call is of this kind, and isn't a finished one.
spec fn Search.makes_kind(
  self,
  kind: Kind,
  run: Run<State>,
  count: Int,
  model: Model<State, Call, Result>,
) -> Bool {
  0 <= count < run.states.size - 1
    and count < run.order.size
    and (every operation in @timeline.finished { operation.id != run.order[count] })
    and @kind_made(kind, run, count) < @kind_made(kind, run, count + 1)
    and every spare: Spare {
      if spare.is_in(@timeline) and @kinds.of(spare) == kind {
        spare.leads(run.states[count], run.states[count + 1], @timeline, model)
      }
    }
}

proof fn unfinished_is_a_kind<State: Equal + Copy + Owned, Call: Equal + Copy + Owned, Result: Equal + Copy + Owned>(
  search: Search<State, Call, Result>,
  model: Model<State, Call, Result>,
  run: Run<State>,
  count: Int,
  node: Node<State>,
  used: Size,
) {
  require search.is_midway(node, run, count, model)
  require every operation in search.timeline.finished { operation.id != run.order[count] }
  require used < search.timeline.groups.size
  require search.timeline.groups[used].members.any(member => member.id == run.order[count])

  spec kind = search.kinds.of(Spare.group(used))
  claim search.makes_kind(kind, run, count, model)

  prove run.follows_at(count, search.timeline, model)

  one_more_is_made(search.timeline.groups[used].members, run, count)
  made_only_grows(search, kind, run, count)
}

proof fn rejected_is_a_kind<State: Equal + Copy + Owned, Call: Equal + Copy + Owned, Result: Equal + Copy + Owned>(
  search: Search<State, Call, Result>,
  model: Model<State, Call, Result>,
  run: Run<State>,
  count: Int,
  node: Node<State>,
  made: Size,
) {
  require search.is_midway(node, run, count, model)
  require every operation in search.timeline.finished { operation.id != run.order[count] }
  require made < search.timeline.rejected.size
  require search.timeline.rejected[made].id == run.order[count]

  spec kind = search.kinds.of(Spare.rejected(made))
  claim search.makes_kind(kind, run, count, model)

  prove run.follows_at(count, search.timeline, model)
  prove not search.is_made(made, kind, run, count) and search.is_made(made, kind, run, count + 1)
  prove search.rejected_made(kind, run, count) < search.rejected_made(kind, run, count + 1)
  made_only_grows(search, kind, run, count)
}

proof fn made_only_grows<State: Equal + Copy + Owned, Call: Equal + Copy + Owned, Result: Equal + Copy + Owned>(
  search: Search<State, Call, Result>,
  kind: Kind,
  run: Run<State>,
  count: Int,
) {
  claim search.group_made(kind, run, count) <= search.group_made(kind, run, count + 1)
  claim search.rejected_made(kind, run, count) <= search.rejected_made(kind, run, count + 1)
}

// The run has now made more of a kind than the node has. So the node has one of those to spare,
// though it may not be the one that the run makes next.
proof fn kind_keeps_pace<State: Equal + Copy + Owned, Call: Equal + Copy + Owned, Result: Equal + Copy + Owned>(
  search: Search<State, Call, Result>,
  model: Model<State, Call, Result>,
  run: Run<State>,
  count: Int,
  node: Node<State>,
  kind: Kind,
) {
  require search.is_midway(node, run, count, model), search.makes_kind(kind, run, count, model)
  require every group in 0..search.timeline.groups.size {
    search.has_tried_spare(node, Spare.group(group), model)
  }

  require every made in 0..search.timeline.rejected.size {
    search.has_tried_spare(node, Spare.rejected(made), model)
  }

  claim any next in search.nodes { search.keeps_pace(next, run, count + 1) }

  if node.uses(kind.named_for) < search.group_made(kind, run, count + 1) {
    unfinished_keeps_pace(search, model, run, count, node, kind.named_for.index())
  } else if range_list(0, search.timeline.rejected.size).first_where(
    index => search.is_made(index, kind, run, count + 1)
      and not is_used(search.kinds, node.used, kind, index)
  ) is some(made) {
    rejected_keeps_pace(search, model, run, count, node, kind, made)
  } else {
    used_are_counted(search.kinds, node.used, kind, search.timeline.rejected.size)
    prove search.rejected_made(kind, run, count + 1)
      <= range_list(0, search.timeline.rejected.size)
        .count(index => is_used(search.kinds, node.used, kind, index))
  }
}

spec fn is_used(kinds: Kinds, used: [Spare], kind: Kind, index: Int) -> Bool {
  any spare in used {
    spare.is_rejected() and spare.index() == index and kinds.of(spare) == kind
  }
}

// The count of a kind takes in its own group, and each of its first `size` rejected calls.
proof fn used_are_counted(kinds: Kinds, used: [Spare], kind: Kind, size: Size) {
  decreases size
  claim used.count(spare => kinds.of(spare) == kind and is_group_or_before(spare, size))
    >= (if kind.named_for.is_rejected() { 0 } else { used.count(spare => spare == kind.named_for) })
      + range_list(0, size).count(index => is_used(kinds, used, kind, index))

  if size > 0 { used_are_counted(kinds, used, kind, size - 1) }
}

spec fn is_group_or_before(spare: Spare, size: Int) -> Bool {
  not spare.is_rejected() or spare.index() < size
}

proof fn unfinished_keeps_pace<State: Equal + Copy + Owned, Call: Equal + Copy + Owned, Result: Equal + Copy + Owned>(
  search: Search<State, Call, Result>,
  model: Model<State, Call, Result>,
  run: Run<State>,
  count: Int,
  node: Node<State>,
  used: Size,
) {
  spec kind = search.kinds.of(Spare.group(used))

  require search.is_midway(node, run, count, model), search.makes_kind(kind, run, count, model)
  require used < search.timeline.groups.size, search.has_tried_spare(node, Spare.group(used), model)
  require node.uses(Spare.group(used)) < search.group_made(kind, run, count + 1)

  claim any next in search.nodes { search.keeps_pace(next, run, count + 1) }

  members = search.timeline.groups[used].members
  now = search.timeline.now(node.frontier)

  // The run has made more of the group than the node has, and all of those have started.
  prove every place in 0..count + 1 {
    every member in members {
      if member.id == run.order[place] { member.start <= now }
    }
  } by {
    prove run.is_in_time(place, member.start, search.timeline)
  }

  earliest_have_started(members, run, count + 1, node.uses(Spare.group(used)), now)
}

proof fn rejected_keeps_pace<State: Equal + Copy + Owned, Call: Equal + Copy + Owned, Result: Equal + Copy + Owned>(
  search: Search<State, Call, Result>,
  model: Model<State, Call, Result>,
  run: Run<State>,
  count: Int,
  node: Node<State>,
  kind: Kind,
  made: Size,
) {
  require search.is_midway(node, run, count, model), search.makes_kind(kind, run, count, model)
  require search.is_made(made, kind, run, count + 1),
    search.has_tried_spare(node, Spare.rejected(made), model)
  require node.uses(Spare.rejected(made)) == 0
  claim any next in search.nodes { search.keeps_pace(next, run, count + 1) }

  // The call is still open in the run's prefix, which is longer than the search has reached.
  operation = search.timeline.rejected[made]
  prove every place in 0..count + 1 {
    if operation.id == run.order[place] {
      operation.start <= search.timeline.now(node.frontier) and operation.finish > search.reach
    }
  } by {
    prove run.follows_at(place, search.timeline, model)
  }
}

proof fn one_more_is_made<State>(members: [Unfinished], run: Run<State>, count: Int) {
  require 0 <= count < run.order.size, not run.has_made(count, run.order[count])
  require members.any(member => member.id == run.order[count])
  claim members_made(members, run, count) < members_made(members, run, count + 1)
}

proof fn earliest_have_started<State>(
  members: [Unfinished],
  run: Run<State>,
  count: Int,
  index: Int,
  now: Int,
) {
  require every j in 0..members.size {
    every i in 0..j { members[i].start < members[j].start }
  }

  require every member in members {
    if run.has_made(count, member.id) { member.start <= now }
  }

  require 0 <= index < members_made(members, run, count)
  claim index < members.size and members[index].start <= now
}
