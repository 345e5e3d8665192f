// What the search keeps true as it goes: each move from each node is still on the agenda, or has
// led to a node, or couldn't have got further than the search already has. The rejected calls
// aren't on the agenda, and wait until their node is revisited, which revisited.stet covers.

part of search

pub spec fn Search.is_exhaustive(self, model: Model<State, Call, Result>) -> Bool {
  opaque
  @is_consistent(model)
    and @is_root(@nodes[0], model)
    and (every index, node in @nodes {
      every move in 0..=node.frontier.waiting.size { @is_accounted_for(index, move, model) }
    })
    and @has_made_its_revisits(model)
}

spec fn Search.is_consistent(self, model: Model<State, Call, Result>) -> Bool {
  @timeline.is_in_order()
    and @kinds.fit(@timeline)
    and can_rebuild(@states, @nodes, @timeline, model)
    and (every node in @nodes {
      @timeline.is_frontier(node.frontier)
        and min(@timeline.now(node.frontier), node.refuted_at) <= @reach
    })
    and every index in 0..@nodes.size {
      if @is_retired[index] { @is_superseded(index) }
    }
}

spec fn Search.is_root(self, node: Node<State>, model: Model<State, Call, Result>) -> Bool {
  identical(node.known.state, model.initial)
    and node.used.size == 0
    and node.refuted_at == @timeline.end
    and every index: Size { not node.frontier.has_made(index) }
}

// Moves are numbered as in a Task.
spec fn Search.is_accounted_for(
  self,
  index: Int,
  move: Int,
  model: Model<State, Call, Result>,
) -> Bool {
  0 <= index < @nodes.size
    and (@is_pending(index, move)
      or @is_superseded(index)
      or @nodes[index].refuted_at <= @reach
      or @has_tried(@nodes[index], move, model))
}

spec fn Search.has_dealt_with(self, task: Task, model: Model<State, Call, Result>) -> Bool {
  task.rank.node < @nodes.size
    and every move in task.next..=@nodes[task.rank.node].frontier.waiting.size {
      @is_accounted_for(task.rank.node, move, model)
    }
}

spec fn Search.is_pending(self, index: Int, move: Int) -> Bool {
  any task in @agenda.items() { task.rank.node == index and task.next <= move }
}

spec fn Search.is_superseded(self, index: Int) -> Bool {
  0 <= index
    and any later in index + 1..@nodes.size { @nodes[later].is_as_good_as(@nodes[index], @kinds) }
}

spec fn Search.has_tried(
  self,
  from: Node<State>,
  move: Int,
  model: Model<State, Call, Result>,
) -> Bool {
  opaque
  if 0 <= move < from.frontier.waiting.size {
    @has_tried_waiting(from, from.frontier.waiting[move], model)
  } else {
    every group in 0..@timeline.groups.size { @has_tried_spare(from, Spare.group(group), model) }
  }
}

spec fn Search.has_tried_waiting(
  self,
  from: Node<State>,
  made: Int,
  model: Model<State, Call, Result>,
) -> Bool {
  operation = @timeline.finished.get(made) else return false
  (state, outcome) = model.step(from.known.state, operation.call)
  refuted_at = if outcome == operation.result {
    from.refuted_at
  } else {
    min(from.refuted_at, operation.finish)
  }

  refuted_at <= @reach or any node in @nodes {
    identical(node.known.state, state)
      and node.refuted_at >= refuted_at
      and node.adds_finished(from, made, @kinds)
  }
}

spec fn Search.has_tried_spare(
  self,
  from: Node<State>,
  spare: Spare,
  model: Model<State, Call, Result>,
) -> Bool {
  opaque
  next = spare.next_call(from.uses(spare), @timeline) else return true
  if next.until <= @reach { return true }
  if not @timeline.is_frontier(from.frontier) { return false }
  next.start > @timeline.now(from.frontier) or any node in @nodes {
    spare.leads(from.known.state, node.known.state, @timeline, model)
      and node.refuted_at >= min(from.refuted_at, next.until)
      and node.adds_one_of(@kinds.of(spare), from, @kinds)
  }
}

spec fn Node.uses(self, spare: Spare) -> Int { @used.count(other => other == spare) }

spec fn Node.is_as_good_as(self, other: Node<State>, kinds: Kinds) -> Bool {
  identical(@known.state, other.known.state)
    and @frontier == other.frontier
    and @refuted_at >= other.refuted_at
    and every kind: Kind { kinds.count(@used, kind) <= kinds.count(other.used, kind) }
}

spec fn Node.adds_finished(self, from: Node<State>, made: Int, kinds: Kinds) -> Bool {
  (every index: Size {
    @frontier.has_made(index) == (from.frontier.has_made(index) or index == made)
  }) and every kind: Kind { kinds.count(@used, kind) <= kinds.count(from.used, kind) }
}

spec fn Node.adds_one_of(self, added: Kind, from: Node<State>, kinds: Kinds) -> Bool {
  @frontier == from.frontier and every kind: Kind {
    kinds.count(@used, kind) <= kinds.count(from.used, kind) + Int(kind == added)
  }
}

// Nothing has been taken away, and each new node has all of its moves on the agenda.
spec fn Search.has_grown_from(self, before: Search<State, Call, Result>) -> Bool {
  @has_the_nodes_of(before)
    and identical(@revisits, before.revisits)
    and (every task in before.agenda.items() { @agenda.items().has(task) })
    and every index in before.nodes.size..@nodes.size { @is_pending(index, 0) }
}

// The agenda and the tree only grow by spending some of the budget, which is why the search ends.
spec fn Search.has_paid_for_growth(
  self,
  budget: Budget,
  before: Search<State, Call, Result>,
  had: Budget,
) -> Bool {
  budget.left < had.left
    or (budget.left == had.left
      and @agenda.size <= before.agenda.size
      and @nodes.size == before.nodes.size)
}

spec fn Search.has_the_nodes_of(self, before: Search<State, Call, Result>) -> Bool {
  identical(@timeline, before.timeline)
    and identical(@kinds, before.kinds)
    and @reach >= before.reach
    and @nodes.size >= before.nodes.size
    and every index, node in before.nodes { identical(@nodes[index], node) }
}

// A call has been tried even if its node wasn't kept, since another is as good.
proof fn offer_is_a_try<State: Equal + Copy + Owned, Call: Equal + Copy + Owned, Result: Equal + Copy + Owned>(
  search: Search<State, Call, Result>,
  from: Node<State>,
  node: Node<State>,
  spare: Spare,
  id: Int,
  model: Model<State, Call, Result>,
) {
  require any kept in search.nodes { kept.is_as_good_as(node, search.kinds) }
  claim if node.makes_spare(from, spare, id, search.timeline, model)
      and node.adds_one_of(search.kinds.of(spare), from, search.kinds) {
    search.has_tried_spare(from, spare, model)
  }
}

proof fn spare_stays_tried<State: Equal + Copy + Owned, Call: Equal + Copy + Owned, Result: Equal + Copy + Owned>(
  before: Search<State, Call, Result>,
  after: Search<State, Call, Result>,
  parent: Int,
  spare: Spare,
  model: Model<State, Call, Result>,
) {
  require after.has_the_nodes_of(before), 0 <= parent < before.nodes.size
  claim if before.has_tried_spare(before.nodes[parent], spare, model) {
    after.has_tried_spare(after.nodes[parent], spare, model)
  }
}

// A task is taken off the agenda, and then dealt with.
proof fn stays_exhaustive<State: Equal + Copy + Owned, Call: Equal + Copy + Owned, Result: Equal + Copy + Owned>(
  before: Search<State, Call, Result>,
  task: Task,
  popped: Search<State, Call, Result>,
  after: Search<State, Call, Result>,
  model: Model<State, Call, Result>,
) {
  require before.is_exhaustive(model)
  require identical(popped, Search { ..before, agenda: popped.agenda })
  require is_permutation(popped.agenda.items() + [task], before.agenda.items())
  require after.has_grown_from(popped),
    after.is_consistent(model),
    after.has_dealt_with(task, model)
  claim after.is_exhaustive(model)

  prove every index, node in after.nodes {
    every move in 0..=node.frontier.waiting.size { after.is_accounted_for(index, move, model) }
  } by {
    if index < before.nodes.size and not (index == task.rank.node and move >= task.next) {
      prove before.is_accounted_for(index, move, model)
      prove popped.is_accounted_for(index, move, model)
    }
  }

  prove every index: Size {
    if before.revisits.has(index) { after.has_revisited(index, model) }
  } by {
    stays_revisited(before, after, index, model)
  }
}
