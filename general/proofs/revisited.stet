// What the search keeps true of its revisits: at each node that has had one, every rejected call
// has led to a node, or couldn't have got further than the search already has.

part of search

spec fn Search.has_made_its_revisits(self, model: Model<State, Call, Result>) -> Bool {
  are_suspects(@revisits.suspects, @timeline.rejected, @reach) and every index: Size {
    if @revisits.has(index) { @has_revisited(index, model) }
  }
}

// They're in order, and have every rejected call that returns after `reach`.
spec fn are_suspects<Call, Result>(
  suspects: [Size],
  rejected: [Operation<Call, Result>],
  reach: Int,
) -> Bool {
  (every index in suspects { index < rejected.size })
    and (every j in 0..suspects.size {
      every i in 0..j { rejected[suspects[i]].start > rejected[suspects[j]].start }
    })
    and every index, operation in rejected { operation.finish <= reach or suspects.has(index) }
}

spec fn Search.has_revisited(self, index: Int, model: Model<State, Call, Result>) -> Bool {
  opaque
  node = @nodes.get(index) else return false
  @is_superseded(index) or node.refuted_at <= @reach or every made in 0..@timeline.rejected.size {
    @has_tried_spare(node, Spare.rejected(made), model)
  }
}

// Each index that it has stored is in range, for this many nodes and rejected calls.
spec fn Revisits.is_within(self, nodes: Int, rejected: Int) -> Bool {
  @in_order <= nodes and @has_leads_within(nodes) and every index in @suspects { index < rejected }
}

spec fn Revisits.has_leads_within(self, nodes: Int) -> Bool {
  @ranked <= nodes and every lead in @leads.items() { lead.node < nodes }
}

// Each node comes up once in each order, so there are at most this many revisits to come.
spec fn Revisits.left(self, nodes: Int) -> Int {
  (nodes - @in_order) + (nodes - @ranked) + @leads.size
}

// To try the last call of each kind to return is to try them all.
proof fn chosen_stand_in<State: Equal + Copy + Owned, Call: Equal + Copy + Owned, Result: Equal + Copy + Owned>(
  search: Search<State, Call, Result>,
  from: Node<State>,
  open: [Size],
  chosen: [Spare],
  model: Model<State, Call, Result>,
) {
  spec rejected = search.timeline.rejected

  require search.kinds.fit(search.timeline), search.timeline.is_frontier(from.frontier)
  require every spare in chosen {
    spare.is_rejected()
      and spare.index() < rejected.size
      and rejected[spare.index()].start <= search.timeline.now(from.frontier)
      and not from.used.has(spare)
      and search.has_tried_spare(from, spare, model)
  }

  require every index in open {
    index < rejected.size
      and (from.used.has(Spare.rejected(index))
        or any spare in chosen { search.kinds.can_stand_in(spare, index, rejected) })
  }

  claim every index in open { search.has_tried_spare(from, Spare.rejected(index), model) }
}

proof fn stays_revisited<State: Equal + Copy + Owned, Call: Equal + Copy + Owned, Result: Equal + Copy + Owned>(
  before: Search<State, Call, Result>,
  after: Search<State, Call, Result>,
  index: Int,
  model: Model<State, Call, Result>,
) {
  require after.has_the_nodes_of(before), before.has_revisited(index, model)
  claim after.has_revisited(index, model)
}

// One more node is revisited, when there's nothing on the agenda.
proof fn revisit_stays_exhaustive<State: Equal + Copy + Owned, Call: Equal + Copy + Owned, Result: Equal + Copy + Owned>(
  before: Search<State, Call, Result>,
  after: Search<State, Call, Result>,
  parent: Size,
  model: Model<State, Call, Result>,
) {
  require before.is_exhaustive(model), before.agenda.size == 0
  require after.has_the_nodes_of(before), after.is_consistent(model)
  require every index in before.nodes.size..after.nodes.size { after.is_pending(index, 0) }
  require are_suspects(after.revisits.suspects, before.timeline.rejected, before.reach)
  require after.has_revisited(parent, model)
  require every index: Size {
    if after.revisits.has(index) { before.revisits.has(index) or index == parent }
  }

  claim after.is_exhaustive(model)

  prove every index, node in after.nodes {
    every move in 0..=node.frontier.waiting.size { after.is_accounted_for(index, move, model) }
  } by {
    if index < before.nodes.size { prove before.is_accounted_for(index, move, model) }
  }

  prove every index: Size {
    if before.revisits.has(index) { after.has_revisited(index, model) }
  }
}
