// What the search keeps true even if its budget runs out: each node comes from its parent by a move
// that real time allows.

part of search

pub spec fn Search.is_sound(self, model: Model<State, Call, Result>) -> Bool {
  opaque
  @timeline.is_in_order()
    and can_rebuild(@states, @nodes, @timeline, model)
    and (every node in @nodes { @is_earned(node, model) })
    and @reach == min(@timeline.now(@nodes[@best].frontier), @nodes[@best].refuted_at)
}

spec fn Search.is_earned(self, node: Node<State>, model: Model<State, Call, Result>) -> Bool {
  @timeline.is_frontier(node.frontier)
    and @timeline.is_on_time(node.frontier)
    and (node.refuted_at == @timeline.end or @timeline.has_finish(node.refuted_at))
    and match node.last {
      none => @is_root(node, model)
      some(link) => link.parent < @nodes.size
        and node.is_a_move_from(@nodes[link.parent], link, @timeline, model)
    }
}

spec fn Node.is_a_move_from<State, Call, Result: Equal>(
  self,
  from: Node<State>,
  link: Link,
  timeline: Timeline<Call, Result>,
  model: Model<State, Call, Result>,
) -> Bool {
  timeline.is_frontier(from.frontier)
    and timeline.is_frontier(@frontier)
    and timeline.now(from.frontier) <= timeline.now(@frontier)
    and match link.source {
      :finished(made) =>
        from.frontier.waiting.has(made) and @makes_finished(from, made, link.id, timeline, model)
      :spare(spare) => @makes_spare(from, spare, link.id, timeline, model)
    }
}

spec fn Node.makes_finished<State, Call, Result: Equal>(
  self,
  from: Node<State>,
  made: Int,
  id: Int,
  timeline: Timeline<Call, Result>,
  model: Model<State, Call, Result>,
) -> Bool {
  operation = timeline.finished.get(made) else return false
  (state, outcome) = model.step(from.known.state, operation.call)
  id == operation.id
    and identical(@known.state, state)
    and @refuted_at <= from.refuted_at
    and (outcome == operation.result or @refuted_at <= operation.finish)
    and @used == from.used
    and every index: Size {
      @frontier.has_made(index) == (from.frontier.has_made(index) or index == made)
    }
}

spec fn Node.makes_spare<State, Call, Result>(
  self,
  from: Node<State>,
  spare: Spare,
  id: Int,
  timeline: Timeline<Call, Result>,
  model: Model<State, Call, Result>,
) -> Bool {
  next = spare.next_call(from.uses(spare), timeline) else return false
  id == next.id
    and timeline.is_frontier(from.frontier)
    and next.start <= timeline.now(from.frontier)
    and spare.leads(from.known.state, @known.state, timeline, model)
    and @refuted_at == min(from.refuted_at, next.until)
    and @frontier == from.frontier
    and every other: Spare { @uses(other) == from.uses(other) + Int(other == spare) }
}
