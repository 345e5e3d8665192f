// Why it's safe to drop a state: what's rebuilt from the links is the state that the node had.

part of search

spec fn are_states_of<State: Owned>(states: States<State>, nodes: [Node<State>]) -> Bool {
  states.held.size == nodes.size and every index, held in states.held {
    if held is some(state) { identical(state, nodes[index].known.state) }
  }
}

// Every node but the root has a link to an earlier one.
spec fn are_linked<State, Call, Result>(
  nodes: [Node<State>],
  timeline: Timeline<Call, Result>,
) -> Bool {
  every index, node in nodes {
    if node.last is some(link) { link.is_within(index, timeline) } else { index == 0 }
  }
}

spec fn Link.is_within<Call, Result>(self, nodes: Int, timeline: Timeline<Call, Result>) -> Bool {
  @parent < nodes and @source.is_in(timeline)
}

spec fn Source.is_in<Call, Result>(self, timeline: Timeline<Call, Result>) -> Bool {
  match self {
    :finished(index) => index < timeline.finished.size
    :spare(spare) => spare.is_in(timeline)
  }
}

// The states that are held are right, and the links lead to the others. Claims have this as a
// condition, since each importer would have to prove a `proved require` on a `pub` method.
spec fn can_rebuild<State: Owned, Call, Result>(
  states: States<State>,
  nodes: [Node<State>],
  timeline: Timeline<Call, Result>,
  model: Model<State, Call, Result>,
) -> Bool {
  are_states_of(states, nodes)
    and every index in 1..nodes.size { nodes[index].follows_its_link(nodes, timeline, model) }
}

// Its link names the call that leads from its parent's state to its own.
spec fn Node.follows_its_link<State, Call, Result>(
  self,
  nodes: [Node<State>],
  timeline: Timeline<Call, Result>,
  model: Model<State, Call, Result>,
) -> Bool {
  link = @last else return false
  parent = nodes.get(link.parent) else return false
  match link.source {
    :finished(index) => timeline.finished.get(index) is some(operation)
      and identical(@known.state, model.step(parent.known.state, operation.call).0)
    :spare(spare) => spare.leads(parent.known.state, @known.state, timeline, model)
  }
}

// `line` goes up from the node at `first`, and `top` is the next one above it.
spec fn is_ancestry<State>(nodes: [Node<State>], first: Int, line: [Size], top: Int) -> Bool {
  (line.first() else top) == first and every at, index in line {
    0 < index < nodes.size
      and nodes[index].last is some(link)
      and link.parent == (line.get(at + 1) else top)
  }
}
