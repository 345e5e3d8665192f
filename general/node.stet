// A node of the search's tree: what it holds, what it costs, and when it can stand in for another.

part of search

// A partial ordering, which is its parent's followed by one more call.
type Node<State> {
  known: ProofOnly<Known<State>>,  // Code gets the state from the search's `states`.
  frontier: Frozen<Frontier>,
  // The spare of each unfinished or rejected call that it has made, sorted by kind.
  used: Frozen<List<Spare>>,
  refuted_at: Size,  // The first return that has another result than it gave, or else the end.
  last: Link?,
}

// A proof-only list can be any size, unless it's in an ordinary record, and `step` takes real ones.
type Known<State> { state: State }

type Link { parent: Size, id: Int, source: Source }

// Where the timeline has a call.
type Source = finished(Size) | spare(Spare)

const calls_per_unit = 32

// Makes sure that a node's state is held, by making the calls since its nearest ancestor whose is.
fn restore<State: Copy + Owned, Call: Copy, Result: Owned>(
  edit states: States<State>,
  index: Size,
  nodes: [Node<State>],
  timeline: Timeline<Call, Result>,
  model: Model<State, Call, Result>,
  edit budget: Budget,
) fails Exhausted {
  proved require index < nodes.size, states.held.size == nodes.size, are_linked(nodes, timeline)
  spec could_rebuild = can_rebuild(old states, nodes, timeline, model)
  claim never panics
  claim keeps_account(old budget, budget, fails) and Node.covers.calls.size == 0
  claim states.held.size == nodes.size
  claim if could_rebuild { are_states_of(states, nodes) }
  claim if succeeds { states.held[index] is not none }
  claim every other, state in old states.held { state is none or states.held[other] is not none }

  var missing = List<Size>(), parent = index
  while states.held[parent] is none {
    invariant parent < nodes.size and is_ancestry(nodes, index, missing, parent)
    decreases parent

    link = nodes[parent].last else panic("the root is a checkpoint")
    missing.push(parent)
    parent = link.parent
  }

  for at, child in reverse missing {
    invariant keeps_account(old budget, budget, false) and states.held.size == nodes.size
    invariant if could_rebuild { are_states_of(states, nodes) }
    invariant every other, state in old states.held {
      state is none or states.held[other] is not none
    }

    invariant parent < nodes.size and states.held[parent] is not none
    invariant is_ancestry(nodes, index, missing[..at], parent)

    prove if could_rebuild { nodes[child].follows_its_link(nodes, timeline, model) }
    link = nodes[child].last else panic("the root is a checkpoint")
    budget.spend(nodes[parent].cost())
    (state, _) = nodes[parent].step(states.get(parent), link.call(timeline), model)
    states.put_back(child, state, nodes[child].depth())
    parent = child
  }
}

fn Link.call<Call, Result>(self, timeline: Timeline<Call, Result>) -> read Call {
  proved require @source.is_in(timeline)

  match @source {
    :finished(index) => timeline.finished[index].call
    :spare(spare) if spare.is_rejected() => timeline.rejected[spare.index()].call
    :spare(spare) => timeline.groups[spare.index()].call
  }
}

fn Node.used_with(self, spare: Spare, kinds: Kinds) -> Frozen<List<Spare>> {
  claim every counted: Spare {
    result.count(other => other == counted) == @uses(counted) + Int(counted == spare)
  }

  claim every kind: Kind {
    kinds.count(result, kind) == kinds.count(@used, kind) + Int(kind == kinds.of(spare))
  }

  var used = copy @used[..]
  used.insert(used.partition_point(other => kinds.of(other) < kinds.of(spare)), spare)
  Frozen.of(used)
}

// The number of finished calls that it has made.
fn Node.depth(self) -> Size { @frontier.started - @frontier.waiting.size }

// The search only steps the model through here, so that claims can count its steps, and see which
// node's price each one paid.
fn Node.step<State: Owned, Call, Result: Owned>(
  self,
  state: State,
  call: Call,
  model: Model<State, Call, Result>,
) -> (State, Result) {
  model.step(state, call)
}

// The units that it takes to move from this node or compare with it. Both go over its lists, so
// with a flat price, a history with thousands of open calls could fill the memory on a small
// budget.
fn Node.cost(self) -> Size { 1 + (@frontier.waiting.size + @used.size) / calls_per_unit }

// Whether every way to go on from `other` is open to this node too.
fn Node.covers<State: Equal>(
  self,
  state: State,
  other: Node<State>,
  other_state: State,
  kinds: Kinds,
) -> Bool {
  claim if result and identical(state, @known.state) and identical(other_state, other.known.state) {
    @is_as_good_as(other, kinds)
  }

  @refuted_at >= other.refuted_at
    and is_subset(@used, other.used, kinds)
    and state == other_state
    and @frontier == other.frontier
}

// Whether `few` has no more of any kind than `many` has. Both are sorted by kind.
fn is_subset(few: [Spare], many: [Spare], kinds: Kinds) -> Bool {
  claim if result {
    every kind: Kind { kinds.count(few, kind) <= kinds.count(many, kind) }
  }

  var found = 0
  for at, next in many {
    invariant every kind: Kind {
      kinds.count(few[..found], kind) <= kinds.count(many[..at], kind)
    }

    if few.get(found) is some(wanted) and kinds.of(wanted) == kinds.of(next) { found += 1 }
  }

  found == few.size
}
