// The path from the root to the best node is a legal ordering of one key's calls.
//
// That's shown for each node in turn, along with how its fields sum up its path.

part of search

// What `effects` returns.
pub spec fn Search.best_path(self, size: Int) -> List<Effect> { @path(@best, size) }

// The calls on the way to a node that take effect within the first `size` events.
spec fn Search.path(self, index: Int, size: Int) -> List<Effect> {
  decreases max(index, 0)

  node = @nodes.get(index) else return []
  link = node.last else return []
  at = @moment(link.parent)
  if at < size {
    @path(link.parent, size) + [Effect { id: link.id, at }]
  } else {
    @path(link.parent, size)
  }
}

// `Timeline.now` for a node, with an answer for any index.
spec fn Search.moment(self, index: Int) -> Size {
  node = @nodes.get(index) else return 0
  first = node.frontier.waiting.first() else return @timeline.end
  operation = @timeline.finished.get(first) else return 0
  operation.finish
}

pub proof fn Search.has_found_a_trail<State, Call, Result, Part: Key>(
  self,
  history: [Event<Call, Result>],
  size: Size,
  model: Model<State, Call, Result>,
  key: fn(Call) -> Part,
  part: Part,
) {
  require is_well_formed(history), @timeline.lays_out(history, model, key, part)
  require @is_sound(model), size <= @reach, size <= history.size
  claim is_trail(@best_path(size), history[..size], model, key, part)
  claim every operation in @timeline.finished {
    if operation.finish < size { has_call(@best_path(size), operation.id) }
  }

  path_is_a_trail(self, history, size, model, key, part, @best)
}

proof fn path_is_a_trail<State: Equal + Copy + Owned, Call: Equal + Copy + Owned, Result: Equal + Copy + Owned, Part: Key>(
  search: Search<State, Call, Result>,
  history: [Event<Call, Result>],
  size: Size,
  model: Model<State, Call, Result>,
  key: fn(Call) -> Part,
  part: Part,
  index: Int,
) {
  require is_well_formed(history), search.timeline.lays_out(history, model, key, part)
  require search.is_sound(model), size <= history.size
  require 0 <= index < search.nodes.size, size <= search.nodes[index].refuted_at
  decreases index

  spec path = search.path(index, size)
  claim is_trail(path, history[..size], model, key, part)
  claim every operation in search.timeline.finished {
    if operation.finish < min(size, search.moment(index)) { has_call(path, operation.id) }
  }

  claim if search.moment(index) < size {
    search.nodes[index].sums_up(path, search.timeline, history[..size], model)
  }

  node = search.nodes[index]
  prove search.is_earned(node, model)
  if node.last is some(link) {
    from = search.nodes[link.parent]
    prove search.is_earned(from, model)
    path_is_a_trail(search, history, size, model, key, part, link.parent)
    if search.moment(link.parent) < size {
      before = search.path(link.parent, size)
      effect = Effect { id: link.id, at: search.moment(link.parent) }
      prove path == before + [effect]
      move_extends(
        search.timeline, history, size, model, key, part, from, node, before, effect, link,
      )
      prove is_trail(path, history[..size], model, key, part)
      prove node.sums_up(path, search.timeline, history[..size], model)
    }
  }
}

// The node has the path's state, and knows just which calls are on it.
spec fn Node.sums_up<State: Copy, Call: Copy, Result>(
  self,
  path: [Effect],
  timeline: Timeline<Call, Result>,
  prefix: [Event<Call, Result>],
  model: Model<State, Call, Result>,
) -> Bool {
  opaque
  timeline.is_frontier(@frontier)
    and timeline.is_on_time(@frontier)
    and identical(@known.state, final_state(path, prefix, model))
    and (every effect in path { effect.at <= timeline.now(@frontier) })
    and (every index, operation in timeline.finished {
      has_call(path, operation.id) == @frontier.has_made(index)
    })
    and (every index, operation in timeline.rejected {
      if has_call(path, operation.id) { @uses(Spare.rejected(index)) > 0 }
    })
    and every index, group in timeline.groups {
      every place, member in group.members {
        if has_call(path, member.id) { place < @uses(Spare.group(index)) }
      }
    }
}

proof fn move_extends<State: Equal + Copy + Owned, Call: Equal + Copy + Owned, Result: Equal + Copy + Owned, Part: Key>(
  timeline: Timeline<Call, Result>,
  history: [Event<Call, Result>],
  size: Size,
  model: Model<State, Call, Result>,
  key: fn(Call) -> Part,
  part: Part,
  from: Node<State>,
  node: Node<State>,
  path: [Effect],
  effect: Effect,
  link: Link,
) {
  require is_well_formed(history),
    timeline.lays_out(history, model, key, part),
    size <= history.size
  require is_trail(path, history[..size], model, key, part),
    from.sums_up(path, timeline, history[..size], model)
  require timeline.is_on_time(node.frontier), node.is_a_move_from(from, link, timeline, model)
  require effect.id == link.id, effect.at == timeline.now(from.frontier)
  require effect.at < size <= node.refuted_at
  claim is_trail(path + [effect], history[..size], model, key, part)
  claim node.sums_up(path + [effect], timeline, history[..size], model)

  match link.source {
    :finished(made) =>
      finished_extends(timeline, history, size, model, key, part, from, node, path, effect, made)
    :spare(spare) if spare.is_rejected() =>
      rejected_extends(timeline, history, size, model, key, part, from, node, path, effect, spare)
    :spare(spare) =>
      unfinished_extends(timeline, history, size, model, key, part, from, node, path, effect, spare)
  }
}

proof fn finished_extends<State: Equal + Copy + Owned, Call: Equal + Copy + Owned, Result: Equal + Copy + Owned, Part: Key>(
  timeline: Timeline<Call, Result>,
  history: [Event<Call, Result>],
  size: Size,
  model: Model<State, Call, Result>,
  key: fn(Call) -> Part,
  part: Part,
  from: Node<State>,
  node: Node<State>,
  path: [Effect],
  effect: Effect,
  made: Size,
) {
  require is_well_formed(history),
    timeline.lays_out(history, model, key, part),
    size <= history.size
  require is_trail(path, history[..size], model, key, part),
    from.sums_up(path, timeline, history[..size], model)
  require timeline.is_frontier(node.frontier), timeline.is_on_time(node.frontier)
  require effect.at == timeline.now(from.frontier),
    effect.at <= timeline.now(node.frontier),
    effect.at < size <= node.refuted_at
  require from.frontier.waiting.has(made),
    node.makes_finished(from, made, effect.id, timeline, model)
  claim is_trail(path + [effect], history[..size], model, key, part)
  claim node.sums_up(path + [effect], timeline, history[..size], model)

  operation = timeline.finished[made]
  prove operation.start <= effect.at <= operation.finish
  prove identical(call_of(history[..size], effect.id), some(operation.call))
  prove every at in 0..history.size {
    if history[at].finishes(effect.id) { at == operation.finish }
  }

  prove (path + [effect])[..path.size] == path
}

proof fn unfinished_extends<State: Equal + Copy + Owned, Call: Equal + Copy + Owned, Result: Equal + Copy + Owned, Part: Key>(
  timeline: Timeline<Call, Result>,
  history: [Event<Call, Result>],
  size: Size,
  model: Model<State, Call, Result>,
  key: fn(Call) -> Part,
  part: Part,
  from: Node<State>,
  node: Node<State>,
  path: [Effect],
  effect: Effect,
  spare: Spare,
) {
  require is_well_formed(history),
    timeline.lays_out(history, model, key, part),
    size <= history.size
  require is_trail(path, history[..size], model, key, part),
    from.sums_up(path, timeline, history[..size], model)
  require effect.at == timeline.now(from.frontier), effect.at < size
  require not spare.is_rejected(), node.makes_spare(from, spare, effect.id, timeline, model)
  claim is_trail(path + [effect], history[..size], model, key, part)
  claim node.sums_up(path + [effect], timeline, history[..size], model)

  group = timeline.groups[spare.index()]
  member = group.members[from.uses(spare)]
  prove identical(call_of(history[..size], effect.id), some(group.call))
  prove every event in history { not event.finishes(effect.id) }
  prove (path + [effect])[..path.size] == path
}

proof fn rejected_extends<State: Equal + Copy + Owned, Call: Equal + Copy + Owned, Result: Equal + Copy + Owned, Part: Key>(
  timeline: Timeline<Call, Result>,
  history: [Event<Call, Result>],
  size: Size,
  model: Model<State, Call, Result>,
  key: fn(Call) -> Part,
  part: Part,
  from: Node<State>,
  node: Node<State>,
  path: [Effect],
  effect: Effect,
  spare: Spare,
) {
  require is_well_formed(history),
    timeline.lays_out(history, model, key, part),
    size <= history.size
  require is_trail(path, history[..size], model, key, part),
    from.sums_up(path, timeline, history[..size], model)
  require effect.at == timeline.now(from.frontier), effect.at < size <= node.refuted_at
  require spare.is_rejected(), node.makes_spare(from, spare, effect.id, timeline, model)
  claim is_trail(path + [effect], history[..size], model, key, part)
  claim node.sums_up(path + [effect], timeline, history[..size], model)

  operation = timeline.rejected[spare.index()]
  prove identical(call_of(history[..size], effect.id), some(operation.call))
  prove every event in history[..size] { not event.finishes(effect.id) }
  prove (path + [effect])[..path.size] == path
}
