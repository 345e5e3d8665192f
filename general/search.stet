// The search for an ordering.
//
// It grows a tree of partial orderings, one call at a time, and remembers the one that accounts for
// the longest prefix of the history. Two that have made the same calls and reached the same state
// have the same future, so only the first is kept. An unfinished or rejected call never has to be
// made, so one that has used fewer of those spares can stand in for one that has used more.
//
// In a prefix, a call that's still open may have any result. So an ordering that gives a call the
// wrong result isn't dropped: it's good until that call's return, and is tried after the others.
//
// This is the main search, which never picks a rejected call. Those are only tried once it has run
// out of moves, and that's in revisit.stet.

part node, revisit
part proofs/complete, proofs/exhaustive, proofs/path, proofs/rebuild, proofs/revisited
part proofs/sound, proofs/work

import ../effect { Effect }
import ../history { Event, is_well_formed }
import ../legal { call_of, is_legal }
import ../model { Model }
import ./budget { Budget, Exhausted }
import ./kinds { Kind, Kinds }
import ./proofs/run { Run, legal_order_is_a_run, run_of }
import ./proofs/trail { final_state, has_call, is_trail }
import ./spares { Spare, started_groups }
import ./states { States }
import ./timeline { Frontier, Operation, Timeline, Unfinished }

// A node that has moves left. Those before the waiting call at `next` have been tried, and the
// unfinished calls come after all the waiting ones.
type Task { rank: Rank, next: Size }

// How promising a node is. To take the highest first is roughly depth first: an ordering with no
// wrong result, then the best score, then the newest.
type Rank { refuted_at: Size, score: Int, node: Size }
Rank is Ordered

// The search goes back over about this many calls before it uses a spare. Much less, and it wastes
// those to cover for wrong turns. Much more, and it tries everything else first. Anything from 16
// to 64 did well on simulated fault tests.
const spare_penalty = 32

pub type Search<State: Equal + Copy + Owned, Call: Equal + Copy + Owned, Result: Equal + Copy + Owned> {
  pub readonly timeline: Timeline<Call, Result>,
  kinds: Kinds,
  nodes: List<Node<State>>,
  states: States<State>,
  is_retired: List<Bool>,  // For each node, whether a later one covers it.
  // The nodes, by frontier and hash of state.
  visited: Map<(Frozen<Frontier>, u64), List<Size>>,
  agenda: Heap<Task> = Heap(),
  revisits: Revisits,
  best: Size = 0,
  pub readonly reach: Size,  // The size of the longest prefix that the best node is legal for.
}
  // Each index that it has stored is in range, and a parent comes before its children.
  claim @best < @nodes.size and @is_retired.size == @nodes.size
  claim every task in @agenda.items() { task.rank.node < @nodes.size }
  claim @revisits.is_within(@nodes.size, @timeline.rejected.size)
  claim every _, rivals in @visited {
    every rival in rivals { rival < @nodes.size }
  }

  claim every node in @nodes { node.frontier.started <= @timeline.finished.size }
  claim @states.held.size == @nodes.size and are_linked(@nodes, @timeline)

pub fn Search.new(
  model: Model<State, Call, Result>,
  take timeline: Timeline<Call, Result>,
) -> Search<State, Call, Result> {
  claim identical(result.timeline, old timeline)
  claim if (old timeline).is_in_order() { result.is_exhaustive(model) and result.is_sound(model) }

  frontier = Frozen.of(timeline.first_frontier())
  root = Node<State> {
    known: proof_only(Known { state: model.initial }),
    frontier,
    used: Frozen.of(List<Spare>()),
    refuted_at: timeline.end,
    last: none,
  }

  var visited = Map<(Frozen<Frontier>, u64), List<Size>>()
  visited[(frontier, model.hash(model.initial))] = [0]
  reach = min(timeline.now(frontier), timeline.end)
  states = States<State>.new(model.initial, timeline.finished.size)
  revisits = Revisits.new(timeline)
  kinds = Kinds.new(timeline)
  var search = Search {
    timeline,
    kinds,
    nodes: [root],
    states,
    is_retired: [false],
    visited,
    revisits,
    reach,
  }

  search.schedule(0, 0)
  search
}

// Searches until the first `size` events have a legal ordering. Returns false if they have none.
// A failure drops the move that was under way, so after one, only `effects` may be called.
pub fn Search.extend_to(
  edit self,
  size: Size,
  model: Model<State, Call, Result>,
  edit budget: Budget,
) -> Bool fails Exhausted {
  spec was_exhaustive = (old self).is_exhaustive(model)
  spec was_sound = (old self).is_sound(model)
  claim terminates
  claim never panics
  claim keeps_account(old budget, budget, fails)
  claim before Budget.spend(purse, _) { is_what_is_left(purse, old budget.left) }
  claim before Node<State>.step<Call, Result>(node) { has_just_paid(node.price()) }
  claim identical(@timeline, old @timeline) and @reach >= old @reach
  claim if was_sound { @is_sound(model) }
  claim if succeeds and result { @reach >= size }
  claim if succeeds and was_exhaustive { @is_exhaustive(model) }
  claim if succeeds and not result and was_exhaustive { @has_failed_within(size, model) }

  var turn: Turn? = none
  while @reach < size {
    // No move has been missed, and none that isn't allowed has been made.
    invariant if was_exhaustive { @is_exhaustive(model) }
    invariant if was_sound { @is_sound(model) }
    invariant keeps_account(old budget, budget, false)
    decreases (budget.left, @agenda.size, @revisits.left(@nodes.size))

    spec before = self
    if @agenda.pop(is_more_promising) is some(task) {
      spec popped = self
      @pursue(task, model, edit budget)
      proof if was_exhaustive { stays_exhaustive(before, task, popped, self, model) }
    } else if not @revisits.is_done(@nodes.size) {
      @revisit(edit turn, model, edit budget)
    } else {
      return false
    }
  }

  true
}

// A legal ordering for the first `size` events, which the search has to have reached.
pub fn Search.effects(self, size: Size) -> List<Effect> {
  require size <= @reach
  claim terminates
  claim never panics
  claim result == @best_path(size)

  var effects = List<Effect>(), node = @best
  while @nodes[node].last is some(link) {
    invariant @path(node, size) + effects.reversed() == @best_path(size)
    decreases node

    at = @timeline.now(@nodes[link.parent].frontier)
    if at < size { effects.push(Effect { id: link.id, at }) }
    node = link.parent
  }

  effects.reverse()
  effects
}

fn Search.schedule(edit self, index: Size, next: Size) {
  require index < @nodes.size

  // If only the unfinished calls are left to try, the node's next move will use one more spare.
  node = @nodes[index]
  rank = node.rank(index, node.used.size + Int(next == node.frontier.waiting.size))
  @agenda.push(Task { rank, next }, is_more_promising)
}

fn is_more_promising(a: Task, b: Task) -> Bool { a.rank > b.rank }

// `index` is where the node is in the search, and its score is docked for this many spares.
fn Node.rank(self, index: Size, spares: Size) -> Rank {
  Rank { refuted_at: @refuted_at, score: @frontier.started - spare_penalty * spares, node: index }
}

// Makes a task's next move, and puts any others back on the agenda.
fn Search.pursue(edit self, task: Task, model: Model<State, Call, Result>, edit budget: Budget) {
  require task.rank.node < @nodes.size
  claim never panics
  claim keeps_account(old budget, budget, fails)
  claim @has_grown_from(old self)
  claim if (old self).is_sound(model) { @is_sound(model) }
  claim if succeeds { @has_paid_for_growth(budget, old self, old budget) }
  claim if succeeds and (old self).is_consistent(model) {
    @is_consistent(model) and @has_dealt_with(task, model)
  }

  index = task.rank.node
  node = @nodes[index]
  if node.refuted_at <= @reach or @is_retired[index] { return }
  @states.sweep(node.depth())
  if task.next < node.frontier.waiting.size {
    @schedule(index, task.next + 1)
    @try_waiting(index, task.next, model, edit budget)
  } else {
    groups = started_groups(@timeline, @timeline.now(node.frontier))
    @try_spares(index, groups, model, edit budget)
  }
}

fn Search.try_waiting(
  edit self,
  parent: Size,
  place: Size,
  model: Model<State, Call, Result>,
  edit budget: Budget,
) {
  require parent < @nodes.size, place < @nodes[parent].frontier.waiting.size
  claim never panics
  claim keeps_account(old budget, budget, fails)
  claim @has_grown_from(old self)
  claim if (old self).is_sound(model) { @is_sound(model) }
  claim if succeeds { budget.left < old budget.left }
  claim if succeeds and (old self).is_consistent(model) {
    @is_consistent(model) and @has_tried(@nodes[parent], place, model)
  }

  restore(edit @states, parent, @nodes, @timeline, model, edit budget)
  from = @nodes[parent]
  budget.spend(from.cost())
  index = from.frontier.waiting[place]
  operation = @timeline.finished[index]
  (state, result) = from.step(@states.get(parent), operation.call, model)
  refuted_at = if result == operation.result {
    from.refuted_at
  } else {
    min(from.refuted_at, operation.finish)
  }

  if refuted_at <= @reach { return }

  last = Link { parent, id: operation.id, source: :finished(index) }
  frontier = Frozen.of(@timeline.after(from.frontier, place))
  node = Node<State> {
    known: proof_only(Known { state }),
    frontier,
    used: from.used,
    refuted_at,
    last,
  }

  @offer(node, state, model, edit budget)
}

fn Search.try_spares(
  edit self,
  parent: Size,
  spares: [Spare],
  model: Model<State, Call, Result>,
  edit budget: Budget,
) {
  require parent < @nodes.size
  proved require every spare in spares { spare.is_in(@timeline) }
  spec was_consistent = (old self).is_consistent(model)
  claim never panics
  claim keeps_account(old budget, budget, fails)
  claim @has_grown_from(old self)
  claim if (old self).is_sound(model) { @is_sound(model) }
  claim if succeeds { @has_paid_for_growth(budget, old self, old budget) }
  claim if succeeds and was_consistent {
    @is_consistent(model)
      and every spare in spares { @has_tried_spare(@nodes[parent], spare, model) }
  }

  for at, spare in spares {
    // What's claimed of the whole call holds after each spare.
    invariant keeps_account(old budget, budget, false)
    invariant @has_grown_from(old self) and @has_paid_for_growth(budget, old self, old budget)
    invariant if (old self).is_sound(model) { @is_sound(model) }
    invariant if was_consistent {
      @is_consistent(model)
        and every done in 0..at { @has_tried_spare(@nodes[parent], spares[done], model) }
    }

    spec before = self
    @try_spare(parent, spare, model, edit budget)
    proof if was_consistent {
      prove every done in 0..at + 1 { @has_tried_spare(@nodes[parent], spares[done], model) } by {
        spare_stays_tried(before, self, parent, spares[done], model)
      }
    }
  }
}

// Makes the earliest of a spare's calls that the node hasn't made, if that has started.
fn Search.try_spare(
  edit self,
  parent: Size,
  spare: Spare,
  model: Model<State, Call, Result>,
  edit budget: Budget,
) {
  require parent < @nodes.size
  proved require spare.is_in(@timeline)
  claim never panics
  claim keeps_account(old budget, budget, fails)
  claim @has_grown_from(old self)
  claim if (old self).is_sound(model) { @is_sound(model) }
  claim if succeeds { budget.left < old budget.left }
  claim if succeeds and (old self).is_consistent(model) {
    @is_consistent(model) and @has_tried_spare(@nodes[parent], spare, model)
  }

  from = @nodes[parent]
  restore(edit @states, parent, @nodes, @timeline, model, edit budget)
  budget.spend(from.cost())
  next = spare.next_call(from.used.count(other => other == spare), @timeline) else return
  if next.start > @timeline.now(from.frontier) { return }

  last = Link { parent, id: next.id, source: :spare(spare) }
  (state, _) = from.step(@states.get(parent), last.call(@timeline), model)
  node = Node<State> {
    known: proof_only(Known { state }),
    frontier: from.frontier,
    used: from.used_with(spare, @kinds),
    refuted_at: min(from.refuted_at, next.until),
    last,
  }

  spec offered = node
  prove if (old self).is_consistent(model) or (old self).is_sound(model) {
    node.makes_spare(from, spare, next.id, @timeline, model)
  }

  @offer(node, state, model, edit budget)
  proof if (old self).is_consistent(model) {
    offer_is_a_try(self, @nodes[parent], offered, spare, next.id, model)
  }
}

// Adds a node to the tree, unless one that's there can do all that it can.
fn Search.offer(
  edit self,
  take node: Node<State>,
  take state: State,
  model: Model<State, Call, Result>,
  edit budget: Budget,
) {
  proved require node.last is some(link) and link.is_within(@nodes.size, @timeline)
  proved require node.frontier.started <= @timeline.finished.size
  proved require identical(state, node.known.state)
  spec could_rebuild = can_rebuild(old @states, old @nodes, old @timeline, model)
  spec follows = (old node).follows_its_link(old @nodes, old @timeline, model)
  claim never panics
  claim keeps_account(old budget, budget, fails)
  claim @has_grown_from(old self) and budget.left <= old budget.left
  claim if could_rebuild and follows { can_rebuild(@states, @nodes, @timeline, model) }
  claim if follows and (old self).is_sound(model) and (old self).is_earned(old node, model) {
    @is_sound(model)
  }

  claim if succeeds and could_rebuild {
    any kept in @nodes { kept.is_as_good_as(old node, @kinds) }
  }

  claim if succeeds
      and follows
      and (old self).is_consistent(model)
      and @timeline.is_frontier((old node).frontier) {
    @is_consistent(model)
  }

  // Asking whether the new node covers a rival is the second half of a comparison that was paid
  // for.
  claim before Node<State>.covers(a, _, b, _, _) {
    identical(a, old node) or has_just_paid(max(a.price(), b.price()))
  }

  edit rivals = @visited.get_or_insert((node.frontier, model.hash(state)), [])
  for at, rival in rivals {
    invariant Node.covers.calls.size == at
    invariant Node.step.calls.size + at <= old budget.left - budget.left
    invariant is_what_is_left(budget, old budget.left) and not has_run_out()
    invariant @states.held.size == @nodes.size
    invariant if could_rebuild { are_states_of(@states, @nodes) }
    invariant every earlier in rivals[..at] { @states.held[earlier] is not none }

    restore(edit @states, rival, @nodes, @timeline, model, edit budget)
    budget.spend(max(node.cost(), @nodes[rival].cost()))
    if @nodes[rival].covers(@states.get(rival), node, state, @kinds) { return }
  }

  for at, rival in rivals {
    invariant Node.covers.calls.size == rivals.size + at
    invariant @is_retired.size == old @is_retired.size
    invariant every index, is_retired in @is_retired {
      if could_rebuild and is_retired and not (old @is_retired)[index] {
        index < @nodes.size and node.is_as_good_as(@nodes[index], @kinds)
      }
    }

    if node.covers(state, @nodes[rival], @states.get(rival), @kinds) { @is_retired[rival] = true }
  }

  rivals.retain(rival => not @is_retired[rival])
  index = @nodes.size
  rivals.push(index)

  now = @timeline.now(node.frontier)
  if min(now, node.refuted_at) > @reach { (@best, @reach) = (index, min(now, node.refuted_at)) }
  @states.push(state, node.depth())
  @nodes.push(node)
  @is_retired.push(false)
  @schedule(index, 0)
}
