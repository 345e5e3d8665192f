// Tries the rejected calls, once the main search has run out of moves.
//
// A rejected call may have taken effect in a prefix that ends before its return. That can't make a
// history legal, but it can make it fail later. So each node is revisited once, to make the
// rejected calls that are open there, and the main search goes on from the new nodes.
//
// A call that hung may have taken effect as soon as it started, or just before it was seen. Each
// place that's tried can cost a pass over all the calls after it, so an order that starts from the
// wrong end takes quadratic work. Two orders therefore take turns. With half of the work each, it
// costs about twice what the better one would.

part of search

// The likeliest nodes are those that the agenda would take first: good for longest, and furthest
// on.
type Order = oldest | likeliest

// The order keeps its turn until the budget has less than `floor` left.
type Turn { order: Order, floor: Size }

type Revisits {
  // The rejected calls, latest start first. One may be dropped once the search reaches its return.
  suspects: List<Size>,
  // The nodes that have been revisited are the first `in_order`, and those in `early`.
  in_order: Size = 0,
  early: Set<Size> = Set(),
  // The nodes to revisit early, out of the first `ranked`. They're only ranked once that's needed.
  leads: Heap<Rank> = Heap(),
  ranked: Size = 0,
}

fn Revisits.new<Call, Result>(timeline: Timeline<Call, Result>) -> Revisits {
  claim if timeline.is_in_order() { are_suspects(result.suspects, timeline.rejected, 0) }

  suspects = List<Size>.filled_by(timeline.rejected.size, at => timeline.rejected.size - 1 - at)
  prove every index in 0..suspects.size { suspects.has(index) }

  Revisits { suspects }
}

fn Revisits.is_done(self, nodes: Size) -> Bool { @in_order >= nodes }
fn Revisits.has(self, index: Size) -> Bool { index < @in_order or @early.has(index) }

// Revisits the next node, in whichever order has its turn. After that node, it makes each rejected
// call that could lead further than the search has got.
fn Search.revisit(
  edit self,
  edit turn: Turn?,
  model: Model<State, Call, Result>,
  edit budget: Budget,
) {
  require not @revisits.is_done(@nodes.size)
  spec was_exhaustive = (old self).is_exhaustive(model) and old @agenda.size == 0
  claim never panics
  claim keeps_account(old budget, budget, fails)
  claim before Budget.spend(purse, _) { is_what_is_left(purse, old budget.left) }
  claim before Node<State>.step<Call, Result>(node) { has_just_paid(node.price()) }
  claim identical(@timeline, old @timeline) and @reach >= old @reach
  claim if (old self).is_sound(model) { @is_sound(model) }
  claim if succeeds {
    @has_paid_for_growth(budget, old self, old budget)
      and (budget.left < old budget.left
        or @revisits.left(@nodes.size) < (old @revisits).left(old @nodes.size))
  }

  claim if succeeds and was_exhaustive { @is_exhaustive(model) }

  current = next_turn(turn, budget.left)
  turn = current
  lead = if current.order is :likeliest { @revisits.next_lead(@nodes) } else { none }
  parent = lead else @revisits.in_order
  if not @revisits.has(parent) and @nodes[parent].refuted_at > @reach and not @is_retired[parent] {
    now = @timeline.now(@nodes[parent].frontier)
    open = open_suspects(edit @revisits.suspects, @timeline.rejected, now, @reach)
    if not open.is_empty() {
      // Only one of a kind is tried, so the steps may not pay for looking at them all.
      budget.spend(open.size / calls_per_unit)
      chosen = @kinds.last_to_return(open, @nodes[parent].used, @timeline.rejected)
      @states.sweep(@nodes[parent].depth())
      @try_spares(parent, chosen, model, edit budget)
      proof if was_exhaustive { chosen_stand_in(self, @nodes[parent], open, chosen, model) }
    }
  }

  spec tried = self
  prove if was_exhaustive { @has_revisited(parent, model) } by {
    if (old @revisits).has(parent) { stays_revisited(old self, self, parent, model) }
  }

  if lead is none { @revisits.in_order += 1 } else { @revisits.early.add(parent) }
  proof if was_exhaustive {
    stays_revisited(tried, self, parent, model)
    revisit_stays_exhaustive(old self, self, parent, model)
  }
}

// What one order spends past its floor is what the other may then spend.
fn next_turn(turn: Turn?, left: Size) -> Turn {
  current = turn else return Turn { order: :oldest, floor: left }
  if left >= current.floor { return current }

  overspent = current.floor - left
  Turn {
    order: if current.order is :oldest { :likeliest } else { :oldest },
    floor: max(left - overspent, 0),
  }
}

// The most promising node that this hasn't given before.
fn Revisits.next_lead<State>(edit self, nodes: [Node<State>]) -> Size? {
  proved require @has_leads_within(nodes.size)
  claim never panics
  claim identical(self, Revisits { ..old self, leads: @leads, ranked: @ranked })
  claim @has_leads_within(nodes.size)
  claim if result is some(index) { index < nodes.size }
  claim @left(nodes.size) == (old self).left(nodes.size) - Int(result is not none)

  for index in @ranked..nodes.size {
    invariant @leads.size == old @leads.size + index - @ranked

    @leads.push(nodes[index].rank(index, nodes[index].used.size), outranks)
  }

  @ranked = nodes.size
  @leads.pop(outranks)?.node
}

fn outranks(a: Rank, b: Rank) -> Bool { a > b }

// The suspects that have started by `now`, and return after `reach`. Those that return sooner are
// dropped for good, since the budget doesn't pay for passing over them.
fn open_suspects<Call, Result>(
  edit suspects: List<Size>,
  rejected: [Operation<Call, Result>],
  now: Size,
  reach: Size,
) -> List<Size> {
  proved require every index in suspects { index < rejected.size }
  claim never panics
  claim every index in suspects { index < rejected.size }
  claim every index in result { index < rejected.size and rejected[index].start <= now }
  claim if are_suspects(old suspects, rejected, reach) {
    are_suspects(suspects, rejected, reach) and every index, operation in rejected {
      if operation.start <= now and operation.finish > reach { result.has(index) }
    }
  }

  next_to_start = suspects.find_last_where(index => rejected[index].start > now) else -1
  var open = suspects.split_off(next_to_start + 1)
  open.retain(index => rejected[index].finish > reach)
  suspects.extend(open)
  open
}
