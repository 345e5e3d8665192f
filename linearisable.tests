import random
import sim
import tasks
import ./test/support/counter
import ./test/support/hashes { hash_list }
import ./test/support/register { History }
import ./test/support/simulation { Load }
import ./test/support/store { on }

fn verdict(history: History) -> Verdict { check(history, register.model(), 1_000) }

expect verdict([]) == :legal([])
expect verdict([:finish(1, :done)]) fails Malformed { at: 0, id: 1, reason: :never_started }

test "overlapping calls go in whichever order gives their results" {
  for (seen, order) in [(0, [2, 1]), (5, [1, 2])] {
    history: History = [
      :start(1, :set(5)),
      :start(2, :get),
      :finish(1, :done),
      :finish(2, :value(seen)),
    ]
    expect verdict(history) == :legal(order.list())
  }
}

test "a stale read fails at its return, whatever follows" {
  history: History = [
    :start(1, :set(5)),
    :finish(1, :done),
    :start(2, :get),
    :finish(2, :value(0)),
    :start(3, :get),
    :finish(3, :value(9)),
  ]
  expect verdict(history) == :illegal(Prefix { size: 4, order: [1] })
}

test "a call that never returned may take effect late, or never" {
  history: History = [
    :start(1, :set(5)),
    :start(2, :get),
    :finish(2, :value(0)),
    :start(3, :get),
    :finish(3, :value(5)),
  ]
  expect verdict(history) == :legal([2, 1, 3])
  expect verdict(history[..3].list()) == :legal([2])
}

test "a call that never returned can't take effect before it started" {
  history: History = [:start(1, :get), :finish(1, :value(5)), :start(2, :set(5))]
  expect verdict(history) == :illegal(Prefix { size: 2, order: [] })
}

test "a call that never returned can't take effect twice" {
  history: History = [
    :start(1, :set(5)),
    :start(2, :swap(5, 6)),
    :finish(2, :done),
    :start(3, :get),
    :finish(3, :value(5)),
  ]
  expect verdict(history) == :illegal(Prefix { size: 5, order: [1, 2] })
}

test "a call's result doesn't count against a prefix that ends before its return" {
  // Only the swap explains the read, which is fine until the swap says that it was refused.
  history: History = [
    :start(1, :swap(0, 5)),
    :start(2, :get),
    :finish(2, :value(5)),
    :start(3, :get),
    :finish(3, :value(5)),
    :finish(1, :refused),
  ]
  expect verdict(history) == :illegal(Prefix { size: 6, order: [1, 2, 3] })
}

test "a budget that's too small leaves a history undecided, and says how far it got" {
  history: History = [:start(1, :set(5)), :finish(1, :done), :start(2, :get), :finish(2, :value(5))]
  expect check(history, register.model(), 0) == :undecided(1)
  expect check(history, register.model(), 1) == :undecided(3)
  expect check(history, register.model(), 2) == :legal([1, 2])
}

test "a search that would take for ever stops" {
  // To rule out the read, the search would have to try 2^60 sets of writes.
  var history = History()
  for id in 1..=60 { history.push(:start(id, :set(id))) }
  history += [:start(0, :get), :finish(0, :value(-1))]
  for id in 1..=60 { history.push(:finish(id, :done)) }
  expect check(history, register.model(), 20_000) == :undecided(61)
}

test "the parts' orderings are merged by real time" {
  history: store.History = [
    :start(1, on("x", :set(5))),
    :finish(1, :done),
    :start(2, on("y", :get)),
    :finish(2, :value(0)),
    :start(3, on("x", :get)),
    :finish(3, :value(5)),
  ]
  expect check_by_key(history, store.model(), store.key, 100) == :legal([1, 2, 3])
}

test "of two keys that fail, the one that fails first is reported" {
  history: store.History = [
    :start(1, on("x", :get)),
    :start(2, on("y", :get)),
    :finish(2, :value(7)),
    :finish(1, :value(7)),
  ]
  expect check_by_key(history, store.model(), store.key, 100)
    == :illegal(Prefix { size: 3, order: [] })
}

test "a key that's too hard doesn't hide an earlier failure of another" {
  var history = store.History()
  for id in 1..=60 { history.push(:start(id, on("hard", :set(id)))) }
  history += [:start(61, on("easy", :get)), :finish(61, :value(-1))]
  history += [:start(62, on("hard", :get)), :finish(62, :value(-1))]
  expect check_by_key(history, store.model(), store.key, 100)
    == :illegal(Prefix { size: 62, order: [] })
}

fn append(log: List<Int>, entry: Int) -> (List<Int>, Bool) { (log + [entry], true) }

test "a hash saves comparing the many states that the same calls can lead to" {
  // The appends can go in 720 orders, and none of them explains the last result.
  var history = List<Event<Int, Bool>>()
  for id in 1..=6 { history.push(:start(id, id)) }
  for id in 1..=6 { history.push(:finish(id, true)) }
  history += [:start(7, 7), :finish(7, false)]

  plain = Model<List<Int>, Int, Bool> { initial: [], step: append }
  expect check(history, plain, 5_000) == :undecided(13)
  expect check(history, Model { ..plain, hash: hash_list }, 5_000)
    is :illegal(Prefix { size: 14, .. })
  expect check(history, plain, 500_000) is :illegal(Prefix { size: 14, .. })
}

// The same entries, added in another order, make an equal Set with another hash.
fn hash_in_order(entries: Set<Int>) -> u64 { hash_list(entries.keys()) }

fn insert(entries: Set<Int>, entry: Int) -> (Set<Int>, Bool) {
  (entries.union(Set.of([entry])), true)
}

test "a hash that differs for equal states costs work, and doesn't change the verdict" {
  var history = List<Event<Int, Bool>>()
  for id in 1..=6 { history.push(:start(id, id)) }
  for id in 1..=6 { history.push(:finish(id, true)) }
  failing = history + [:start(7, 7), :finish(7, false)]

  plain = Model<Set<Int>, Int, Bool> { initial: Set(), step: insert }
  unsteady = Model { ..plain, hash: hash_in_order }
  expect check(history, unsteady, 1_000) is :legal(_)
  expect check(failing, plain, 1_000) is :illegal(Prefix { size: 14, .. })
  expect check(failing, unsteady, 1_000) == :undecided(13)
  expect check(failing, unsteady, 5_000) is :illegal(Prefix { size: 14, .. })
}

// Stores a number, and returns the one that it replaced.
fn exchange(stored: F64, next: F64) -> (F64, F64?) { (next, stored) }

test "a result that holds a NaN never matches, even if the model gives a NaN too" {
  model = Model { initial: 0.0, step: exchange }
  for number in [1.5, 0.0 / 0.0] {
    history: List<Event<F64, F64?>> = [
      :start(1, number),
      :finish(1, 0.0),
      :start(2, 2.0),
      :finish(2, number),
    ]
    expect check(history, model, 100)
      == if number.is_nan() { :illegal(Prefix { size: 4, order: [1] }) } else { :legal([1, 2]) }
  }
}

test "a NaN in a call, a state or the result of an open call does no harm" {
  // Only call 3 explains the last result, and it would have returned a NaN.
  history: List<Event<F64, F64?>> = [
    :start(1, 0.0 / 0.0),
    :finish(1, 0.0),
    :start(2, 0.0 / 0.0),
    :start(3, 5.0),
    :start(4, 6.0),
    :finish(4, 5.0),
  ]
  expect check(history, Model { initial: 0.0, step: exchange }, 100) == :legal([1, 3, 4])
}

// 0.0 and -0.0 are equal, so a model isn't allowed to tell them apart as this one does.
fn count_plus_zeros(count: Int, number: F64) -> (Int, Int) {
  (count + Int(number.bits() == 0), count)
}

test "a model that doesn't treat equal calls alike gets a panic, and not a bad ordering" {
  history: List<Event<F64, Int>> = [:start(1, 0.0), :start(2, -0.0), :start(3, 1.0), :finish(3, 2)]
  model = Model { initial: 0, step: count_plus_zeros }
  sim.allow_panics(1)
  expect tasks.isolated(() => check(history, model, 100)) fails tasks.StopReport { .. }
}

test "writes that never returned aren't tried in every combination" {
  var history = History()
  for id in 1..=40 { history.push(:start(id, :set(id))) }
  history += [:start(0, :get), :finish(0, :value(-1))]
  expect check(history, register.model(), 50_000) == :illegal(Prefix { size: 42, order: [] })
}

test "an unfinished call isn't wasted on a read that another order explains" {
  // Call 4 can read 1 if the writes go 3, 2. Call 6 then needs the write that never returned.
  history: History = [
    :start(1, :set(1)),
    :start(2, :set(1)),
    :start(3, :set(2)),
    :finish(2, :done),
    :finish(3, :done),
    :start(4, :get),
    :finish(4, :value(1)),
    :start(5, :set(3)),
    :finish(5, :done),
    :start(6, :get),
    :finish(6, :value(1)),
  ]
  expect verdict(history) == :legal([3, 2, 4, 5, 1, 6])
}

// Each of the reads needs a write of its own that never returned.
fn reads_of_lost_writes(writes: Int, reads: Int) -> History {
  var history = History()
  for id in 0..writes { history.push(:start(id, :set(1))) }
  for id in writes..writes + 2 * reads by 2 {
    history += [:start(id, :get), :finish(id, :value(1))]
    history += [:start(id + 1, :set(0)), :finish(id + 1, :done)]
  }

  history
}

test "equal calls that never returned are counted, and not tried in every combination" {
  expect verdict(reads_of_lost_writes(40, 40)) is :legal(order) and order.size == 120
  expect verdict(reads_of_lost_writes(40, 41)) is :illegal(prefix) and prefix.size == 202
}

test "equal calls that never returned still count if they're too far apart to be grouped" {
  var history = reads_of_lost_writes(2, 2)
  for id in 100..200 { history.insert(1, :start(id, :swap(id, id))) }
  expect verdict(history) is :legal(_)
}

test "a state that's rebuilt includes the calls that never returned" {
  // The search has dropped the total that call 0 read by the time that it sees the result.
  lost: counter.History = [:start(-1, :add(1_000)), :start(-2, :add(7))]
  model = Model { initial: 0, step: counter.model().step }
  expect check(lost + counter.stalled_read(600, 7, 7 + 50), model, 100_000) is :legal(order)
    and order[0] == -2
    and order[51] == 0
}

test "a legal history with many timeouts takes little work for each call" {
  var rng = random.new(each(0..4))
  load = Load { calls: 3_000, clients: 5, timeouts: 0.02 }
  history = simulation.record(register.model(), load, edit rng, (edit dice, id, value) => {
    [register.Call.get, :set(id), :swap(value, id)][dice.below(3)]
  })

  expect check(history, register.model(), 200 * load.calls) is :legal(_)
}

test "a step costs more while very many calls are open, since it takes more time and memory" {
  var history = History()
  for id in 0..1_000 { history.push(:start(id, :set(id))) }
  for id in 0..1_000 { history.push(:finish(id, :done)) }
  expect check(history, register.model(), 10_000) is :undecided(_)
  expect check(history, register.model(), 20_000) is :legal(_)
}
