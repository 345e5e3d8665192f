// Calls that the server rejected. agreement.tests has the random histories with those.

import random
import ../../linearisable { Malformed, Prefix, Verdict, check, check_by_key }
import ../../test/support/counter
import ../../test/support/register { History }
import ../../test/support/simulation { Load, Rejection }
import ../../test/support/store { on }

const budget = 10_000_000

fn verdict(history: History) -> Verdict { check(history, register.busy_model(), budget) }

fn split_verdict(history: store.History) -> Verdict {
  check_by_key(history, store.busy_model(), store.key, budget)
}

fn read_after_a_rejected_write(seen: Int) -> History {
  [
    :start(1, :set(7)),
    :finish(1, :done),
    :start(2, :set(8)),
    :finish(2, :busy),
    :start(3, :get),
    :finish(3, :value(seen)),
  ]
}

test "a rejected write changes nothing, and is left out of the ordering" {
  expect verdict(read_after_a_rejected_write(7)) == :legal([1, 3])
}

test "by default, no result is a rejection" {
  expect check(read_after_a_rejected_write(7), register.model(), budget)
    == :illegal(Prefix { size: 4, order: [1] })
}

test "a read of a rejected write fails, at a size that counts the write's events" {
  expect verdict(read_after_a_rejected_write(8)) == :illegal(Prefix { size: 6, order: [1] })
}

test "an undecided size counts a rejected call's events" {
  expect check(read_after_a_rejected_write(7), register.busy_model(), 1) == :undecided(5)
}

test "a read can be rejected too, and a call that never returned may still take effect" {
  history: History = [
    :start(1, :set(7)),
    :start(2, :get),
    :finish(2, :busy),
    :start(3, :get),
    :finish(3, :value(7)),
  ]
  expect verdict(history) == :legal([1, 3])
}

test "a rejected call is left out when it overlaps others, or is the only one" {
  history: History = [
    :start(1, :set(7)),
    :start(2, :get),
    :finish(2, :value(0)),
    :finish(1, :busy),
    :start(3, :get),
    :finish(3, :value(0)),
  ]
  expect verdict(history) == :legal([2, 3])
  expect verdict([:start(1, :set(7)), :finish(1, :busy)]) == :legal([])
}

test "a rejected call is left out of a history that's split by key" {
  history: store.History = [
    :start(1, on("x", :set(7))),
    :finish(1, :busy),
    :start(2, on("y", :set(7))),
    :finish(2, :done),
    :start(3, on("y", :get)),
    :finish(3, :value(7)),
    :start(4, on("x", :get)),
    :finish(4, :value(7)),
    :start(5, on("x", :get)),
    :finish(5, :value(0)),
  ]
  expect split_verdict(history) == :illegal(Prefix { size: 8, order: [2, 3] })
}

test "a rejected call's events still have to pair up, and its id can't be used again" {
  rejected: History = [:start(1, :set(7)), :finish(1, :busy)]
  expect verdict(rejected + [:finish(1, :done)]) fails Malformed {
    at: 2,
    id: 1,
    reason: :finished_twice,
  }

  expect verdict(rejected + [:start(1, :set(7))]) fails Malformed {
    at: 2,
    id: 1,
    reason: :started_twice,
  }

  expect verdict(rejected + [:finish(2, :busy)]) fails Malformed {
    at: 2,
    id: 2,
    reason: :never_started,
  }
}

test "20,000 calls by 5 clients, with one in five rejected, are decided either way" {
  var rng = random.new(1)
  history = simulation.record(
    register.model(),
    Load { calls: 20_000, clients: 5 },
    edit rng,
    (edit dice, id, _) => if dice.chance(0.5) { :get } else { :set(id) },
    Rejection<register.Reply> { chance: 0.2, result: :busy },
  )
  made = history.filter_map(event => match event {
    :finish(id, reply) if reply is not :busy => some(id)
    else => none
  })

  expect 15_500 < made.size < 16_500
  expect verdict(history) is :legal(order) and order.sorted() == made.sorted()
  expect verdict(history + [:start(-1, :get), :finish(-1, :value(-1))])
    is :illegal(Prefix { size: 40_002, .. })
}

test "a write that's read and then rejected fails at its rejection" {
  // Until then, the write is open, and the history is legal.
  history: History = [:start(1, :set(7)), :start(2, :get), :finish(2, :value(7)), :finish(1, :busy)]
  expect verdict(history[..3].list()) == :legal([1, 2])
  expect verdict(history) == :illegal(Prefix { size: 4, order: [1, 2] })
}

test "a read that either of two rejected writes explains fails at the later rejection" {
  (first, second) = each((1, 2), (2, 1))
  history: History = [
    :start(1, :set(7)),
    :start(2, :set(7)),
    :start(3, :get),
    :finish(3, :value(7)),
    :finish(first, :busy),
    :finish(second, :busy),
  ]
  expect verdict(history) == :illegal(Prefix { size: 6, order: [second, 3] })
}

test "another key can fail between a write's being read and its rejection" {
  history: store.History = [
    :start(1, on("x", :set(7))),
    :start(2, on("x", :get)),
    :finish(2, :value(7)),
    :start(3, on("y", :get)),
    :finish(3, :value(9)),
    :finish(1, :busy),
  ]
  expect split_verdict(history) == :illegal(Prefix { size: 5, order: [1, 2] })
}

test "a state that's rebuilt includes a call that's rejected later" {
  // The search has dropped the total that call 0 read by the time that it sees the result.
  hung: counter.History = [:start(-1, :add(1_000)), :start(-2, :add(7))]
  history = hung + counter.stalled_read(600, 7, 7 + 50) + [:finish(-1, :busy), :finish(-2, :busy)]
  expect check(history, counter.unhashed_model(), budget) is :illegal(Prefix { size, order })
    and size == history.size
    and order[0] == -2
    and order[51] == 0
}
