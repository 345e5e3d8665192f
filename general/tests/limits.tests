// The histories that README.md says are decided on ten million units, under "What it can decide".

import random
import ../../linearisable { Event, Model, check }
import ../../test/support/append_log { stuck_write }
import ../../test/support/counter { stuck_adds }
import ../../test/support/register
import ../../test/support/simulation { Load }

const budget = 10_000_000

// Checks a legal history, or else the same with a last read that nothing explains.
fn expect_decided<Call: Equal + Copy + Owned, Result: Equal + Copy + Owned>(
  history: List<Event<Call, Result>>,
  model: Model<Int, Call, Result>,
  bad_read: (Call, Result)?,
) {
  if bad_read is some((call, reply)) {
    expect check(history + [:start(-1, call), :finish(-1, reply)], model, budget)
        is :illegal(prefix)
      and prefix.size == history.size + 2
  } else {
    expect check(history, model, budget) is :legal(_)
  }
}

test "a register is decided with this many clients and timeouts" {
  set_time_limit(120s)
  (clients, timeouts, values, is_failing) = each(
    (14, 0.0, 1_000, false),
    (12, 0.0, 1_000, true),
    (5, 0.1, 1_000, false),
    (5, 0.02, 1_000, true),
    (5, 0.2, 5, false),
    (5, 0.2, 5, true),
  )
  var rng = random.new(0)
  load = Load { calls: 1_000, clients, timeouts }
  history = simulation.record(register.model(), load, edit rng, (edit dice, id, _) => {
    if dice.chance(0.5) { :get } else { :set(id % values) }
  })

  expect_decided(history, register.model(), if is_failing { (:get, :value(-1)) } else { none })
}

test "a counter with one client is decided with this many timeouts" {
  set_time_limit(120s)
  (timeouts, amounts, is_failing) =
    each((0.05, 100, false), (0.02, 100, true), (0.2, 1, false), (0.2, 1, true))
  var rng = random.new(0)
  load = Load { calls: 1_000, clients: 1, timeouts }
  history = simulation.record(counter.model(), load, edit rng, (edit dice, _, _) => {
    if dice.chance(0.5) { :get } else { :add(1 + dice.below(amounts)) }
  })

  expect_decided(history, counter.model(), if is_failing { (:get, :total(-1)) } else { none })
}

test "a bad get is found after this many adds, whether they time out or are rejected" {
  set_time_limit(120s)
  (model, amounts) = each(
    (counter.model(), List.filled_by(13, at => Int(at + 1))),
    (counter.unhashed_model(), List.filled_by(10, at => Int(at + 1))),
    (counter.unhashed_model(), List.filled(900, 1)),
  )
  history = stuck_adds(amounts, -1)
  size = amounts.size + 2
  expect check(history[..each(size, history.size)], model, budget) is :illegal(prefix)
    and prefix.size == size
}

test "a log this long is decided with no hash, if its first append timed out and landed at once" {
  set_time_limit(120s)
  history = stuck_write(350, 0)
  expect check(history[..history.size - 1], append_log.unhashed_model(), budget) is :legal(_)
}
