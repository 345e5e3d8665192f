// What a network partition leaves: calls that hang while others go by, and are then rejected. These
// are about the work that it takes to find where such a history fails.

import random { Rng }
import ../../linearisable { Event, Model, Prefix, check }
import ../../test/support/append_log { items_with_stuck, stuck_write }
import ../../test/support/cost { least_budget }
import ../../test/support/counter { stuck_adds }
import ../../test/support/outcomes { is_expected }
import ../../test/support/reference
import ../../test/support/register

test "a stuck write that's read and then rejected is found, whether it landed first or late" {
  ahead = each(5_000, 4_990, 0)
  expect check(stuck_write(5_000, ahead), append_log.model(), 20_000)
    == :illegal(Prefix { size: 10_004, order: items_with_stuck(5_000, ahead) + [0] })
}

test "a stuck write that landed last is found without a hash" {
  expect check(stuck_write(400, 400), append_log.unhashed_model(), 20_000)
    == :illegal(Prefix { size: 804, order: items_with_stuck(400, 400) + [0] })
}

// The same history, but its rejected calls never return.
fn as_timeouts<State, Call: Copy, Result: Copy>(
  history: [Event<Call, Result>],
  model: Model<State, Call, Result>,
) -> List<Event<Call, Result>> {
  history.filter(event => not (event is :finish(_, result) and model.is_rejection(result)))
}

// Up to three writes hang, from any point in the log's first half. The one that's rejected last
// lands `distance` calls from its start or from the read.
test "a stuck write that landed near either end costs a few passes for each place nearer" (
  seed: Int,
) {
  var rng = random.new(seed)
  model = if rng.chance(0.5) { append_log.model() } else { append_log.unhashed_model() }
  appends = 100 + rng.below(100)
  (stuck, before, distance) = (1 + rng.below(3), rng.below(appends / 2), rng.below(6))
  is_late = each(false, true)
  ahead = if is_late { appends - distance } else { before + distance }

  var history = stuck_write(appends, ahead)[1..].list()
  for id in reverse -stuck..0 { history.insert(2 * before, :start(id, :append(id))) }
  for id in -stuck..-1 { history.insert(history.size - 1, :finish(id, :busy)) }

  // A pass makes each call once. A late write should cost what it does as a timeout, once the
  // history is known to fail without it. An early one takes a pass for each place ahead of it, and
  // with no hash, each point in that pass is compared with those of the others.
  deleted = reference.without_rejected(history, model)
  pass = least_budget(budget => check(deleted, model, budget))
  passes = stuck * (distance + 1)
  enough = if is_late {
    pass + stuck * pass + least_budget(budget => check(as_timeouts(history, model), model, budget))
  } else {
    pass + passes * passes * pass
  }

  expect check(history, model, 4 * enough)
    == :illegal(Prefix { size: history.size, order: items_with_stuck(appends, ahead) + [0] })
}

test "equal rejected calls that can't explain a read fail at that read" {
  model = each(counter.model(), counter.unhashed_model())
  (adds, budget) = each((13, 10_000), (300, 10_000_000))
  expect check(stuck_adds(List.filled(adds, 1), adds + 1), model, budget)
    == :illegal(Prefix { size: adds + 2, order: [] })
}

test "a read of half of some equal rejected calls fails once too few are open" {
  model = each(counter.model(), counter.unhashed_model())
  (adds, budget, failure) = each((14, 10_000, 24), (300, 10_000_000, 453))
  seen = adds / 2
  expect check(stuck_adds(List.filled(adds, 1), seen), model, budget)
      is :illegal(Prefix { size, order })
    and size == failure
    and order[..seen].sorted() == List.filled_by(seen, at => seen + 1 + at)
    and order[seen..] == [0]
}

// Adds of 1, or of 1 and 2, that hang. Between their starts, other adds succeed, and different ones
// are rejected at once. Returns the events, the amounts that hang by their ids, and the total.
fn hanging_adds(edit rng: Rng) -> (counter.History, Map<Int, Int>, Int) {
  (amounts, successes, rejections) = (1 + rng.below(2), rng.below(3), 20 * rng.below(2))
  var history = counter.History(), hanging = Map<Int, Int>(), total = 0
  for _ in 0..16 + rng.below(8) {
    amount = 1 + rng.below(amounts)
    hanging[history.size] = amount
    history.push(:start(history.size, :add(amount)))
    for _ in 0..rng.below(successes + 1) {
      history += [:start(history.size, :add(1)), :finish(history.size, :done)]
      total += 1
    }

    for _ in 0..rejections {
      history += [:start(history.size, :add(100 + history.size)), :finish(history.size, :busy)]
    }
  }

  (history, hanging, total)
}

// Whether some of these ones and twos add up to `sum`.
fn can_make(sum: Int, amounts: [Int]) -> Bool {
  0 <= sum <= amounts.sum() and (sum % 2 == 0 or amounts.has(1))
}

test "equal calls cost about what timeouts do, however they start and are rejected" (seed: Int) {
  var rng = random.new(seed)
  model = if rng.chance(0.5) { counter.model() } else { counter.unhashed_model() }
  (starts, hanging, total) = hanging_adds(edit rng)

  // To rule out a read, the search has to try all that the timeouts could have done.
  timeouts = starts + [:start(-1, :get), :finish(-1, :total(-1))]
  var enough: Size = 100
  while check(timeouts, model, enough) is :undecided(_) { enough += enough / 2 }

  // Some may never return. The read may see any number of them, or more than there are.
  var rejected = hanging.keys()
  match rng.below(3) {
    0 => rejected.reverse()
    1 => rng.shuffle(edit rejected)
    else => {}
  }

  if rng.chance(0.5) { rejected.retain(id => id % 3 != 0) }
  seen = rng.below(hanging.values().sum() + 5)
  var history = starts + [:start(-1, :get), :finish(-1, :total(total + seen))], open = copy hanging
  var failure = if can_make(seen, open.values()) { none } else { some(history.size) }
  for id in rejected {
    history.push(:finish(id, :busy))
    _ = open.swap_remove(id)
    if failure is none and not can_make(seen, open.values()) { failure = history.size }
  }

  expect is_expected(check(history, model, 4 * enough), failure)
}

test "equal rejected calls still count if too many others are open between them to be matched" {
  var history: register.History = [:start(1, :swap(0, 1))]
  for id in 100..170 { history.push(:start(id, :swap(id, 0))) }
  history += [:start(2, :swap(0, 1)), :start(3, :get), :finish(3, :value(1))]
  for id in 100..170 { history.push(:finish(id, :busy)) }
  (first, second) = each((1, 2), (2, 1))
  history += [:finish(first, :busy), :finish(second, :busy)]
  expect check(history, register.busy_model(), 1_000_000)
    == :illegal(Prefix { size: history.size, order: [second, 3] })
}
