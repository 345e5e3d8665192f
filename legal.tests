import ./test/support/register { History }

fn accepts(history: History, order: List<Int>) -> Bool {
  verify(history, register.model(), _ => (), order)
}

expect accepts([], [])

test "an ordering has to give every recorded result" {
  history: History = [:start(1, :set(5)), :start(2, :get), :finish(1, :done), :finish(2, :value(0))]
  expect accepts(history, [2, 1])
  expect not accepts(history, [1, 2])
}

test "a call can't go ahead of one that finished before it began" {
  history: History = [
    :start(1, :get),
    :start(2, :get),
    :finish(1, :value(0)),
    :start(3, :get),
    :finish(2, :value(0)),
    :finish(3, :value(0)),
  ]
  expect accepts(history, [1, 2, 3]) and accepts(history, [2, 1, 3]) and accepts(history, [1, 3, 2])
  expect not accepts(history, [3, 1, 2]) and not accepts(history, [3, 2, 1])
  expect not accepts(history, [2, 3, 1])
}

test "a call that finished is there once, and no call is made up" {
  history: History = [:start(1, :get), :finish(1, :value(0))]
  expect accepts(history, [1])
  expect not accepts(history, []) and not accepts(history, [1, 1]) and not accepts(history, [1, 2])
}

test "an unfinished call can be left out, or go anywhere after the calls that it followed" {
  history: History = [
    :start(1, :get),
    :finish(1, :value(0)),
    :start(2, :get),
    :start(3, :get),
    :finish(3, :value(0)),
  ]
  expect accepts(history, [1, 3]) and accepts(history, [1, 2, 3]) and accepts(history, [1, 3, 2])
  expect not accepts(history, [2, 1, 3]) and not accepts(history, [1, 2, 3, 2])
}

test "calls with different keys don't see each other" {
  history: History = [:start(1, :set(5)), :finish(1, :done), :start(2, :get), :finish(2, :value(0))]
  expect verify(history, register.model(), call => call is :get, [1, 2])
  expect not verify(history, register.model(), call => call is :get, [2, 1])
  expect not accepts(history, [1, 2])
}

expect not accepts([:finish(1, :done)], [1])

test "a rejected call has to be left out, once it has returned" {
  model = register.busy_model()
  history: History = [:start(1, :set(5)), :start(2, :get), :finish(2, :value(0)), :finish(1, :busy)]
  expect verify(history, model, same_key, [2])
  expect not verify(history, model, same_key, [2, 1]) and not verify(history, model, same_key, [])
  expect verify(history[..3], model, same_key, [2, 1])
  expect not accepts(history, [2])
}
