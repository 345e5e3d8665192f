import system { FakeLog, FakeStdout }

test "the queue's trace is legal, and the database's stale read is found" {
  var stdout = FakeStdout.new()
  code = with Console = edit stdout, Log = FakeLog.new() { main() }
  expect code == 0
  expect stdout.out.utf8_lossy().lines() == [
    "queue: legal, in the order [2, 1, 3]",
    "database: nothing explains finish(4, value(0)), after the calls [2, 1, 3]",
  ]
}

test "a queue that gives an item twice, or loses one, fails there" {
  for reply in [queue.Reply.popped(20), :empty] {
    history = queue_trace() + [:start(4, :pop), :finish(4, reply)]
    expect check(history, queue.model(), budget) is :illegal(prefix) and prefix.size == 8
  }
}
