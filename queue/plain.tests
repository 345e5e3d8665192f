// The pushes overlap, and call 3 never returns.
fn sample() -> List<Event<Text, Text>> {
  [
    :start(1, :push("rx", "a")),
    :start(2, :push("rx", "b")),
    :finish(1, :done),
    :finish(2, :done),
    :start(3, :pop("rx")),
    :start(4, :pop("rx")),
    :finish(4, :item("b")),
    :start(5, :pop("tx")),
    :finish(5, :empty),
  ]
}

test "an ordering has to give every result, with or without the open pop" {
  expect verify(sample(), [2, 1, 4, 5]) and verify(sample(), [1, 2, 3, 4, 5])
  expect not verify(sample(), [1, 2, 4, 5]) and not verify(sample(), [2, 1, 3, 4, 5])
}

test "an ordering has to keep to real time, and have each call that returned once" {
  expect not verify(sample(), [5, 2, 1, 4])
  expect not verify(sample(), [2, 1, 4]) and not verify(sample(), [2, 1, 4, 5, 5])
}
