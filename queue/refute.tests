import ../test/support/queue_calls { pop, push }
import ./trace { Reply }

type Trace = List<Event<Int, Int>>

test "an item that's popped too soon, or again, is impossible" {
  expect is_impossible(pop(2, 0, :item(1)) + push(1, 0, 1), 2)
  expect is_impossible(push(1, 0, 1) + pop(2, 0, :item(1)) + pop(3, 0, :item(1)), 3)
  expect not is_impossible(push(1, 0, 1) + pop(2, 0, :item(1)), 2)
}

test "a pop can't pass an item, unless an open pop may have taken it" {
  reply = each(Reply<Int>.item(2), :empty)
  open: Trace = [:start(3, :pop(0)), :start(4, :pop(0))]
  expect is_impossible(push(1, 0, 1) + push(2, 0, 2) + pop(5, 0, reply) + open, 5)
  expect not is_impossible(push(1, 0, 1) + push(2, 0, 2) + open + pop(5, 0, reply), 5)
  expect is_impossible(
    push(1, 0, 1) + push(2, 0, 2) + open + pop(5, 0, reply) + pop(6, 0, :item(1)),
    5,
  )
}

test "only a pop that has returned can be impossible" {
  expect not is_impossible(push(1, 0, 1) + [:start(2, :pop(0))], each(1, 2, 3))
}
