import ./trace { Reply }

type Trace = List<Event<Int, Int>>

// A push's item is its id.
fn push(id: Int) -> Trace { [:start(id, :push(0, id)), :finish(id, :done)] }
fn pop(id: Int, reply: Reply<Int>) -> Trace { [:start(id, :pop(0)), :finish(id, reply)] }

test "an item that's popped too soon, or again, is impossible" {
  expect is_impossible(pop(2, :item(1)) + push(1), 2)
  expect is_impossible(push(1) + pop(2, :item(1)) + pop(3, :item(1)), 3)
  expect not is_impossible(push(1) + pop(2, :item(1)), 2)
}

test "a pop can't pass an item, unless an open pop may have taken it" {
  reply = each(Reply<Int>.item(2), :empty)
  open: Trace = [:start(3, :pop(0)), :start(4, :pop(0))]
  expect is_impossible(push(1) + push(2) + pop(5, reply) + open, 5)
  expect not is_impossible(push(1) + push(2) + open + pop(5, reply), 5)
  expect is_impossible(push(1) + push(2) + open + pop(5, reply) + pop(6, :item(1)), 5)
}

test "only a pop that has returned can be impossible" {
  expect not is_impossible(push(1) + [:start(2, :pop(0))], each(1, 2, 3))
}
