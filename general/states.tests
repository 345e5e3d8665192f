// The states of a line of nodes, each of which is its own depth.
fn line(size: Size) -> States<Int> {
  var states = States<Int>.new(0, size)
  for depth in 1..=size {
    states.push(depth, depth)
    states.sweep(depth)
  }

  states
}

fn count_held(states: States<Int>) -> Int { states.held.count(state => state is not none) }

test "a long line keeps its checkpoints and its newest states, and few others" {
  states = line(40_000)
  for depth in 0..=40_000 {
    if depth % 200 == 0 or depth >= 40_000 - 200 { expect states.get(depth) == depth }
  }

  expect count_held(states) <= 4 * 200
}

test "a search that goes to and fro rebuilds no more than twice as many states as it has" {
  var states = line(2_000), rebuilt = 0
  for _ in 0..10 {
    for depth in 1..=2_000 {
      states.sweep(depth)
      if states.held[depth] is none {
        states.put_back(depth, depth, depth)
        rebuilt += 1
      }
    }
  }

  expect 2_000 < rebuilt <= 2 * 2_000
  expect count_held(states) == 2_001
}
