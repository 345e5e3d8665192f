// Measures a check's work, for the tests.

import ./linearisable { Verdict }

// The smallest budget that gives a definite verdict.
pub fn least_budget<E>(run: fn(Size) -> Verdict fails E) -> Size {
  var low: Size = 0, high: Size = 1_000_000
  expect run(high) is not :undecided(_)
  while low < high {
    middle = (low + high) / 2
    if run(middle) is :undecided(_) { low = middle + 1 } else { high = middle }
  }

  low
}
