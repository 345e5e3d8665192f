// Measures a check's work.

import ../../linearisable { Verdict }

// The smallest budget that gives a definite verdict.
pub fn least_budget<E>(run: fn(Size) -> Verdict fails E) -> Size {
  var low: Size = 0, high: Size = 1_000_000
  if run(high) is :undecided(_) { panic("a million units should be enough") }
  while low < high {
    middle = (low + high) / 2
    if run(middle) is :undecided(_) { low = middle + 1 } else { high = middle }
  }

  low
}
