// The work that a call has done, and what it was charged. Both are read from the calls that it has
// made, so they don't rely on the search's own accounts.

part of search

// Its steps of the model and its comparisons come to no more than `units`. One comparison may call
// `covers` in both directions.
pub spec fn has_worked_within(units: Int) -> Bool {
  2 * Node.step.calls.size + Node.covers.calls.size <= 2 * units
}

// It was refused a charge, which only happens if that's more than is left.
pub spec fn has_run_out() -> Bool { Budget.spend failed _ }

// The first charge comes out of all the units, and each later one out of what the last one left.
pub spec fn is_what_is_left(budget: Budget, units: Int) -> Bool {
  if Budget.spend called {
    last Budget.spend(previous, _) returned _ and budget.left == previous.left
  } else {
    budget.left == units
  }
}

spec fn has_just_paid(price: Int) -> Bool {
  last Budget.spend(_, units) returned _ and units == price
}

// The price that README.md gives.
spec fn Node.price(self) -> Int { 1 + (@frontier.waiting.size + @used.size) / 32 }

// All its work was paid for, and it only gave up because it ran out.
spec fn keeps_account(had: Budget, has: Budget, gave_up: Bool) -> Bool {
  has_worked_within(had.left - has.left)
    and gave_up == has_run_out()
    and (gave_up or is_what_is_left(has, had.left))
}
