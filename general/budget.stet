// The work that a search may still do. A unit pays for one step of the model, or for one comparison
// with a node that the search has already seen, and `Node.cost` adds to that while many calls are
// open. `Search.revisit` also pays for looking at the rejected calls that are open. README.md gives
// the prices.

pub type Budget { pub readonly left: Size }
pub data Exhausted {}

pub fn Budget.new(units: Size) -> Budget { Budget { left: units } }

pub fn Budget.spend(edit self, units: Size) fails Exhausted {
  claim fails == (units > old @left)
  claim @left == if succeeds { old @left - units } else { old @left }

  if units > @left { fail Exhausted {} }
  @left -= units
}
