// The work that a search may still do. A unit pays for one step of the model, or for one comparison
// with something that the search has already seen.

pub type Budget { pub readonly left: Size }
pub data Exhausted {}

pub fn Budget.new(units: Size) -> Budget { Budget { left: units } }

pub fn Budget.spend(edit self) fails Exhausted {
  claim if old @left == 0 { fails and @left == 0 } else { succeeds and @left == old @left - 1 }

  if @left == 0 { fail Exhausted {} }
  @left -= 1
}
