// The states that a search has in memory, by the index of their node.
//
// A state may be as large as the history, so to hold them all can take quadratic memory. Only those
// near where the search is working are held, and checkpoints from which it can rebuild the rest.
// A node's depth is the number of finished calls that it has made.

// Ordinary backtracking goes less far than this, so it finds its states still held.
const least_stride = 128

type Stride = Size where it >= least_stride

pub type States<State: Owned> {
  pub readonly held: List<State?>,
  // The depth between checkpoints, and how far away a state may be and still be near.
  stride: Stride,
  loose: List<Loose> = [],  // The states that are held, apart from the checkpoints.
  survivors: Size = 0,      // How many of those the last sweep left.
  rebuilt: Size = 0,
}
  claim @held.size > 0 and @held[0] is not none
  claim every entry in @loose { 0 < entry.index < @held.size }

type Loose { index: Size, depth: Size }

// With this stride, there are about as many depths near the search as there are with checkpoints.
pub fn States.new(take initial: State, max_depth: Size) -> States<State> {
  claim identical(result.held, [some(old initial)])

  States { held: [some(initial)], stride: max(least_stride, max_depth.isqrt()) }
}

pub fn States.get(self, index: Size) -> read State {
  require index < @held.size, @held[index] is not none

  @held[index] else panic("it's required to be held")
}

// Holds the state of a new node.
pub fn States.push(edit self, take state: State, depth: Size) {
  claim identical(@held, old @held + [some(old state)])

  @held.push(state)
  if depth % @stride != 0 { @loose.push(Loose { index: @held.size - 1, depth }) }
}

// Holds a state that had been dropped.
pub fn States.put_back(edit self, index: Size, take state: State, depth: Size) {
  require 0 < index < @held.size
  claim @held.size == old @held.size
  claim every other in 0..@held.size {
    identical(@held[other], if other == index { some(old state) } else { (old @held)[other] })
  }

  @held[index] = state
  @rebuilt = @rebuilt.plus_capped(1)
  if depth % @stride != 0 { @loose.push(Loose { index, depth }) }
}

// Drops the states that are far from `depth`, once there are enough to pay for looking.
pub fn States.sweep(edit self, depth: Size) {
  claim @held.size == old @held.size
  claim every index, state in @held { state is none or identical(state, (old @held)[index]) }

  // A search that keeps coming back is left its states, so it never rebuilds more than twice as
  // many as it has nodes.
  if @loose.size < 2 * @survivors + @stride or @rebuilt > @held.size { return }

  for entry in @loose {
    if (entry.depth - depth).abs() > @stride { @held[entry.index] = none }
  }

  @loose.retain(entry => @held[entry.index] is not none)
  @survivors = @loose.size
}
