// What a system is meant to do when its calls are made one at a time.

// `step` gives the state after a call, and the call's result. It has to treat calls that are `==`
// alike, and states too.
//
// `hash` only affects the work that a search takes, provided that equal states have equal hashes.
// Give one if the same calls can lead to many states, as they do in a queue. Without it, the search
// compares each of those states with all the others.
pub data Model<State, Call, Result> {
  initial: State,
  step: fn(State, Call) -> (State, Result),
  hash: fn(State) -> u64 = no_hash,
}

fn no_hash<State>(_state: State) -> u64 { 0 }
