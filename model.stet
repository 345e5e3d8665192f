// What a system is meant to do when its calls are made one at a time.

// `step` gives the state after a call, and the call's result. It has to treat calls that are `==`
// alike, and states too.
//
// `hash` only affects the work that a search takes, provided that equal states have equal hashes.
// Give one if the same calls can lead to many states, as they do in a queue. Without it, the search
// compares each of those states with all the others.
//
// `is_rejection` says which results promise that their call did nothing. Such a call counts as
// never made. An error that leaves the effect unknown, such as a timeout, isn't a rejection.
pub data Model<State, Call, Result> {
  initial: State,
  step: fn(State, Call) -> (State, Result),
  hash: fn(State) -> u64 = no_hash,
  is_rejection: fn(Result) -> Bool = no_rejections,
}

fn no_hash<State>(_state: State) -> u64 { 0 }

pub fn no_rejections<Result>(_result: Result) -> Bool { false }
