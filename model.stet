// What a system is meant to do when its calls are made one at a time.

// `step` gives the state after a call, and the call's result. It has to treat calls that are `==`
// alike, and states too.
pub data Model<State, Call, Result> { initial: State, step: fn(State, Call) -> (State, Result) }
