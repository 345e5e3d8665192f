// Checks whether a recorded history of overlapping calls could have happened one at a time.

pub module

import ./history
import ./model

pub type Event<Call, Result> = history.Event<Call, Result>
pub type Malformed = history.Malformed
pub type Reason = history.Reason
pub type Model<State, Call, Result> = model.Model<State, Call, Result>
