// Records histories of a simulated system that follows its model, so they're always legal.

import random { Rng }
import ../../history { Event }
import ../../model { Model }

// A client gives up on a call with the chance `timeouts`. Half of those calls have taken effect.
pub data Load { calls: Size, clients: Size, timeouts: F64 = 0.0 }

// With this chance, the system does nothing for a call, and returns `result`.
pub data Rejection<Result> { chance: F64, result: Result }

type Client<Call, Result> = idle | calling(Int, Call) | answered(Int, Result)

pub fn record<State: Copy + Owned, Call: Copy + Owned, Result: Copy + Owned>(
  model: Model<State, Call, Result>,
  load: Load,
  edit rng: Rng,
  choose: fn(edit Rng, Int, State) -> Call,
  rejection: Rejection<Result>? = none,
) -> List<Event<Call, Result>> {
  var history = List<Event<Call, Result>>(), state = copy model.initial, started = 0
  var clients = List.filled(load.clients, Client<Call, Result>.idle)
  while started < load.calls or clients.any(client => client is not :idle) {
    edit client = clients[rng.below(load.clients)]
    if client is not :idle and rng.chance(load.timeouts / 2.0) {
      client = :idle
      continue
    }

    match replace(edit client, :idle) {
      :idle => if started < load.calls {
        call = choose(edit rng, started, state)
        history.push(:start(started, call))
        client = :calling(started, call)
        started += 1
      }
      :calling(id, _) if rejection is some(Rejection { chance, result }) and rng.chance(chance) =>
        client = :answered(id, result)
      :calling(id, call) => {
        (next, result) = model.step(state, call)
        state = next
        client = :answered(id, result)
      }
      :answered(id, result) => history.push(:finish(id, result))
    }
  }

  history
}
