// The keys' orderings make a legal one of the whole history, once they're joined and sorted by when
// their calls took effect.

import ../../effect { Effect, ids_of, is_stable_sort }
import ../../history { Event, is_well_formed }
import ../../legal {
  call_of, has_the_calls, is_legal, is_rejected, replays, respects_real_time, state_after,
}
import ../../model { Model }
import ./trail { final_state, gives_results, has_call, has_key, is_timely, is_trail }

// Some keys' trails, interleaved in any way.
pub spec fn is_mixture<State: Copy, Call: Copy, Result: Equal + Copy, Part: Key>(
  effects: [Effect],
  history: [Event<Call, Result>],
  model: Model<State, Call, Result>,
  key: fn(Call) -> Part,
) -> Bool {
  every part: Part {
    is_trail(with_key(effects, history, key, part), history, model, key, part)
  }
}

pub spec fn with_key<Call: Copy, Result, Part: Key>(
  effects: [Effect],
  history: [Event<Call, Result>],
  key: fn(Call) -> Part,
  part: Part,
) -> List<Effect> {
  effects.filter(effect => has_key(history, effect.id, key, part))
}

pub proof fn sorted_mixture_is_legal<State: Copy, Call: Copy, Result: Equal + Copy, Part: Key>(
  sorted: [Effect],
  effects: [Effect],
  history: [Event<Call, Result>],
  model: Model<State, Call, Result>,
  key: fn(Call) -> Part,
) {
  require is_well_formed(history),
    is_mixture(effects, history, model, key),
    is_stable_sort(sorted, effects)
  require every effect in effects { call_of(history, effect.id) is not none }
  require every event in history {
    if event is :finish(id, recorded) and not model.is_rejection(recorded) { has_call(effects, id) }
  }

  claim is_legal(history, model, key, ids_of(sorted))

  prove every part: Part {
    with_key(sorted, history, key, part) == with_key(effects, history, key, part)
  } by {
    sorting_keeps_a_sorted_part(sorted, effects, effect => has_key(history, effect.id, key, part))
  }

  prove every effect in effects { sorted.has(effect) }

  mixture_replays(sorted, history, model, key)
  prove every effect in sorted {
    is_timely(effect, history) and not is_rejected(history, model, effect.id)
  } by {
    if call_of(history, effect.id) is some(call) {
      prove with_key(sorted, history, key, key(call)).has(effect)
    }
  }

  prove every j in 0..sorted.size {
    every i in 0..j { sorted[i].id != sorted[j].id }
  } by {
    if call_of(history, sorted[j].id) is some(call) {
      filter_keeps_order(sorted, effect => has_key(history, effect.id, key, key(call)), i, j)
    }
  }

  prove every id in ids_of(sorted) { not is_rejected(history, model, id) }
  prove has_the_calls(history, model, ids_of(sorted))
  prove respects_real_time(history, ids_of(sorted))
}

proof fn filter_keeps_order(effects: [Effect], is_kept: fn(Effect) -> Bool, i: Int, j: Int) {
  require 0 <= i < j < effects.size
  claim if is_kept(effects[i]) and is_kept(effects[j]) {
    appears_before(effects.filter(is_kept), effects[i], effects[j])
  }

  if j < effects.size - 1 {
    filter_keeps_order(effects[..effects.size - 1], is_kept, i, j)
  }
}

proof fn filter_has_no_other_order(effects: [Effect], is_kept: fn(Effect) -> Bool, i: Int, j: Int) {
  spec kept = effects.filter(is_kept)

  require 0 <= i < j < kept.size

  claim appears_before(effects, kept[i], kept[j])

  if j < effects[..effects.size - 1].filter(is_kept).size {
    filter_has_no_other_order(effects[..effects.size - 1], is_kept, i, j)
  }
}

// A stable sort doesn't reorder effects that are in order among themselves.
proof fn sorting_keeps_a_sorted_part(
  sorted: [Effect],
  effects: [Effect],
  is_kept: fn(Effect) -> Bool,
) {
  spec before = effects.filter(is_kept)
  spec after = sorted.filter(is_kept)

  require is_stable_sort(sorted, effects)
  require every j in 0..before.size {
    every i in 0..j {
      before[i].id != before[j].id and before[i].at <= before[j].at
    }
  }

  claim after == before

  permutation_filter(sorted, effects, is_kept)
  prove every j in 0..after.size {
    every i in 0..j { appears_before(before, after[i], after[j]) }
  } by {
    filter_has_no_other_order(sorted, is_kept, i, j)
    if after[i].at == after[j].at { prove appears_before(effects, after[i], after[j]) }
  }

  same_members_sorted(after, before, (a, b) => appears_before(before, a, b))
}

proof fn mixture_replays<State: Copy, Call: Copy, Result: Equal + Copy, Part: Key>(
  effects: [Effect],
  history: [Event<Call, Result>],
  model: Model<State, Call, Result>,
  key: fn(Call) -> Part,
) {
  require every effect in effects { call_of(history, effect.id) is not none }
  require every part: Part {
    gives_results(with_key(effects, history, key, part), history, model)
  }

  claim replays(history, model, key, ids_of(effects))
  claim every part: Part {
    identical(
      state_after(history, model, key, ids_of(effects), part),
      final_state(with_key(effects, history, key, part), history, model),
    )
  }

  if effects.last() is some(last) {
    earlier = effects[..effects.size - 1]
    prove every part: Part {
      with_key(effects, history, key, part)
        == with_key(earlier, history, key, part)
          + if has_key(history, last.id, key, part) { [last] } else { [] }
    }

    prove every part: Part {
      gives_results(with_key(earlier, history, key, part), history, model)
    }

    mixture_replays(earlier, history, model, key)
    prove ids_of(effects) == ids_of(earlier) + [last.id]
  }
}

pub proof fn another_trail_mixes<State: Copy, Call: Copy, Result: Equal + Copy, Part: Key>(
  effects: [Effect],
  trail: [Effect],
  history: [Event<Call, Result>],
  model: Model<State, Call, Result>,
  key: fn(Call) -> Part,
  part: Part,
) {
  require is_mixture(effects, history, model, key), is_trail(trail, history, model, key, part)
  require every effect in effects { not has_key(history, effect.id, key, part) }
  claim is_mixture(effects + trail, history, model, key)

  prove every other: Part {
    with_key(effects + trail, history, key, other)
      == if other == part { trail } else { with_key(effects, history, key, other) }
  }
}
