// Between them, the parts' searches have found a legal ordering of the whole prefix.

part of parts

pub spec fn Parts.is_sound(self, model: Model<State, Call, Result>) -> Bool {
  (every search in @searches { search.is_sound(model) }) and are_owners_of(@owners, @searches)
}

spec fn are_owners_of<State: Equal + Copy + Owned, Call: Equal + Copy + Owned, Result: Equal + Copy + Owned>(
  owners: [Size?],
  searches: [Search<State, Call, Result>],
) -> Bool {
  every index, search in searches {
    search.timeline.end == owners.size
      and (every operation in search.timeline.finished {
        operation.finish < owners.size and owners[operation.finish] == index
      })
      and every operation in search.timeline.rejected {
        operation.finish < owners.size and owners[operation.finish] == index
      }
  }
}

spec fn have_other_returns<Call, Result>(
  one: Timeline<Call, Result>,
  other: Timeline<Call, Result>,
) -> Bool {
  (every operation in one.finished { not other.has_finish(operation.finish) })
    and every operation in one.rejected { not other.has_finish(operation.finish) }
}

proof fn returns_are_apart<State, Call, Result, Part: Key>(
  history: [Event<Call, Result>],
  model: Model<State, Call, Result>,
  key: fn(Call) -> Part,
  one: MapEntry<Part, Timeline<Call, Result>>,
  other: MapEntry<Part, Timeline<Call, Result>>,
) {
  require is_well_formed(history), one.key != other.key
  require one.value.lays_out(history, model, key, one.key),
    other.value.lays_out(history, model, key, other.key)
  claim have_other_returns(one.value, other.value)
}

// Each call is in exactly one part.
pub spec fn Parts.shares_out(self, history: [Event<Call, Result>]) -> Bool {
  opaque
  (every at, event in history {
    if event is :start(_, _) {
      any search in @searches { search.timeline.has_start(at) }
    }
  }) and are_disjoint(@searches, history.size)
}

spec fn are_disjoint<State: Equal + Copy + Owned, Call: Equal + Copy + Owned, Result: Equal + Copy + Owned>(
  searches: [Search<State, Call, Result>],
  size: Int,
) -> Bool {
  every j in 0..searches.size {
    every i in 0..j {
      every at in 0..size {
        not (searches[i].timeline.has_start(at) and searches[j].timeline.has_start(at))
      }
    }
  }
}

pub spec fn Parts.has_reached(self, size: Int) -> Bool {
  size <= @owners.size and every search in @searches { size <= search.reach }
}

spec fn paths_of<State: Equal + Copy + Owned, Call: Equal + Copy + Owned, Result: Equal + Copy + Owned>(
  searches: [Search<State, Call, Result>],
  size: Int,
) -> List<Effect> {
  searches.flat_map(search => search.best_path(size))
}

pub proof fn Parts.has_found_a_legal_order<State, Call, Result, Part: Key>(
  self,
  history: [Event<Call, Result>],
  size: Size,
  model: Model<State, Call, Result>,
  key: fn(Call) -> Part,
  order: [Int],
) {
  spec effects = paths_of(@searches, size)

  require is_well_formed(history), @is_split_of(history, model, key), @shares_out(history)
  require @is_sound(model), @has_reached(size), size <= history.size
  require any sorted: List<Effect> { is_stable_sort(sorted, effects) and order == ids_of(sorted) }

  claim is_legal(history[..size], model, key, order)

  paths_mix(self, history, size, model, key, @searches.size)
  prove every at, event in history[..size] {
    if event is :finish(id, recorded) and not model.is_rejection(recorded) { has_call(effects, id) }
  } by {
    if event is :finish(id, _) { return_has_a_search(self, history, model, key, at, id) }
  }

  prove every sorted: List<Effect> {
    if is_stable_sort(sorted, effects) { is_legal(history[..size], model, key, ids_of(sorted)) }
  } by {
    sorted_mixture_is_legal(sorted, effects, history[..size], model, key)
  }
}

proof fn return_has_a_search<State: Equal + Copy + Owned, Call: Equal + Copy + Owned, Result: Equal + Copy + Owned, Part: Key>(
  parts: Parts<State, Call, Result>,
  history: [Event<Call, Result>],
  model: Model<State, Call, Result>,
  key: fn(Call) -> Part,
  at: Int,
  id: Int,
) {
  require is_well_formed(history), parts.is_split_of(history, model, key), parts.shares_out(history)
  require 0 <= at < history.size, history[at].finishes(id)
  claim if history[at] is :finish(_, recorded) and not model.is_rejection(recorded) {
    any search in parts.searches {
      any operation in search.timeline.finished { operation.id == id and operation.finish == at }
    }
  }
}

// The paths of the first `count` searches.
proof fn paths_mix<State: Equal + Copy + Owned, Call: Equal + Copy + Owned, Result: Equal + Copy + Owned, Part: Key>(
  parts: Parts<State, Call, Result>,
  history: [Event<Call, Result>],
  size: Size,
  model: Model<State, Call, Result>,
  key: fn(Call) -> Part,
  count: Int,
) {
  require is_well_formed(history), parts.is_split_of(history, model, key), parts.shares_out(history)
  require parts.is_sound(model), parts.has_reached(size), size <= history.size
  require 0 <= count <= parts.searches.size
  decreases count

  spec effects = paths_of(parts.searches[..count], size)
  claim is_mixture(effects, history[..size], model, key)
  claim every effect in effects {
    is_among(effect.id, parts.searches[..count], history[..size])
  }

  claim every search in parts.searches[..count] {
    every operation in search.timeline.finished {
      if operation.finish < size { has_call(effects, operation.id) }
    }
  }

  if count > 0 {
    paths_mix(parts, history, size, model, key, count - 1)
    search = parts.searches[count - 1]
    earlier = paths_of(parts.searches[..count - 1], size)
    path = search.best_path(size)
    prove every part: Part {
      if search.timeline.lays_out(history, model, key, part) {
        is_mixture(effects, history[..size], model, key)
          and (every effect in path { is_among(effect.id, [search], history[..size]) })
          and every operation in search.timeline.finished {
            if operation.finish < size { has_call(path, operation.id) }
          }
      }
    } by {
      search.has_found_a_trail(history, size, model, key, part)
      prove every effect in earlier { not has_key(history[..size], effect.id, key, part) }
      another_trail_mixes(earlier, path, history[..size], model, key, part)
    }
  }
}

// One of the searches has the call.
spec fn is_among<State: Equal + Copy + Owned, Call: Equal + Copy + Owned, Result: Equal + Copy + Owned>(
  id: Int,
  searches: [Search<State, Call, Result>],
  history: [Event<Call, Result>],
) -> Bool {
  history.find_where(event => event.starts(id)) is some(at)
    and any search in searches { search.timeline.has_start(at) }
}
