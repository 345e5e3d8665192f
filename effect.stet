// When each call took effect, which is how both checks merge their parts' orderings into one.

// A call that takes effect just before the event at position `at`, while it's open.
pub data Effect { id: Int, at: Size }

// One ordering of the calls, given the effects of each key or queue in turn. To sort them by when
// they took effect respects real time, and a stable sort keeps each key's or queue's own order.
pub fn in_order(take effects: List<Effect>) -> List<Int> {
  claim never panics
  claim any sorted: List<Effect> {
    is_stable_sort(sorted, old effects) and result == ids_of(sorted)
  }

  effects.sort_by_int(effect => effect.at)
  effects.map(effect => effect.id)
}

pub spec fn is_stable_sort(sorted: [Effect], effects: [Effect]) -> Bool {
  sorted.sorted((a, b) => a.at < b.at) and keeps_ties(sorted, effects, (a, b) => a.at < b.at)
}

pub spec fn ids_of(effects: [Effect]) -> List<Int> { effects.map(effect => effect.id) }
