// A hash for the models whose state is a list.

// It depends on the order of the items.
pub fn hash_list(items: List<Int>) -> u64 {
  var mixed: u64 = 0
  for item in items { mixed = mixed *% 1_000_003 +% u64.wrap(item) }
  mixed
}
