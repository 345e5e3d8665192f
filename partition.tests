// What a partition leaves: calls that hang while others go by, and are then rejected. These are
// about the work that it takes to find where such a history fails.

import ./linearisable { Prefix, check }
import ./test/support/append_log { items_with_stuck, stuck_write }

test "a stuck write that's read and then rejected is found, whether it landed first or late" {
  ahead = each(5_000, 4_990, 0)
  expect check(stuck_write(5_000, ahead), append_log.model(), 20_000)
    == :illegal(Prefix { size: 10_004, order: items_with_stuck(5_000, ahead) + [0] })
}

test "a stuck write that landed last is found without a hash" {
  expect check(stuck_write(400, 400), append_log.unhashed_model(), 20_000)
    == :illegal(Prefix { size: 804, order: items_with_stuck(400, 400) + [0] })
}
