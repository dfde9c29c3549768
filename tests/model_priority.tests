// Compares the order of `free` and `after_cancel` with the model's, on random snapshots.

import stuck { Condition, Waiter, analyze }
import ./helpers/checks { expect_only_reordered, expect_rules }
import ./helpers/generators {
  Id, protect_some, random_snapshot, widened, with_priority, with_random_priorities,
}
import ./helpers/model { is_valid_order, priority_of }

test "the rules hold for any snapshot with priorities" (seed: Int, is_protecting: Bool) {
  waiters = with_random_priorities(random_snapshot(seed, 8), seed)
  expect_rules(if is_protecting { protect_some(waiters, seed) } else { waiters })
}

test "priorities put the most urgent first, and change nothing else" {
  most_waiters = each(8, 40)
  for seed in 0..500 {
    waiters = with_random_priorities(random_snapshot(seed, most_waiters), seed)
    expect_only_reordered(waiters)
    expect_only_reordered(protect_some(waiters, seed))
  }
}

test "for any four conditions, priorities put the most urgent first, and change nothing else" (
  conditions: [Condition<Id>; 4],
  priorities: [Int; 4],
) {
  expect_only_reordered(List.filled_by(4, id => Waiter {
    id,
    waits: widened(conditions[id]),
    priority: priorities[id],
  }))
}

test "a list is simply sorted by priority whenever its waiters can proceed in that order" {
  var moved = 0
  for seed in 0..1500 {
    waiters = with_random_priorities(random_snapshot(seed, 8), seed)
    (plain, report) = (analyze(with_priority(waiters, 0)), analyze(waiters))
    lists: List<(List<Int>, List<Int>, List<Int>)> = [
      ([], plain.free, report.free),
      (plain.free + plain.cancel, plain.after_cancel, report.after_cancel),
    ]

    for (given, before, after) in lists {
      sorted = before.sorted_by(id => -priority_of(waiters, id))
      if is_valid_order(waiters, given, sorted) {
        expect after == sorted
        if sorted != before { moved += 1 }
      }
    }
  }

  expect moved >= 100
}

test "a priority that everyone shares changes nothing" (seed: Int, priority: Int) {
  waiters = protect_some(random_snapshot(seed, 80), seed)
  expect analyze(with_priority(waiters, priority)) == analyze(waiters)
}
