// Compares the cancel set's cost with the cheapest, on either side of `exact_up_to`.

import stuck { Waiter, analyze }
import ./helpers/checks { expect_plans, expect_sound_cancel }
import ./helpers/generators { dense_tangle, hard_cores, random_snapshot }
import ./helpers/model { all_except, cost_of, lowest_cost, sets_cheaper_than, stuck_after }
import ./helpers/shapes { tangle }

test "on tangles of 24 waiters, the heuristics average within 4% of the cheapest" {
  var estimated: i128 = 0, cheapest: i128 = 0
  for seed in 0..200 {
    waiters = tangle(seed, 24)
    estimated += analyze(waiters, exact_up_to: 0).cancel_cost
    cheapest += analyze(waiters, exact_up_to: 24).cancel_cost
  }

  expect cheapest < estimated and estimated * 100 <= cheapest * 104
}

test "a core of up to 16 waiters loses the cheapest set that there is" {
  for waiters in hard_cores(each(9..=16)) {
    report = analyze(waiters)
    expect_sound_cancel(waiters, report, stuck_after(waiters, []))
    for cheaper in sets_cheaper_than(waiters, report.cancel_cost) {
      expect not stuck_after(waiters, cheaper).is_empty()
    }
  }
}

test "a core in which most have to be canceled loses the cheapest set too" {
  for seed in 0..100 {
    waiters = dense_tangle(seed, 10 + seed % 5)
    var known = Map<List<Int>, i128>()
    expect analyze(waiters).cancel_cost == lowest_cost(waiters, [], edit known)
  }
}

test "if canceling one waiter would do, the heuristics never cost more than that" (seed: Int) {
  waiters = random_snapshot(seed, 12)
  report = analyze(waiters, exact_up_to: 0)
  for at, core in report.cores {
    for id in core {
      if stuck_after(waiters, all_except(waiters, core) + [id]).is_empty() {
        expect report.plans[at].cost <= cost_of(waiters, [id])
      }
    }
  }
}

test "a core of 17 is only searched if the caller raises the limit to 17" {
  for waiters in hard_cores(17) {
    guess = analyze(waiters, exact_up_to: 0)
    expect analyze(waiters) == guess
    expect analyze(waiters, exact_up_to: 17).cancel_cost < guess.cancel_cost
  }
}

test "`exact_up_to` is a limit on each core, and not on the snapshot" {
  behind = List.filled_by(20, n => Waiter { id: 100 + n, waits: :on(0) })
  apart = Waiter { id: 200, waits: :on(200), cost: 7 }
  for waiters in hard_cores(16) {
    expect analyze([apart] + waiters + behind).cancel_cost == 7 + analyze(waiters).cancel_cost
  }
}

test "a core of 16 that waits through protected locks is still searched exactly" {
  for waiters in hard_cores(16) {
    holders = waiters.map(waiter => Waiter { ..waiter, waits: :on(100 + waiter.id) })
    locks = waiters.map(waiter => Waiter { ..waiter, id: 100 + waiter.id, cancelable: false })
    expect analyze(holders + locks).cancel_cost == analyze(waiters).cancel_cost
  }
}

test "a large core with few cancelable members loses the cheapest set" {
  for seed in 0..150 {
    var waiters = random_snapshot(seed, 30)
    if seed % 2 == 0 { waiters = tangle(seed, 10 + seed % 10) }
    for at, edit waiter in waiters { waiter.cancelable = at < 7 }
    report = analyze(waiters, exact_up_to: 7)
    expect_sound_cancel(waiters, report, stuck_after(waiters, []))
    expect_plans(waiters, report, 7)
  }
}
