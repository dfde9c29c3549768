// Compares whole reports with the model, on random snapshots.

import stuck { Condition, Cost, Waiter, analyze }
import ./helpers/checks { expect_bystanders_explained, expect_rules, expect_sound_cancel }
import ./helpers/generators { Id, protect_some, random_snapshot, widened }
import ./helpers/model { stuck_after }
import ./helpers/shapes { tangle }

test "the rules hold for a fixed set of random snapshots" {
  for seed in 0..1500 { expect_rules(random_snapshot(seed, 8)) }
}

test "the rules hold for any random snapshot" (seed: Int) { expect_rules(random_snapshot(seed, 8)) }

test "the rules hold for a fixed set of snapshots with protected waiters" {
  for seed in 0..1500 { expect_rules(protect_some(random_snapshot(seed, 8), seed)) }
}

test "the rules hold for any snapshot with protected waiters" (seed: Int) {
  expect_rules(protect_some(random_snapshot(seed, 8), seed))
}

test "protection doesn't change who is free, in a core or a bystander" (seed: Int) {
  waiters = random_snapshot(seed, 80)
  (plain, protected) = (analyze(waiters), analyze(protect_some(waiters, seed)))
  expect protected.free == plain.free and protected.cores == plain.cores
  expect protected.bystanders == plain.bystanders
}

test "a protected waiter's cost is ignored" (seed: Int, cost: Cost) {
  waiters = protect_some(random_snapshot(seed, 80), seed)
  repriced =
    waiters.map(waiter => if waiter.cancelable { waiter } else { Waiter { ..waiter, cost } })
  expect analyze(repriced) == analyze(waiters)
}

test "the cancel set and the bystanders are right in snapshots too large to try every set" {
  is_protecting = each(false, true)
  for seed in 0..100 {
    var waiters = random_snapshot(seed, 80)
    if is_protecting { waiters = protect_some(waiters, seed) }
    report = analyze(waiters)
    expect_sound_cancel(waiters, report, stuck_after(waiters, []))
    expect_bystanders_explained(waiters, report)
  }
}

test "the rules hold for small tangles" {
  for seed in 0..100 {
    expect_rules(tangle(seed, 8))
    expect_rules(protect_some(tangle(seed, 8), seed))
  }
}

test "the rules hold for any four conditions" (conditions: [Condition<Id>; 4], costs: [Cost; 4]) {
  expect_rules(List.filled_by(4, id => Waiter {
    id,
    waits: widened(conditions[id]),
    cost: costs[id],
  }))
}

test "the rules hold for any four conditions, whoever is protected" (
  conditions: [Condition<Id>; 4],
  costs: [Cost; 4],
  is_cancelable: [Bool; 4],
) {
  expect_rules(List.filled_by(4, id => Waiter {
    id,
    waits: widened(conditions[id]),
    cost: costs[id],
    cancelable: is_cancelable[id],
  }))
}
