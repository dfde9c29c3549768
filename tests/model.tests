// Compares the package with a slow model, on small random snapshots. The model is written from the
// rules in NOTES.md, and calls none of the package's code.

import random
import stuck { Condition, Cost, Report, Waiter, analyze }
import ./helpers/shapes { on_random_others, prioritize, tangle }

fn is_met(condition: Condition<Int>, released: [Int]) -> Bool {
  match condition {
    :nothing => true
    :on(id) => released.has(id)
    :all_of(parts) => parts.all(part => is_met(part, released))
    :any_of(parts) => parts.any(part => is_met(part, released))
    :at_least(count, parts) => parts.count(part => is_met(part, released)) >= count
  }
}

// Who would stay stuck if these waiters were released.
fn stuck_after(waiters: [Waiter<Int>], given: [Int]) -> List<Int> {
  var released = copy given
  while waiters.first_where(w => not released.has(w.id) and is_met(w.waits, released))
      is some(next) {
    released.push(next.id)
  }

  waiters.map(waiter => waiter.id).filter(id => not released.has(id))
}

fn condition_of(waiters: [Waiter<Int>], id: Int) -> Condition<Int> {
  waiters.first_where(waiter => waiter.id == id)?.waits else panic("nobody has the id {id}")
}

fn position_of(waiters: [Waiter<Int>], id: Int) -> Size {
  waiters.find_where(waiter => waiter.id == id) else panic("nobody has the id {id}")
}

fn is_valid_order(waiters: [Waiter<Int>], given: [Int], order: [Int]) -> Bool {
  for at, id in order {
    if not is_met(condition_of(waiters, id), given + order[..at]) { return false }
  }

  true
}

// Everyone who is named in a part of this condition that isn't met.
fn blockers(condition: Condition<Int>, released: [Int]) -> List<Int> {
  if is_met(condition, released) { return [] }
  match condition {
    :nothing => []
    :on(id) => [id]
    :all_of(parts) | :any_of(parts) | :at_least(_, parts) =>
      parts.flat_map(part => blockers(part, released))
  }
}

fn all_except(waiters: [Waiter<Int>], left_out: [Int]) -> List<Int> {
  waiters.map(waiter => waiter.id).filter(id => not left_out.has(id))
}

// Whether they'd all stay stuck, and all wait on each other, if everyone else were released.
fn is_deadlock(waiters: [Waiter<Int>], group: [Int]) -> Bool {
  others = all_except(waiters, group)
  if group.is_empty() or group.any(id => is_met(condition_of(waiters, id), others)) { return false }

  group.all(start => {
    var reached = Set.of([start])
    for _ in group {
      for id in reached.keys() { reached.extend(blockers(condition_of(waiters, id), others)) }
    }

    reached.size == group.size
  })
}

fn subsets(ids: [Int]) -> List<List<Int>> {
  var found: List<List<Int>> = [[]]
  for id in ids { found.append(found.map(subset => subset + [id])) }
  found
}

// The largest deadlocks that are made only of these waiters, in order of their first members.
fn largest_deadlocks(waiters: [Waiter<Int>], among: [Int]) -> List<List<Int>> {
  deadlocks = subsets(among).filter(group => is_deadlock(waiters, group))
  deadlocks
    .filter(group => deadlocks.all(other => other == group or not group.all(id => other.has(id))))
    .sorted_by(group => position_of(waiters, group[0]))
}

fn cancelable_among(waiters: [Waiter<Int>], ids: [Int]) -> List<Int> {
  ids.filter(id => waiters[position_of(waiters, id)].cancelable)
}

fn unbreakable_ids(report: Report<Int>) -> List<Int> {
  report.plans.flat_map(plan => plan.unbreakable.flat_map(group => group))
}

// The cost of the cheapest set of the candidates that frees everyone, once the given are released.
fn cheapest_of(waiters: [Waiter<Int>], given: [Int], candidates: [Int]) -> i128? {
  subsets(cancelable_among(waiters, candidates))
    .filter(canceled => stuck_after(waiters, given + canceled).is_empty())
    .map(canceled => cost_of(waiters, canceled))
    .min()
}

fn expect_bystanders_explained(waiters: [Waiter<Int>], report: Report<Int>) {
  for bystander in report.bystanders {
    named = blockers(condition_of(waiters, bystander.id), report.free)
    expect bystander.blocked_by == all_except(waiters, []).filter(id => named.has(id))

    var reached = copy named
    while not report.cores.any(core => core.any(id => reached.has(id))) {
      reached =
        Set.of(reached.flat_map(id => blockers(condition_of(waiters, id), report.free))).keys()
    }

    expect bystander.nearest_core
      == report.cores.find_where(core => core.any(id => reached.has(id)))
  }
}

fn cost_of(waiters: [Waiter<Int>], ids: [Int]) -> i128 {
  waiters.filter(waiter => ids.has(waiter.id)).sum(waiter => i128(waiter.cost))
}

fn expect_rules(waiters: [Waiter<Int>]) {
  report = analyze(waiters)
  in_cores = report.cores.flat_map(core => core)
  stuck = in_cores + report.bystanders.map(bystander => bystander.id)
  expect is_valid_order(waiters, [], report.free)
  expect stuck.sorted() == stuck_after(waiters, []).sorted()
  expect (report.free + stuck).sorted() == all_except(waiters, []).sorted()

  expect report.cores == largest_deadlocks(waiters, stuck_after(waiters, []))
  expect report.bystanders.map(bystander => bystander.id)
    == all_except(waiters, report.free + in_cores)
  expect stuck_after(waiters, in_cores).is_empty()
  expect_bystanders_explained(waiters, report)

  for exact_up_to in [0, 2, 16] {
    limited = analyze(waiters, exact_up_to)
    expect_sound_cancel(waiters, limited, stuck)
    expect_plans(waiters, limited, exact_up_to)
  }

  expect report.cancel_cost == cheapest_of(waiters, unbreakable_ids(report), stuck)

  unbreakable = largest_deadlocks(waiters, all_except(waiters, cancelable_among(waiters, stuck)))
  expect report.plans.map(plan => plan.unbreakable)
    == report.cores.map(core => unbreakable.filter(group => core.has(group[0])))
}

fn expect_sound_cancel(waiters: [Waiter<Int>], report: Report<Int>, stuck: [Int]) {
  left = report.still_stuck.map(waiter => waiter.id)
  expect is_valid_order(waiters, report.free + report.cancel, report.after_cancel)
  expect (report.cancel + report.after_cancel + left).sorted() == stuck.sorted()
  expect report.cancel == all_except(waiters, report.free + report.after_cancel + left)
  expect report.cancel == cancelable_among(waiters, report.cancel)
  expect report.cancel_cost == cost_of(waiters, report.cancel)

  unbreakable = unbreakable_ids(report)
  expect stuck_after(waiters, unbreakable + report.cancel).is_empty()
  for spared in report.cancel {
    expect stuck_after(waiters, unbreakable + report.cancel.filter(id => id != spared)).has(spared)
  }

  expect unbreakable.is_empty() == stuck_after(waiters, cancelable_among(waiters, stuck)).is_empty()
  expect left == stuck_after(waiters, report.cancel) and left.is_empty() == unbreakable.is_empty()
  for waiter in report.still_stuck {
    named = blockers(condition_of(waiters, waiter.id), all_except(waiters, left))
    expect waiter.blocked_by == left.filter(id => named.has(id))
  }
}

fn expect_plans(waiters: [Waiter<Int>], report: Report<Int>, exact_up_to: Size) {
  expect report.plans.size == report.cores.size
  expect report.plans.sum(plan => plan.cost) == report.cancel_cost
  for at, plan in report.plans {
    core = report.cores[at]
    expect plan.cancel == report.cancel.filter(id => core.has(id))
    expect plan.cost == cost_of(waiters, plan.cancel)
    expect plan.is_exact == (cancelable_among(waiters, core).size <= exact_up_to)
    if plan.is_exact {
      given = all_except(waiters, core) + unbreakable_ids(report)
      expect plan.cost == cheapest_of(waiters, given, core)
    }
  }
}

// Protects each waiter by a chance that's anywhere from slight to near certain.
fn protect_some(take waiters: List<Waiter<Int>>, seed: Int) -> List<Waiter<Int>> {
  var rng = random.new(~seed)
  chance = 0.1 + 0.8 * rng.float()
  for edit waiter in waiters { waiter.cancelable = not rng.chance(chance) }
  waiters
}

// Now and then this makes a condition that's empty, impossible or met from the start.
fn random_condition(edit rng: random.Rng, ids: [Int], depth: Int) -> Condition<Int> {
  if rng.chance(0.04) { return :nothing }
  if depth == 0 or rng.chance(0.4) { return :on(ids[rng.below(ids.size)]) }

  is_odd = rng.chance(0.05)
  var parts = List<Condition<Int>>()
  for _ in 0..rng.below(3) + if is_odd { 0 } else { 2 } {
    parts.push(random_condition(edit rng, ids, depth - 1))
  }

  match rng.below(3) {
    0 => :all_of(parts)
    1 => :any_of(parts)
    else => :at_least(if is_odd { rng.below(6) - 1 } else { 1 + rng.below(parts.size) }, parts)
  }
}

// In half of these, waiters mostly wait on their neighbors, which makes for several deadlocks.
fn random_snapshot(seed: Int, most_waiters: Int) -> List<Waiter<Int>> {
  var rng = random.new(seed)
  size = 1 + rng.below(most_waiters)
  reach = if rng.chance(0.5) { 1 } else { size }
  var waiters = List<Waiter<Int>>()
  for at in 0..size {
    var near = List<Int>()
    for other in max(0, at - reach)..min(size, at + reach + 1) {
      if other != at or size == 1 or rng.chance(0.2) { near.push(100 + other) }
    }

    depth = 1 + rng.below(3)
    waiters.push(Waiter {
      id: 100 + at,
      waits: random_condition(edit rng, near, depth),
      cost: rng.below(10),
    })
  }

  rng.shuffle(edit waiters)
  waiters
}

test "the rules hold for a fixed set of random snapshots" {
  for seed in 0..1500 { expect_rules(random_snapshot(seed, 8)) }
}

test "the rules hold for any random snapshot" (seed: Int) { expect_rules(random_snapshot(seed, 8)) }

test "the rules hold for a fixed set of snapshots with protected waiters" {
  for seed in 0..1500 { expect_rules(protect_some(random_snapshot(seed, 8), seed)) }
}

test "the rules hold for any snapshot with protected waiters" (seed: Int) {
  expect_rules(protect_some(random_snapshot(seed, 8), seed))
}

test "protection doesn't change who is free, in a core or a bystander" (seed: Int) {
  waiters = random_snapshot(seed, 80)
  (plain, protected) = (analyze(waiters), analyze(protect_some(waiters, seed)))
  expect protected.free == plain.free and protected.cores == plain.cores
  expect protected.bystanders == plain.bystanders
}

test "a protected waiter's cost is ignored" (seed: Int, cost: Cost) {
  waiters = protect_some(random_snapshot(seed, 80), seed)
  repriced =
    waiters.map(waiter => if waiter.cancelable { waiter } else { Waiter { ..waiter, cost } })
  expect analyze(repriced) == analyze(waiters)
}

test "the cancel set and the bystanders are right in snapshots too large to try every set" {
  is_protecting = each(false, true)
  for seed in 0..100 {
    var waiters = random_snapshot(seed, 80)
    if is_protecting { waiters = protect_some(waiters, seed) }
    report = analyze(waiters)
    expect_sound_cancel(waiters, report, stuck_after(waiters, []))
    expect_bystanders_explained(waiters, report)
  }
}

test "on tangles of 24 waiters, the heuristics average within 4% of the cheapest" {
  var estimated: i128 = 0, cheapest: i128 = 0
  for seed in 0..200 {
    waiters = tangle(seed, 24)
    estimated += analyze(waiters, exact_up_to: 0).cancel_cost
    cheapest += analyze(waiters, exact_up_to: 24).cancel_cost
  }

  expect cheapest < estimated and estimated * 100 <= cheapest * 104
}

// Every set of these waiters that costs less than the limit.
fn sets_cheaper_than(waiters: [Waiter<Int>], limit: i128) -> List<List<Int>> {
  var found: List<List<Int>> = [[]]
  for waiter in waiters {
    found.append(found.map(ids => ids + [waiter.id]).filter(ids => cost_of(waiters, ids) < limit))
  }

  found
}

// The first few tangles that are a single core, and whose cheapest set the heuristics miss.
fn hard_cores(size: Size) -> List<List<Waiter<Int>>> {
  var found = List<List<Waiter<Int>>>()
  for seed in 0..1000 {
    waiters = tangle(seed, size)
    guess = analyze(waiters, exact_up_to: 0)
    if guess.cores[0].size == size
        and analyze(waiters, exact_up_to: 99).cancel_cost < guess.cancel_cost {
      found.push(waiters)
      if found.size == 3 { return found }
    }
  }

  panic("the heuristics seldom miss on tangles of {size}, so these tests need a harder shape")
}

test "a core of up to 16 waiters loses the cheapest set that there is" {
  for waiters in hard_cores(each(9..=16)) {
    report = analyze(waiters)
    expect_sound_cancel(waiters, report, stuck_after(waiters, []))
    for cheaper in sets_cheaper_than(waiters, report.cancel_cost) {
      expect not stuck_after(waiters, cheaper).is_empty()
    }
  }
}

// Each waiter needs all or nearly all of several others, so many have to be canceled. A few can
// never proceed, and the costs may be too close together for a float to tell apart.
fn dense_tangle(seed: Int, size: Size) -> List<Waiter<Int>> {
  var rng = random.new(seed)
  (wait_count, least_cost) = (2 + rng.below(size), if rng.chance(0.3) { 1 << 62 } else { 0 })
  List.filled_by(size, id => {
    others = on_random_others(edit rng, id, size, wait_count)
    need = if rng.chance(0.1) { wait_count + 1 } else { wait_count - rng.below(2) }
    Waiter { id, waits: :at_least(need, others), cost: least_cost + rng.below(20) }
  })
}

// The cost of the cheapest set that frees everyone, given that the released have gone. Whoever goes
// next either has their condition met, or is canceled. `known` holds the answers so far.
fn lowest_cost(waiters: [Waiter<Int>], released: [Int], edit known: Map<List<Int>, i128>) -> i128 {
  stuck = stuck_after(waiters, released)
  if known.get(stuck) is some(cost) { return cost }

  gone = all_except(waiters, stuck)
  lowest = stuck
      .map(id => cost_of(waiters, [id]) + lowest_cost(waiters, gone + [id], edit known))
      .min()
    else 0
  known[stuck] = lowest
  lowest
}

test "a core in which most have to be canceled loses the cheapest set too" {
  for seed in 0..100 {
    waiters = dense_tangle(seed, 10 + seed % 5)
    var known = Map<List<Int>, i128>()
    expect analyze(waiters).cancel_cost == lowest_cost(waiters, [], edit known)
  }
}

test "if canceling one waiter would do, the heuristics never cost more than that" (seed: Int) {
  waiters = random_snapshot(seed, 12)
  report = analyze(waiters, exact_up_to: 0)
  for at, core in report.cores {
    for id in core {
      if stuck_after(waiters, all_except(waiters, core) + [id]).is_empty() {
        expect report.plans[at].cost <= cost_of(waiters, [id])
      }
    }
  }
}

test "a core of 17 is only searched if the caller raises the limit to 17" {
  for waiters in hard_cores(17) {
    guess = analyze(waiters, exact_up_to: 0)
    expect analyze(waiters) == guess
    expect analyze(waiters, exact_up_to: 17).cancel_cost < guess.cancel_cost
  }
}

test "the limit is on each core, and not on the snapshot" {
  behind = List.filled_by(20, n => Waiter { id: 100 + n, waits: :on(0) })
  apart = Waiter { id: 200, waits: :on(200), cost: 7 }
  for waiters in hard_cores(16) {
    expect analyze([apart] + waiters + behind).cancel_cost == 7 + analyze(waiters).cancel_cost
  }
}

test "a core of 16 that waits through protected locks is still within the limit" {
  for waiters in hard_cores(16) {
    holders = waiters.map(waiter => Waiter { ..waiter, waits: :on(100 + waiter.id) })
    locks = waiters.map(waiter => Waiter { ..waiter, id: 100 + waiter.id, cancelable: false })
    expect analyze(holders + locks).cancel_cost == analyze(waiters).cancel_cost
  }
}

test "a large core with few cancelable members loses the cheapest set" {
  for seed in 0..150 {
    var waiters = random_snapshot(seed, 30)
    if seed % 2 == 0 { waiters = tangle(seed, 10 + seed % 10) }
    for at, edit waiter in waiters { waiter.cancelable = at < 7 }
    report = analyze(waiters, exact_up_to: 7)
    expect_sound_cancel(waiters, report, stuck_after(waiters, []))
    expect_plans(waiters, report, 7)
  }
}

test "the rules hold for small tangles" {
  for seed in 0..100 {
    expect_rules(tangle(seed, 8))
    expect_rules(protect_some(tangle(seed, 8), seed))
  }
}

type Id = Int where 0 <= it < 4

test "the rules hold for any four conditions" (conditions: [Condition<Id>; 4], costs: [Cost; 4]) {
  expect_rules(List.filled_by(4, id => Waiter {
    id,
    waits: widened(conditions[id]),
    cost: costs[id],
  }))
}

test "the rules hold for any four conditions, whoever is protected" (
  conditions: [Condition<Id>; 4],
  costs: [Cost; 4],
  is_cancelable: [Bool; 4],
) {
  expect_rules(List.filled_by(4, id => Waiter {
    id,
    waits: widened(conditions[id]),
    cost: costs[id],
    cancelable: is_cancelable[id],
  }))
}

fn widened(condition: Condition<Id>) -> Condition<Int> {
  match condition {
    :nothing => :nothing
    :on(id) => :on(id)
    :all_of(parts) => :all_of(parts.map(widened))
    :any_of(parts) => :any_of(parts.map(widened))
    :at_least(count, parts) => :at_least(count, parts.map(widened))
  }
}

// Each place goes to the most urgent waiter that can proceed by then, and a tie goes to whichever
// is earlier in the plain order.
fn urgent_order(waiters: [Waiter<Int>], given: [Int], plain: [Int]) -> List<Int> {
  var order = List<Int>()
  for _ in plain {
    ready =
      plain.filter(id => not order.has(id) and is_met(condition_of(waiters, id), given + order))
    highest = ready.map(id => priority_of(waiters, id)).max()
    order.push(ready.filter(id => priority_of(waiters, id) == highest)[0])
  }

  order
}

fn priority_of(waiters: [Waiter<Int>], id: Int) -> Int {
  waiters[position_of(waiters, id)].priority
}

fn with_priority(waiters: [Waiter<Int>], priority: Int) -> List<Waiter<Int>> {
  waiters.map(waiter => Waiter { ..waiter, priority })
}

fn expect_only_reordered(waiters: [Waiter<Int>]) {
  plain = analyze(with_priority(waiters, 0))
  expect analyze(waiters) == Report {
    ..plain,
    free: urgent_order(waiters, [], plain.free),
    after_cancel: urgent_order(waiters, plain.free + plain.cancel, plain.after_cancel),
  }
}

// The priorities are anywhere from mostly tied to mostly different.
fn with_random_priorities(take waiters: List<Waiter<Int>>, seed: Int) -> List<Waiter<Int>> {
  var rng = random.new(seed ^ 0x5555)
  levels = 2 + rng.below(waiters.size)
  prioritize(edit rng, waiters, levels)
}

test "the rules hold for any snapshot with priorities" (seed: Int, is_protecting: Bool) {
  waiters = with_random_priorities(random_snapshot(seed, 8), seed)
  expect_rules(if is_protecting { protect_some(waiters, seed) } else { waiters })
}

test "priorities put the most urgent first, and change nothing else" {
  most_waiters = each(8, 40)
  for seed in 0..500 {
    waiters = with_random_priorities(random_snapshot(seed, most_waiters), seed)
    expect_only_reordered(waiters)
    expect_only_reordered(protect_some(waiters, seed))
  }
}

test "that holds for any four conditions and priorities" (
  conditions: [Condition<Id>; 4],
  priorities: [Int; 4],
) {
  expect_only_reordered(List.filled_by(4, id => Waiter {
    id,
    waits: widened(conditions[id]),
    priority: priorities[id],
  }))
}

test "a list is simply sorted by priority whenever its waiters can proceed in that order" {
  var moved = 0
  for seed in 0..1500 {
    waiters = with_random_priorities(random_snapshot(seed, 8), seed)
    (plain, report) = (analyze(with_priority(waiters, 0)), analyze(waiters))
    lists: List<(List<Int>, List<Int>, List<Int>)> = [
      ([], plain.free, report.free),
      (plain.free + plain.cancel, plain.after_cancel, report.after_cancel),
    ]

    for (given, before, after) in lists {
      sorted = before.sorted_by(id => -priority_of(waiters, id))
      if is_valid_order(waiters, given, sorted) {
        expect after == sorted
        if sorted != before { moved += 1 }
      }
    }
  }

  expect moved >= 100
}

test "a priority that everyone shares changes nothing" (seed: Int, priority: Int) {
  waiters = protect_some(random_snapshot(seed, 80), seed)
  expect analyze(with_priority(waiters, priority)) == analyze(waiters)
}
