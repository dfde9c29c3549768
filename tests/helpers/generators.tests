// Makes the small random snapshots that the model is tried on.

import random
import stuck { Condition, Waiter, analyze }
import ./shapes { on_random_others, prioritize, tangle }

// Now and then this makes a condition that's empty, impossible or met from the start.
fn random_condition(edit rng: random.Rng, ids: [Int], depth: Int) -> Condition<Int> {
  if rng.chance(0.04) { return :nothing }
  if depth == 0 or rng.chance(0.4) { return :on(ids[rng.below(ids.size)]) }

  is_odd = rng.chance(0.05)
  var parts = List<Condition<Int>>()
  for _ in 0..rng.below(3) + if is_odd { 0 } else { 2 } {
    parts.push(random_condition(edit rng, ids, depth - 1))
  }

  match rng.below(3) {
    0 => :all_of(parts)
    1 => :any_of(parts)
    else => :at_least(if is_odd { rng.below(6) - 1 } else { 1 + rng.below(parts.size) }, parts)
  }
}

// In half of these, waiters mostly wait on their neighbors, which makes for several deadlocks.
pub fn random_snapshot(seed: Int, most_waiters: Int) -> List<Waiter<Int>> {
  var rng = random.new(seed)
  size = 1 + rng.below(most_waiters)
  reach = if rng.chance(0.5) { 1 } else { size }
  var waiters = List<Waiter<Int>>()
  for at in 0..size {
    var near = List<Int>()
    for other in max(0, at - reach)..min(size, at + reach + 1) {
      if other != at or size == 1 or rng.chance(0.2) { near.push(100 + other) }
    }

    depth = 1 + rng.below(3)
    waiters.push(Waiter {
      id: 100 + at,
      waits: random_condition(edit rng, near, depth),
      cost: rng.below(10),
    })
  }

  rng.shuffle(edit waiters)
  waiters
}

// Protects each waiter by a chance that's anywhere from slight to near certain.
pub fn protect_some(take waiters: List<Waiter<Int>>, seed: Int) -> List<Waiter<Int>> {
  var rng = random.new(~seed)
  chance = 0.1 + 0.8 * rng.float()
  for edit waiter in waiters { waiter.cancelable = not rng.chance(chance) }
  waiters
}

pub fn with_priority(waiters: [Waiter<Int>], priority: Int) -> List<Waiter<Int>> {
  waiters.map(waiter => Waiter { ..waiter, priority })
}

// The priorities are anywhere from mostly tied to mostly different.
pub fn with_random_priorities(take waiters: List<Waiter<Int>>, seed: Int) -> List<Waiter<Int>> {
  var rng = random.new(seed ^ 0x5555)
  levels = 2 + rng.below(waiters.size)
  prioritize(edit rng, waiters, levels)
}

// Each waiter needs all or nearly all of several others, so many have to be canceled. A few can
// never proceed, and the costs may be too close together for a float to tell apart.
pub fn dense_tangle(seed: Int, size: Size) -> List<Waiter<Int>> {
  var rng = random.new(seed)
  (wait_count, least_cost) = (2 + rng.below(size), if rng.chance(0.3) { 1 << 62 } else { 0 })
  List.filled_by(size, id => {
    others = on_random_others(edit rng, id, size, wait_count)
    need = if rng.chance(0.1) { wait_count + 1 } else { wait_count - rng.below(2) }
    Waiter { id, waits: :at_least(need, others), cost: least_cost + rng.below(20) }
  })
}

// The first few tangles that are a single core, and whose cheapest set the heuristics miss.
pub fn hard_cores(size: Size) -> List<List<Waiter<Int>>> {
  var found = List<List<Waiter<Int>>>()
  for seed in 0..1000 {
    waiters = tangle(seed, size)
    guess = analyze(waiters, exact_up_to: 0)
    if guess.cores[0].size == size
        and analyze(waiters, exact_up_to: 99).cancel_cost < guess.cancel_cost {
      found.push(waiters)
      if found.size == 3 { return found }
    }
  }

  panic("the heuristics seldom miss on tangles of {size}, so these tests need a harder shape")
}

pub type Id = Int where 0 <= it < 4

pub fn widened(condition: Condition<Id>) -> Condition<Int> {
  match condition {
    :nothing => :nothing
    :on(id) => :on(id)
    :all_of(parts) => :all_of(parts.map(widened))
    :any_of(parts) => :any_of(parts.map(widened))
    :at_least(count, parts) => :at_least(count, parts.map(widened))
  }
}
