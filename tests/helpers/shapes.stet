// The snapshots that more than one test or script builds. Each waiter's id is its position.

import random
import stuck { Condition, Cost, Waiter }
import ./waiters { on_range }

pub type Snapshot = List<Waiter<Int>>

pub fn ring(size: Size) -> Snapshot {
  List.filled_by(size, id => Waiter { id, waits: :on((id + 1) % size) })
}

// Stars of this size. Each hub is listed before its spokes, waits on all of them, and is waited on
// by each. A spoke costs 1.
pub fn stars(count: Size, size: Size, hub_cost: Cost) -> Snapshot {
  List.filled_by(count * size, id => if id % size == 0 {
    Waiter { id, waits: :all_of(on_range(id + 1, size - 1)), cost: hub_cost }
  } else {
    Waiter { id, waits: :on(id / size * size) }
  })
}

// Groups of this size, whose members each need so many of their own group.
pub fn quorums(count: Size, size: Size, need: Int) -> Snapshot {
  List.filled_by(count * size, id => Waiter {
    id,
    waits: :at_least(need, on_range(id / size * size, size)),
  })
}

// Each waiter needs some of three others, which usually makes one large core. If `need` isn't
// given, each needs two or all three, at random.
pub fn tangle(seed: Int, size: Size, need: Int? = none) -> Snapshot {
  var rng = random.new(seed)
  List.filled_by(size, id => {
    others = on_random_others(edit rng, id, size, 3)
    Waiter { id, waits: :at_least(need else (2 + rng.below(2)), others), cost: 1 + rng.below(9) }
  })
}

// So many waits on anyone but this waiter, in a snapshot of this size.
pub fn on_random_others(
  edit rng: random.Rng,
  id: Int,
  size: Size,
  count: Size,
) -> List<Condition<Int>> {
  List.filled_by(count, _ => :on((id + 1 + rng.below(size - 1)) % size))
}

// Gives each waiter one of so many priorities, at random. The lowest is negative.
pub fn prioritize(edit rng: random.Rng, take waiters: Snapshot, levels: Int) -> Snapshot {
  for edit waiter in waiters { waiter.priority = rng.below(levels) - 1 }
  waiters
}
