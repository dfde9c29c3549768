// A slow, plain model of the package. It's written from the rules in NOTES.md and README.md, and
// calls none of the package's code. Keep it that way, however alike the two look.

import stuck { Condition, Waiter }

fn is_met(condition: Condition<Int>, released: [Int]) -> Bool {
  match condition {
    :nothing => true
    :on(id) => released.has(id)
    :all_of(parts) => parts.all(part => is_met(part, released))
    :any_of(parts) => parts.any(part => is_met(part, released))
    :at_least(count, parts) => parts.count(part => is_met(part, released)) >= count
  }
}

// Who would stay stuck if these waiters were released.
pub fn stuck_after(waiters: [Waiter<Int>], given: [Int]) -> List<Int> {
  var released = copy given
  while waiters.first_where(w => not released.has(w.id) and is_met(w.waits, released))
      is some(next) {
    released.push(next.id)
  }

  waiters.map(waiter => waiter.id).filter(id => not released.has(id))
}

pub fn condition_of(waiters: [Waiter<Int>], id: Int) -> Condition<Int> {
  waiters.first_where(waiter => waiter.id == id)?.waits else panic("nobody has the id {id}")
}

fn position_of(waiters: [Waiter<Int>], id: Int) -> Size {
  waiters.find_where(waiter => waiter.id == id) else panic("nobody has the id {id}")
}

pub fn is_valid_order(waiters: [Waiter<Int>], given: [Int], order: [Int]) -> Bool {
  for at, id in order {
    if not is_met(condition_of(waiters, id), given + order[..at]) { return false }
  }

  true
}

// Everyone who is named in a part of this condition that isn't met.
pub fn blockers(condition: Condition<Int>, released: [Int]) -> List<Int> {
  if is_met(condition, released) { return [] }
  match condition {
    :nothing => []
    :on(id) => [id]
    :all_of(parts) | :any_of(parts) | :at_least(_, parts) =>
      parts.flat_map(part => blockers(part, released))
  }
}

pub fn all_except(waiters: [Waiter<Int>], left_out: [Int]) -> List<Int> {
  waiters.map(waiter => waiter.id).filter(id => not left_out.has(id))
}

// Whether they'd all stay stuck, and all wait on each other, if everyone else were released.
fn is_deadlock(waiters: [Waiter<Int>], group: [Int]) -> Bool {
  others = all_except(waiters, group)
  if group.is_empty() or group.any(id => is_met(condition_of(waiters, id), others)) { return false }

  group.all(start => {
    var reached = Set.of([start])
    for _ in group {
      for id in reached.keys() { reached.extend(blockers(condition_of(waiters, id), others)) }
    }

    reached.size == group.size
  })
}

fn subsets(ids: [Int]) -> List<List<Int>> {
  var found: List<List<Int>> = [[]]
  for id in ids { found.append(found.map(subset => subset + [id])) }
  found
}

// The largest deadlocks that are made only of these waiters, in order of their first members.
pub fn largest_deadlocks(waiters: [Waiter<Int>], among: [Int]) -> List<List<Int>> {
  deadlocks = subsets(among).filter(group => is_deadlock(waiters, group))
  deadlocks
    .filter(group => deadlocks.all(other => other == group or not group.all(id => other.has(id))))
    .sorted_by(group => position_of(waiters, group[0]))
}

pub fn cancelable_among(waiters: [Waiter<Int>], ids: [Int]) -> List<Int> {
  ids.filter(id => waiters[position_of(waiters, id)].cancelable)
}

// The cost of the cheapest set of the candidates that frees everyone, once the given are released.
pub fn cheapest_of(waiters: [Waiter<Int>], given: [Int], candidates: [Int]) -> i128? {
  subsets(cancelable_among(waiters, candidates))
    .filter(canceled => stuck_after(waiters, given + canceled).is_empty())
    .map(canceled => cost_of(waiters, canceled))
    .min()
}

pub fn cost_of(waiters: [Waiter<Int>], ids: [Int]) -> i128 {
  waiters.filter(waiter => ids.has(waiter.id)).sum(waiter => i128(waiter.cost))
}

// Every set of these waiters that costs less than the limit.
pub fn sets_cheaper_than(waiters: [Waiter<Int>], limit: i128) -> List<List<Int>> {
  var found: List<List<Int>> = [[]]
  for waiter in waiters {
    found.append(found.map(ids => ids + [waiter.id]).filter(ids => cost_of(waiters, ids) < limit))
  }

  found
}

// The cost of the cheapest set that frees everyone, given that the released have gone. Whoever goes
// next either has their condition met, or is canceled. `known` holds the answers so far.
pub fn lowest_cost(
  waiters: [Waiter<Int>],
  released: [Int],
  edit known: Map<List<Int>, i128>,
) -> i128 {
  stuck = stuck_after(waiters, released)
  if known.get(stuck) is some(cost) { return cost }

  gone = all_except(waiters, stuck)
  lowest = stuck
      .map(id => cost_of(waiters, [id]) + lowest_cost(waiters, gone + [id], edit known))
      .min()
    else 0
  known[stuck] = lowest
  lowest
}

// Each place goes to the most urgent waiter that can proceed by then, and a tie goes to whichever
// is earlier in the plain order.
pub fn urgent_order(waiters: [Waiter<Int>], given: [Int], plain: [Int]) -> List<Int> {
  var order = List<Int>()
  for _ in plain {
    ready =
      plain.filter(id => not order.has(id) and is_met(condition_of(waiters, id), given + order))
    highest = ready.map(id => priority_of(waiters, id)).max()
    order.push(ready.filter(id => priority_of(waiters, id) == highest)[0])
  }

  order
}

pub fn priority_of(waiters: [Waiter<Int>], id: Int) -> Int {
  waiters[position_of(waiters, id)].priority
}
