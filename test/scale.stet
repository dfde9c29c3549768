// Analyzes large snapshots of awkward shapes, checks the answers, and prints how long each took.
// An argument multiplies their sizes.

import random
import stuck { Condition, Waiter }
import ../tests/helpers/shapes { Snapshot, prioritize, quorums, ring, stars, tangle }
import ../tests/helpers/timing { analyze_timed, scale_argument }
import ../tests/helpers/waiters { on_each }

fn chain(size: Size) -> Snapshot {
  List.filled_by(size, id => Waiter {
    id,
    waits: if id + 1 < size { :on(id + 1) } else { :nothing },
  })
}

fn running(size: Size) -> Snapshot { List.filled_by(size, id => Waiter { id }) }

// Each waiter but the first few needs one earlier waiter and either of two more, picked at random.
fn jobs(size: Size) -> Snapshot {
  var rng = random.new(1)
  List.filled_by(size, id => if id < 100 {
    Waiter { id }
  } else {
    either = on_each(List.filled_by(2, _ => rng.below(id)))
    Waiter { id, waits: :all_of([:on(rng.below(id)), :any_of(either)]) }
  })
}

fn two_way_ring(size: Size) -> Snapshot {
  List.filled_by(size, id => Waiter {
    id,
    waits: :all_of(on_each([(id + 1) % size, (id + size - 1) % size])),
  })
}

// Deadlocked pairs, each of which also waits on the pair before it.
fn pairs(size: Size) -> Snapshot {
  List.filled_by(size, id => Waiter { id, waits: :all_of(on_each([id ^ 1, max(id - 2, 0)])) })
}

// A ring of stages, whose 20 jobs each need two of the next stage. It has long circles and no
// bottleneck, which is the worst case for looking for one.
fn ladder(size: Size) -> Snapshot {
  List.filled_by(size, id => {
    next_stage = (id / 20 * 20 + 20) % size
    Waiter { id, waits: :all_of(on_each([next_stage + id % 20, next_stage + (id + 1) % 20])) }
  })
}

fn deeply_nested(depth: Size) -> Snapshot {
  var waits = Condition<Int>.on(0)
  for _ in 0..depth { waits = :all_of([:nothing, waits]) }
  [Waiter { id: 0, waits }]
}

// Cores that come loose one at a time, which is the worst case for finding them.
fn onion(size: Size) -> Snapshot {
  List.filled_by(size, id => Waiter {
    id,
    waits: :all_of([
      :on(id),
      :any_of(on_each([max(id - 1, 0), min(id + 1, size - 1)][..min(id + 1, 2)])),
    ]),
  })
}

// A quorum of 16, whose members only hear of each other through long chains of protected relays.
fn relayed_quorum(size: Size) -> Snapshot {
  last_stage = List.filled_by(16, at => size - 16 + at)
  List.filled_by(size, id => if id < 16 {
    Waiter { id, waits: :at_least(8, on_each(last_stage)) }
  } else {
    Waiter { id, waits: :on(id - 16), cancelable: false }
  })
}

// A quorum of 16, whose members also need the end of a long braid of protected waiters. That starts
// from two of them, or from any of all 16.
fn braided_quorum(size: Size, is_any: Bool) -> Snapshot {
  List.filled_by(size, id => if id < 16 {
    members = List.filled_by(16, at => at)
    Waiter { id, waits: :all_of([:at_least(8, on_each(members)), :on(size - 1)]) }
  } else {
    before = on_each([id - 1, id - 2, id % 16][..if is_any { 3 } else { 2 }])
    Waiter { id, waits: if is_any { :any_of(before) } else { :all_of(before) }, cancelable: false }
  })
}

// Protects everyone but one waiter in each `period`.
fn protect(take waiters: Snapshot, period: Int) -> Snapshot {
  for edit waiter in waiters { waiter.cancelable = waiter.id % period == period - 1 }
  waiters
}

fn check(name: Str, waiters: Snapshot, cores: Int, canceled: Int?, unbreakable: Int? = 0) {
  report = analyze_timed(name, waiters)
  if report.cores.size != cores { panic("{name} should have {cores} cores") }
  if canceled is some(count) and report.cancel.size != count {
    panic("{name} should cancel {count}")
  }

  if unbreakable is some(count) and report.plans.sum(plan => plan.unbreakable.size) != count {
    panic("{name} should have {count} unbreakable groups")
  }

  moving = report.free.size + report.cancel.size + report.after_cancel.size
  if moving + report.still_stuck.size != waiters.size {
    panic("{name} should account for every waiter")
  }
}

fn check_with_priorities(name: Str, take waiters: Snapshot, cores: Int, canceled: Int) {
  var rng = random.new(2)
  check("{name} with priorities", prioritize(edit rng, waiters, 1_000_000), cores, canceled)
}

fn main() {
  scale = scale_argument()
  size = 100_000 * scale
  check("chain", chain(size), 0, 0)
  check("ring", ring(size), 1, 1)
  check("two-way ring", two_way_ring(size), 1, size / 2)
  check("pairs", pairs(size), size / 2, size / 2)
  check("star", stars(1, size, hub_cost: 5), 1, 1)
  check("ladder", ladder(size), 1, 20)
  check("deeply nested", deeply_nested(size), 1, 1)
  check("any of three", tangle(1, size, need: 1), 1, 1)
  check("two of three", tangle(1, size / 10, need: 2), 1, none)
  check("all of three", tangle(1, size / 10, need: 3), 1, none)
  check("quorums", quorums(10 * scale, 16, need: 8), 10 * scale, 80 * scale)
  check("onion", onion(size / 100), size / 100, size / 100)

  check("protected ring", protect(ring(size), size + 1), 1, 0, 1)
  check("half-protected ring", protect(ring(size), 2), 1, 1)
  check("half-protected two-way ring", protect(two_way_ring(size), 2), 1, size / 2)
  check("mostly protected two-way ring", protect(two_way_ring(size), 4), 1, 0, size / 4)
  check("protected pairs", protect(pairs(size), size + 1), size / 2, 0, size / 2)
  check("half-protected pairs", protect(pairs(size), 2), size / 2, size / 2 - 1, 1)
  check("half-protected star", protect(stars(1, size, hub_cost: 5), 2), 1, 0, 1)
  check("half-protected ladder", protect(ladder(size), 2), 1, 10, 10)
  check("half-protected two of three", protect(tangle(1, size / 10, need: 2), 2), 1, none, none)
  check("half-protected all of three", protect(tangle(1, size / 10, need: 3), 2), 1, none, none)
  check("relayed quorum", relayed_quorum(size), 1, 8)
  check("quorum behind a braid", braided_quorum(size, false), 1, 8)
  check("quorum behind a braid of choices", braided_quorum(size, true), 1, 8)

  check_with_priorities("running", running(size), 0, 0)
  check_with_priorities("chain", chain(size), 0, 0)
  check_with_priorities("jobs", jobs(size), 0, 0)
  check_with_priorities("star", stars(1, size, hub_cost: 5), 1, 1)
  check_with_priorities("pairs", pairs(size), size / 2, size / 2)
  check_with_priorities("any of three", tangle(1, size, need: 1), 1, 1)
}
