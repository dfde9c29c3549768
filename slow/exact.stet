// Times the exact search on the slowest cores that are known, and checks README.md's rule for what
// it can cost. It takes some minutes, so the gate leaves it out. Time it with `stet build`.

import random
import stuck { Condition, Waiter }
import ../tests/helpers/shapes { Snapshot, quorums }
import ../tests/helpers/timing { timed }
import ../tests/helpers/waiters { on_each, on_range }

const most_ns_per_wait = 50

// A quorum, whose members also need the end of a mesh of protected waiters that can't be
// merged.
fn mesh(size: Size, members: Size) -> Snapshot {
  var rng = random.new(1)
  List.filled_by(size, id => if id < members {
    Waiter { id, waits: :all_of([:at_least(members / 2, on_range(0, members)), :on(size - 1)]) }
  } else {
    parts = on_each([id - 1, rng.below(id), rng.below(id), rng.below(members)])
    Waiter { id, waits: :at_least(2 + rng.below(2), parts), cancelable: false }
  })
}

// Each of 16 waiters lists all the ways to choose 8 of them.
fn spelled_out_quorum() -> Snapshot {
  members = List.filled_by(16, id => id)
  ways = List
    .filled_by(1 << 16, bits => members.filter(id => (bits >> id) & 1 == 1))
    .filter(way => way.size == 8)
    .map(way => Condition<Int>.all_of(on_each(way)))
  members.map(id => Waiter { id, waits: :any_of(ways) })
}

// Groups of 17 that each need 9 of their group. Protecting one of each puts them within the limit.
fn protected_quorums(count: Size) -> Snapshot {
  quorums(count, 17, need: 9).map(waiter => Waiter { ..waiter, cancelable: waiter.id % 17 != 0 })
}

fn wait_count(condition: Condition<Int>) -> Int {
  match condition {
    :nothing | :on(_) => 1
    :all_of(parts) | :any_of(parts) | :at_least(_, parts) => 1 + parts.sum(wait_count)
  }
}

fn check(name: Str, waiters: Snapshot, cancelable_per_core: Size) {
  waits = waiters.sum(waiter => wait_count(waiter.waits))
  allowed = Duration.from_ms((1 << cancelable_per_core) * waits * most_ns_per_wait / 1_000_000)
  time = timed(waiters).time
  guess_time = timed(waiters, exact_up_to: 0).time
  Console.print("{name}: {waits} waits took {time} of {allowed}, or {guess_time} with no search")
  if time > allowed { panic("{name} took longer than README.md says") }
}

fn main() {
  check("a protected mesh", mesh(100_000, 16), 16)
  check("a mesh that's too large for the cache", mesh(1_000_000, 10), 10)
  check("a spelled-out quorum", spelled_out_quorum(), 16)
  check("quorums with one protected", protected_quorums(10_000), 16)
}
