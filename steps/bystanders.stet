// Explains what each stuck waiter outside the cores is caught behind.

import ../stuck { joined }
import ./progress { Progress, are_shut_waiters }

// A bystander, with positions in the snapshot in place of ids.
pub data Trace { waiter: Size, blocked_by: List<Size>, nearest_core: Size }

pub fn trace_bystanders(progress: Progress, cores: [List<Size>]) -> List<Trace> {
  claim every trace in result {
    trace.waiter < progress.circuit.waiter_count and not progress.is_open[trace.waiter]
  }

  claim every trace in result {
    trace.nearest_core < cores.size and are_shut_waiters(progress, trace.blocked_by)
  }

  // Whoever is stuck outside the cores is traced once.
  claim every waiter in 0..progress.circuit.waiter_count {
    result.map(trace => trace.waiter).count_of(waiter)
      == Int(not progress.is_open[waiter] and not joined(cores).has(waiter))
  }

  waiter_count = progress.circuit.waiter_count
  var nearest_core = List<Size?>.filled(waiter_count, none), queue = Deque<Size>()
  for core, members in cores {
    invariant are_cores(nearest_core, cores.size)

    for at, member in members {
      invariant nearest_core.size == waiter_count and every waiter in 0..waiter_count {
        (nearest_core[waiter] is not none)
          == (joined(cores[..core]).has(waiter) or members[..at].has(waiter))
      }

      nearest_core[member] = core
      queue.push_back(member)
    }
  }

  var bystanders = List<(Size, List<Size>)>()
  var held_up_by = List.filled(waiter_count, List<Size>())
  for waiter in 0..waiter_count {
    invariant every found in bystanders { found.0 < waiter_count and not progress.is_open[found.0] }
    invariant every found in bystanders { are_shut_waiters(progress, found.1) }
    invariant every other in 0..waiter_count {
      bystanders.map(found => found.0).count_of(other)
        == Int(other < waiter and not progress.is_open[other] and not joined(cores).has(other))
    }

    if progress.is_open[waiter] or nearest_core[waiter] is not none { continue }
    blocked_by = blockers(progress, waiter)
    for blocker in blocked_by { held_up_by[blocker].push(waiter) }
    bystanders.push((waiter, blocked_by))
  }

  // This searches outward from all the cores at once, so the nearest one gets there first.
  while queue.pop_front() is some(blocker) {
    invariant are_cores(nearest_core, cores.size)

    for waiter in held_up_by[blocker] {
      if nearest_core[waiter] is none {
        nearest_core[waiter] = nearest_core[blocker]
        queue.push_back(waiter)
      }
    }
  }

  bystanders.map(((waiter, blocked_by)) => Trace {
    waiter,
    blocked_by,
    nearest_core: nearest_core[waiter] else panic("every bystander is behind a core"),
  })
}

// The stuck waiters that are named in the unmet parts of this waiter's condition.
pub fn blockers(progress: Progress, waiter: Size) -> List<Size> {
  claim are_shut_waiters(progress, result)

  var found = List<Size>(), unmet: List<Size> = [waiter]
  while unmet.pop() is some(gate) {
    invariant are_shut_waiters(progress, found)

    for input in progress.circuit.gates[gate].inputs {
      if progress.is_open[input] { continue }
      if input < progress.circuit.waiter_count { found.push(input) } else { unmet.push(input) }
    }
  }

  found.sort()
  found.dedup()
  found
}

spec fn are_cores(positions: [Size?], core_count: Int) -> Bool {
  every position in positions {
    if position is some(core) { core < core_count }
  }
}
