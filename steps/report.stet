// Turns what's been found about gates into the report's lists of ids.

import ../cancel/costs { total_cost }
import ../proofs/canceling {
  canceling_gives_the_victims, canceling_leaves_the_stuck, canceling_lists_everyone, shut_waiters,
}
import ../proofs/encoding { earned_gates_release, ids_among, is_circuit_of }
import ../proofs/gates { frees_all, is_earned, is_settled }
import ../proofs/protection { lists_groups_of }
import ../proofs/reordering { ids_are_reordered, same_given, urgent_gates_go_first }
import ../proofs/shares { has_share_of }
import ../proofs/tally { ids_of_waiters, joined_once_are_apart, three_lists_have_everyone }
import ../stuck {
  Bystander, Cost, Plan, StillStuck, Waiter, is_everyone_once, is_release_order, is_stuck,
  is_urgent_order, joined,
}
import ./bystanders { blockers, trace_bystanders }
import ./progress { Progress }
import ./urgency { by_urgency }

// The waiters from this place in the progress's order. None is moved ahead of what it needs.
pub fn most_urgent_first<Id: Key + Copy + Owned>(
  waiters: [Waiter<Id>],
  progress: Progress,
  start: Size,
) -> List<Id> {
  spec gates = progress.circuit.gates
  proved require is_circuit_of(waiters, gates) and is_settled(gates, progress.order)
  proved require start <= progress.order.size and every at in 0..progress.order.size {
    is_earned(gates, progress.order, at) or (at < start and progress.order[at] < waiters.size)
  }

  spec given = ids_among(waiters, progress.order[..start])
  spec plain = ids_among(waiters, progress.order[start..])
  claim is_permutation(result, plain) and is_release_order(waiters, given, result)
  claim is_urgent_order(waiters, given, result)
  claim if every waiter in waiters { waiter.priority == waiters[0].priority } { result == plain }

  if waiters.all(waiter => waiter.priority == waiters[0].priority) {
    proof earned_gates_release(waiters, gates, progress.order, start, given)
    return ids_of(waiters, progress.order[start..])
  }

  priorities = waiters.map(waiter => waiter.priority)
  order = by_urgency(progress, start, priorities)

  proof earned_gates_release(waiters, gates, order, start, given)
  proof urgent_gates_go_first(waiters, gates, priorities, order, start, given)
  proof ids_are_reordered(waiters, order[start..], progress.order[start..])
  ids_of(waiters, order[start..])
}

// Everyone who is stuck outside the cores.
pub fn list_bystanders<Id: Key + Copy + Owned>(
  waiters: [Waiter<Id>],
  progress: Progress,
  cores: [List<Size>],
) -> List<Bystander<Id>> {
  proved require progress.circuit.waiter_count == waiters.size
    and is_circuit_of(waiters, progress.circuit.gates)
  proved require every at in 0..waiters.size {
    joined(cores).count_of(at) <= Int(not progress.is_open[at])
  }

  spec in_cores = ids_among(waiters, joined(cores))
  claim is_everyone_once(
    waiters,
    ids_among(waiters, progress.order) + in_cores + result.map(bystander => bystander.id),
  )

  claim every bystander in result {
    is_shut(waiters, progress, bystander.id) and not in_cores.has(bystander.id)
  }

  claim every bystander in result {
    bystander.nearest_core < cores.size
      and every id in bystander.blocked_by { is_shut(waiters, progress, id) }
  }

  traces = trace_bystanders(progress, cores)
  bystanders = traces.map(trace => Bystander {
    id: waiters[trace.waiter].id,
    blocked_by: ids_of(waiters, trace.blocked_by),
    nearest_core: trace.nearest_core,
  })

  spec behind = traces.map(trace => trace.waiter)
  proof ids_of_waiters(waiters, behind, bystanders.map(bystander => bystander.id))
  proof progress.lists_open_gates_once()
  proof three_lists_have_everyone(waiters, progress.order, joined(cores), behind)
  prove every trace in traces { not joined(cores).has(trace.waiter) }
  prove every trace in traces { not in_cores.has(waiters[trace.waiter].id) }
  bystanders
}

// Cancels the victims, and returns everyone who can then proceed, in order, and everyone who can't.
pub fn cancel_all<Id: Key + Copy + Owned>(
  waiters: [Waiter<Id>],
  edit progress: Progress,
  victims: [Size],
) -> (List<Id>, List<StillStuck<Id>>) {
  proved require progress.circuit.waiter_count == waiters.size
    and is_circuit_of(waiters, progress.circuit.gates)
    and is_settled(progress.circuit.gates, progress.order)
  proved require every victim in victims {
    victim < waiters.size and victims.count_of(victim) == 1 and not progress.order.has(victim)
  }

  proved require every at in 0..progress.order.size {
    is_earned(progress.circuit.gates, progress.order, at)
  }

  spec given = ids_among(waiters, old progress.order) + ids_among(waiters, victims)
  claim is_release_order(waiters, given, result.0)
    and is_everyone_once(waiters, given + result.0 + result.1.map(left => left.id))
  claim is_urgent_order(waiters, given, result.0)
  claim result.1.is_empty() == frees_all((old progress).circuit.gates, waiters.size, victims)
  claim every left in result.1 {
    is_stuck(waiters, given, left.id)
      and every id in left.blocked_by { is_stuck(waiters, given, id) }
  }

  spec before = progress.order
  first_freed = progress.force(victims)

  proof canceling_lists_everyone(waiters, before, victims, first_freed, progress)
  proof canceling_gives_the_victims(waiters, before, victims, first_freed, progress)
  proof same_given(waiters, given, ids_among(waiters, progress.order[..first_freed]))
  proof canceling_leaves_the_stuck(waiters, before, victims, first_freed, progress)
  (most_urgent_first(waiters, progress, first_freed), list_still_stuck(waiters, progress))
}

fn list_still_stuck<Id: Key + Copy + Owned>(
  waiters: [Waiter<Id>],
  progress: Progress,
) -> List<StillStuck<Id>> {
  proved require progress.circuit.waiter_count == waiters.size
  claim result.map(left => left.id) == ids_among(waiters, shut_waiters(progress))
  claim result.is_empty() == every at in 0..waiters.size { progress.is_open[at] }
  claim every left in result { names_only_shut(waiters, progress, left) }

  var still_stuck = List<StillStuck<Id>>()
  for at, waiter in waiters {
    if progress.is_open[at] { continue }
    still_stuck.push(StillStuck {
      id: waiter.id,
      blocked_by: ids_of(waiters, blockers(progress, at)),
    })
  }

  still_stuck
}

spec fn names_only_shut<Id: Key>(
  waiters: [Waiter<Id>],
  progress: Progress,
  left: StillStuck<Id>,
) -> Bool {
  is_shut(waiters, progress, left.id)
    and every id in left.blocked_by { is_shut(waiters, progress, id) }
}

spec fn is_shut<Id: Key>(waiters: [Waiter<Id>], progress: Progress, id: Id) -> Bool {
  any at in 0..waiters.size { waiters[at].id == id and not progress.order.has(at) }
}

pub fn make_plans<Id: Key + Copy + Owned>(
  waiters: [Waiter<Id>],
  cores: [List<Size>],
  unbreakable: [List<Size>],
  victims: [Size],
  costs: [Cost],
  exact_up_to: Size,
) -> List<Plan<Id>> {
  proved require every gate in joined(unbreakable) { joined(unbreakable).count_of(gate) <= 1 }
  claim result.size == cores.size and every at, core in cores {
    has_share_of(waiters, costs, core, victims, exact_up_to, result[at])
  }

  claim result.size == cores.size and every at, core in cores {
    lists_groups_of(waiters, core, unbreakable, result[at].unbreakable)
  }

  var is_victim = List.filled(waiters.size, false)
  for at, victim in victims {
    invariant is_victim.size == waiters.size
      and every waiter in 0..waiters.size { is_victim[waiter] == victims[..at].has(waiter) }

    is_victim[victim] = true
  }

  proof joined_once_are_apart(unbreakable)
  var groups_starting_at = Map<Size, List<Id>>()
  for at, group in unbreakable {
    invariant every first, ids in groups_starting_at {
      any done in unbreakable { done.first() == first and ids == ids_among(waiters, done) }
    }

    invariant every done in unbreakable[..at] { done.size > 0 and groups_starting_at.has(done[0]) }

    groups_starting_at[group[0]] = ids_of(waiters, group)
  }

  cores.map(core => {
    share = core.filter(member => is_victim[member])
    Plan {
      cancel: ids_of(waiters, share),
      cost: total_cost(share, costs),
      is_exact: core.count(member => waiters[member].cancelable) <= exact_up_to,
      unbreakable: core.filter_map(member => groups_starting_at.get(member)),
    }
  })
}

// The ids of the waiters among these gates.
pub fn ids_of<Id: Key + Copy + Owned>(waiters: [Waiter<Id>], gates: [Size]) -> List<Id> {
  claim result == ids_among(waiters, gates)

  var ids = List<Id>()
  for gate in gates {
    if gate < waiters.size { ids.push(waiters[gate].id) }
  }

  ids
}
