// Carries what's known about a circuit's cores over to the waiters. Nothing here is compiled.

import ../steps/circuit { Gate }
import ../stuck {
  Condition, Waiter, blocks_itself, everyone_but, has_unique_ids, is_deadlock, is_met,
  is_only_blocked_by, is_release_order, is_stuck, joined,
}
import ./encoding {
  core_is_stuck, counts, encodes, gate_encodes, ids_among, is_circuit_of, met_by_inputs,
  met_is_open, shut_gate_is_stuck,
}
import ./gates {
  frees_all, gates_where, is_closed, is_knot, is_looser, is_settled, is_supplied, leaves_knot,
  stays_shut,
}
import ./knots { covers_knots }
import ./sizes { fits_in_memory }
import ./tally { joined_ids }

// The gates of these waiters, and the inner gates whose conditions they meet.
spec fn opened_by<Id: Key>(
  waiters: [Waiter<Id>],
  meanings: [Condition<Id>],
  released: [Id],
) -> [Size] {
  gates_where(meanings.size, gate => counts(waiters, meanings, gate, released))
}

// Nobody else can proceed once these are released.
spec fn is_dead_end<Id: Key>(waiters: [Waiter<Id>], released: [Id]) -> Bool {
  every waiter in waiters {
    released.has(waiter.id) or not is_met(waiter.waits, released)
  }
}

proof fn dead_end_is_settled<Id: Key>(
  waiters: [Waiter<Id>],
  meanings: [Condition<Id>],
  gates: [Gate],
  released: [Id],
) {
  require encodes(waiters, meanings, gates) and is_dead_end(waiters, released)

  spec open = opened_by(waiters, meanings, released)
  claim is_settled(gates, open)

  prove every number in 0..gates.size {
    if not open.has(number) { not is_supplied(gates[number], open) }
  } by {
    met_by_inputs(waiters, meanings, number, gates[number], released)
  }
}

// An order can be carried on until nobody else can proceed.
proof fn order_runs_out<Id: Key>(waiters: [Waiter<Id>], given: [Id], order: [Id]) {
  spec left = waiters.count(waiter => not order.has(waiter.id))

  require fits_in_memory(waiters)
  require is_release_order(waiters, given, order) and order.size + left <= waiters.size

  claim any longest: List<Id> {
    is_release_order(waiters, given, longest) and is_dead_end(waiters, given + longest)
  }

  decreases left

  released = given + order
  next = waiters.first_where(
    waiter => not released.has(waiter.id) and is_met(waiter.waits, released)
  ) else return
  longer = order + [next.id]
  order_runs_out(waiters, given, longer)
}

// If forcing some gates frees all the rest, then releasing their waiters leaves nobody else stuck.
pub proof fn freed_are_not_stuck<Id: Key>(
  waiters: [Waiter<Id>],
  gates: [Gate],
  forced: [Size],
  given: [Id],
) {
  require is_circuit_of(waiters, gates) and frees_all(gates, waiters.size, forced)
  require every gate in forced { given.has(waiters[gate].id) }
  claim every waiter in waiters {
    given.has(waiter.id) or not is_stuck(waiters, given, waiter.id)
  }

  order_runs_out(waiters, given, [])
  prove every order: List<Id> {
    if is_dead_end(waiters, given + order) {
      every waiter in waiters { (given + order).has(waiter.id) }
    }
  } by {
    prove every meanings: List<Condition<Id>> {
      if encodes(waiters, meanings, gates) {
        every waiter in waiters { (given + order).has(waiter.id) }
      }
    } by {
      dead_end_is_settled(waiters, meanings, gates, given + order)
    }
  }
}

// An input is met, or else whoever blocks it is among these blockers.
spec fn is_covered<Id: Key>(
  waiters: [Waiter<Id>],
  meanings: [Condition<Id>],
  input: Size,
  released: [Id],
  blockers: [Id],
) -> Bool {
  if input < waiters.size {
    released.has(waiters[input].id) or blockers.has(waiters[input].id)
  } else {
    input < meanings.size and is_only_blocked_by(meanings[input], released, blockers)
  }
}

proof fn blocked_by_inputs<Id: Key>(
  waiters: [Waiter<Id>],
  meanings: [Condition<Id>],
  number: Int,
  gate: Gate,
  released: [Id],
  blockers: [Id],
) {
  require gate_encodes(waiters, meanings, number, gate) and not is_met(meanings[number], released)
  claim is_only_blocked_by(meanings[number], released, blockers)
    == every input in gate.inputs { is_covered(waiters, meanings, input, released, blockers) }
}

// The gates and the ids are of the same waiters.
spec fn is_same_group<Id: Key>(waiters: [Waiter<Id>], members: [Size], group: [Id]) -> Bool {
  every at in 0..waiters.size {
    members.has(at) == group.has(waiters[at].id)
      and members.has(at) != everyone_but(waiters, group).has(waiters[at].id)
  }
}

proof fn knot_has_no_smaller_part<Id: Key>(
  waiters: [Waiter<Id>],
  meanings: [Condition<Id>],
  gates: [Gate],
  open: [Size],
  members: [Size],
  group: [Id],
  part: [Id],
  first: Size,
) {
  require encodes(waiters, meanings, gates) and leaves_knot(gates, waiters.size, open, members)
  require is_same_group(waiters, members, group) and blocks_itself(waiters, group, part)
  require first < waiters.size and members.has(first) and part.has(waiters[first].id)
  claim every last in 0..waiters.size {
    if members.has(last) { part.has(waiters[last].id) }
  }

  released = everyone_but(waiters, group)
  covered = gates_where(gates.size, gate => is_covered(waiters, meanings, gate, released, part))
  prove every number in 0..gates.size {
    if covered.has(number) and not open.has(number) {
      every input in gates[number].inputs { covered.has(input) }
    }
  } by {
    met_is_open(waiters, meanings, gates, open, number, released)
    blocked_by_inputs(waiters, meanings, number, gates[number], released, part)
  }

  // So it has every member, since the first one reaches them all.
  prove is_closed(gates, open, covered) and covered.has(first)
}

proof fn left_knot_is_deadlock<Id: Key>(
  waiters: [Waiter<Id>],
  meanings: [Condition<Id>],
  gates: [Gate],
  open: [Size],
  members: [Size],
) {
  require has_unique_ids(waiters) and encodes(waiters, meanings, gates)
  require leaves_knot(gates, waiters.size, open, members)
    and members.size > 0
    and every member in members { member < waiters.size }

  spec group = ids_among(waiters, members)
  spec released = everyone_but(waiters, group)
  claim is_deadlock(waiters, group) and every id in group { is_stuck(waiters, released, id) }

  prove is_same_group(waiters, members, group) and group.has(waiters[members[0]].id)
  prove every member in members {
    not is_met(waiters[member].waits, released) and is_stuck(waiters, released, waiters[member].id)
  } by {
    met_is_open(waiters, meanings, gates, open, member, released)
    shut_gate_is_stuck(waiters, gates, open, released, member)
  }

  prove every part: List<Id> {
    if blocks_itself(waiters, group, part) and any id in group { part.has(id) } {
      every id in group { part.has(id) }
    }
  } by {
    prove every first in members {
      if part.has(waiters[first].id) {
        every last in members { part.has(waiters[last].id) }
      }
    } by {
      knot_has_no_smaller_part(waiters, meanings, gates, open, members, group, part, first)
    }
  }
}

pub proof fn knot_is_deadlock<Id: Key>(waiters: [Waiter<Id>], gates: [Gate], members: [Size]) {
  require is_circuit_of(waiters, gates) and is_knot(gates, waiters.size, members)

  spec group = ids_among(waiters, members)
  spec is_proved = is_deadlock(waiters, group)
    and every id in group { is_stuck(waiters, everyone_but(waiters, group), id) }
  claim is_proved

  prove every meanings: List<Condition<Id>> {
    if encodes(waiters, meanings, gates) { is_proved }
  } by {
    prove every open: List<Size> {
      if leaves_knot(gates, waiters.size, open, members) { is_proved }
    } by {
      left_knot_is_deadlock(waiters, meanings, gates, open, members)
    }
  }
}

// Whoever blocks a condition is in each closed part that has its gate.
proof fn closed_has_blockers<Id: Key>(
  waiters: [Waiter<Id>],
  meanings: [Condition<Id>],
  gates: [Gate],
  released: [Id],
  part: [Size],
  number: Size,
) {
  spec open = opened_by(waiters, meanings, released)

  require encodes(waiters, meanings, gates) and is_closed(gates, open, part)
  require number < gates.size and part.has(number) and not open.has(number)

  spec blockers = ids_among(waiters, part)
  claim is_only_blocked_by(meanings[number], released, blockers)

  decreases gates.size - number

  if is_met(meanings[number], released) { return }

  prove every input in gates[number].inputs {
    is_covered(waiters, meanings, input, released, blockers)
  } by {
    if input >= waiters.size and not open.has(input) {
      closed_has_blockers(waiters, meanings, gates, released, part, input)
    }
  }
}

pub spec fn gates_of<Id: Key>(waiters: [Waiter<Id>], group: [Id]) -> [Size] {
  gates_where(waiters.size, gate => gate < waiters.size and group.has(waiters[gate].id))
}

pub proof fn deadlock_is_knot<Id: Key>(
  waiters: [Waiter<Id>],
  meanings: [Condition<Id>],
  gates: [Gate],
  group: [Id],
) {
  require has_unique_ids(waiters) and encodes(waiters, meanings, gates)
  require is_deadlock(waiters, group)

  spec members = gates_of(waiters, group)
  claim is_knot(gates, waiters.size, members)

  released = everyone_but(waiters, group)
  open = opened_by(waiters, meanings, released)
  prove is_same_group(waiters, members, group)
  prove any member in members { waiters[member].id == group[0] }
  dead_end_is_settled(waiters, meanings, gates, released)
  prove every part: List<Size> {
    if is_closed(gates, open, part) {
      every first in members {
        every last in members {
          if part.has(first) { part.has(last) }
        }
      }
    }
  } by {
    blockers = ids_among(waiters, part)
    prove every at in 0..waiters.size { part.has(at) == blockers.has(waiters[at].id) }
    prove every at in 0..waiters.size {
      if members.has(at) and part.has(at) {
        is_only_blocked_by(waiters[at].waits, released, blockers)
      }
    } by {
      closed_has_blockers(waiters, meanings, gates, released, part, at)
    }

    prove blocks_itself(waiters, group, blockers)
  }

  prove leaves_knot(gates, waiters.size, open, members)
}

proof fn cores_cover_deadlocks<Id: Key>(
  waiters: [Waiter<Id>],
  gates: [Gate],
  cores: [List<Size>],
  core_ids: [List<Id>],
) {
  require is_circuit_of(waiters, gates) and covers_knots(gates, waiters.size, cores)
  require core_ids.size == cores.size
    and every at, core in cores { core_ids[at] == ids_among(waiters, core) }
  claim every group: List<Id> {
    if is_deadlock(waiters, group) {
      any core in core_ids {
        every id in group { core.has(id) }
      }
    }
  } by {
    members = gates_of(waiters, group)
    prove every meanings: List<Condition<Id>> {
      if encodes(waiters, meanings, gates) { is_knot(gates, waiters.size, members) }
    } by {
      deadlock_is_knot(waiters, meanings, gates, group)
    }

    prove every at, core in cores {
      if every member in members { core.has(member) } {
        every id in group { core_ids[at].has(id) }
      }
    }
  }
}

// The cores are the largest deadlocks, and everyone else who is stuck is behind them.
pub proof fn cores_are_the_deadlocks<Id: Key>(
  waiters: [Waiter<Id>],
  gates: [Gate],
  isolated: [Gate],
  cores: [List<Size>],
  core_ids: [List<Id>],
) {
  require is_circuit_of(waiters, gates) and is_looser(isolated, gates)
  require covers_knots(gates, waiters.size, cores) and frees_all(gates, waiters.size, joined(cores))
  require every core in cores {
    is_knot(gates, waiters.size, core)
      and every member in core { stays_shut(isolated, [], [], member) }
  }

  require core_ids.size == cores.size
    and every at, core in cores { core_ids[at] == ids_among(waiters, core) }
  claim joined(core_ids) == ids_among(waiters, joined(cores))
  claim every at, core in core_ids {
    is_deadlock(waiters, core) and every id in core {
      is_stuck(waiters, [], id) and is_stuck(waiters, everyone_but(waiters, core), id)
    }
  } by {
    core_is_stuck(waiters, gates, isolated, cores[at])
    knot_is_deadlock(waiters, gates, cores[at])
  }

  claim every group: List<Id> {
    if is_deadlock(waiters, group) {
      any core in core_ids {
        every id in group { core.has(id) }
      }
    }
  }

  claim every waiter in waiters {
    joined(core_ids).has(waiter.id) or not is_stuck(waiters, joined(core_ids), waiter.id)
  }

  joined_ids(waiters, cores, core_ids)
  cores_cover_deadlocks(waiters, gates, cores, core_ids)
  freed_are_not_stuck(waiters, gates, joined(cores), joined(core_ids))
}
