// Carries what's known about the unbreakable groups over to the waiters and the plans. Nothing here
// is compiled.

import ../steps/circuit { Gate }
import ../steps/unbreakable { are_largest_protected, is_protected_knot }
import ../stuck {
  Condition, Plan, Waiter, cancelable_ids, has_no_overlap, has_unique_ids, is_in_a_group,
  is_protected_deadlock, is_stuck, joined, unbreakable_ids,
}
import ./deadlocks { deadlock_is_knot, freed_are_not_stuck, gates_of, knot_is_deadlock }
import ./encoding { encodes, ids_among, is_circuit_of, shut_gate_is_stuck }
import ./gates { frees_all, is_knot, leaves_knot }
import ./knots { covers_knots }
import ./sizes { fits_in_memory }
import ./tally { are_apart, joined_once_are_apart }

// The list has the ids of just those groups that start in this core.
pub spec fn lists_groups_of<Id: Key>(
  waiters: [Waiter<Id>],
  core: [Size],
  groups: [List<Size>],
  listed: [List<Id>],
) -> Bool {
  (every ids in listed {
    any group in groups {
      group.size > 0 and core.has(group[0]) and ids == ids_among(waiters, group)
    }
  })
    and every group in groups {
      if group.size > 0 and core.has(group[0]) {
        any ids in listed { ids == ids_among(waiters, group) }
      }
    }
}

// The plans list these groups and no others.
pub spec fn lists_groups<Id: Key>(
  waiters: [Waiter<Id>],
  groups: [List<Size>],
  plans: [Plan<Id>],
) -> Bool {
  (every plan in plans {
    every ids in plan.unbreakable {
      any group in groups { ids == ids_among(waiters, group) }
    }
  })
    and every group in groups {
      any plan in plans {
        any ids in plan.unbreakable { ids == ids_among(waiters, group) }
      }
    }
}

pub proof fn listed_members<Id: Key>(
  waiters: [Waiter<Id>],
  groups: [List<Size>],
  plans: [Plan<Id>],
) {
  require has_unique_ids(waiters)
    and fits_in_memory(waiters)
    and lists_groups(waiters, groups, plans)
  claim every at in 0..waiters.size {
    unbreakable_ids(plans).has(waiters[at].id) == joined(groups).has(at)
  } by {
    id = waiters[at].id
    prove every group in groups { ids_among(waiters, group).has(id) == group.has(at) }
  }

  claim groups.is_empty() == every plan in plans { plan.unbreakable.is_empty() }
}

// The groups are the unbreakable ones of this snapshot.
spec fn are_groups_of<Id: Key>(
  waiters: [Waiter<Id>],
  gates: [Gate],
  is_cancelable: [Bool],
  groups: [List<Size>],
) -> Bool {
  is_circuit_of(waiters, gates)
    and is_cancelable.size == waiters.size
    and (every at, waiter in waiters { is_cancelable[at] == waiter.cancelable })
    and are_largest_protected(gates, is_cancelable, groups)
}

proof fn groups_are_protected_deadlocks<Id: Key>(
  waiters: [Waiter<Id>],
  gates: [Gate],
  is_cancelable: [Bool],
  groups: [List<Size>],
  plans: [Plan<Id>],
) {
  require are_groups_of(waiters, gates, is_cancelable, groups)
    and lists_groups(waiters, groups, plans)
  claim every plan in plans {
    every ids in plan.unbreakable { is_protected_deadlock(waiters, ids) }
  }

  prove every group in groups { is_protected_deadlock(waiters, ids_among(waiters, group)) } by {
    knot_is_deadlock(waiters, gates, group)
  }
}

proof fn groups_cover_protected_deadlocks<Id: Key>(
  waiters: [Waiter<Id>],
  gates: [Gate],
  is_cancelable: [Bool],
  groups: [List<Size>],
  plans: [Plan<Id>],
) {
  require are_groups_of(waiters, gates, is_cancelable, groups)
    and lists_groups(waiters, groups, plans)
  claim every deadlock: List<Id> {
    if is_protected_deadlock(waiters, deadlock) { is_in_a_group(plans, deadlock) }
  } by {
    members = gates_of(waiters, deadlock)
    prove every meanings: List<Condition<Id>> {
      if encodes(waiters, meanings, gates) { is_knot(gates, waiters.size, members) }
    } by {
      deadlock_is_knot(waiters, meanings, gates, deadlock)
    }

    prove every group in groups {
      if every member in members { group.has(member) } { is_in_a_group(plans, deadlock) }
    } by {
      prove every id in deadlock { ids_among(waiters, group).has(id) }
    }
  }
}

proof fn groups_do_not_overlap<Id: Key>(
  waiters: [Waiter<Id>],
  groups: [List<Size>],
  plans: [Plan<Id>],
) {
  require has_unique_ids(waiters) and are_apart(groups) and lists_groups(waiters, groups, plans)
  claim has_no_overlap(plans)
}

// The plans list the largest deadlocks of protected waiters.
pub proof fn plans_list_the_groups<Id: Key>(
  waiters: [Waiter<Id>],
  gates: [Gate],
  is_cancelable: [Bool],
  cores: [List<Size>],
  groups: [List<Size>],
  plans: [Plan<Id>],
) {
  require are_groups_of(waiters, gates, is_cancelable, groups)
    and covers_knots(gates, waiters.size, cores)
  require every gate in joined(groups) { joined(groups).count_of(gate) <= 1 }
  require plans.size == cores.size and every at, core in cores {
    lists_groups_of(waiters, core, groups, plans[at].unbreakable)
  }

  claim lists_groups(waiters, groups, plans) and has_no_overlap(plans)
  claim groups.is_empty() == every plan in plans { plan.unbreakable.is_empty() }
  claim every plan in plans {
    every ids in plan.unbreakable { is_protected_deadlock(waiters, ids) }
  }

  claim every deadlock: List<Id> {
    if is_protected_deadlock(waiters, deadlock) { is_in_a_group(plans, deadlock) }
  }

  groups_are_protected_deadlocks(waiters, gates, is_cancelable, groups, plans)
  groups_cover_protected_deadlocks(waiters, gates, is_cancelable, groups, plans)
  joined_once_are_apart(groups)
  groups_do_not_overlap(waiters, groups, plans)
}

// A group's members stay stuck whoever is canceled, and with no group the victims free everyone.
pub proof fn person_is_needed<Id: Key>(
  waiters: [Waiter<Id>],
  gates: [Gate],
  is_cancelable: [Bool],
  groups: [List<Size>],
  victims: [Size],
) {
  require are_groups_of(waiters, gates, is_cancelable, groups)
  require frees_all(gates, waiters.size, joined(groups) + victims)
    and every victim in victims { is_cancelable[victim] }

  claim groups.is_empty() == frees_all(gates, waiters.size, victims)

  spec given = cancelable_ids(waiters)
  claim (groups.size > 0) == any waiter in waiters {
    not waiter.cancelable and is_stuck(waiters, given, waiter.id)
  }

  prove every at, waiter in waiters { given.has(waiter.id) == is_cancelable[at] }
  group = groups.first() else {
    freed_are_not_stuck(waiters, gates, victims, given)
    return
  }

  prove is_protected_knot(gates, is_cancelable, group) and group.has(group[0])
  prove every open: List<Size> {
    if leaves_knot(gates, waiters.size, open, group) {
      is_stuck(waiters, given, waiters[group[0]].id)
    }
  } by {
    shut_gate_is_stuck(waiters, gates, open, given, group[0])
  }
}
