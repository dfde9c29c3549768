// Carries what's known about the unbreakable groups over to the waiters and the plans. Nothing here
// is compiled.

import ./circuit { Gate }
import ./encoding { ids_among }
import ./gates { frees, is_knot, leaves_knot }
import ./knots { covers_knots }
import ./stuck { Plan, Waiter, has_unique_ids, joined, unbreakable_ids }
import ./tally { are_apart }
import ./unbreakable { are_largest_protected }

// The list has the ids of just those groups that start in this core.
pub spec fn lists_groups_of<Id: Key>(
  waiters: [Waiter<Id>],
  core: [Size],
  groups: [List<Size>],
  listed: [List<Id>],
) -> Bool {
  (every ids in listed {
    any group in groups {
      group.size > 0 and core.has(group[0]) and ids == ids_among(waiters, group)
    }
  })
    and every group in groups {
      if group.size > 0 and core.has(group[0]) {
        any ids in listed { ids == ids_among(waiters, group) }
      }
    }
}

// The plans list these groups and no others.
pub spec fn lists_groups<Id: Key>(
  waiters: [Waiter<Id>],
  groups: [List<Size>],
  plans: [Plan<Id>],
) -> Bool {
  (every plan in plans {
    every ids in plan.unbreakable {
      any group in groups { ids == ids_among(waiters, group) }
    }
  })
    and every group in groups {
      any plan in plans {
        any ids in plan.unbreakable { ids == ids_among(waiters, group) }
      }
    }
}

pub proof fn every_group_has_a_plan<Id: Key>(
  waiters: [Waiter<Id>],
  cores: [List<Size>],
  groups: [List<Size>],
  plans: [Plan<Id>],
) {
  require plans.size == cores.size and every at, core in cores {
    lists_groups_of(waiters, core, groups, plans[at].unbreakable)
  }

  require every group in groups {
    group.size > 0 and any core in cores { core.has(group[0]) }
  }

  claim lists_groups(waiters, groups, plans)
}

pub proof fn listed_members<Id: Key>(
  waiters: [Waiter<Id>],
  groups: [List<Size>],
  plans: [Plan<Id>],
) {
  require has_unique_ids(waiters) and lists_groups(waiters, groups, plans)
  claim every at in 0..waiters.size {
    unbreakable_ids(plans).has(waiters[at].id) == joined(groups).has(at)
  } by {
    id = waiters[at].id
    prove every group in groups { ids_among(waiters, group).has(id) == group.has(at) }
  }

  claim groups.is_empty() == every plan in plans { plan.unbreakable.is_empty() } by {
    if groups.size > 0 { prove groups.has(groups[0]) }
    prove every plan in plans {
      if plan.unbreakable.size > 0 { plan.unbreakable.has(plan.unbreakable[0]) }
    }
  }
}

// Nothing opens a deadlock's gates unless one of its own is forced.
pub proof fn knot_stays_shut(
  gates: [Gate],
  waiter_count: Size,
  knot: [Size],
  forced: [Size],
  opened: [Size],
) {
  require is_knot(gates, waiter_count, knot) and frees(gates, forced, opened)
  require every gate in forced { gate < waiter_count and not knot.has(gate) }
  claim every member in knot { not opened.has(member) }
}
