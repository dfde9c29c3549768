// Why the plans divide the cancel set and its cost among the cores. Nothing here is compiled.

import ../stuck { Cost, Plan, Waiter, cancelable_ids, cost_of, has_unique_ids, is_plan_for, joined }
import ./encoding { ids_among }
import ./protection { lists_groups_of }
import ./tally { cost_of_gates, costs_add_up, joined_counts, joined_once_are_apart }

spec fn share_of(core: [Size], victims: [Size]) -> [Size] {
  core.filter(member => victims.has(member))
}

spec fn cancelable_count<Id: Key>(waiters: [Waiter<Id>], core: [Size]) -> Int {
  core.count(member => member < waiters.size and waiters[member].cancelable)
}

// What `is_plan_for` says, in terms of gates, but for the unbreakable groups.
pub spec fn has_share_of<Id: Key>(
  waiters: [Waiter<Id>],
  costs: [Cost],
  core: [Size],
  victims: [Size],
  exact_up_to: Size,
  plan: Plan<Id>,
) -> Bool {
  plan.cancel == ids_among(waiters, share_of(core, victims))
    and plan.cost == cost_of_gates(costs, share_of(core, victims))
    and plan.is_exact == (cancelable_count(waiters, core) <= exact_up_to)
}

// Each core has its own waiters, once each, and a plan with its share.
spec fn are_shares<Id: Key>(
  waiters: [Waiter<Id>],
  costs: [Cost],
  cores: [List<Size>],
  victims: [Size],
  exact_up_to: Size,
  plans: [Plan<Id>],
) -> Bool {
  has_unique_ids(waiters)
    and costs.size == waiters.size
    and (every at, waiter in waiters { costs[at] == waiter.cost })
    and (every member in joined(cores) {
      member < waiters.size and joined(cores).count_of(member) == 1
    })
    and plans.size == cores.size
    and every at, core in cores {
      has_share_of(waiters, costs, core, victims, exact_up_to, plans[at])
    }
}

proof fn core_in_ids<Id: Key>(waiters: [Waiter<Id>], core: [Size], victims: [Size]) {
  require has_unique_ids(waiters) and every member in core { member < waiters.size }

  spec ids = ids_among(waiters, core)
  claim ids_among(waiters, share_of(core, victims))
    == ids.filter(id => ids_among(waiters, victims).has(id))
  claim cancelable_count(waiters, core) == ids.count(id => cancelable_ids(waiters).has(id))

  decreases core.size

  last = core.last() else return
  earlier = core[..core.size - 1]
  core_in_ids(waiters, earlier, victims)
  prove ids_among(waiters, victims).has(waiters[last].id) == victims.has(last)
  prove cancelable_ids(waiters).has(waiters[last].id) == waiters[last].cancelable
  prove share_of(core, victims)
    == share_of(earlier, victims) + if victims.has(last) { [last] } else { [] }
}

pub proof fn plans_fit_cores<Id: Key>(
  waiters: [Waiter<Id>],
  costs: [Cost],
  cores: [List<Size>],
  groups: [List<Size>],
  victims: [Size],
  exact_up_to: Size,
  plans: [Plan<Id>],
) {
  require are_shares(waiters, costs, cores, victims, exact_up_to, plans)
  require every at, core in cores {
    lists_groups_of(waiters, core, groups, plans[at].unbreakable)
  }

  require every group in groups {
    any core in cores {
      every member in group { core.has(member) }
    }
  }

  spec cancel = ids_among(waiters, victims)
  claim every at, core in cores {
    is_plan_for(waiters, ids_among(waiters, core), cancel, exact_up_to, plans[at])
  } by {
    joined_counts(cores)
    joined_once_are_apart(cores)
    prove every member in core { member < waiters.size and core.count_of(member) == 1 }
    core_in_ids(waiters, core, victims)
    costs_add_up(waiters, costs, share_of(core, victims))
    prove every group in groups {
      if group.size > 0 and core.has(group[0]) {
        every member in group { core.has(member) }
      }
    }
  }
}

proof fn shares_add_up<Id: Key>(
  costs: [Cost],
  cores: [List<Size>],
  victims: [Size],
  plans: [Plan<Id>],
) {
  require plans.size == cores.size and every at, core in cores {
    plans[at].cost == cost_of_gates(costs, share_of(core, victims))
  }

  claim plans.sum(plan => plan.cost) == cost_of_gates(costs, share_of(joined(cores), victims))
  decreases cores.size

  last = cores.last() else return
  earlier = cores[..cores.size - 1]
  shares_add_up(costs, earlier, victims, plans[..cores.size - 1])
  prove share_of(joined(cores), victims)
    == share_of(joined(earlier), victims) + share_of(last, victims)
}

pub proof fn plan_costs_add_up<Id: Key>(
  waiters: [Waiter<Id>],
  costs: [Cost],
  cores: [List<Size>],
  victims: [Size],
  exact_up_to: Size,
  plans: [Plan<Id>],
) {
  require are_shares(waiters, costs, cores, victims, exact_up_to, plans)
  require every victim in victims { joined(cores).has(victim) }
  claim plans.sum(plan => plan.cost) == cost_of(waiters, ids_among(waiters, victims))

  shared = share_of(joined(cores), victims)
  shares_add_up(costs, cores, victims, plans)
  costs_add_up(waiters, costs, shared)
  prove every waiter in waiters {
    ids_among(waiters, shared).has(waiter.id) == ids_among(waiters, victims).has(waiter.id)
  }
}
