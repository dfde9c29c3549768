// The package's one function: first what it's proved to do, and then the steps that it takes.

part of stuck

import ./cancel/costs { total_cost }
import ./cancel/victims { choose_victims }
import ./proofs/canceling { victims_are_in_cores, victims_are_just_enough }
import ./proofs/deadlocks { cores_are_the_deadlocks }
import ./proofs/encoding { ids_among, shut_gates_are_stuck }
import ./proofs/protection { person_is_needed, plans_list_the_groups }
import ./proofs/reordering { same_given }
import ./proofs/shares { plan_costs_add_up, plans_fit_cores }
import ./proofs/tally { costs_add_up }
import ./steps/circuit { compile }
import ./steps/cores { find_cores }
import ./steps/progress { Progress }
import ./steps/report { cancel_all, ids_of, list_bystanders, make_plans, most_urgent_first }
import ./steps/unbreakable { find_unbreakable, members_of }

// Works out who is really stuck. Everyone who is waited on has to be in the snapshot, once.
//
// In a core with at most `exact_up_to` cancelable members, it cancels the cheapest set that there
// is. Each step up in that limit can double the time that takes. A core with more gets a
// heuristic's answer.
pub fn analyze<Id: Key + Copy + Owned>(waiters: [Waiter<Id>], exact_up_to: Size = 16) -> Report<Id>
    fails Problem<Id> {
  // A snapshot is refused exactly when an id is repeated or unknown, and the reason given is true.
  claim succeeds == is_well_formed(waiters)
  claim if fails problem { is_problem_of(waiters, problem) }

  // Every waiter is reported exactly once: as free, in a core or as a bystander.
  claim if succeeds {
    is_everyone_once(
      waiters,
      result.free + joined(result.cores) + result.bystanders.map(bystander => bystander.id),
    )
  }

  // Everyone who is called free comes in an order that shows their condition being met.
  claim if succeeds { is_release_order(waiters, [], result.free) }

  // No such order includes anyone else.
  claim if succeeds {
    every waiter in waiters {
      result.free.has(waiter.id) or is_stuck(waiters, [], waiter.id)
    }
  }

  // Nor does one include anyone who is called stuck.
  claim if succeeds {
    (every core in result.cores {
      every id in core { is_stuck(waiters, [], id) }
    }) and every bystander in result.bystanders { is_stuck(waiters, [], bystander.id) }
  }

  // A core's members all wait on each other.
  claim if succeeds {
    every core in result.cores { is_deadlock(waiters, core) }
  }

  // They would stay stuck even if everyone outside the core were released.
  claim if succeeds {
    every core in result.cores {
      every id in core { is_stuck(waiters, everyone_but(waiters, core), id) }
    }
  }

  // No deadlock is missed, or split between cores. So no bystander is in one.
  claim if succeeds {
    every group: List<Id> {
      if is_deadlock(waiters, group) {
        any core in result.cores {
          every id in group { core.has(id) }
        }
      }
    }
  }

  // Releasing the cores frees every bystander.
  claim if succeeds {
    every bystander in result.bystanders {
      not is_stuck(waiters, joined(result.cores), bystander.id)
    }
  }

  // A bystander is only ever pointed to a core that exists, and to waiters who are stuck.
  claim if succeeds {
    every bystander in result.bystanders {
      bystander.nearest_core < result.cores.size
        and every id in bystander.blocked_by { is_stuck(waiters, [], id) }
    }
  }

  // A protected waiter is never canceled.
  claim if succeeds {
    every waiter in waiters { waiter.cancelable or not result.cancel.has(waiter.id) }
  }

  // A person is called for exactly when canceling every cancelable waiter would leave someone
  // stuck.
  claim if succeeds {
    (any plan in result.plans { not plan.unbreakable.is_empty() }) == any waiter in waiters {
      not waiter.cancelable and is_stuck(waiters, cancelable_ids(waiters), waiter.id)
    }
  }

  // Each unbreakable group is a deadlock of protected waiters.
  claim if succeeds {
    every plan in result.plans {
      every group in plan.unbreakable { is_protected_deadlock(waiters, group) }
    }
  }

  // Each such deadlock is inside a group, and no two groups overlap. So they're the largest ones.
  claim if succeeds {
    every deadlock: List<Id> {
      if is_protected_deadlock(waiters, deadlock) { is_in_a_group(result.plans, deadlock) }
    }
  }

  claim if succeeds { has_no_overlap(result.plans) }

  // Every waiter is free, is canceled, proceeds after that or is still stuck.
  claim if succeeds {
    is_everyone_once(
      waiters,
      result.free + result.cancel + result.after_cancel + result.still_stuck.map(left => left.id),
    ) and is_release_order(waiters, result.free + result.cancel, result.after_cancel)
  }

  // In both orders, nobody goes while someone more urgent could go instead.
  claim if succeeds {
    is_urgent_order(waiters, [], result.free)
      and is_urgent_order(waiters, result.free + result.cancel, result.after_cancel)
  }

  // No order after the canceling includes anyone who is still stuck, or anyone said to block them.
  claim if succeeds {
    every left in result.still_stuck {
      is_stuck(waiters, result.free + result.cancel, left.id)
        and every id in left.blocked_by { is_stuck(waiters, result.free + result.cancel, id) }
    }
  }

  // Canceling the proposed set frees everyone else, once the unbreakable groups are released too.
  claim if succeeds {
    every waiter in waiters {
      (unbreakable_ids(result.plans) + result.cancel).has(waiter.id)
        or not is_stuck(waiters, unbreakable_ids(result.plans) + result.cancel, waiter.id)
    }
  }

  // With no such group, the canceling is enough.
  claim if succeeds {
    result.still_stuck.is_empty() == every plan in result.plans { plan.unbreakable.is_empty() }
  }

  // Spare any one of the set, and that one stays stuck, even with those groups released.
  claim if succeeds {
    every spared in result.cancel {
      is_stuck(
        waiters,
        unbreakable_ids(result.plans) + result.cancel.filter(id => id != spared),
        spared,
      )
    }
  }

  // Only a core's members are ever canceled, and the cost is what those lose.
  claim if succeeds {
    every id in result.cancel { joined(result.cores).has(id) }
  }

  claim if succeeds { result.cancel_cost == cost_of(waiters, result.cancel) }

  // Each core has a plan at the same position, and their costs add up.
  claim if succeeds {
    result.plans.size == result.cores.size and every at, core in result.cores {
      is_plan_for(waiters, core, result.cancel, exact_up_to, result.plans[at])
    }
  }

  claim if succeeds { result.plans.sum(plan => plan.cost) == result.cancel_cost }

  // Who is stuck, and why. Until they're listed by id, waiters go by the numbers of their gates.
  circuit = compile(waiters)
  var progress = Progress(circuit)
  free = most_urgent_first(waiters, progress, 0)
  cores = find_cores(progress)
  bystanders = list_bystanders(waiters, progress, cores.members)
  core_ids = cores.members.map(core => ids_of(waiters, core))

  // Whom to cancel.
  costs = waiters.map(waiter => waiter.cost)
  is_cancelable = waiters.map(waiter => waiter.cancelable)
  unbreakable = find_unbreakable(cores, is_cancelable)
  victims = choose_victims(cores, members_of(unbreakable), is_cancelable, costs, exact_up_to)
  cancel = ids_of(waiters, victims)
  plans = make_plans(waiters, cores.members, unbreakable, victims, costs, exact_up_to)

  // These lemmas carry what's known about gates over to ids. They don't run.
  spec gates = circuit.gates
  spec isolated = cores.isolated.gates
  proof shut_gates_are_stuck(waiters, gates, progress.order, [])
  proof cores_are_the_deadlocks(waiters, gates, isolated, cores.members, core_ids)
  proof plans_list_the_groups(waiters, gates, is_cancelable, cores.members, unbreakable, plans)
  proof victims_are_in_cores(progress, isolated, cores.members, joined(unbreakable), victims)
  proof victims_are_just_enough(waiters, gates, isolated, unbreakable, victims, plans)
  proof person_is_needed(waiters, gates, is_cancelable, unbreakable, victims)
  proof costs_add_up(waiters, costs, victims)
  proof plans_fit_cores(waiters, costs, cores.members, unbreakable, victims, exact_up_to, plans)
  proof plan_costs_add_up(waiters, costs, cores.members, victims, exact_up_to, plans)
  proof same_given(waiters, free + cancel, ids_among(waiters, progress.order) + cancel)

  // What happens then.
  (after_cancel, still_stuck) = cancel_all(waiters, edit progress, victims)
  Report {
    free,
    cores: core_ids,
    bystanders,
    cancel,
    cancel_cost: total_cost(victims, costs),
    after_cancel,
    still_stuck,
    plans,
  }
}
