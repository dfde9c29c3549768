// Finds true deadlock among waiters that wait for all, any or some number of others.

pub module

import ./cancel/victims { choose_victims, total_cost }
import ./proofs/deadlocks { cores_cover_deadlocks, freed_are_not_stuck, knot_is_deadlock }
import ./proofs/encoding {
  core_is_stuck, earned_gates_release, ids_among, is_circuit_of, none_can_be_spared,
  shut_gate_is_stuck,
}
import ./proofs/gates {
  earned_are_freed, frees, frees_all, gates_where, gates_where_has_each_once, is_earned, is_settled,
}
import ./proofs/protection {
  every_group_has_a_plan, groups_are_protected_deadlocks, groups_cover_protected_deadlocks,
  groups_do_not_overlap, listed_members, lists_groups_of, person_is_needed,
}
import ./proofs/reordering { ids_are_reordered, same_given, urgent_gates_go_first }
import ./proofs/shares { has_share_of, plan_costs_add_up, plans_fit_cores }
import ./proofs/tally {
  are_apart, costs_add_up, distinct_are_few, flattened_is_joined, ids_of_both, ids_of_waiters,
  joined_ids, joined_once_are_apart, three_lists_have_everyone,
}
import ./steps/bystanders { blockers, trace_bystanders }
import ./steps/circuit { compile }
import ./steps/cores { find_cores }
import ./steps/progress { Progress }
import ./steps/unbreakable { are_largest_protected, find_unbreakable }
import ./steps/urgency { by_urgency }

// What a waiter needs before it can proceed. Conditions nest to any depth.
pub type Condition<Id> =
  | nothing  // Always met, as for a waiter that's running.
  | on(Id)   // Met once that waiter is released.
  | all_of(List<Condition<Id>>)
  | any_of(List<Condition<Id>>)
  | at_least(Int, List<Condition<Id>>)

// What would be lost by canceling a waiter, in any unit. A protected waiter's is ignored.
pub type Cost = Int where it >= 0

// An id can be of any type that a Map can have as a key, such as a Text or an Int.
pub data Waiter<Id> {
  id: Id,
  waits: Condition<Id> = :nothing,
  cost: Cost = 1,
  // A waiter is called protected if this is false, and is never canceled.
  cancelable: Bool = true,
  // A higher number is more urgent. It only affects the order of `free` and `after_cancel`.
  priority: Int = 0,
}

// Why a snapshot was refused. Guessing what it meant could hide a deadlock, or invent one.
pub type Problem<Id> = duplicate(id: Id) | unknown(waiter: Id, waits_on: Id)

Problem<Id: Shown> is Shown {
  fn text(self) -> Text {
    match self {
      :duplicate(id) => "two waiters have the id {id}"
      :unknown(waiter, waits_on) => "{waiter} waits on {waits_on}, which isn't in the snapshot"
    }
  }
}

pub data Bystander<Id> {
  id: Id,
  // The stuck waiters that are named in the unmet parts of its condition.
  blocked_by: List<Id>,
  // The position in `Report.cores` of the core that it's the fewest waits away from.
  nearest_core: Size,
}

// A waiter that can't proceed even after the canceling.
pub data StillStuck<Id> {
  id: Id,
  // The waiters that are named in the parts of its condition that are still unmet by then.
  blocked_by: List<Id>,
}

// What to do about one core.
pub data Plan<Id> {
  // The core's share of `Report.cancel`, and what that costs.
  cancel: List<Id>,
  cost: i128,
  // Whether the core has at most `exact_up_to` cancelable members, so that no cheaper set would do.
  is_exact: Bool,
  // The largest deadlocks in the core that are made only of protected waiters. These need a person.
  unbreakable: List<List<Id>>,
}

pub data Report<Id> {
  // Everyone who can proceed. Each one's condition is met by those who come before it, and the most
  // urgent of those who can go next is always next.
  free: List<Id>,
  // The causes. A core's members wait on each other, and would all stay stuck even if everyone
  // outside the core were released.
  cores: List<List<Id>>,
  // The rest of the stuck, who could all proceed if the cores were released.
  bystanders: List<Bystander<Id>>,
  // Canceling these frees everyone else, once any unbreakable groups are released too, and none of
  // them can be spared. A canceled waiter counts as released for those who wait on it.
  cancel: List<Id>,
  cancel_cost: i128,
  // Those who can proceed after just the canceling, ordered in the same way as `free`.
  after_cancel: List<Id>,
  // Everyone who is left. It's empty exactly when there's no unbreakable group.
  still_stuck: List<StillStuck<Id>> = [],
  // A plan for each of the cores, at the same position.
  plans: List<Plan<Id>> = [],
}

// Works out who is really stuck. Everyone who is waited on has to be in the snapshot, once.
//
// In a core with at most `exact_up_to` cancelable members, it cancels the cheapest set that there
// is. Each step up in that limit can double the time that takes. A core with more gets a
// heuristic's answer.
pub fn analyze<Id: Key + Copy + Owned>(waiters: [Waiter<Id>], exact_up_to: Size = 16) -> Report<Id>
    fails Problem<Id> {
  // A snapshot is refused exactly when an id is repeated or unknown, and the reason given is true.
  claim succeeds == is_well_formed(waiters)
  claim if fails problem { is_problem_of(waiters, problem) }

  // Every waiter is reported exactly once: as free, in a core or as a bystander.
  claim if succeeds {
    is_everyone_once(
      waiters,
      result.free + joined(result.cores) + result.bystanders.map(bystander => bystander.id),
    )
  }

  // Everyone who is called free comes in an order that shows their condition being met.
  claim if succeeds { is_release_order(waiters, [], result.free) }

  // No such order includes anyone else.
  claim if succeeds {
    every waiter in waiters {
      result.free.has(waiter.id) or is_stuck(waiters, [], waiter.id)
    }
  }

  // Nor does one include anyone who is called stuck.
  claim if succeeds {
    (every core in result.cores {
      every id in core { is_stuck(waiters, [], id) }
    }) and every bystander in result.bystanders { is_stuck(waiters, [], bystander.id) }
  }

  // A core's members all wait on each other.
  claim if succeeds {
    every core in result.cores { is_deadlock(waiters, core) }
  }

  // They would stay stuck even if everyone outside the core were released.
  claim if succeeds {
    every core in result.cores {
      every id in core { is_stuck(waiters, everyone_but(waiters, core), id) }
    }
  }

  // No deadlock is missed, or split between cores. So no bystander is in one.
  claim if succeeds {
    every group: List<Id> {
      if is_deadlock(waiters, group) {
        any core in result.cores {
          every id in group { core.has(id) }
        }
      }
    }
  }

  // Releasing the cores frees every bystander.
  claim if succeeds {
    every bystander in result.bystanders {
      not is_stuck(waiters, joined(result.cores), bystander.id)
    }
  }

  // A bystander is only ever pointed to a core that exists, and to waiters who are stuck.
  claim if succeeds {
    every bystander in result.bystanders {
      bystander.nearest_core < result.cores.size
        and every id in bystander.blocked_by { is_stuck(waiters, [], id) }
    }
  }

  // A protected waiter is never canceled.
  claim if succeeds {
    every waiter in waiters { waiter.cancelable or not result.cancel.has(waiter.id) }
  }

  // A person is called for exactly when canceling every cancelable waiter would leave someone
  // stuck.
  claim if succeeds {
    (any plan in result.plans { not plan.unbreakable.is_empty() }) == any waiter in waiters {
      not waiter.cancelable and is_stuck(waiters, cancelable_ids(waiters), waiter.id)
    }
  }

  // Each unbreakable group is a deadlock of protected waiters.
  claim if succeeds {
    every plan in result.plans {
      every group in plan.unbreakable { is_protected_deadlock(waiters, group) }
    }
  }

  // Each such deadlock is inside a group, and no two groups overlap. So they're the largest ones.
  claim if succeeds {
    every deadlock: List<Id> {
      if is_protected_deadlock(waiters, deadlock) { is_in_a_group(result.plans, deadlock) }
    }
  }

  claim if succeeds { has_no_overlap(result.plans) }

  // Every waiter is free, is canceled, proceeds after that or is still stuck.
  claim if succeeds {
    is_everyone_once(
      waiters,
      result.free + result.cancel + result.after_cancel + result.still_stuck.map(left => left.id),
    ) and is_release_order(waiters, result.free + result.cancel, result.after_cancel)
  }

  // In both orders, nobody goes while someone more urgent could go instead.
  claim if succeeds {
    is_urgent_order(waiters, [], result.free)
      and is_urgent_order(waiters, result.free + result.cancel, result.after_cancel)
  }

  // No order after the canceling includes anyone who is still stuck, or anyone said to block them.
  claim if succeeds {
    every left in result.still_stuck {
      is_stuck(waiters, result.free + result.cancel, left.id)
        and every id in left.blocked_by { is_stuck(waiters, result.free + result.cancel, id) }
    }
  }

  // Canceling the proposed set frees everyone else, once the unbreakable groups are released too.
  claim if succeeds {
    every waiter in waiters {
      (unbreakable_ids(result.plans) + result.cancel).has(waiter.id)
        or not is_stuck(waiters, unbreakable_ids(result.plans) + result.cancel, waiter.id)
    }
  }

  // With no such group, the canceling is enough.
  claim if succeeds {
    result.still_stuck.is_empty() == every plan in result.plans { plan.unbreakable.is_empty() }
  }

  // Spare any one of the set, and that one stays stuck, even with those groups released.
  claim if succeeds {
    every spared in result.cancel {
      is_stuck(
        waiters,
        unbreakable_ids(result.plans) + result.cancel.filter(id => id != spared),
        spared,
      )
    }
  }

  // Only a core's members are ever canceled, and the cost is what those lose.
  claim if succeeds {
    every id in result.cancel { joined(result.cores).has(id) }
  }

  claim if succeeds { result.cancel_cost == cost_of(waiters, result.cancel) }

  // Each core has a plan at the same position, and their costs add up.
  claim if succeeds {
    result.plans.size == result.cores.size and every at, core in result.cores {
      is_plan_for(waiters, core, result.cancel, exact_up_to, result.plans[at])
    }
  }

  claim if succeeds { result.plans.sum(plan => plan.cost) == result.cancel_cost }

  circuit = compile(waiters)
  var progress = Progress(circuit)
  free = free_ids(waiters, progress)
  cores = find_cores(progress)
  traces = trace_bystanders(progress, cores.members)
  bystanders = traces.map(trace => Bystander {
    id: waiters[trace.waiter].id,
    blocked_by: ids_of(waiters, trace.blocked_by),
    nearest_core: trace.nearest_core,
  })

  core_ids = cores.members.map(core => ids_of(waiters, core))
  costs = waiters.map(waiter => waiter.cost)
  is_cancelable = waiters.map(waiter => waiter.cancelable)
  unbreakable = find_unbreakable(cores, is_cancelable)
  proof flattened_is_joined(unbreakable)
  victims =
    choose_victims(cores, unbreakable.flat_map(group => group), is_cancelable, costs, exact_up_to)
  cancel = ids_of(waiters, victims)
  proof joined_once_are_apart(unbreakable)
  plans = make_plans(waiters, cores.members, unbreakable, victims, costs, exact_up_to)

  // These steps carry what's known about gates over to ids. First, each waiter is reported once.
  spec behind = traces.map(trace => trace.waiter)
  proof joined_ids(waiters, cores.members, core_ids)
  proof ids_of_waiters(waiters, behind, bystanders.map(bystander => bystander.id))
  proof progress.lists_open_gates_once()
  proof three_lists_have_everyone(waiters, progress.order, joined(cores.members), behind)

  // The cores are the largest deadlocks, and the bystanders are behind them.
  prove every at, core in core_ids {
    is_deadlock(waiters, core) and every id in core {
      is_stuck(waiters, [], id) and is_stuck(waiters, everyone_but(waiters, core), id)
    }
  } by {
    core_is_stuck(waiters, circuit.gates, cores.isolated.gates, cores.members[at])
    knot_is_deadlock(waiters, circuit.gates, cores.members[at])
  }

  proof cores_cover_deadlocks(waiters, circuit.gates, cores.members, core_ids)
  proof freed_are_not_stuck(waiters, circuit.gates, joined(cores.members), joined(core_ids))
  prove every trace in traces { not joined(core_ids).has(waiters[trace.waiter].id) }

  // The plans list the unbreakable groups.
  proof every_group_has_a_plan(waiters, cores.members, unbreakable, plans)
  proof listed_members(waiters, unbreakable, plans)
  prove are_largest_protected(circuit.gates, is_cancelable, unbreakable)
  proof groups_are_protected_deadlocks(waiters, circuit.gates, is_cancelable, unbreakable, plans)
  proof groups_cover_protected_deadlocks(waiters, circuit.gates, is_cancelable, unbreakable, plans)
  proof groups_do_not_overlap(waiters, unbreakable, plans)

  // The victims are in the cores, and each is needed.
  prove every victim in victims { joined(cores.members).has(victim) }
  prove every victim in victims { not progress.order.has(victim) }
  proof costs_add_up(waiters, costs, victims)
  proof plans_fit_cores(waiters, costs, cores.members, unbreakable, victims, exact_up_to, plans)
  proof plan_costs_add_up(waiters, costs, cores.members, victims, exact_up_to, plans)
  proof none_can_be_spared(
    waiters,
    circuit.gates,
    cores.isolated.gates,
    joined(unbreakable),
    unbreakable_ids(plans),
    victims,
  )

  // They're enough, once the groups are released.
  spec forced = joined(unbreakable) + victims
  prove every victim in victims { not joined(unbreakable).has(victim) }
  prove forced.size <= waiters.size by { distinct_are_few(forced, waiters.size) }
  prove frees_all(circuit.gates, waiters.size, forced)
  proof freed_are_not_stuck(waiters, circuit.gates, forced, unbreakable_ids(plans) + cancel)
  proof person_is_needed(waiters, circuit.gates, is_cancelable, unbreakable, victims)

  proof same_given(waiters, free + cancel, ids_among(waiters, progress.order) + cancel)
  (after_cancel, still_stuck) = cancel_all(waiters, edit progress, victims)
  Report {
    free,
    cores: core_ids,
    bystanders,
    cancel,
    cancel_cost: total_cost(victims, costs),
    after_cancel,
    still_stuck,
    plans,
  }
}

fn free_ids<Id: Key + Copy + Owned>(waiters: [Waiter<Id>], progress: Progress) -> List<Id> {
  proved require is_circuit_of(waiters, progress.circuit.gates)
    and is_settled(progress.circuit.gates, progress.order)
  proved require every at in 0..progress.order.size {
    is_earned(progress.circuit.gates, progress.order, at)
  }

  claim is_permutation(result, ids_among(waiters, progress.order))
  claim is_release_order(waiters, [], result) and is_urgent_order(waiters, [], result)
  claim every at in 0..waiters.size {
    if not progress.is_open[at] { is_stuck(waiters, [], waiters[at].id) }
  } by {
    shut_gate_is_stuck(waiters, progress.circuit.gates, progress.order, [], at)
  }

  most_urgent_first(waiters, progress, 0)
}

// The waiters from this place in the progress's order. None is moved ahead of what it needs.
fn most_urgent_first<Id: Key + Copy + Owned>(
  waiters: [Waiter<Id>],
  progress: Progress,
  start: Size,
) -> List<Id> {
  spec gates = progress.circuit.gates
  proved require is_circuit_of(waiters, gates) and is_settled(gates, progress.order)
  proved require start <= progress.order.size and every at in 0..progress.order.size {
    is_earned(gates, progress.order, at) or (at < start and progress.order[at] < waiters.size)
  }

  spec given = ids_among(waiters, progress.order[..start])
  spec plain = ids_among(waiters, progress.order[start..])
  claim is_permutation(result, plain) and is_release_order(waiters, given, result)
  claim is_urgent_order(waiters, given, result)
  claim if every waiter in waiters { waiter.priority == waiters[0].priority } { result == plain }

  if waiters.all(waiter => waiter.priority == waiters[0].priority) {
    proof earned_gates_release(waiters, gates, progress.order, start, given)
    return ids_of(waiters, progress.order[start..])
  }

  priorities = waiters.map(waiter => waiter.priority)
  order = by_urgency(progress, start, priorities)

  proof earned_gates_release(waiters, gates, order, start, given)
  proof urgent_gates_go_first(waiters, gates, priorities, order, start, given)
  proof ids_are_reordered(waiters, order[start..], progress.order[start..])
  ids_of(waiters, order[start..])
}

// Cancels the victims, and returns everyone who can then proceed, in order, and everyone who can't.
fn cancel_all<Id: Key + Copy + Owned>(
  waiters: [Waiter<Id>],
  edit progress: Progress,
  victims: [Size],
) -> (List<Id>, List<StillStuck<Id>>) {
  proved require progress.circuit.waiter_count == waiters.size
    and is_circuit_of(waiters, progress.circuit.gates)
    and is_settled(progress.circuit.gates, progress.order)
  proved require every victim in victims {
    victim < waiters.size and victims.count_of(victim) == 1 and not progress.order.has(victim)
  }

  proved require every at in 0..progress.order.size {
    is_earned(progress.circuit.gates, progress.order, at)
  }

  spec given = ids_among(waiters, old progress.order) + ids_among(waiters, victims)
  claim is_release_order(waiters, given, result.0)
    and is_everyone_once(waiters, given + result.0 + result.1.map(left => left.id))
  claim is_urgent_order(waiters, given, result.0)
  claim result.1.is_empty() == frees_all((old progress).circuit.gates, waiters.size, victims)
  claim every left in result.1 {
    is_stuck(waiters, given, left.id)
      and every id in left.blocked_by { is_stuck(waiters, given, id) }
  }

  spec before = progress.order
  proof earned_are_freed(progress.circuit.gates, before, 0)
  first_freed = progress.force(victims)
  proof earned_are_freed(progress.circuit.gates, progress.order, first_freed)
  prove is_settled(progress.circuit.gates, progress.order)
  spec forced = progress.order[before.size..first_freed]
  spec freed = progress.order[first_freed..]
  prove progress.order == before + forced + freed
  proof progress.lists_open_gates_once()

  // Every waiter's gate is in just one of those three parts of the order, or else it's shut.
  spec shut = shut_waiters(progress)
  proof gates_where_has_each_once(waiters.size, gate => not progress.order.has(gate))
  prove every at in 0..waiters.size {
    before.count_of(at) + forced.count_of(at) + freed.count_of(at) + shut.count_of(at) == 1
  }

  prove every at in 0..waiters.size { forced.has(at) == victims.has(at) }
  proof ids_of_both(waiters, before, victims)
  proof three_lists_have_everyone(waiters, before + victims, freed, shut)

  prove progress.order[..first_freed] == before + forced
  prove every id: Id {
    given.has(id) == ids_among(waiters, progress.order[..first_freed]).has(id)
  }

  proof same_given(waiters, given, ids_among(waiters, progress.order[..first_freed]))
  prove frees(progress.circuit.gates, victims, progress.order)
  prove every at in 0..waiters.size {
    if not progress.order.has(at) { is_stuck(waiters, given, waiters[at].id) }
  } by {
    shut_gate_is_stuck(waiters, progress.circuit.gates, progress.order, given, at)
  }

  (most_urgent_first(waiters, progress, first_freed), list_still_stuck(waiters, progress))
}

fn list_still_stuck<Id: Key + Copy + Owned>(
  waiters: [Waiter<Id>],
  progress: Progress,
) -> List<StillStuck<Id>> {
  proved require progress.circuit.waiter_count == waiters.size
  claim result.map(left => left.id) == ids_among(waiters, shut_waiters(progress))
  claim result.is_empty() == every at in 0..waiters.size { progress.is_open[at] }
  claim every left in result { names_only_shut(waiters, progress, left) }

  var still_stuck = List<StillStuck<Id>>()
  for at, waiter in waiters {
    if progress.is_open[at] { continue }
    still_stuck.push(StillStuck {
      id: waiter.id,
      blocked_by: ids_of(waiters, blockers(progress, at)),
    })
  }

  still_stuck
}

spec fn names_only_shut<Id: Key>(
  waiters: [Waiter<Id>],
  progress: Progress,
  left: StillStuck<Id>,
) -> Bool {
  is_shut(waiters, progress, left.id)
    and every id in left.blocked_by { is_shut(waiters, progress, id) }
}

spec fn is_shut<Id: Key>(waiters: [Waiter<Id>], progress: Progress, id: Id) -> Bool {
  any at in 0..waiters.size { waiters[at].id == id and not progress.order.has(at) }
}

spec fn shut_waiters(progress: Progress) -> [Size] {
  gates_where(progress.circuit.waiter_count, gate => not progress.order.has(gate))
}

fn make_plans<Id: Key + Copy + Owned>(
  waiters: [Waiter<Id>],
  cores: [List<Size>],
  unbreakable: [List<Size>],
  victims: [Size],
  costs: [Cost],
  exact_up_to: Size,
) -> List<Plan<Id>> {
  proved require are_apart(unbreakable)
  claim result.size == cores.size and every at, core in cores {
    has_share_of(waiters, costs, core, victims, exact_up_to, result[at])
  }

  claim result.size == cores.size and every at, core in cores {
    lists_groups_of(waiters, core, unbreakable, result[at].unbreakable)
  }

  var is_victim = List.filled(waiters.size, false)
  for at, victim in victims {
    invariant is_victim.size == waiters.size
      and every waiter in 0..waiters.size { is_victim[waiter] == victims[..at].has(waiter) }

    is_victim[victim] = true
  }

  var groups_starting_at = Map<Size, List<Id>>()
  for at, group in unbreakable {
    invariant every first, ids in groups_starting_at {
      any done in unbreakable { done.first() == first and ids == ids_among(waiters, done) }
    }

    invariant every done in unbreakable[..at] { done.size > 0 and groups_starting_at.has(done[0]) }

    groups_starting_at[group[0]] = ids_of(waiters, group)
  }

  cores.map(core => {
    share = core.filter(member => is_victim[member])
    Plan {
      cancel: ids_of(waiters, share),
      cost: total_cost(share, costs),
      is_exact: core.count(member => waiters[member].cancelable) <= exact_up_to,
      unbreakable: core.filter_map(member => groups_starting_at.get(member)),
    }
  })
}

// The ids of the waiters among these gates.
fn ids_of<Id: Key + Copy + Owned>(waiters: [Waiter<Id>], gates: [Size]) -> List<Id> {
  claim result == ids_among(waiters, gates)

  var ids = List<Id>()
  for gate in gates {
    if gate < waiters.size { ids.push(waiters[gate].id) }
  }

  ids
}

// The claims above are written in terms of these definitions, which are never compiled.

pub spec fn is_met<Id: Key>(condition: Condition<Id>, released: [Id]) -> Bool {
  match condition {
    :nothing => true
    :on(id) => released.has(id)
    :all_of(parts) => every part in parts { is_met(part, released) }
    :any_of(parts) => any part in parts { is_met(part, released) }
    :at_least(count, parts) => parts.count(part => is_met(part, released)) >= count
  }
}

// Each waiter in the order has its condition met by the given waiters and those before it.
pub spec fn is_release_order<Id: Key>(waiters: [Waiter<Id>], given: [Id], order: [Id]) -> Bool {
  every at, id in order {
    any waiter in waiters {
      waiter.id == id and is_met(waiter.waits, given + order[..at])
    }
  }
}

// Each waiter in the order is at least as urgent as everyone else who could have gone in its place.
pub spec fn is_urgent_order<Id: Key>(waiters: [Waiter<Id>], given: [Id], order: [Id]) -> Bool {
  every at, id in order {
    any waiter in waiters {
      waiter.id == id and is_as_urgent_as_any_ready(waiters, given + order[..at], waiter.priority)
    }
  }
}

// Nobody has a higher priority, among those who aren't released yet and whose conditions are met.
pub spec fn is_as_urgent_as_any_ready<Id: Key>(
  waiters: [Waiter<Id>],
  released: [Id],
  priority: Int,
) -> Bool {
  every other in waiters {
    if not released.has(other.id) and is_met(other.waits, released) { other.priority <= priority }
  }
}

// No order includes this waiter, even if the given ones are released.
pub spec fn is_stuck<Id: Key>(waiters: [Waiter<Id>], given: [Id], id: Id) -> Bool {
  every order: List<Id> {
    if is_release_order(waiters, given, order) { not order.has(id) }
  }
}

pub spec fn everyone_but<Id: Key>(waiters: [Waiter<Id>], group: [Id]) -> [Id] {
  waiters.map(waiter => waiter.id).filter(id => not group.has(id))
}

// Everyone who is named in an unmet part of the condition is among these blockers.
pub spec fn is_only_blocked_by<Id: Key>(
  condition: Condition<Id>,
  released: [Id],
  blockers: [Id],
) -> Bool {
  is_met(condition, released) or match condition {
    :nothing => true
    :on(id) => blockers.has(id)
    :all_of(parts) | :any_of(parts) | :at_least(_, parts) => every part in parts {
      is_only_blocked_by(part, released, blockers)
    }
  }
}

// The members who are in this part of the group are only blocked by each other.
pub spec fn blocks_itself<Id: Key>(waiters: [Waiter<Id>], group: [Id], part: [Id]) -> Bool {
  every waiter in waiters {
    if group.has(waiter.id) and part.has(waiter.id) {
      is_only_blocked_by(waiter.waits, everyone_but(waiters, group), part)
    }
  }
}

// Even if everyone else is released, no member's condition is met, and each member waits on all the
// others, directly or not. That is, no smaller part of the group is only blocked by itself.
pub spec fn is_deadlock<Id: Key>(waiters: [Waiter<Id>], group: [Id]) -> Bool {
  group.size > 0
    and (every id in group {
      any waiter in waiters {
        waiter.id == id and not is_met(waiter.waits, everyone_but(waiters, group))
      }
    })
    and every part: List<Id> {
      if blocks_itself(waiters, group, part) and any id in group { part.has(id) } {
        every id in group { part.has(id) }
      }
    }
}

pub spec fn joined<T: Key>(groups: [List<T>]) -> [T] {
  claim every group in groups {
    every item in group { result.has(item) }
  }

  claim every item in result {
    any group in groups { group.has(item) }
  }

  last = groups.last() else return []
  joined(groups[..groups.size - 1]) + last
}

pub spec fn cancelable_ids<Id: Key>(waiters: [Waiter<Id>]) -> [Id] {
  waiters.filter(waiter => waiter.cancelable).map(waiter => waiter.id)
}

pub spec fn is_protected_deadlock<Id: Key>(waiters: [Waiter<Id>], group: [Id]) -> Bool {
  is_deadlock(waiters, group)
    and every waiter in waiters { not (waiter.cancelable and group.has(waiter.id)) }
}

// The plan has the core's share of the whole cancel set, and only groups that lie within the core.
pub spec fn is_plan_for<Id: Key>(
  waiters: [Waiter<Id>],
  core: [Id],
  cancel: [Id],
  exact_up_to: Size,
  plan: Plan<Id>,
) -> Bool {
  plan.cancel == core.filter(id => cancel.has(id))
    and plan.cost == cost_of(waiters, plan.cancel)
    and plan.is_exact == (core.count(id => cancelable_ids(waiters).has(id)) <= exact_up_to)
    and every group in plan.unbreakable {
      every id in group { core.has(id) }
    }
}

// These are all in one unbreakable group.
pub spec fn is_in_a_group<Id: Key>(plans: [Plan<Id>], ids: [Id]) -> Bool {
  any plan in plans {
    any group in plan.unbreakable {
      every id in ids { group.has(id) }
    }
  }
}

// Unbreakable groups that share a member are the same group.
pub spec fn has_no_overlap<Id: Key>(plans: [Plan<Id>]) -> Bool {
  every plan in plans {
    every other_plan in plans {
      every group in plan.unbreakable {
        every other in other_plan.unbreakable {
          if any id in group { other.has(id) } { group == other }
        }
      }
    }
  }
}

// The members of all the unbreakable groups.
pub spec fn unbreakable_ids<Id: Key>(plans: [Plan<Id>]) -> [Id] {
  claim every id: Id {
    result.has(id) == any plan in plans { joined(plan.unbreakable).has(id) }
  }

  last = plans.last() else return []
  unbreakable_ids(plans[..plans.size - 1]) + joined(last.unbreakable)
}

// The list has each waiter's id once, and nothing else.
pub spec fn is_everyone_once<Id: Key>(waiters: [Waiter<Id>], ids: [Id]) -> Bool {
  (every waiter in waiters { ids.count_of(waiter.id) == 1 }) and every id in ids {
    any waiter in waiters { waiter.id == id }
  }
}

pub spec fn cost_of<Id: Key>(waiters: [Waiter<Id>], ids: [Id]) -> Int {
  waiters.sum(waiter => if ids.has(waiter.id) { waiter.cost } else { 0 })
}

pub spec fn has_unique_ids<Id: Key>(waiters: [Waiter<Id>]) -> Bool {
  every later in 0..waiters.size {
    every earlier in 0..later { waiters[earlier].id != waiters[later].id }
  }
}

// Everyone that the condition names is in the snapshot.
pub spec fn names_only<Id: Key>(condition: Condition<Id>, waiters: [Waiter<Id>]) -> Bool {
  match condition {
    :nothing => true
    :on(id) => any waiter in waiters { waiter.id == id }
    :all_of(parts) | :any_of(parts) | :at_least(_, parts) => every part in parts {
      names_only(part, waiters)
    }
  }
}

pub spec fn is_well_formed<Id: Key>(waiters: [Waiter<Id>]) -> Bool {
  has_unique_ids(waiters) and every waiter in waiters { names_only(waiter.waits, waiters) }
}

pub spec fn names<Id: Key>(condition: Condition<Id>, named: Id) -> Bool {
  match condition {
    :nothing => false
    :on(id) => id == named
    :all_of(parts) | :any_of(parts) | :at_least(_, parts) => any part in parts {
      names(part, named)
    }
  }
}

pub spec fn is_problem_of<Id: Key>(waiters: [Waiter<Id>], problem: Problem<Id>) -> Bool {
  match problem {
    :duplicate(id) => any later in 0..waiters.size {
      waiters[later].id == id and any earlier in 0..later { waiters[earlier].id == id }
    }
    :unknown(id, waits_on) => (every waiter in waiters { waiter.id != waits_on })
      and any waiter in waiters { waiter.id == id and names(waiter.waits, waits_on) }
  }
}
