// What canceling the victims does, in terms of waiters. Nothing here is compiled.

import ../steps/circuit { Gate }
import ../steps/progress { Progress }
import ../stuck { Plan, Waiter, is_everyone_once, is_stuck, joined, unbreakable_ids }
import ./deadlocks { freed_are_not_stuck }
import ./encoding { ids_among, is_circuit_of, none_can_be_spared, shut_gates_are_stuck }
import ./gates {
  earned_are_freed, frees, frees_all, gates_where, gates_where_has_each_once, is_earned, is_settled,
  stays_shut,
}
import ./knots { stands_in_for }
import ./protection { listed_members, lists_groups }
import ./sizes { fits_in_memory }
import ./tally { distinct_are_few, ids_of_both, three_lists_have_everyone }

pub spec fn shut_waiters(progress: Progress) -> [Size] {
  gates_where(progress.circuit.waiter_count, gate => not progress.order.has(gate))
}

// The gates in `before` had opened by themselves. Then the victims were forced, and the rest of the
// progress's order followed, from `first_freed` on.
spec fn is_after_canceling<Id: Key>(
  waiters: [Waiter<Id>],
  before: [Size],
  victims: [Size],
  first_freed: Size,
  progress: Progress,
) -> Bool {
  (gates, order) = (progress.circuit.gates, progress.order)
  progress.circuit.waiter_count == waiters.size
    and is_circuit_of(waiters, gates)
    and is_settled(gates, order)
    and before.is_prefix_of(order)
    and before.size <= first_freed <= order.size
    and (every victim in victims {
      victim < waiters.size and victims.count_of(victim) == 1 and not before.has(victim)
    })
    and (every victim in victims { order[..first_freed].has(victim) })
    and (every at in 0..before.size { is_earned(gates, before, at) })
    and (every at in before.size..first_freed { victims.has(order[at]) })
    and every at in first_freed..order.size { is_earned(gates, order, at) }
}

pub proof fn canceling_lists_everyone<Id: Key>(
  waiters: [Waiter<Id>],
  before: [Size],
  victims: [Size],
  first_freed: Size,
  progress: Progress,
) {
  require is_after_canceling(waiters, before, victims, first_freed, progress)

  spec given = ids_among(waiters, before) + ids_among(waiters, victims)
  spec freed = progress.order[first_freed..]
  spec shut = shut_waiters(progress)
  claim is_everyone_once(waiters, given + ids_among(waiters, freed) + ids_among(waiters, shut))

  // Every waiter's gate is in just one of three parts of the order, or else it's shut.
  forced = progress.order[before.size..first_freed]
  prove progress.order == before + forced + freed
  progress.lists_open_gates_once()
  gates_where_has_each_once(waiters.size, gate => not progress.order.has(gate))
  prove every at in 0..waiters.size {
    before.count_of(at) + forced.count_of(at) + freed.count_of(at) + shut.count_of(at) == 1
  }

  prove every at in 0..waiters.size { forced.has(at) == victims.has(at) }
  ids_of_both(waiters, before, victims)
  three_lists_have_everyone(waiters, before + victims, freed, shut)
}

// Those who are freed follow just the free and the victims.
pub proof fn canceling_gives_the_victims<Id: Key>(
  waiters: [Waiter<Id>],
  before: [Size],
  victims: [Size],
  first_freed: Size,
  progress: Progress,
) {
  require is_after_canceling(waiters, before, victims, first_freed, progress)

  spec given = ids_among(waiters, before) + ids_among(waiters, victims)
  spec earlier = ids_among(waiters, progress.order[..first_freed])
  claim every id: Id { given.has(id) == earlier.has(id) }

  forced = progress.order[before.size..first_freed]
  prove progress.order[..first_freed] == before + forced
}

// Whoever is still shut is stuck, and there's nobody like that exactly when the victims are enough.
pub proof fn canceling_leaves_the_stuck<Id: Key>(
  waiters: [Waiter<Id>],
  before: [Size],
  victims: [Size],
  first_freed: Size,
  progress: Progress,
) {
  require is_after_canceling(waiters, before, victims, first_freed, progress)

  spec gates = progress.circuit.gates
  spec given = ids_among(waiters, before) + ids_among(waiters, victims)
  claim every at in 0..waiters.size {
    progress.order.has(at) or is_stuck(waiters, given, waiters[at].id)
  }

  claim frees_all(gates, waiters.size, victims)
    == every at in 0..waiters.size { progress.order.has(at) }

  shut_gates_are_stuck(waiters, gates, progress.order, given)
  earned_are_freed(gates, before, 0)
  earned_are_freed(gates, progress.order, first_freed)
}

// Anyone outside the cores opens by itself in the isolated circuit, and so isn't needed.
pub proof fn victims_are_in_cores(
  start: Progress,
  isolated: [Gate],
  cores: [List<Size>],
  released: [Size],
  victims: [Size],
) {
  require fits_in_memory(isolated)
  require every waiter in 0..start.circuit.waiter_count {
    joined(cores).count_of(waiter) <= Int(not start.is_open[waiter])
      and (joined(cores).has(waiter) or frees(isolated, [], [waiter]))
  }

  require every victim in victims {
    victim < start.circuit.waiter_count and stays_shut(isolated, released, victims, victim)
  }

  claim every victim in victims { joined(cores).has(victim) and not start.order.has(victim) }
}

// The victims are enough, once the unbreakable groups are released too, and none can be spared.
pub proof fn victims_are_just_enough<Id: Key>(
  waiters: [Waiter<Id>],
  gates: [Gate],
  isolated: [Gate],
  groups: [List<Size>],
  victims: [Size],
  plans: [Plan<Id>],
) {
  spec forced = joined(groups) + victims

  require is_circuit_of(waiters, gates) and stands_in_for(isolated, gates, waiters.size)
  require lists_groups(waiters, groups, plans) and frees_all(isolated, waiters.size, forced)
  require every gate in joined(groups) { joined(groups).count_of(gate) <= 1 }
  require every victim in victims {
    victims.count_of(victim) == 1 and stays_shut(isolated, joined(groups), victims, victim)
  }

  spec released = unbreakable_ids(plans)
  spec cancel = ids_among(waiters, victims)
  claim frees_all(gates, waiters.size, forced)
  claim every waiter in waiters {
    (released + cancel).has(waiter.id) or not is_stuck(waiters, released + cancel, waiter.id)
  }

  claim every spared in cancel {
    is_stuck(waiters, released + cancel.filter(id => id != spared), spared)
  }

  listed_members(waiters, groups, plans)
  none_can_be_spared(waiters, gates, isolated, joined(groups), released, victims)
  prove every victim in victims { not joined(groups).has(victim) }
  prove forced.size <= waiters.size by { distinct_are_few(forced, waiters.size) }
  freed_are_not_stuck(waiters, gates, forced, released + cancel)
}
