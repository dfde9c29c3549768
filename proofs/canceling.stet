// What canceling the victims does, in terms of waiters. Nothing here is compiled.

import ../steps/progress { Progress }
import ../stuck { Waiter, is_everyone_once, is_stuck }
import ./encoding { ids_among, is_circuit_of, shut_gates_are_stuck }
import ./gates {
  earned_are_freed, frees, frees_all, gates_where, gates_where_has_each_once, is_earned, is_settled,
}
import ./tally { ids_of_both, three_lists_have_everyone }

pub spec fn shut_waiters(progress: Progress) -> [Size] {
  gates_where(progress.circuit.waiter_count, gate => not progress.order.has(gate))
}

// The gates in `before` had opened by themselves. Then the victims were forced, and the rest of the
// progress's order followed, from `first_freed` on.
spec fn is_after_canceling<Id: Key>(
  waiters: [Waiter<Id>],
  before: [Size],
  victims: [Size],
  first_freed: Size,
  progress: Progress,
) -> Bool {
  (gates, order) = (progress.circuit.gates, progress.order)
  progress.circuit.waiter_count == waiters.size
    and is_circuit_of(waiters, gates)
    and is_settled(gates, order)
    and before.is_prefix_of(order)
    and before.size <= first_freed <= order.size
    and (every victim in victims {
      victim < waiters.size and victims.count_of(victim) == 1 and not before.has(victim)
    })
    and (every victim in victims { order[..first_freed].has(victim) })
    and (every at in 0..before.size { is_earned(gates, before, at) })
    and (every at in before.size..first_freed { victims.has(order[at]) })
    and every at in first_freed..order.size { is_earned(gates, order, at) }
}

pub proof fn canceling_lists_everyone<Id: Key>(
  waiters: [Waiter<Id>],
  before: [Size],
  victims: [Size],
  first_freed: Size,
  progress: Progress,
) {
  require is_after_canceling(waiters, before, victims, first_freed, progress)

  spec given = ids_among(waiters, before) + ids_among(waiters, victims)
  spec freed = progress.order[first_freed..]
  spec shut = shut_waiters(progress)
  claim is_everyone_once(waiters, given + ids_among(waiters, freed) + ids_among(waiters, shut))

  // Every waiter's gate is in just one of three parts of the order, or else it's shut.
  forced = progress.order[before.size..first_freed]
  prove progress.order == before + forced + freed
  progress.lists_open_gates_once()
  gates_where_has_each_once(waiters.size, gate => not progress.order.has(gate))
  prove every at in 0..waiters.size {
    before.count_of(at) + forced.count_of(at) + freed.count_of(at) + shut.count_of(at) == 1
  }

  prove every at in 0..waiters.size { forced.has(at) == victims.has(at) }
  ids_of_both(waiters, before, victims)
  three_lists_have_everyone(waiters, before + victims, freed, shut)
}

// Those who are freed follow just the free and the victims.
pub proof fn canceling_gives_the_victims<Id: Key>(
  waiters: [Waiter<Id>],
  before: [Size],
  victims: [Size],
  first_freed: Size,
  progress: Progress,
) {
  require is_after_canceling(waiters, before, victims, first_freed, progress)

  spec given = ids_among(waiters, before) + ids_among(waiters, victims)
  spec earlier = ids_among(waiters, progress.order[..first_freed])
  claim every id: Id { given.has(id) == earlier.has(id) }

  forced = progress.order[before.size..first_freed]
  prove progress.order[..first_freed] == before + forced
  prove every gate: Size {
    progress.order[..first_freed].has(gate) == (before + victims).has(gate)
  }

  ids_of_both(waiters, before, victims)
}

// Whoever is still shut is stuck, and there's nobody like that exactly when the victims are enough.
pub proof fn canceling_leaves_the_stuck<Id: Key>(
  waiters: [Waiter<Id>],
  before: [Size],
  victims: [Size],
  first_freed: Size,
  progress: Progress,
) {
  require is_after_canceling(waiters, before, victims, first_freed, progress)

  spec gates = progress.circuit.gates
  spec given = ids_among(waiters, before) + ids_among(waiters, victims)
  claim every at in 0..waiters.size {
    progress.order.has(at) or is_stuck(waiters, given, waiters[at].id)
  }

  claim frees_all(gates, waiters.size, victims)
    == every at in 0..waiters.size { progress.order.has(at) }

  shut_gates_are_stuck(waiters, gates, progress.order, given)
  earned_are_freed(gates, before, 0)
  earned_are_freed(gates, progress.order, first_freed)
  prove progress.order[..first_freed] == before + progress.order[before.size..first_freed]
  prove frees(gates, victims, progress.order)
}
