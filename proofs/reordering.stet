// Lemmas for lists of waiters that priorities have reordered. Nothing here is compiled.

import ../steps/circuit { Gate }
import ../steps/urgency { is_most_urgent }
import ../stuck {
  Condition, Waiter, has_unique_ids, is_as_urgent_as_any_ready, is_met, is_release_order, is_stuck,
  is_urgent_order,
}
import ./encoding { encodes, ids_among, is_circuit_of, met_is_supplied }
import ./gates { is_supplied }
import ./tally { id_count }

pub proof fn ids_are_reordered<Id: Key>(waiters: [Waiter<Id>], gates: [Size], others: [Size]) {
  require has_unique_ids(waiters) and is_permutation(gates, others)
  claim is_permutation(ids_among(waiters, gates), ids_among(waiters, others))

  prove every at in 0..waiters.size {
    ids_among(waiters, gates).count_of(waiters[at].id)
      == ids_among(waiters, others).count_of(waiters[at].id)
  } by {
    // An id is in each list as often as its gate is.
    id_count(waiters, gates, at)
    id_count(waiters, others, at)
  }
}

proof fn same_are_met<Id: Key>(condition: Condition<Id>, released: [Id], others: [Id]) {
  require every id: Id { released.has(id) == others.has(id) }
  claim is_met(condition, released) == is_met(condition, others)

  match condition {
    :nothing | :on(_) => {}
    :all_of(parts) | :any_of(parts) | :at_least(_, parts) => {
      prove every part in parts { is_met(part, released) == is_met(part, others) } by {
        same_are_met(part, released, others)
      }
    }
  }
}

// It matters who is given, and not in what order.
pub proof fn same_given<Id: Key>(waiters: [Waiter<Id>], given: [Id], others: [Id]) {
  require every id: Id { given.has(id) == others.has(id) }
  claim every order: List<Id> {
    is_release_order(waiters, given, order) == is_release_order(waiters, others, order)
      and is_urgent_order(waiters, given, order) == is_urgent_order(waiters, others, order)
  } by {
    prove every at in 0..order.size {
      every waiter in waiters {
        is_met(waiter.waits, given + order[..at]) == is_met(waiter.waits, others + order[..at])
      }
    } by {
      same_are_met(waiter.waits, given + order[..at], others + order[..at])
    }
  }

  claim every id: Id {
    is_stuck(waiters, given, id) == is_stuck(waiters, others, id)
  }
}

// If the most urgent gate that can open is a waiter's, then no inner gate can. So every waiter
// whose condition is met has a gate that could have opened instead.
proof fn urgent_gate_is_urgent_waiter<Id: Key>(
  waiters: [Waiter<Id>],
  gates: [Gate],
  priorities: [Int],
  order: [Size],
  at: Int,
  released: [Id],
) {
  require is_circuit_of(waiters, gates) and priorities == waiters.map(waiter => waiter.priority)
  require is_most_urgent(gates, priorities, order, at) and order[at] < waiters.size
  require every gate in 0..waiters.size { released.has(waiters[gate].id) == order[..at].has(gate) }
  claim is_as_urgent_as_any_ready(waiters, released, waiters[order[at]].priority)

  open = order[..at]

  prove every other in 0..waiters.size {
    if is_met(waiters[other].waits, released) {
      other < gates.size and is_supplied(gates[other], open)
    }
  } by {
    prove every meanings: List<Condition<Id>> {
      if encodes(waiters, meanings, gates) { is_supplied(gates[other], open) }
    } by {
      met_is_supplied(waiters, meanings, gates, open, other, released)
    }
  }
}

pub proof fn urgent_gates_go_first<Id: Key>(
  waiters: [Waiter<Id>],
  gates: [Gate],
  priorities: [Int],
  order: [Size],
  start: Int,
  given: [Id],
) {
  require is_circuit_of(waiters, gates) and priorities == waiters.map(waiter => waiter.priority)
  require 0 <= start <= order.size and given == ids_among(waiters, order[..start])
  require every at in start..order.size { is_most_urgent(gates, priorities, order, at) }
  claim is_urgent_order(waiters, given, ids_among(waiters, order[start..]))
  decreases order.size

  if order.size == start { return }

  last = order.size - 1
  earlier = ids_among(waiters, order[start..last])
  urgent_gates_go_first(waiters, gates, priorities, order[..last], start, given)
  if order[last] < waiters.size {
    urgent_gate_is_urgent_waiter(waiters, gates, priorities, order, last, given + earlier)
  }
}
