// Carries what's known about a circuit's cores over to the waiters. Nothing here is compiled.

import ./circuit { Gate }
import ./encoding { counts, encodes, ids_among, is_circuit_of, met_by_inputs }
import ./gates { count_grows, frees_all, gates_where, is_settled, is_supplied }
import ./stuck { Condition, Waiter, is_met, is_release_order, is_stuck }

// The gates of these waiters, and the inner gates whose conditions they meet.
spec fn opened_by<Id: Key>(
  waiters: [Waiter<Id>],
  meanings: [Condition<Id>],
  released: [Id],
) -> [Size] {
  gates_where(meanings.size, gate => counts(waiters, meanings, gate, released))
}

// Nobody else can proceed once these are released.
spec fn is_dead_end<Id: Key>(waiters: [Waiter<Id>], released: [Id]) -> Bool {
  every waiter in waiters {
    released.has(waiter.id) or not is_met(waiter.waits, released)
  }
}

proof fn dead_end_is_settled<Id: Key>(
  waiters: [Waiter<Id>],
  meanings: [Condition<Id>],
  gates: [Gate],
  released: [Id],
) {
  require encodes(waiters, meanings, gates) and is_dead_end(waiters, released)

  spec open = opened_by(waiters, meanings, released)
  claim is_settled(gates, open)

  prove every number in 0..gates.size {
    if not open.has(number) { not is_supplied(gates[number], open) }
  } by {
    met_by_inputs(waiters, meanings, number, gates[number], released)
    count_grows(
      gates[number].inputs,
      input => open.has(input),
      input => counts(waiters, meanings, input, released),
    )
  }
}

// An order can be carried on until nobody else can proceed.
proof fn order_runs_out<Id: Key>(waiters: [Waiter<Id>], given: [Id], order: [Id]) {
  spec left = waiters.count(waiter => not order.has(waiter.id))

  require is_release_order(waiters, given, order) and order.size + left <= waiters.size <= 1 << 48

  claim any longest: List<Id> {
    is_release_order(waiters, given, longest) and is_dead_end(waiters, given + longest)
  }

  decreases left

  released = given + order
  next = waiters.first_where(
    waiter => not released.has(waiter.id) and is_met(waiter.waits, released)
  ) else return
  longer = order + [next.id]
  one_fewer_left(waiters, order, next.id)
  prove is_release_order(waiters, given, longer)
  order_runs_out(waiters, given, longer)
}

proof fn one_fewer_left<Id: Key>(waiters: [Waiter<Id>], order: [Id], id: Id) {
  spec longer = order + [id]
  claim waiters.count(waiter => not longer.has(waiter.id))
      + Int(not order.has(id) and any waiter in waiters { waiter.id == id })
    <= waiters.count(waiter => not order.has(waiter.id))
}

// If forcing some gates frees all the rest, then releasing their waiters leaves nobody else stuck.
pub proof fn freed_are_not_stuck<Id: Key>(waiters: [Waiter<Id>], gates: [Gate], forced: [Size]) {
  require is_circuit_of(waiters, gates)
    and frees_all(gates, waiters.size, forced)
    and gates.size <= 1 << 48

  spec given = ids_among(waiters, forced)
  claim every waiter in waiters {
    given.has(waiter.id) or not is_stuck(waiters, given, waiter.id)
  }

  order_runs_out(waiters, given, [])
  prove every order: List<Id> {
    if is_dead_end(waiters, given + order) {
      every waiter in waiters { (given + order).has(waiter.id) }
    }
  } by {
    prove every meanings: List<Condition<Id>> {
      if encodes(waiters, meanings, gates) {
        every waiter in waiters { (given + order).has(waiter.id) }
      }
    } by {
      dead_end_is_settled(waiters, meanings, gates, given + order)
    }
  }
}
