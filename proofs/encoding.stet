// What it means for a circuit to stand for a snapshot, and how facts about its gates carry over to
// the waiters. Nothing here is compiled.

import ../steps/circuit { Gate }
import ../stuck {
  Condition, Waiter, has_unique_ids, is_met, is_release_order, is_stuck, names_only,
}
import ./gates {
  count_grows, is_earned, is_looser, is_settled, is_supplied, stays_shut, stricter_stays_shut,
}
import ./sizes { fits_in_memory }

pub spec fn is_circuit_of<Id: Key>(waiters: [Waiter<Id>], gates: [Gate]) -> Bool {
  fits_in_memory(gates)
    and waiters.size <= gates.size
    and has_unique_ids(waiters)
    and any meanings: List<Condition<Id>> { encodes(waiters, meanings, gates) }
}

// Each gate stands for the condition at its own position in `meanings`.
pub spec fn encodes<Id: Key>(
  waiters: [Waiter<Id>],
  meanings: [Condition<Id>],
  gates: [Gate],
) -> Bool {
  fits_in_memory(gates)
    and waiters.size <= gates.size
    and meanings.size == gates.size
    and (every at, waiter in waiters { identical(meanings[at], waiter.waits) })
    and every number, gate in gates { gate_encodes(waiters, meanings, number, gate) }
}

pub spec fn gate_encodes<Id: Key>(
  waiters: [Waiter<Id>],
  meanings: [Condition<Id>],
  number: Int,
  gate: Gate,
) -> Bool {
  if not 0 <= number < meanings.size { return false }

  match meanings[number] {
    :nothing => gate.need == 0
    :on(id) => gate.need == 1 and gate.inputs.size == 1 and is_waiter(waiters, gate.inputs[0], id)
    :all_of(parts) =>
      gate.need == parts.size and inputs_encode(waiters, meanings, number, gate.inputs, parts)
    :any_of(parts) =>
      gate.need == 1 and inputs_encode(waiters, meanings, number, gate.inputs, parts)
    :at_least(count, parts) => gate.need == max(0, min(count, parts.size + 1))
      and inputs_encode(waiters, meanings, number, gate.inputs, parts)
  }
}

pub spec fn is_waiter<Id: Key>(waiters: [Waiter<Id>], gate: Int, id: Id) -> Bool {
  0 <= gate < waiters.size and waiters[gate].id == id
}

// An inner gate comes after the gate that it's an input of, so induction can go by their numbers.
pub spec fn inputs_encode<Id: Key>(
  waiters: [Waiter<Id>],
  meanings: [Condition<Id>],
  number: Int,
  inputs: [Size],
  parts: [Condition<Id>],
) -> Bool {
  inputs.size == parts.size and every at, input in inputs {
    if parts[at] is :on(id) {
      is_waiter(waiters, input, id)
    } else {
      max(waiters.size, number + 1) <= input < meanings.size
        and identical(meanings[input], parts[at])
    }
  }
}

// A condition that has a gate names nobody outside the snapshot.
proof fn gate_names_only<Id: Key>(
  waiters: [Waiter<Id>],
  meanings: [Condition<Id>],
  gates: [Gate],
  number: Int,
) {
  require encodes(waiters, meanings, gates) and 0 <= number < gates.size
  claim names_only(meanings[number], waiters)
  decreases gates.size - number

  if meanings[number] is :nothing | :on(_) { return }

  prove every input in gates[number].inputs {
    if input >= waiters.size { input < gates.size and names_only(meanings[input], waiters) }
  } by {
    gate_names_only(waiters, meanings, gates, input)
  }
}

pub proof fn circuit_is_well_formed<Id: Key>(
  waiters: [Waiter<Id>],
  meanings: [Condition<Id>],
  gates: [Gate],
) {
  require encodes(waiters, meanings, gates)
  claim every at in 0..waiters.size { names_only(waiters[at].waits, waiters) } by {
    gate_names_only(waiters, meanings, gates, at)
  }
}

// The ids of the waiters among these gates.
pub spec fn ids_among<Id: Key>(waiters: [Waiter<Id>], gates: [Size]) -> [Id] {
  claim result.size <= gates.size
  claim every gate in gates { gate >= waiters.size or result.has(waiters[gate].id) }
  claim every id in result {
    any gate in gates { is_waiter(waiters, gate, id) }
  }

  last = gates.last() else return []
  earlier = ids_among(waiters, gates[..gates.size - 1])
  if last < waiters.size { earlier + [waiters[last].id] } else { earlier }
}

// Whether an input counts as met, when these waiters are released.
pub spec fn counts<Id: Key>(
  waiters: [Waiter<Id>],
  meanings: [Condition<Id>],
  input: Size,
  released: [Id],
) -> Bool {
  if input < waiters.size {
    released.has(waiters[input].id)
  } else {
    input < meanings.size and is_met(meanings[input], released)
  }
}

// A condition is met exactly when enough of its gate's inputs count.
pub proof fn met_by_inputs<Id: Key>(
  waiters: [Waiter<Id>],
  meanings: [Condition<Id>],
  number: Int,
  gate: Gate,
  released: [Id],
) {
  require gate_encodes(waiters, meanings, number, gate)
  claim is_met(meanings[number], released)
    == (gate.inputs.count(input => counts(waiters, meanings, input, released)) >= gate.need)
}

// A gate that's earned has a condition that's met by the waiters before it.
proof fn earned_is_met<Id: Key>(
  waiters: [Waiter<Id>],
  meanings: [Condition<Id>],
  gates: [Gate],
  order: [Size],
  at: Int,
  released: [Id],
) {
  require encodes(waiters, meanings, gates) and is_earned(gates, order, at)
  require every before in 0..at {
    if order[before] < waiters.size {
      released.has(waiters[order[before]].id)
    } else {
      is_earned(gates, order, before)
    }
  }

  claim is_met(meanings[order[at]], released)
  decreases at

  prove every before in 0..at { counts(waiters, meanings, order[before], released) } by {
    if order[before] >= waiters.size {
      earned_is_met(waiters, meanings, gates, order, before, released)
    }
  }

  gate = gates[order[at]]
  earlier = order[..at]
  count_grows(
    gate.inputs,
    input => earlier.has(input),
    input => counts(waiters, meanings, input, released),
  )
  met_by_inputs(waiters, meanings, order[at], gate, released)
}

// The waiters in an order of gates can proceed in that order, from where its gates are all earned.
pub proof fn earned_gates_release<Id: Key>(
  waiters: [Waiter<Id>],
  gates: [Gate],
  order: [Size],
  start: Int,
  given: [Id],
) {
  require is_circuit_of(waiters, gates) and 0 <= start <= order.size
  require every at in 0..start {
    if order[at] < waiters.size {
      given.has(waiters[order[at]].id)
    } else {
      is_earned(gates, order, at)
    }
  }

  require every at in start..order.size { is_earned(gates, order, at) }
  claim is_release_order(waiters, given, ids_among(waiters, order[start..]))
  decreases order.size

  if order.size == start { return }

  last = order.size - 1
  earlier = ids_among(waiters, order[start..last])
  earned_gates_release(waiters, gates, order[..last], start, given)
  if order[last] < waiters.size {
    waiter = waiters[order[last]]
    prove every meanings: List<Condition<Id>> {
      if encodes(waiters, meanings, gates) { is_met(waiter.waits, given + earlier) }
    } by {
      earned_is_met(waiters, meanings, gates, order, last, given + earlier)
    }
  }
}

// Once no other inner gate can open, any condition that's met by open waiters has a supplied gate.
pub proof fn met_is_supplied<Id: Key>(
  waiters: [Waiter<Id>],
  meanings: [Condition<Id>],
  gates: [Gate],
  open: [Size],
  number: Size,
  released: [Id],
) {
  require encodes(waiters, meanings, gates) and number < gates.size
  require every inner in waiters.size..gates.size {
    open.has(inner) or not is_supplied(gates[inner], open)
  }

  require every at in 0..waiters.size {
    if released.has(waiters[at].id) { open.has(at) }
  }

  claim if is_met(meanings[number], released) { is_supplied(gates[number], open) }
  decreases gates.size - number

  if meanings[number] is :nothing { return }

  gate = gates[number]
  prove every input in gate.inputs {
    if counts(waiters, meanings, input, released) { open.has(input) }
  } by {
    if input >= waiters.size {
      met_is_supplied(waiters, meanings, gates, open, input, released)
    }
  }

  met_by_inputs(waiters, meanings, number, gate, released)
}

// Once no other gate can open, any condition that's met by open waiters has an open gate.
pub proof fn met_is_open<Id: Key>(
  waiters: [Waiter<Id>],
  meanings: [Condition<Id>],
  gates: [Gate],
  open: [Size],
  number: Size,
  released: [Id],
) {
  require encodes(waiters, meanings, gates) and is_settled(gates, open) and number < gates.size
  require every at in 0..waiters.size {
    if released.has(waiters[at].id) { open.has(at) }
  }

  claim if is_met(meanings[number], released) { open.has(number) }

  met_is_supplied(waiters, meanings, gates, open, number, released)
}

// No order of waiters gets past a set of open gates that's settled.
proof fn order_stays_open<Id: Key>(
  waiters: [Waiter<Id>],
  gates: [Gate],
  open: [Size],
  given: [Id],
  order: [Id],
  size: Int,
) {
  require is_circuit_of(waiters, gates) and is_settled(gates, open)
  require every at in 0..waiters.size {
    if given.has(waiters[at].id) { open.has(at) }
  }

  require is_release_order(waiters, given, order) and 0 <= size <= order.size
  claim every at in 0..waiters.size {
    if order[..size].has(waiters[at].id) { open.has(at) }
  }

  decreases size

  if size == 0 { return }

  order_stays_open(waiters, gates, open, given, order, size - 1)
  released = given + order[..size - 1]
  prove every at in 0..waiters.size {
    if waiters[at].id == order[size - 1] { open.has(at) }
  } by {
    prove every meanings: List<Condition<Id>> {
      if encodes(waiters, meanings, gates) { open.has(at) }
    } by {
      met_is_open(waiters, meanings, gates, open, at, released)
    }
  }
}

pub proof fn shut_gate_is_stuck<Id: Key>(
  waiters: [Waiter<Id>],
  gates: [Gate],
  open: [Size],
  given: [Id],
  shut: Size,
) {
  require is_circuit_of(waiters, gates) and is_settled(gates, open)
  require every at in 0..waiters.size {
    if given.has(waiters[at].id) { open.has(at) }
  }

  require shut < waiters.size and not open.has(shut)
  claim is_stuck(waiters, given, waiters[shut].id)

  prove every order: List<Id> {
    if is_release_order(waiters, given, order) { not order.has(waiters[shut].id) }
  } by {
    order_stays_open(waiters, gates, open, given, order, order.size)
  }
}

pub proof fn shut_gates_are_stuck<Id: Key>(
  waiters: [Waiter<Id>],
  gates: [Gate],
  open: [Size],
  given: [Id],
) {
  require is_circuit_of(waiters, gates) and is_settled(gates, open)
  require every at in 0..waiters.size {
    if given.has(waiters[at].id) { open.has(at) }
  }

  claim every at in 0..waiters.size {
    if not open.has(at) { is_stuck(waiters, given, waiters[at].id) }
  } by {
    shut_gate_is_stuck(waiters, gates, open, given, at)
  }
}

// A waiter whose gate stays shut is stuck, even if the others in the group are canceled.
proof fn staying_shut_is_stuck<Id: Key>(
  waiters: [Waiter<Id>],
  gates: [Gate],
  released: [Size],
  group: [Size],
  shut: Size,
  given: [Id],
) {
  require is_circuit_of(waiters, gates)
    and shut < waiters.size
    and stays_shut(gates, released, group, shut)
  require every at in 0..waiters.size {
    if given.has(waiters[at].id) { released.has(at) or (at != shut and group.has(at)) }
  }

  claim is_stuck(waiters, given, waiters[shut].id)

  prove every open: List<Size> {
    if is_settled(gates, open)
        and not open.has(shut)
        and (every forced in released { open.has(forced) })
        and every other in group { other == shut or open.has(other) } {
      is_stuck(waiters, given, waiters[shut].id)
    }
  } by {
    shut_gate_is_stuck(waiters, gates, open, given, shut)
  }
}

pub proof fn core_is_stuck<Id: Key>(
  waiters: [Waiter<Id>],
  gates: [Gate],
  isolated: [Gate],
  core: [Size],
) {
  require is_circuit_of(waiters, gates) and is_looser(isolated, gates)
  require every member in core { stays_shut(isolated, [], [], member) }
  claim every id in ids_among(waiters, core) { is_stuck(waiters, [], id) }

  prove every member in core {
    if member < waiters.size { is_stuck(waiters, [], waiters[member].id) }
  } by {
    staying_shut_is_stuck(waiters, gates, [], [], member, [])
  }
}

pub proof fn none_can_be_spared<Id: Key>(
  waiters: [Waiter<Id>],
  gates: [Gate],
  isolated: [Gate],
  released: [Size],
  released_ids: [Id],
  victims: [Size],
) {
  require is_circuit_of(waiters, gates) and is_looser(isolated, gates)
  require every victim in victims { stays_shut(isolated, released, victims, victim) }
  require every at in 0..waiters.size { released_ids.has(waiters[at].id) == released.has(at) }

  spec cancel = ids_among(waiters, victims)
  claim every spared in cancel {
    is_stuck(waiters, released_ids + cancel.filter(id => id != spared), spared)
  } by {
    given = released_ids + cancel.filter(id => id != spared)
    prove every victim in victims {
      if is_waiter(waiters, victim, spared) { is_stuck(waiters, given, spared) }
    } by {
      stricter_stays_shut(isolated, gates, released, victims, victim)
      staying_shut_is_stuck(waiters, gates, released, victims, victim, given)
    }
  }
}
