// Finds the deadlocks that no canceling can break. They're the cores that would be left if every
// cancelable waiter were released.

import ../proofs/gates {
  frees_all, gates_where, is_closed, is_knot, is_nested, is_settled, leaves_knot,
}
import ../proofs/knots { covers_knots }
import ../proofs/sizes { fits_in_memory }
import ../stuck { joined }
import ./circuit { Circuit, Gate }
import ./cores { Cores, find_cores }
import ./progress { Progress }

// Returns the largest deadlocks of protected waiters, ordered as the cores and their members are.
pub fn find_unbreakable(cores: Cores, is_cancelable: [Bool]) -> List<List<Size>> {
  spec gates = cores.isolated.gates
  spec waiter_count = cores.isolated.waiter_count
  proved require is_cancelable.size == waiter_count and is_nested(gates, waiter_count)
  proved require covers_knots(gates, waiter_count, cores.members)
    and frees_all(gates, waiter_count, joined(cores.members))
  claim are_largest_protected(gates, is_cancelable, result)
  claim every waiter in 0..waiter_count { joined(result).count_of(waiter) <= 1 }
  claim frees_all(gates, waiter_count, joined(result) + cancelable_gates(is_cancelable))

  if cores.members.all(core => core.all(member => is_cancelable[member])) { return [] }

  released = release_cancelable(cores.isolated, is_cancelable)
  groups = find_cores(Progress(released)).members
  proof released_settles(released.gates, gates, is_cancelable)
  prove every group: List<Size> {
    is_knot(released.gates, waiter_count, group) == is_protected_knot(gates, is_cancelable, group)
  } by {
    released_keeps_protected_knots(released.gates, gates, is_cancelable, group)
  }

  groups
}

pub fn members_of(groups: [List<Size>]) -> List<Size> {
  claim result == joined(groups)

  groups.flat_map(group => group)
}

fn release_cancelable(circuit: Circuit, is_cancelable: [Bool]) -> Circuit {
  proved require is_cancelable.size == circuit.waiter_count
  claim result.waiter_count == circuit.waiter_count
    and is_released(result.gates, circuit.gates, is_cancelable)

  var gates = circuit.gates
  for waiter in 0..circuit.waiter_count {
    if is_cancelable[waiter] { gates[waiter].need = 0 }
  }

  Circuit(circuit.waiter_count, gates)
}

pub spec fn cancelable_gates(is_cancelable: [Bool]) -> [Size] {
  gates_where(is_cancelable.size, gate => is_cancelable.get(gate) == true)
}

pub spec fn is_protected_knot(gates: [Gate], is_cancelable: [Bool], group: [Size]) -> Bool {
  is_knot(gates, is_cancelable.size, group) and every member in group { not is_cancelable[member] }
}

// Each group is a deadlock of protected waiters, and each such deadlock is inside a group.
pub spec fn are_largest_protected(
  gates: [Gate],
  is_cancelable: [Bool],
  groups: [List<Size>],
) -> Bool {
  (every group in groups { is_protected_knot(gates, is_cancelable, group) })
    and every knot: List<Size> {
      if is_protected_knot(gates, is_cancelable, knot) {
        any group in groups {
          every member in knot { group.has(member) }
        }
      }
    }
}

// The circuits only differ in that the cancelable waiters need nothing.
spec fn is_released(released: [Gate], gates: [Gate], is_cancelable: [Bool]) -> Bool {
  fits_in_memory(gates)
    and is_cancelable.size <= gates.size
    and released.size == gates.size
    and every number, gate in gates {
      released[number].inputs == gate.inputs
        and released[number].need == if is_cancelable.get(number) == true { 0 } else { gate.need }
    }
}

proof fn released_settles(released: [Gate], gates: [Gate], is_cancelable: [Bool]) {
  require is_released(released, gates, is_cancelable)
  claim every open: List<Size> {
    is_settled(released, open)
      == (is_settled(gates, open)
        and every waiter in 0..is_cancelable.size { open.has(waiter) or not is_cancelable[waiter] })
  }
}

proof fn released_keeps_protected_knots(
  released: [Gate],
  gates: [Gate],
  is_cancelable: [Bool],
  group: [Size],
) {
  require is_released(released, gates, is_cancelable)
  claim is_knot(released, is_cancelable.size, group)
    == is_protected_knot(gates, is_cancelable, group)

  if not every member in group { member < is_cancelable.size } { return }

  prove every open: List<Size> {
    leaves_knot(released, is_cancelable.size, open, group)
      == (leaves_knot(gates, is_cancelable.size, open, group)
        and every member in group { not is_cancelable[member] })
  } by {
    prove every part: List<Size> {
      is_closed(released, open, part) == is_closed(gates, open, part)
    }
  }
}
