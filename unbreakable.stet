// Finds the deadlocks that no canceling can break. They're the cores that would be left if every
// cancelable waiter were released.

import ./circuit { Circuit, Gate }
import ./cores { Cores, find_cores }
import ./progress { Progress }

// Returns the largest deadlocks of protected waiters, ordered as the cores and their members are.
pub fn find_unbreakable(cores: Cores, is_cancelable: [Bool]) -> List<List<Size>> {
  if cores.members.all(core => core.all(member => is_cancelable[member])) { return [] }

  released = release_cancelable(cores.isolated, is_cancelable)
  find_cores(Progress(released)).members
}

fn release_cancelable(circuit: Circuit, is_cancelable: [Bool]) -> Circuit {
  var gates = circuit.gates
  for waiter in 0..circuit.waiter_count {
    if is_cancelable[waiter] { gates[waiter].need = 0 }
  }

  Circuit(circuit.waiter_count, gates)
}
