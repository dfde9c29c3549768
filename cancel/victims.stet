// Chooses whom to cancel. Each core is a problem of its own, since it stays stuck until its own
// members are canceled, whatever happens outside it.

import ../proofs/gates { earned_are_freed, frees, frees_all, is_settled, stays_shut }
import ../steps/cores { Cores }
import ../steps/progress { Progress }
import ../steps/unbreakable { cancelable_gates }
import ../stuck { Cost }
import ./proposals { propose }
import ./prune { prune }

// Returns cancelable waiters, in order, whose canceling frees every core once the unbreakable
// waiters are released too. None of them can be spared.
pub fn choose_victims(
  cores: Cores,
  unbreakable: [Size],
  is_cancelable: [Bool],
  costs: [Cost],
  exact_up_to: Size,
) -> List<Size> {
  spec gates = cores.isolated.gates
  spec waiter_count = cores.isolated.waiter_count
  proved require is_cancelable.size == waiter_count
    and frees_all(gates, waiter_count, unbreakable + cancelable_gates(is_cancelable))
  claim frees_all(gates, waiter_count, unbreakable + result)
  claim every victim in result { victim < waiter_count and is_cancelable[victim] }
  claim every victim in result {
    result.count_of(victim) == 1 and stays_shut(gates, unbreakable, result, victim)
  }

  var progress = Progress(cores.isolated)
  proof earned_are_freed(gates, progress.order, 0)
  first_freed = progress.force(unbreakable)
  proof earned_are_freed(gates, progress.order, first_freed)
  prove is_settled(gates, progress.order) and frees(gates, unbreakable, progress.order)

  proposed = propose(progress, cores.members, is_cancelable, costs, exact_up_to)
  enough = make_enough(edit progress, proposed, is_cancelable)

  // Even the cheapest set may hold a needless waiter, if that one costs nothing.
  prune(edit progress, enough).sorted()
}

// Those of the proposed and the ones they'd leave stuck who can be canceled. So a poor proposal
// only makes the answer cost more. It leaves `progress` as it found it.
fn make_enough(edit progress: Progress, proposed: [Size], is_cancelable: [Bool]) -> List<Size> {
  proved require is_cancelable.size == progress.circuit.waiter_count
  claim identical(progress.circuit, old progress.circuit) and progress.order == old progress.order
  claim every gate in result { gate < progress.circuit.waiter_count and is_cancelable[gate] }
  claim every waiter in 0..progress.circuit.waiter_count {
    if is_cancelable[waiter] {
      frees(progress.circuit.gates, progress.order + result, [waiter])
    }
  }

  waiter_count = progress.circuit.waiter_count
  var enough = proposed.filter(gate => gate < waiter_count and is_cancelable[gate])
  spec forced = enough
  mark = progress.order.size
  first_freed = progress.force(enough)
  proof earned_are_freed(progress.circuit.gates, progress.order, first_freed)
  for waiter in 0..waiter_count {
    invariant forced.is_prefix_of(enough)
      and every gate in enough { gate < waiter_count and is_cancelable[gate] }
    invariant every other in 0..waiter {
      progress.order.has(other) or enough.has(other) or not is_cancelable[other]
    }

    if is_cancelable[waiter] and not progress.is_open[waiter] { enough.push(waiter) }
  }

  progress.rewind(mark)
  enough
}
