// Cuts a list of waiters to cancel down to those that are needed.

import ../proofs/gates { earned_are_freed, frees, is_settled, stays_shut, stays_shut_with_fewer }
import ../steps/progress { Progress }

// Returns some of the candidates, which free all the rest, and none of which is freed by the
// others. Where there's a choice it keeps the earlier ones. It leaves `progress` as it found it.
//
// This gives the same answer as trying to spare each candidate in turn, from the last. But it works
// by halves, so that those trials share most of their work.
pub fn prune(edit progress: Progress, candidates: [Size]) -> List<Size> {
  claim identical(progress.circuit, old progress.circuit) and progress.order == old progress.order
  claim every kept in result {
    candidates.has(kept) and result.count_of(kept) == 1 and not progress.order.has(kept)
  }

  claim frees(progress.circuit.gates, progress.order + result, candidates)
  claim if is_settled(progress.circuit.gates, progress.order) {
    every kept in result {
      stays_shut(progress.circuit.gates, progress.order, result, kept)
    }
  }

  decreases (candidates.size, 0)

  stuck = candidates.filter(waiter => not progress.is_open[waiter])
  if stuck.size <= 1 { return stuck }

  middle = stuck.size / 2
  later = prune_given(edit progress, stuck[..middle], stuck[middle..])
  earlier = prune_given(edit progress, later, stuck[..middle])
  spec gates = progress.circuit.gates
  prove if is_settled(gates, progress.order) {
    every kept in earlier + later { stays_shut(gates, progress.order, earlier + later, kept) }
  } by {
    // Each half was pruned with at least the other's survivors canceled.
    prove every kept in earlier { stays_shut(gates, progress.order, earlier + later, kept) } by {
      stays_shut_with_fewer(
        gates,
        progress.order + later,
        earlier,
        progress.order,
        earlier + later,
        kept,
      )
    }

    prove every kept in later { stays_shut(gates, progress.order, earlier + later, kept) } by {
      stays_shut_with_fewer(
        gates,
        progress.order + stuck[..middle],
        later,
        progress.order,
        earlier + later,
        kept,
      )
    }
  }

  earlier + later
}

fn prune_given(edit progress: Progress, canceled: [Size], candidates: [Size]) -> List<Size> {
  claim identical(progress.circuit, old progress.circuit) and progress.order == old progress.order
  claim every kept in result {
    candidates.has(kept)
      and result.count_of(kept) == 1
      and not (progress.order + canceled).has(kept)
  }

  claim frees(progress.circuit.gates, progress.order + canceled + result, candidates)
  claim if is_settled(progress.circuit.gates, progress.order) {
    every kept in result {
      stays_shut(progress.circuit.gates, progress.order + canceled, result, kept)
    }
  }

  decreases (candidates.size, 1)

  mark = progress.order.size
  first_freed = progress.force(canceled)
  proof earned_are_freed(progress.circuit.gates, progress.order, first_freed)

  // allow(deep-input): Each level halves the candidates.
  needed = prune(edit progress, candidates)
  progress.rewind(mark)
  needed
}
