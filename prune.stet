// Cuts a list of waiters to cancel down to those that are needed.

import ./gates { is_settled, stays_shut }
import ./progress { Progress }

// Returns some of the candidates, which free all the rest, and none of which is freed by the
// others. Where there's a choice it keeps the earlier ones. It leaves `progress` as it found it.
//
// This gives the same answer as trying to spare each candidate in turn, from the last. But it works
// by halves, so that those trials share most of their work.
pub fn prune(edit progress: Progress, candidates: [Size]) -> List<Size> {
  claim identical(progress.circuit, old progress.circuit) and progress.order == old progress.order
  claim every kept in result { candidates.has(kept) }
  claim if is_settled(progress.circuit.gates, progress.order) {
    every kept in result {
      stays_shut(progress.circuit.gates, progress.order, result, kept)
    }
  }

  decreases (candidates.size, 0)

  stuck = candidates.filter(waiter => not progress.is_open[waiter])
  if stuck.size <= 1 { return stuck }

  middle = stuck.size / 2
  later = prune_given(edit progress, stuck[..middle], stuck[middle..])
  earlier = prune_given(edit progress, later, stuck[..middle])
  earlier + later
}

fn prune_given(edit progress: Progress, canceled: [Size], candidates: [Size]) -> List<Size> {
  claim identical(progress.circuit, old progress.circuit) and progress.order == old progress.order
  claim every kept in result { candidates.has(kept) }
  claim if is_settled(progress.circuit.gates, progress.order) {
    every kept in result {
      stays_shut(progress.circuit.gates, progress.order + canceled, result, kept)
    }
  }

  decreases (candidates.size, 1)

  mark = progress.order.size
  progress.force(canceled)

  // allow(deep-input): Each level halves the candidates.
  needed = prune(edit progress, candidates)
  progress.rewind(mark)
  needed
}
