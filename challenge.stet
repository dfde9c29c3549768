// Tries to beat a short answer for a large core, in a few passes over it. Pruning a ranking in full
// can take a pass for each member that it keeps, only for those to cost more than that answer.

import ./condense { inputs_first }
import ./progress { Progress }
import ./prune { prune }
import ./stuck { Cost }
import ./victims { total_cost }

const most_passes = 8

// Returns what `prune` would keep of a ranking that frees the core, or none if that doesn't soon
// prove to cost less than `cost_to_beat`. It leaves `progress` as it found it.
pub fn challenge(
  edit progress: Progress,
  ranking: [Size],
  costs: [Cost],
  cost_to_beat: i128,
) -> List<Size>? {
  mark = progress.order.size
  var untried = copy ranking, kept = List<Size>()
  for _ in 0..most_passes {
    untried = not_freed_by_earlier(edit progress, untried)
    if total_cost(untried, costs) + total_cost(kept, costs) < cost_to_beat { break }

    // All those before the last leave it stuck, so it has to be kept.
    last = untried.pop() else break
    kept.insert(0, last)
    if total_cost(kept, costs) >= cost_to_beat { break }
    progress.force([last])
  }

  progress.rewind(mark)
  enough = untried + kept
  if total_cost(enough, costs) < cost_to_beat { prune_winner(edit progress, enough) } else { none }
}

fn not_freed_by_earlier(edit progress: Progress, candidates: [Size]) -> List<Size> {
  mark = progress.order.size
  var stuck = List<Size>()
  for candidate in candidates {
    if progress.is_open[candidate] { continue }
    stuck.push(candidate)
    progress.force([candidate])
  }

  progress.rewind(mark)
  stuck
}

// Often all are needed, as a pipeline's workers are. That's far quicker to show, both here and when
// they're pruned again at the end, if they're in order along the waits.
fn prune_winner(edit progress: Progress, candidates: [Size]) -> List<Size> {
  wanted = Set.of(candidates)
  var along_waits = Set.of(inputs_first(progress, candidates[..1]).filter(gate => wanted.has(gate)))
  along_waits.extend(candidates)
  needed = prune(edit progress, along_waits.keys())
  if needed.size == candidates.size { needed } else { prune(edit progress, candidates) }
}
