// Prunes the rankings of a large core's members. Done plainly, that can take a pass over the core
// for each member that's kept, only for those to cost more than an answer that's in hand.

import ../steps/progress { Progress }
import ../stuck { Cost }
import ./costs { total_cost }
import ./prune { prune }
import ./waits { inputs_first }

// For a ranking up to this length, even quadratic time is only a millisecond or two.
const longest_pruned_plainly = 2000

// Each round of a challenge takes about a pass over the core, and settles one member that has to be
// kept. So this bounds what a loser wastes, and a winner that keeps fewer is never missed.
const most_challenge_rounds = 8

// How many of a long ranking are tried, at a pass each, before guessing that all are needed. A few
// will do, since a wrong guess only costs time.
const spot_checks = 4

// Returns what `prune` would keep of a ranking that frees the core, or none if that doesn't soon
// prove to cost less than `cost_to_beat`. It leaves `progress` as it found it.
pub fn challenge(
  edit progress: Progress,
  ranking: [Size],
  costs: [Cost],
  cost_to_beat: i128,
) -> List<Size>? {
  mark = progress.order.size
  var untried = copy ranking, kept = List<Size>()
  for _ in 0..most_challenge_rounds {
    untried = not_freed_by_earlier(edit progress, untried)
    if total_cost(untried, costs) + total_cost(kept, costs) < cost_to_beat { break }

    // All those before the last leave it stuck, so it has to be kept.
    last = untried.pop() else break
    kept.insert(0, last)
    if total_cost(kept, costs) >= cost_to_beat { break }
    progress.force([last])
  }

  progress.rewind(mark)
  enough = untried + kept
  if total_cost(enough, costs) < cost_to_beat { prune_ranking(edit progress, enough) } else { none }
}

fn not_freed_by_earlier(edit progress: Progress, candidates: [Size]) -> List<Size> {
  mark = progress.order.size
  var stuck = List<Size>()
  for candidate in candidates {
    if progress.is_open[candidate] { continue }
    stuck.push(candidate)
    progress.force([candidate])
  }

  progress.rewind(mark)
  stuck
}

// Returns what `prune` would keep, though perhaps in another order.
//
// Often all of a long list are needed, as a pipeline's workers are. That's far quicker to show,
// both here and when they're pruned again at the end, if they're in order along the waits.
pub fn prune_ranking(edit progress: Progress, ranking: [Size]) -> List<Size> {
  if ranking.size <= longest_pruned_plainly { return prune(edit progress, ranking) }

  candidates = not_freed_by_earlier(edit progress, ranking)
  for spot in 0..spot_checks {
    at = candidates.size * spot / spot_checks
    if progress.would_open(candidates[..at] + candidates[at + 1..], [candidates[at]]) {
      return prune(edit progress, candidates)
    }
  }

  wanted = Set.of(candidates)
  var along_waits = Set.of(inputs_first(progress, candidates[..1]).filter(gate => wanted.has(gate)))
  along_waits.extend(candidates)
  needed = prune(edit progress, along_waits.keys())
  if needed.size == candidates.size { needed } else { prune(edit progress, candidates) }
}
