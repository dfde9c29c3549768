// Finds the very cheapest way to free a small core, by branch and bound.

import ../steps/progress { Progress }
import ../stuck { Cost }

type Search {
  costs: [Cost],
  chosen: List<Size>,
  best: List<Size>?,
  cost_to_beat: i128,
  // The core's members, cheapest first.
  members: [Size],
}

// Returns the cheapest members whose canceling frees the core, or none if those cost `cost_to_beat`
// or more. The members have to be in order of cost. It leaves `progress` as it found it.
pub fn find_cheaper(
  edit progress: Progress,
  members: [Size],
  costs: [Cost],
  cost_to_beat: i128,
) -> List<Size>? {
  var search = Search { costs, chosen: [], best: none, cost_to_beat, members }
  search.extend(edit progress, members, 0)
  search.best
}

// Tries each way to add some of the candidates to those that are chosen. It decides on the
// costliest first. Until a costly hub is ruled out, any set of cheap members looks as if it could
// be enough.
fn Search.extend(edit self, edit progress: Progress, candidates: [Size], spent: i128) {
  from constants  // Neither the search nor the progress keeps a borrow of the other's.
  decreases candidates.size

  if @members.all(member => progress.is_open[member]) {
    (@best, @cost_to_beat) = (@chosen.reversed(), spent)
    return
  }

  mark = progress.order.size
  affordable = candidates.partition_point(candidate => spent + @costs[candidate] < @cost_to_beat)
  for at, candidate in reverse candidates[..affordable] {
    cost = spent + @costs[candidate]
    if progress.is_open[candidate] or cost >= @cost_to_beat { continue }

    // If these are too few, so are those before them.
    if not progress.would_open(candidates[..at + 1], @members) { return }

    @chosen.push(candidate)
    progress.force([candidate])

    // allow(deep-input): It's no deeper than the core is large, which `exact_up_to` limits.
    @extend(edit progress, candidates[..at], cost)
    progress.rewind(mark)
    _ = @chosen.pop()
  }
}
