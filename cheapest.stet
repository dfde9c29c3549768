// Finds the very cheapest way to free a small core, by branch and bound.

import ./progress { Progress }
import ./stuck { Cost }

type Search {
  costs: [Cost],
  chosen: List<Size>,
  best: List<Size>?,
  cost_to_beat: i128,
  // The core's members, cheapest first.
  members: [Size],
}

// Returns the cheapest members whose canceling frees the core, or none if those cost `cost_to_beat`
// or more. The members have to be in order of cost. It leaves `progress` as it found it.
pub fn find_cheaper(
  edit progress: Progress,
  members: [Size],
  costs: [Cost],
  cost_to_beat: i128,
) -> List<Size>? {
  var search = Search { costs, chosen: [], best: none, cost_to_beat, members }
  search.extend(edit progress, members, 0)
  search.best
}

// Tries each way to add some of the candidates to those that are chosen.
fn Search.extend(edit self, edit progress: Progress, candidates: [Size], spent: i128) {
  from constants  // Neither the search nor the progress keeps a borrow of the other's.
  decreases candidates.size

  if @members.all(member => progress.is_open[member]) {
    (@best, @cost_to_beat) = (@chosen, spent)
    return
  }

  mark = progress.order.size
  for at, candidate in candidates {
    if progress.is_open[candidate] { continue }

    // Later candidates cost no less, and leave fewer to choose from.
    cost = spent + @costs[candidate]
    if cost >= @cost_to_beat or not progress.would_open(candidates[at..], @members) { return }

    @chosen.push(candidate)
    progress.force([candidate])

    // allow(deep-input): It's no deeper than the core is large, which `exact_up_to` limits.
    @extend(edit progress, candidates[at + 1..], cost)
    progress.rewind(mark)
    _ = @chosen.pop()
  }
}
